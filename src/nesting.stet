// Chooses the loops around a sequence of nodes whose order is already fixed.
//
// Any run of neighbors can share a loop, which repeats as often as the greatest common divisor of
// their repetitions. That divides the size of the queues between them. Dynamic programming finds
// the nesting with the lowest estimate of memory.
//
// A run is split in two halves, which take turns and so can share their memory. The queues between
// them can't, and hold what passes in one iteration of the loop around both. A run never needs less
// memory than a shorter one inside it, which lets most splits go untried.
part lemmas/nesting

import ./dataflow { Queue }
import ./kinds { Count }
import ./schedule { Step }
import ./unrolling { firings, never_dry, repeated, times_fired }

// Steps that run `repetitions` times in a period, and are placed as if they were one node.
pub data Cluster { steps: List<Step>, repetitions: Count }

// How often the cluster fires a node in a whole period.
pub spec fn Cluster.total(self, node: Int) -> Int {
  times_fired(firings(@steps), node) * @repetitions
}

pub spec fn Cluster.fires(self, node: Int) -> Bool { times_fired(firings(@steps), node) > 0 }

// If the cluster has both of the queue's nodes, its steps never leave the queue short.
pub spec fn Cluster.feeds(self, queue: Queue) -> Bool {
  if @fires(queue.from) and @fires(queue.to) { never_dry(queue, queue.initial, firings(@steps)) }
}

// The queue is balanced, and leads to a later cluster or is fed inside its own.
pub spec fn flows_forward(queue: Queue, clusters: [Cluster]) -> Bool {
  every from, producer in clusters {
    every to, consumer in clusters {
      if producer.fires(queue.from) and consumer.fires(queue.to) {
        from <= to
          and producer.feeds(queue)
          and producer.total(queue.from) * queue.produced
            == consumer.total(queue.to) * queue.consumed
      }
    }
  }
}

pub spec fn share_no_node(clusters: [Cluster]) -> Bool {
  every later in 0..clusters.size {
    every earlier in 0..later {
      every node: Size {
        not (clusters[earlier].fires(node) and clusters[later].fires(node))
      }
    }
  }
}

// `whole` fires what the clusters do, feeds each queue that flows forward among them, and repeats
// as often as they all can.
pub spec fn is_nesting_of(whole: Cluster, clusters: [Cluster]) -> Bool {
  every node: Size {
    whole.fires(node) == any part in clusters { part.fires(node) } and every part in clusters {
      if part.fires(node) { whole.total(node) == part.total(node) }
    }
  }
    and every queue: Queue {
      if flows_forward(queue, clusters) { whole.feeds(queue) }
    }
    and every times: Count {
      if every part in clusters { part.repetitions % times == 0 } { whole.repetitions % times == 0 }
    }
}

// The samples that pass between two clusters in a period, in either direction.
pub data Traffic { from: Size, to: Size, samples: Size }

// The samples that pass between a cluster and `other`.
data Link { other: Size, samples: Size }

// The runs from some cluster need this much memory once they reach `last`.
data Rise { last: Size, memory: Int }

type Table {
  clusters: [Cluster],
  links: List<List<Link>>,
  rises: List<List<Rise>>,  // for each cluster, the memory of the runs that begin with it
}
  claim every first, runs in @rises {
    every rise in runs { first <= rise.last }
  }

// Joins the clusters into one. Each has to come after those whose samples it waits for.
pub fn nest(clusters: [Cluster], traffic: [Traffic]) -> Cluster {
  require clusters.size > 0
  claim if share_no_node(clusters) { is_nesting_of(result, clusters) }

  var table = Table {
    clusters,
    links: List.filled(clusters.size, []),
    rises: List.filled_by(clusters.size, last => [Rise { last, memory: 0 }]),
  }

  for Traffic { from, to, samples } in traffic {
    if from == to { continue }
    table.links[from].push(Link { other: to, samples })
    table.links[to].push(Link { other: from, samples })
  }

  table.fill()
  table.assemble(0, clusters.size - 1)
}

fn Table.fill(edit self) {
  // These are about the runs that end at `last`, by their first cluster.
  var memory = List.filled(@clusters.size, 0)
  var repetitions = @clusters.map(cluster => cluster.repetitions)
  var farthest = List.filled(@clusters.size, 0)  // the latest cluster that it's linked to

  // The samples that each cluster passes forward in the run, less those that it passes back.
  var forward = List.filled(@clusters.size, 0), net = List.filled(@clusters.size, 0)

  // The splits that no queue crosses, the earliest on top.
  var gaps = List.filled(@clusters.size, 0)

  for last in 1..@clusters.size {
    for link in @links[last] {
      if link.other < last {
        forward[link.other] += link.samples
        farthest[link.other] = last
      }
    }

    for first in reverse 0..last {
      common = repetitions[first].gcd(repetitions[first + 1])
      if common == repetitions[first] { break }
      repetitions[first] = common
    }

    var gap_count = 0, net_from = last
    for first in reverse 0..last {
      gaps[gap_count] = first + 1
      gap_count += 1
      while gap_count > 0 and gaps[gap_count - 1] <= farthest[first] { gap_count -= 1 }

      // With a gap, a run needs no more than the shorter ones inside it.
      shorter = memory[first]
      var needed = max(shorter, memory[first + 1])
      if gap_count == 0 {
        while net_from > first {
          net_from -= 1
          net[net_from] = forward[net_from]
          for link in @links[net_from] {
            if net_from < link.other < last { net[link.other] -= link.samples }
          }
        }

        times = repetitions[first]
        enough = (needed + 1) * times
        (_, scaled) = @best_split(first, last, times, enough, at => memory[at], at => net[at])
        needed = scaled / times
      }

      memory[first] = needed
      if needed > shorter { @rises[first].push(Rise { last, memory: needed }) }
    }
  }
}

// Returns where the second half of a run should begin, and its memory times its repetitions. It
// stops at a figure below `enough`. `memory_from` gives the memory of a second half, and `net` how
// much more passes between the halves once a cluster has joined the first.
inline fn Table.best_split(
  self,
  first: Size,
  last: Size,
  repetitions: Count,
  enough: Int,
  memory_from: fn(Size) -> Int,
  net: fn(Size) -> Int,
) -> (Size, Int) {
  var best = Int.max_value(), best_split = last, between = 0
  rises = @rises[first]
  for index, rise in rises {
    if rise.last >= last or rise.memory * repetitions >= best { break }
    end = if rises.get(index + 1) is some(next) { min(next.last, last) } else { last }
    for split in rise.last + 1..=end {
      between += net(split - 1)
      scaled = max(rise.memory, memory_from(split)) * repetitions + between
      if scaled < best {
        (best, best_split) = (scaled, split)
        if best < enough { return (best_split, best) }
      }
    }
  }

  (best_split, best)
}

fn Table.memory(self, first: Size, last: Size) -> Int {
  rises = @rises[first]
  rises[rises.partition_point(rise => rise.last <= last) - 1].memory
}

fn Table.net(self, cluster: Size, first: Size, last: Size) -> Int {
  @links[cluster].sum(link => {
    if first <= link.other <= last { (link.other - cluster).sign() * link.samples } else { 0 }
  })
}

fn Table.assemble(self, first: Size, last: Size) -> Cluster {
  proved require first <= last < @clusters.size
  claim if share_no_node(@clusters) { is_nesting_of(result, @clusters[first..=last]) }

  if first == last { return @clusters[first] }

  split = @chosen_split(first, last)
  (early, late) = (@assemble(first, split - 1), @assemble(split, last))
  spec halves = (early, late)
  whole = join(early, late)
  proof if share_no_node(@clusters) {
    nestings_join(@clusters[first..=last], split - first, halves.0, halves.1, whole)
  }

  whole
}

fn Table.chosen_split(self, first: Size, last: Size) -> Size {
  proved require first < last
  claim first < result <= last

  var repetitions = @clusters[last].repetitions
  for cluster in @clusters[first..last] { repetitions = repetitions.gcd(cluster.repetitions) }

  // No split does better than this, and the earliest of equals is chosen.
  least = @memory(first, last) * repetitions
  (split, _) = @best_split(
    first,
    last,
    repetitions,
    least + 1,
    at => @memory(at, last),
    at => @net(at, first, last),
  )

  split
}

// Puts as long a loop as there can be around two clusters.
fn join(take early: Cluster, take late: Cluster) -> Cluster {
  claim is_join_of(result, old early, old late)

  repetitions = early.repetitions.gcd(late.repetitions)
  spec (first, second) = (early, late)
  before = schedule.looped(early.repetitions / repetitions, take early.steps)
  after = schedule.looped(late.repetitions / repetitions, take late.steps)
  proof unrolling.firings_of_both(before, after)
  whole = Cluster { steps: before + after, repetitions }
  proof loops_join(first, second, whole)
  whole
}
