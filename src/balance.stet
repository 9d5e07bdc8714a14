// Solves the balance equations: how often each node has to fire in a period, so that every queue
// gets as many samples as it gives. The arithmetic is on fractions of any size, so the verdict on a
// graph's rates is exact however large its counts would be.
part lemmas/balance

import big { Nat }
import ./dataflow { Graph, Queue }
import ./kinds { Count, max_count }
import ./ratios { Ratio, divide, divides, lcm, nat }

// The rates of `queue` disagree with those of `others`, a path from its producer to its consumer
// along or against the arrows. Each ratio is the consumer's firings to the producer's.
pub data Inconsistent { queue: Size, by_queue: Ratio, others: List<Size>, by_others: Ratio }

// The rates are consistent, but a period's samples and the initial ones are more than `max_count`.
pub data TooLarge {}

// A number of firings for each node, of any size.
pub spec data Tally { counts: List<Int> }

pub spec fn Tally.of(self, node: Int) -> Int { @counts.get(node) else 0 }

// Both of the queue's nodes fire, and it gets as many samples as it gives.
pub spec fn Tally.balances(self, queue: Queue) -> Bool {
  @of(queue.from) > 0
    and @of(queue.to) > 0
    and @of(queue.from) * queue.produced == @of(queue.to) * queue.consumed
}

pub spec fn Tally.solves(self, graph: Graph) -> Bool {
  every node in 0..graph.nodes.size { @of(node) > 0 }
    and every queue in graph.queues { @balances(queue) }
}

spec fn Tally.balances_all(self, graph: Graph, queues: [Size]) -> Bool {
  every index in queues { index < graph.queues.size and @balances(graph.queues[index]) }
}

pub spec fn is_balanced(graph: Graph, repetitions: [Count]) -> Bool {
  repetitions.size == graph.nodes.size and every queue in graph.queues {
    repetitions[queue.from] * queue.produced == repetitions[queue.to] * queue.consumed
  }
}

// No other solution fires any node less often.
pub spec fn is_fewest(graph: Graph, repetitions: [Count]) -> Bool {
  every other: Tally {
    if other.solves(graph) {
      every node, count in repetitions { count <= other.of(node) }
    }
  }
}

// The blamed queues are the graph's, and no numbers of firings balance even those.
pub spec fn is_to_blame(graph: Graph, problem: Inconsistent) -> Bool {
  problem.queue < graph.queues.size
    and every index in problem.others { index < graph.queues.size }
    and every tally: Tally {
      not (tally.balances(graph.queues[problem.queue])
        and tally.balances_all(graph, problem.others))
    }
}

// A fraction of a firing for each node.
spec data Shares { ratios: List<Ratio> }

spec fn Shares.balance(self, graph: Graph) -> Bool {
  @ratios.size == graph.nodes.size
    and every queue in graph.queues { agrees(queue, @ratios[queue.from], @ratios[queue.to]) }
}

// Some fractions balance every queue, and so a multiple of them is a solution.
pub spec fn is_consistent(graph: Graph) -> Bool {
  any shares: Shares { shares.balance(graph) }
}

// Every solution has more than 2^56 firings of a node, or more than 2^56 samples in all.
pub spec fn is_too_large(graph: Graph) -> Bool {
  every tally: Tally {
    if tally.solves(graph) {
      any node in 0..graph.nodes.size { tally.of(node) > 1 << 56 }
        or tally.samples(graph.queues) > 1 << 56
    }
  }
}

spec fn Tally.samples(self, queues: [Queue]) -> Int {
  queues.sum(queue => @of(queue.from) * queue.produced + queue.initial)
}

// Returns the fewest firings of each node that balance every queue.
pub fn solve(graph: Graph) -> List<Count> {
  claim if succeeds { is_balanced(graph, result) and is_fewest(graph, result) }
  claim if fails Inconsistent(problem) { is_to_blame(graph, problem) }
  claim if fails TooLarge(_) { is_consistent(graph) and is_too_large(graph) }

  visits = search(graph)
  for index, queue in graph.queues { check(graph, visits, index) }
  prove Shares { ratios: visits.map(visit => visit.ratio) }.balance(graph)

  repetitions = whole_numbers(graph, visits)
  prove every queue in graph.queues {
    repetitions[queue.from] * queue.produced == repetitions[queue.to] * queue.consumed
  } by {
    balanced_if_agrees(
      queue,
      repetitions[queue.from],
      visits[queue.from].ratio,
      repetitions[queue.to],
      visits[queue.to].ratio,
    )
  }

  check_size(graph, repetitions)
  repetitions
}

// A node's firings relative to the node where its search began, the queue that led to it, and how
// many did.
type Visit { ratio: Ratio, start: Size, through: Size? = none, depth: Size = 0 }

// Searches breadth first and ignores the arrows' directions, so that its paths are short.
fn search(graph: Graph) -> List<Visit> {
  claim is_forest(graph, result)

  var found = List<Visit?>.filled(graph.nodes.size, none)
  for node in 0..graph.nodes.size {
    invariant is_partial_forest(graph, found) and has_whole_parts(graph, found)
    invariant every earlier in 0..node { found[earlier] is not none }

    if found[node] is none { explore(graph, node, edit found) }
  }

  found.map(visit => visit else panic("every node has been found"))
}

// Finds all the nodes that are connected to `start`.
fn explore(graph: Graph, start: Size, edit found: [Visit?]) {
  proved require is_partial_forest(graph, found) and has_whole_parts(graph, found)
  proved require start < found.size and found[start] is none
  claim is_partial_forest(graph, found) and has_whole_parts(graph, found)
  claim found[start] is not none and only_adds(old found, found, start)

  found[start] = Visit { ratio: Ratio(nat(1), nat(1)), start }

  var part: List<Size> = [start], next = 0
  while next < part.size {
    invariant is_partial_forest(graph, found) and only_adds(old found, found, start)
    invariant every node in part {
      node < found.size and found[node] is not none and (old found)[node] is none
    }

    invariant every node, visit in found {
      visit is none or (old found)[node] is not none or part.has(node)
    }

    invariant every queue in graph.queues {
      if part[..next].has(queue.from) or part[..next].has(queue.to) {
        found[queue.from] is not none and found[queue.to] is not none
      }
    }

    node = part[next]
    next += 1
    visit_neighbors(graph, node, edit found, edit part)
  }
}

// Finds the nodes that share a queue with `node`, and adds those that are new to `part`.
fn visit_neighbors(graph: Graph, node: Size, edit found: [Visit?], edit part: List<Size>) {
  proved require is_partial_forest(graph, found) and node < found.size and found[node] is not none
  spec start = (old found)[node]?.start else 0
  claim is_partial_forest(graph, found) and only_adds(old found, found, start)
  claim lists_new(old found, found, old part, part)
  claim every queue in graph.queues {
    if queue.from == node or queue.to == node {
      found[queue.from] is not none and found[queue.to] is not none
    }
  }

  queues = graph.nodes[node].inputs + graph.nodes[node].outputs
  for done, through in queues {
    invariant is_partial_forest(graph, found) and only_adds(old found, found, start)
    invariant every index in queues[..done] {
      found[graph.queues[index].from] is not none and found[graph.queues[index].to] is not none
    }

    other = other_end(graph.queues[through], node)
    if found[other] is none {
      visit = found[node] else panic("a node's neighbors are visited once it has been found")
      found[other] = visit.follow(graph, node, through)
      part.push(other)
    }
  }
}

fn other_end(queue: Queue, node: Size) -> Size {
  if queue.from == node { queue.to } else { queue.from }
}

// Returns the visit to the node at the other end of a queue from this one, which is `node`.
fn Visit.follow(self, graph: Graph, node: Size, through: Size) -> Visit {
  proved require through < graph.queues.size
  spec via = graph.queues[through]
  proved require (via.from == node or via.to == node) and is_forced(graph, node, self)
  claim result.start == @start and result.through == through
  claim is_forced(graph, other_end(via, node), result)
  claim if via.from == node {
    agrees(via, @ratio, result.ratio)
  } else {
    agrees(via, result.ratio, @ratio)
  }

  queue = graph.queues[through]
  (top, bottom) = if queue.from == node {
    (queue.produced, queue.consumed)
  } else {
    (queue.consumed, queue.produced)
  }

  ratio = Ratio(@ratio.top.mul(nat(top)), @ratio.bottom.mul(nat(bottom)))
  prove every tally: Tally {
    if tally.solves(graph) {
      is_scaled(tally.of(@start), ratio, tally.of(other_end(queue, node)))
    }
  } by {
    scaled_along(
      tally.of(@start),
      tally.of(node),
      @ratio,
      tally.of(other_end(queue, node)),
      ratio,
      top,
      bottom,
    )
  }

  Visit { ratio, start: @start, through, depth: @depth + 1 }
}

fn check(graph: Graph, visits: [Visit], index: Size) {
  proved require is_forest(graph, visits) and index < graph.queues.size
  claim if succeeds {
    agrees(
      graph.queues[index],
      visits[graph.queues[index].from].ratio,
      visits[graph.queues[index].to].ratio,
    )
  }

  claim if fails Inconsistent(problem) { is_to_blame(graph, problem) }

  queue = graph.queues[index]
  (from, to) = (visits[queue.from].ratio, visits[queue.to].ratio)
  (top, bottom) = (to.top.mul(from.bottom), to.bottom.mul(from.top))
  if top.mul(nat(queue.consumed)).compare(bottom.mul(nat(queue.produced))) == 0 { return }

  others = path(graph, visits, queue.from, queue.to)
  prove every tally: Tally {
    not (tally.balances(queue) and tally.balances_all(graph, others))
  } by {
    if tally.balances(queue) {
      balanced_if_agrees(queue, tally.of(queue.from), from, tally.of(queue.to), to)
    }
  }

  fail Inconsistent {
    queue: index,
    by_queue: Ratio(nat(queue.produced), nat(queue.consumed)),
    others,
    by_others: Ratio(top, bottom),
  }
}

// Returns the queues that the search followed between two nodes, by going back from both until
// they meet.
fn path(graph: Graph, visits: [Visit], from: Size, to: Size) -> List<Size> {
  proved require is_forest(graph, visits) and from < visits.size and to < visits.size
  claim ties(graph, visits, result, from, to)

  var up = List<Size>(), down = List<Size>(), near = from, far = to
  while near != far {
    // The queues so far fix each end's firings relative to the node that it has reached.
    invariant ties(graph, visits, up, from, near) and ties(graph, visits, down, to, far)

    if visits[near].depth >= visits[far].depth {
      near = step_back(graph, visits, proof_only(from), near, edit up)
    } else {
      far = step_back(graph, visits, proof_only(to), far, edit down)
    }
  }

  proof ties_both(graph, visits, up, down, from, near, to)
  up + down.reversed()
}

// Adds the queue that led to `node` to a path from `first`, and returns the node at its other end.
fn step_back(
  graph: Graph,
  visits: [Visit],
  first: ProofOnly<Size>,
  node: Size,
  edit queues: List<Size>,
) -> Size {
  proved require is_forest(graph, visits) and ties(graph, visits, queues, first, node)
  claim ties(graph, visits, queues, first, result)

  through = visits[node].through else panic("a queue's nodes are found from the same start")
  proof ties_further(graph, visits, queues, first, node, through)
  queues.push(through)
  other_end(graph.queues[through], node)
}

// Multiplies the ratios in each part of the graph by the least number that makes them all whole.
fn whole_numbers(graph: Graph, visits: [Visit]) -> List<Count> {
  proved require is_forest(graph, visits)
  claim if succeeds { result.size == visits.size and is_fewest(graph, result) }
  claim if succeeds {
    every queue in graph.queues {
      in_proportion(
        result[queue.from],
        visits[queue.from].ratio,
        result[queue.to],
        visits[queue.to].ratio,
      )
    }
  }

  claim if fails { is_too_large(graph) }

  scales = common_bottoms(graph, visits)
  var repetitions = List<Count>()
  for node, visit in visits {
    invariant repetitions.size == node and is_fewest(graph, repetitions)
    invariant every earlier, count in repetitions {
      is_scaled(scales[visits[earlier].start].value(), visits[earlier].ratio, count)
    }

    scale = scales[visit.start]
    count = visit.ratio.top.mul(divide(scale, visit.ratio.bottom))
    prove is_scaled(scale.value(), visit.ratio, count.value())
    prove every tally: Tally {
      if tally.solves(graph) { count.value() <= tally.of(node) }
    } by {
      smaller_scale(
        visit.ratio,
        scale.value(),
        count.value(),
        tally.of(visit.start),
        tally.of(node),
      )
    }

    repetitions.push(to_count(count))
  }

  prove every queue in graph.queues {
    in_proportion(
      repetitions[queue.from],
      visits[queue.from].ratio,
      repetitions[queue.to],
      visits[queue.to].ratio,
    )
  } by {
    scaled_alike(
      scales[visits[queue.from].start].value(),
      repetitions[queue.from],
      visits[queue.from].ratio,
      repetitions[queue.to],
      visits[queue.to].ratio,
    )
  }

  repetitions
}

// Returns the least common multiple of the bottoms in each part, by the node where its search
// began.
fn common_bottoms(graph: Graph, visits: [Visit]) -> List<Nat> {
  proved require is_forest(graph, visits)
  claim are_scales(graph, visits, result)

  var scales = List.filled(visits.size, nat(1))
  for node, visit in visits {
    invariant are_scales(graph, visits[..node], scales)

    scale = lcm(scales[visit.start], visit.ratio.bottom)
    proof scales_grow(graph, visits[..node], scales, visit, scale)
    scales[visit.start] = scale
  }

  scales
}

fn check_size(graph: Graph, repetitions: [Count]) {
  proved require repetitions.size == graph.nodes.size and is_fewest(graph, repetitions)
  claim if fails { is_too_large(graph) }

  var samples = i128(0)
  for done, queue in graph.queues {
    invariant every tally: Tally {
      if tally.solves(graph) { samples <= tally.samples(graph.queues[..done]) }
    }

    samples += i128(repetitions[queue.from]) * queue.produced + queue.initial
    if samples > max_count { fail TooLarge {} }
  }
}

fn to_count(number: Nat) -> Count {
  if number.to_u64() is some(small) and Count.of(small) is some(count) { return count }
  fail TooLarge {}
}
