// Solves the balance equations: how often each node has to fire in a period, so that every queue
// gets as many samples as it gives. The arithmetic is on fractions of any size, so the verdict on a
// graph's rates is exact however large its counts would be.
import big { Nat }
import ./dataflow { Graph }
import ./kinds { Count, max_count }
import ./ratios { Ratio, divide, lcm, nat }

// The rates of `queue` disagree with those of `others`, a path from its producer to its consumer
// along or against the arrows. Each ratio is the consumer's firings to the producer's.
pub data Inconsistent { queue: Size, by_queue: Ratio, others: List<Size>, by_others: Ratio }

// The rates are consistent, but a period has more than `max_count` samples.
pub data TooLarge {}

// Returns the fewest firings of each node that balance every queue.
pub fn solve(graph: Graph) -> List<Count> {
  var search = Search { found: List.filled(graph.nodes.size, none) }
  var parts = List<List<Size>>()
  for node in 0..graph.nodes.size {
    if search.found[node] is none { parts.push(search.explore(graph, node)) }
  }

  for queue in 0..graph.queues.size { search.check(graph, queue) }

  var repetitions = List<Count>.filled(graph.nodes.size, 1)
  for part in parts {
    // The part's first node has the ratio 1, so these whole numbers have no common factor.
    var scale = nat(1)
    for node in part { scale = lcm(scale, search.at(node).ratio.bottom) }
    for node in part {
      ratio = search.at(node).ratio
      repetitions[node] = to_count(ratio.top.mul(divide(scale, ratio.bottom)))
    }
  }

  var samples = i128(0)
  for queue in graph.queues {
    samples += i128(repetitions[queue.from]) * queue.produced + queue.initial
    if samples > max_count { fail TooLarge {} }
  }

  repetitions
}

// A breadth-first search that ignores the arrows' directions, so its paths are short.
type Search { found: List<Visit?> }

// A node's firings relative to the node where its search began, and the queue that led to it.
type Visit { ratio: Ratio, through: Size? }

fn Search.at(self, node: Size) -> read Visit {
  @found[node] else panic("a node is only looked up once it has been found")
}

// Finds and returns all the nodes that are connected to `start`.
fn Search.explore(edit self, graph: Graph, start: Size) -> List<Size> {
  @found[start] = Visit { ratio: Ratio(nat(1), nat(1)), through: none }

  var part: List<Size> = [start], next = 0
  while next < part.size {
    node = part[next]
    next += 1
    for through in graph.nodes[node].inputs + graph.nodes[node].outputs {
      queue = graph.queues[through]
      (other, top, bottom) = if queue.from == node {
        (queue.to, queue.produced, queue.consumed)
      } else {
        (queue.from, queue.consumed, queue.produced)
      }

      if @found[other] is none {
        ratio = @at(node).ratio
        scaled = Ratio(ratio.top.mul(nat(top)), ratio.bottom.mul(nat(bottom)))
        @found[other] = Visit { ratio: scaled, through }
        part.push(other)
      }
    }
  }

  part
}

fn Search.check(self, graph: Graph, index: Size) {
  queue = graph.queues[index]
  from = @at(queue.from).ratio
  to = @at(queue.to).ratio
  by_others = Ratio(to.top.mul(from.bottom), to.bottom.mul(from.top))
  by_queue = Ratio(nat(queue.produced), nat(queue.consumed))
  if by_queue == by_others { return }

  up = @path_to(graph, queue.from)
  down = @path_to(graph, queue.to)
  shared = up.common_prefix(down).size
  fail Inconsistent {
    queue: index,
    by_queue,
    others: up[shared..].reversed() + down[shared..],
    by_others,
  }
}

// Returns the queues that the search followed to reach a node.
fn Search.path_to(self, graph: Graph, end: Size) -> List<Size> {
  var path = List<Size>(), node = end
  while @at(node).through is some(through) {
    path.push(through)
    queue = graph.queues[through]
    node = if queue.to == node { queue.from } else { queue.to }
  }

  path.reversed()
}

fn to_count(number: Nat) -> Count {
  if number.to_u64() is some(small) and Count.of(small) is some(count) { return count }
  fail TooLarge {}
}
