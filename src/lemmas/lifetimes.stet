// Why it's enough to look at a loop's body once, in the iteration where the queue is fullest.
part of lifetimes

pub proof fn covers_both(live: BitSet, queue: Queue, start: Int, first: [Size], second: [Size]) {
  require covers(live, queue, start, first),
    covers(live, queue, start + growth(queue, first), second)
  claim covers(live, queue, start, first + second)
}

pub proof fn covers_repeated(
  live: BitSet,
  queue: Queue,
  start: Int,
  fullest: Int,
  nodes: [Size],
  count: Int,
) {
  require count >= 1, start <= fullest, start + (count - 1) * growth(queue, nodes) <= fullest
  require covers(live, queue, fullest, nodes)
  claim covers(live, queue, start, repeated(nodes, count))

  if count > 1 {
    covers_repeated(live, queue, start, fullest, nodes, count - 1)
    unrolling.growth_of_repeated(queue, nodes, count - 1)
    covers_both(live, queue, start, repeated(nodes, count - 1), nodes)
  }
}

proof fn covers_firing(live: BitSet, queue: Queue, start: Int, node: Size, count: Int) {
  require count >= 1
  require if start > 0 or node == queue.from or node == queue.to { live.has(node) }
  claim covers(live, queue, start, repeated([node], count))
}
