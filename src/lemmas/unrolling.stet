// How counts and levels behave when firings are joined and repeated.
part of unrolling

pub proof fn growth_of_repeated(queue: Queue, nodes: [Size], count: Int) {
  require count >= 0
  claim growth(queue, repeated(nodes, count)) == count * growth(queue, nodes)

  if count > 0 { growth_of_repeated(queue, nodes, count - 1) }
}

pub proof fn growth_by_counts(queue: Queue, nodes: [Size]) {
  claim growth(queue, nodes)
    == times_fired(nodes, queue.from) * queue.produced
      - times_fired(nodes, queue.to) * queue.consumed

  if nodes.size > 0 { growth_by_counts(queue, nodes[..nodes.size - 1]) }
}
