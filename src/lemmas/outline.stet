// Why a schedule can be cut in halves, and a piece without a queue's nodes can be passed over.
part of outline

proof fn firings_of_halves(steps: [Step], half: Int) {
  require 0 <= half <= steps.size
  claim firings(steps) == firings(steps[..half]) + firings(steps[half..])

  if half < steps.size { firings_of_halves(steps[..steps.size - 1], half) }
}

proof fn has_repeated(set: BitSet, nodes: [Size], count: Int) {
  require every node in nodes { set.has(node) }
  claim every node in repeated(nodes, count) { set.has(node) }

  if count > 0 { has_repeated(set, nodes, count - 1) }
}

proof fn untouched(queue: Queue, nodes: [Size]) {
  require every node in nodes { node != queue.from and node != queue.to }
  claim growth(queue, nodes) == 0
  claim every at in 0..nodes.size { growth(queue, nodes[..at]) == 0 }
}
