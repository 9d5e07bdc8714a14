// Why a schedule can be cut in halves, and a loop has only its body's nodes.
part of outline

proof fn firings_of_halves(steps: [Step], half: Int) {
  require 0 <= half <= steps.size
  claim firings(steps) == firings(steps[..half]) + firings(steps[half..])

  if half < steps.size { firings_of_halves(steps[..steps.size - 1], half) }
}

proof fn has_repeated(set: BitSet, nodes: [Size], count: Int) {
  require every node in nodes { set.has(node) }
  claim every node in repeated(nodes, count) { set.has(node) }

  if count > 0 { has_repeated(set, nodes, count - 1) }
}
