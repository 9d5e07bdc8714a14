// Why a loop has only its body's nodes.
part of outline

proof fn has_repeated(set: BitSet, nodes: [Size], count: Int) {
  require every node in nodes { set.has(node) }
  claim every node in repeated(nodes, count) { set.has(node) }

  if count > 0 { has_repeated(set, nodes, count - 1) }
}
