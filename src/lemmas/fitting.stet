// Why the cycles of a period can be added up by node, and the checks set the pace.
part of fitting

// The cycles of the firings of the nodes before `end`.
spec fn work_before(graph: Graph, fired: [Size], end: Int) -> Int {
  fired.sum(node => if node < end { costs.firing_cycles(graph, node) } else { 0 })
}

proof fn work_of_next(graph: Graph, fired: [Size], node: Size) {
  claim work_before(graph, fired, node + 1)
    == work_before(graph, fired, node) + times_fired(fired, node) * costs.firing_cycles(graph, node)

  if fired.size > 0 { work_of_next(graph, fired[..fired.size - 1], node) }
}

proof fn work_of_all(graph: Graph, fired: [Size]) {
  claim work_before(graph, fired, 0) == 0
  claim work_before(graph, fired, graph.nodes.size) == work(graph, fired)

  if fired.size > 0 { work_of_all(graph, fired[..fired.size - 1]) }
}

proof fn work_of_machine(graph: Graph, machine: Machine, fired: [Size]) {
  require is_machine_for(graph, machine)
  claim timeline.work(machine, fired) == work(graph, fired)

  if fired.size > 0 { work_of_machine(graph, machine, fired[..fired.size - 1]) }
}
