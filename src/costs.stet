// What each node costs on the designer's chip.
import ./dataflow { Graph }

// Returns the cycles that one firing of a node takes.
pub fn cycles(graph: Graph, index: Size) -> Int {
  node = graph.nodes[index]
  if node.overrides.cycles is some(own) { return own }

  taken = node.inputs.sum(queue => Int(graph.queues[queue].consumed))
  given = node.outputs.sum(queue => Int(graph.queues[queue].produced))
  taken + given + if node.kind is :lowpass(lowpass) { lowpass.taps * lowpass.up } else { 0 }
}
