// What each node costs on the designer's chip.
import ./dataflow { Graph, Node }

// Returns the cycles that one firing of a node takes.
pub fn cycles(graph: Graph, index: Size) -> Int {
  claim result == firing_cycles(graph, index)

  node = graph.nodes[index]
  if node.overrides.cycles is some(own) { return own }

  graph.samples_moved(index) + node.kind.weights()
}

// The same for claims, which add it up over any number of firings.
pub spec fn firing_cycles(graph: Graph, index: Size) -> Int {
  node = graph.nodes.get(index) else return 0
  node.overrides.cycles
    else (
      node.inputs.sum(queue => graph.queues.get(queue)?.consumed else 0)
        + node.outputs.sum(queue => graph.queues.get(queue)?.produced else 0)
        + if node.kind is :lowpass(lowpass) { lowpass.taps * lowpass.up } else { 0 }
    )
}

// Returns the samples that a node keeps from one firing to the next.
pub fn state(node: Node) -> Size {
  node.overrides.state else match node.kind {
    :lowpass(lowpass) => lowpass.taps - 1
    :discriminator => 2
    :oscillator(_, _) | :dc_block(_) | :agc(_, _) => 1
    :antenna | :mixer | :add | :gain(_) | :split | :envelope | :block(_, _) | :speaker(_) => 0
  }
}

// Returns the weights that each node is charged for. Of those that share them, that's the first.
pub fn weights(graph: Graph) -> List<Size> {
  var charged = Set<(Int, u64, Int)>()
  graph.nodes.map(node => {
    :lowpass(lowpass) = node.kind else return 0
    design = (lowpass.taps, lowpass.cutoff.abs().bits(), lowpass.up)  // A cutoff may be -0.
    if charged.has(design) { return 0 }
    charged.add(design)
    node.kind.weights()
  })
}
