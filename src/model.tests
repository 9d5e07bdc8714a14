// A slow, plain account of what a schedule does to the queues, one firing at a time. It shares no
// code with the compiler.
import ./dataflow { Graph }
import ./schedule { Step }

// Returns the node of each firing, in order.
pub fn unrolled(steps: [Step]) -> List<Size> {
  steps.flat_map(step => match step {
    :fire(count, node) => List.filled(count, node)
    :repeat(count, body) => unrolled(body).repeat(count)
  })
}

// Whether each firing finds its inputs, and the queues end as they began.
pub fn is_period(graph: Graph, firings: [Size]) -> Bool {
  var levels = initial_levels(graph)
  for node in firings {
    if not can_fire(graph, levels, node) { return false }
    fire(graph, edit levels, node)
  }

  levels == initial_levels(graph)
}

pub fn initial_levels(graph: Graph) -> List<Int> { graph.queues.map(queue => Int(queue.initial)) }

pub fn can_fire(graph: Graph, levels: [Int], node: Size) -> Bool {
  graph.nodes[node].inputs.all(queue => levels[queue] >= graph.queues[queue].consumed)
}

pub fn fire(graph: Graph, edit levels: [Int], node: Size) {
  for queue in graph.nodes[node].inputs { levels[queue] -= graph.queues[queue].consumed }
  for queue in graph.nodes[node].outputs { levels[queue] += graph.queues[queue].produced }
}

// Fires any node that can, one at a time, until each has had its firings or none can go on.
pub fn deadlocks(graph: Graph, repetitions: [Int]) -> Bool {
  var levels = initial_levels(graph), left = copy repetitions
  nodes = List<Size>.filled_by(left.size, node => node)
  while nodes.find_last_where(node => left[node] > 0 and can_fire(graph, levels, node))
      is some(node) {
    fire(graph, edit levels, node)
    left[node] -= 1
  }

  left.any(count => count > 0)
}
