// Builds a looped schedule, by putting the nodes in order and then nesting loops around them.
import graph as digraph
import ./dataflow { Graph }
import ./kinds { Count }
import ./nesting { Cluster, Traffic }
import ./schedule { Step }

// The graph has a feedback path.
pub data HasFeedback {}

// Returns one period, in which each node fires as often as `repetitions` says.
pub fn build(graph: Graph, repetitions: [Count]) -> List<Step> {
  groups = in_order(graph.nodes.size, graph.queues.map(queue => (Int(queue.to), Int(queue.from))))
  if groups.size < graph.nodes.size or graph.queues.any(queue => queue.from == queue.to) {
    fail HasFeedback {}
  }

  var place = List<Size>.filled(graph.nodes.size, 0)
  for index, group in groups { place[group[0]] = index }

  clusters =
    groups.map(group => Cluster { steps: [:fire(1, group[0])], repetitions: repetitions[group[0]] })
  traffic = graph.queues.map(queue => Traffic {
    from: place[queue.from],
    to: place[queue.to],
    samples: repetitions[queue.from] * queue.produced,
  })

  whole = nesting.nest(clusters, traffic)
  schedule.looped(whole.repetitions, whole.steps)
}

// Groups the nodes that wait for one another in a circle, and puts each group after those that it
// waits for. A wait is a consumer and its producer. The order is depth first from the sinks, which
// finishes one branch before it starts another, and so keeps lifetimes short.
fn in_order(node_count: Size, waits: [(Int, Int)]) -> List<List<Int>> {
  components = linked(node_count, waits).strongly_connected_components()
  between = waits.map(((consumer, producer)) => {
    (Int(components.labels[consumer]), Int(components.labels[producer]))
  })

  sinks_first = List.filled_by(components.count, index => components.count - 1 - index)
  groups = components.to_lists()
  linked(components.count, between).postorder(sinks_first).map(group => groups[group].sorted())
}

fn linked(node_count: Size, edges: [(Int, Int)]) -> digraph.Graph {
  digraph.Graph.from_edges(node_count, edges) else panic("every queue joins two nodes of the graph")
}
