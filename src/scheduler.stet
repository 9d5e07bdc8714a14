// Builds a looped schedule, by putting the nodes in order and then nesting loops around them.
//
// A queue with enough initial samples for a whole period never makes its consumer wait, so the
// order can ignore it. Nodes that still wait for one another in a circle become a cluster. A
// cluster's own period may be shorter, and then more queues can be ignored, so it's scheduled in
// the same way. Only a circle that won't come apart is left to the feedback module.
import graph as digraph
import ./dataflow { Graph, Queue }
import ./feedback { Member }
import ./kinds { Count }
import ./nesting { Cluster, Traffic }
import ./schedule { Step }

// Returns one period, in which each node fires as often as `repetitions` says.
pub fn build(graph: Graph, repetitions: [Count]) -> List<Step> {
  claim if fails feedback.Deadlock(problem) { feedback.is_to_blame(graph, problem) }

  whole = cluster(graph, repetitions, List.filled_by(graph.nodes.size, node => node))
  schedule.looped(whole.repetitions, whole.steps)
}

// Schedules the shortest period of some nodes, as if the others weren't there.
fn cluster(graph: Graph, repetitions: [Count], nodes: [Size]) -> Cluster {
  claim if fails feedback.Deadlock(problem) { feedback.is_to_blame(graph, problem) }

  var periods = repetitions[nodes[0]]
  var place = Map<Size, Size>()
  for index, node in nodes {
    periods = periods.gcd(repetitions[node])
    place[node] = index
  }

  members = nodes.map(node => {
    firings = repetitions[node] / periods
    inputs = graph.nodes[node].inputs.map(queue => graph.queues[queue])
    Member {
      node,
      firings,
      inputs: inputs.filter(queue => place.has(queue.from) and may_wait(queue, firings)),
    }
  })

  var waits = List<(Int, Int)>()
  for index, member in members {
    for queue in member.inputs { waits.push((index, place[queue.from])) }
  }

  groups = in_order(nodes.size, waits).map(group => group.map(index => nodes[index]))
  if groups.size == 1 {
    return Cluster { steps: feedback.untangle(graph, members), repetitions: periods }
  }

  var clusters = List<Cluster>()
  for group in groups { clusters.push(cluster(graph, repetitions, group)) }
  nesting.nest(clusters, traffic_between(graph, repetitions, groups))
}

// Whether a queue's initial samples may run out within this many firings of its consumer.
fn may_wait(queue: Queue, firings: Count) -> Bool {
  // A queue from a node to itself is refilled by each firing.
  queue.initial < queue.consumed * if queue.from == queue.to { 1 } else { firings }
}

fn traffic_between(graph: Graph, repetitions: [Count], groups: [List<Size>]) -> List<Traffic> {
  var group_of = Map<Size, Size>()
  for index, group in groups {
    for node in group { group_of[node] = index }
  }

  graph.queues.filter_map(queue => Traffic {
    from: try group_of.get(queue.from),
    to: try group_of.get(queue.to),
    samples: repetitions[queue.from] * queue.produced,
  })
}

// Groups the nodes that wait for one another in a circle, and puts each group after those that it
// waits for. A wait is a consumer and its producer. The order is depth first from the sinks, which
// finishes one branch before it starts another, and so keeps lifetimes short.
fn in_order(node_count: Size, waits: [(Int, Int)]) -> List<List<Int>> {
  components = linked(node_count, waits).strongly_connected_components()
  between = waits.map(((consumer, producer)) => {
    (Int(components.labels[consumer]), Int(components.labels[producer]))
  })

  sinks_first = List.filled_by(components.count, index => components.count - 1 - index)
  groups = components.to_lists()
  linked(components.count, between).postorder(sinks_first).map(group => groups[group].sorted())
}

fn linked(node_count: Size, edges: [(Int, Int)]) -> digraph.Graph {
  digraph.Graph.from_edges(node_count, edges) else panic("every queue joins two nodes of the graph")
}
