// Builds a looped schedule, by putting the nodes in order and then nesting loops around them.
//
// A queue with enough initial samples for a whole period never makes its consumer wait, so the
// order can ignore it. Nodes that still wait for one another in a circle become a cluster. A
// cluster's own period may be shorter, and then more queues can be ignored, so it's scheduled in
// the same way. Only a circle that won't come apart is left to the feedback module.
//
// There are two orders, depth first and fastest first, and either may need far less memory.
part lemmas/scheduler

import graph as digraph
import ./balance { is_balanced }
import ./budget { Allowance }
import ./dataflow { Graph, Queue }
import ./feedback { Member }
import ./kinds { Count }
import ./nesting { Cluster, Traffic }
import ./schedule { Step }
import ./unrolling { fires_each, firings, never_dry, times_fired }

// There's no second schedule if both orders are the same.
pub data Schedules { depth_first: List<Step>, fastest_first: List<Step>? }

// The same, for some of the nodes.
data Clusters { depth_first: Cluster, fastest_first: Cluster? = none }

// Each node fires as often as `repetitions` says, and the steps can loop forever.
pub spec fn is_period(graph: Graph, repetitions: [Count], steps: [Step]) -> Bool {
  fires_each(firings(steps), repetitions, 1)
    and every queue in graph.queues { unrolling.is_cycle(queue, firings(steps)) }
}

// Returns one period, with the nodes in each order.
pub fn build(graph: Graph, repetitions: [Count], allowance: Allowance = Allowance {}) -> Schedules {
  proved require is_balanced(graph, repetitions)
  claim if succeeds { is_period(graph, repetitions, result.depth_first) }
  claim if succeeds and result.fastest_first is some(steps) { is_period(graph, repetitions, steps) }
  claim if fails feedback.Deadlock(problem) { feedback.is_to_blame(graph, problem) }

  nodes = List<Size>.filled_by(graph.nodes.size, node => node)
  var left = allowance
  Clusters { depth_first, fastest_first } = cluster(graph, repetitions, nodes, edit left)
  proof whole_graph_loops(graph, repetitions, nodes, depth_first)

  // The second order is a period for the same reason.
  proof if fastest_first is some(whole) { whole_graph_loops(graph, repetitions, nodes, whole) }
  Schedules {
    depth_first: schedule.looped(depth_first.repetitions, depth_first.steps),
    fastest_first: fastest_first.map(whole => schedule.looped(whole.repetitions, whole.steps)),
  }
}

// Schedules the shortest period of some nodes, as if the others weren't there. It does both orders
// at once, so that a tight loop, which is slow to untangle, is only untangled once.
fn cluster(
  graph: Graph,
  repetitions: [Count],
  nodes: [Size],
  edit allowance: Allowance,
) -> Clusters {
  proved require is_balanced(graph, repetitions) and are_nodes_of(graph, nodes)
  claim if succeeds { schedules(result.depth_first, graph, repetitions, nodes) }
  claim if succeeds and result.fastest_first is some(whole) {
    schedules(whole, graph, repetitions, nodes)
  }

  claim if fails feedback.Deadlock(problem) { feedback.is_to_blame(graph, problem) }

  periods = common_divisor(repetitions, nodes)
  members = members_of(graph, repetitions, nodes, periods)
  subgraph = Subgraph { graph, repetitions, nodes, periods, members }

  // The library that finds the order isn't proved, and trying the firings out works without one.
  order = subgraph.checked_order(depth_first_order(subgraph.members))
  if order is some(depth_first) and depth_first.groups.size > 1 {
    parts = cluster_each(graph, repetitions, depth_first.groups, edit allowance)
    return Clusters {
      depth_first: subgraph.nest(depth_first, parts.depth_first),
      fastest_first: subgraph.nest_fastest_first(depth_first, parts),
    }
  }

  Clusters { depth_first: subgraph.schedule_whole(edit allowance) }
}

// Each group's cluster in each order. It has no second one if that would be the same.
data Parts { depth_first: List<Cluster> = [], fastest_first: List<Cluster?> = [] }

// A deadlock is reported ahead of a loop that's too tight, so that waits until every group is done.
fn cluster_each(
  graph: Graph,
  repetitions: [Count],
  groups: [List<Size>],
  edit allowance: Allowance,
) -> Parts {
  proved require is_balanced(graph, repetitions)
    and every group in groups { are_nodes_of(graph, group) }
  claim if succeeds { are_parts_of(result, graph, repetitions, groups) }
  claim if fails feedback.Deadlock(problem) { feedback.is_to_blame(graph, problem) }

  var parts = Parts {}, too_tight = List<feedback.TooTight>()
  for done, group in groups {
    // The parts only line up with the groups until one is skipped, and then they aren't returned.
    invariant if too_tight.is_empty() { are_parts_of(parts, graph, repetitions, groups[..done]) }

    both = cluster(graph, repetitions, group, edit allowance) catch feedback.TooTight(problem) {
      too_tight.push(problem)
      continue
    }

    parts.depth_first.push(take both.depth_first)
    parts.fastest_first.push(take both.fastest_first)
  }

  if too_tight.first() is some(problem) { fail problem }
  parts
}

// Some nodes, whose own period comes `periods` times in the graph's.
type Subgraph {
  graph: read Graph,
  repetitions: [Count],
  nodes: [Size],
  periods: Count,
  members: List<Member>,
}
  claim is_balanced(@graph, @repetitions) and is_gcd(@periods, @repetitions, @nodes)
  claim feedback.are_members_of(@graph, @members)
    and describe(@members, @graph, @repetitions, @nodes, @periods)

// Groups of nodes in the order that they fire, and the position of each node's group.
data Order { groups: List<List<Size>>, group_of: Map<Size, Size> }

// Returns none if the groups can't fire in that order.
fn Subgraph.checked_order(self, take groups: List<List<Size>>) -> Order? {
  claim if result is some(order) { order.groups == groups and @allows(order) }

  group_of = positions(groups)
  if is_in_order(@members, groups, group_of) { Order { groups, group_of } } else { none }
}

// Schedules nodes that can't be split into groups.
fn Subgraph.schedule_whole(self, edit allowance: Allowance) -> Cluster {
  claim if succeeds { schedules(result, @graph, @repetitions, @nodes) }
  claim if fails feedback.Deadlock(problem) { feedback.is_to_blame(@graph, problem) }

  // A node that waits for nothing, not even itself, isn't a loop and needs no allowance.
  steps: List<Step> = if @members is [member] and member.inputs.is_empty() {
    proof unrolling.times_fired_of_repeated([member.node], member.firings)
    [:fire(member.firings, member.node)]
  } else {
    feedback.untangle(@graph, @members, edit allowance)
  }

  whole = Cluster { steps, repetitions: @periods }
  proof untangled_schedules(@graph, @repetitions, @nodes, @members, whole)
  whole
}

fn Subgraph.nest(self, order: Order, parts: [Cluster]) -> Cluster {
  proved require @allows(order) and schedule_each(parts, @graph, @repetitions, order.groups)
  claim schedules(result, @graph, @repetitions, @nodes)

  whole = nesting.nest(parts, traffic_between(@graph, @repetitions, order.group_of))
  proof nested_schedules(
    @graph, @repetitions, @nodes, @periods, @members, order.groups, order.group_of, parts, whole,
  )
  whole
}

// Returns none if the second order is wrong, or would give the same steps as the first.
fn Subgraph.nest_fastest_first(self, depth_first: Order, parts: Parts) -> Cluster? {
  proved require are_parts_of(parts, @graph, @repetitions, depth_first.groups)
  claim if result is some(whole) { schedules(whole, @graph, @repetitions, @nodes) }

  sequence = fastest_first_order(@members, depth_first.group_of, parts.depth_first)
  groups = sequence.map(index => depth_first.groups[index])
  if groups == depth_first.groups and parts.fastest_first.all(part => part is none) { return none }

  order = try @checked_order(groups)
  @nest(order, sequence.map(index => parts.fastest_first[index] else parts.depth_first[index]))
}

fn common_divisor(repetitions: [Count], nodes: [Size]) -> Count {
  claim is_gcd(result, repetitions, nodes)

  var common = repetitions[nodes[0]]
  for node in nodes { common = common.gcd(repetitions[node]) }
  common
}

// Returns each node's part in one of `periods` periods.
fn members_of(graph: Graph, repetitions: [Count], nodes: [Size], periods: Count) -> List<Member> {
  proved require repetitions.size == graph.nodes.size and are_nodes_of(graph, nodes)
  claim feedback.are_members_of(graph, result)
    and describe(result, graph, repetitions, nodes, periods)

  inside = Set.of(nodes)
  nodes.map(node => member_of(graph, inside, node, repetitions[node] / periods))
}

fn member_of(graph: Graph, inside: Set<Size>, node: Size, count: Count) -> Member {
  claim result.node == node and result.firings == count
  claim every queue in result.inputs { graph.has_queue(queue) and queue.to == node }
  claim every queue in graph.queues {
    if queue.to == node and inside.has(queue.from) and not is_stocked(queue, count) {
      any input in result.inputs { identical(input, queue) }
    }
  }

  inputs = graph.nodes[node].inputs.map(queue => graph.queues[queue])
  Member {
    node,
    firings: count,
    inputs: inputs.filter(queue => inside.has(queue.from) and may_wait(queue, count)),
  }
}

// Whether a queue's initial samples may run out within this many firings of its consumer.
fn may_wait(queue: Queue, count: Count) -> Bool {
  // A queue from a node to itself is refilled by each firing.
  queue.initial < queue.consumed * if queue.from == queue.to { 1 } else { count }
}

// Returns the group that each node is in.
fn positions(groups: [List<Size>]) -> Map<Size, Size> {
  claim every node, index in result { index < groups.size and groups[index].has(node) }

  var group_of = Map<Size, Size>()
  for index, group in groups {
    for node in group { group_of[node] = index }
  }

  group_of
}

// Whether each member is in just one group, which comes no earlier than those that it waits for.
fn is_in_order(members: [Member], groups: [List<Size>], group_of: Map<Size, Size>) -> Bool {
  claim if result { are_ordered(members, groups, group_of) }

  inside = Set.of(members.map(member => member.node))
  every index, group in groups {
    group.all(node => inside.has(node) and group_of.get(node) == index)
  }
    and members.all(member => {
      group_of.get(member.node) is some(own)
        and member.inputs.all(queue => group_of.get(queue.from) is some(awaited) and awaited <= own)
    })
}

fn traffic_between(graph: Graph, repetitions: [Count], group_of: Map<Size, Size>) -> List<Traffic> {
  graph.queues.filter_map(queue => Traffic {
    from: try group_of.get(queue.from),
    to: try group_of.get(queue.to),
    samples: repetitions[queue.from] * queue.produced,
  })
}

// Groups the nodes that wait for one another in a circle, and puts each group after those that it
// waits for. The order is depth first from the sinks, which finishes one branch before it starts
// another, and so keeps lifetimes short.
fn depth_first_order(members: [Member]) -> List<List<Size>> {
  var place = Map<Size, Size>(), waits = List<(Int, Int)>()
  for index, member in members { place[member.node] = index }
  for index, member in members {
    for queue in member.inputs { waits.push((index, place[queue.from])) }
  }

  components = linked(members.size, waits).strongly_connected_components()
  between = waits.map(((consumer, producer)) => {
    (Int(components.labels[consumer]), Int(components.labels[producer]))
  })

  sinks_first = List.filled_by(components.count, index => components.count - 1 - index)
  groups = components.to_lists()
  linked(components.count, between)
    .postorder(sinks_first)
    .map(group => { groups[group].sorted().map(index => members[index].node) })
}

// Returns the parts' positions in a new order. Of those that have nothing left to wait for, the one
// that repeats most often goes next, or the earliest of equals. So the fast nodes of every branch
// are neighbors, and can share an inner loop. Unconnected parts of the graph aren't mixed.
fn fastest_first_order(
  members: [Member],
  group_of: Map<Size, Size>,
  parts: [Cluster],
) -> List<Size> {
  var feeds = List<(Int, Int)>(), awaited = List.filled(parts.size, 0)
  for member in members {
    for queue in member.inputs {
      (producer, consumer) = (group_of[queue.from], group_of[queue.to])
      if producer == consumer { continue }
      feeds.push((producer, consumer))
      awaited[consumer] += 1
    }
  }

  flow = linked(parts.size, feeds)
  islands = flow.connected_components().labels
  ranks = List.filled_by(parts.size, part => (islands[part], -parts[part].repetitions, part))
  sources = List<Size>.filled_by(parts.size, part => part).filter(part => awaited[part] == 0)
  var ready = Heap.of(sources, (a, b) => ranks[a] < ranks[b]), order = List<Size>()
  while ready.pop((a, b) => ranks[a] < ranks[b]) is some(part) {
    order.push(part)
    for consumer in flow.successors(part) {
      awaited[consumer] -= 1
      if awaited[consumer] == 0 { ready.push(consumer, (a, b) => ranks[a] < ranks[b]) }
    }
  }

  order
}

fn linked(node_count: Size, edges: [(Int, Int)]) -> digraph.Graph {
  digraph.Graph.from_edges(node_count, edges) else panic("every queue joins two nodes of the graph")
}
