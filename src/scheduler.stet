// Builds a looped schedule, by putting the nodes in order and then nesting loops around them.
//
// A queue with enough initial samples for a whole period never makes its consumer wait, so the
// order can ignore it. Nodes that still wait for one another in a circle become a cluster. A
// cluster's own period may be shorter, and then more queues can be ignored, so it's scheduled in
// the same way. Only a circle that won't come apart is left to the feedback module.
//
// There are two orders, depth first and fastest first, and either may need far less memory.
part lemmas/scheduler

import graph as digraph
import ./balance { is_balanced }
import ./budget { Allowance }
import ./dataflow { Graph, Queue }
import ./feedback { Member }
import ./kinds { Count }
import ./nesting { Cluster, Traffic }
import ./schedule { Step }
import ./unrolling { fires_each, firings, never_dry, times_fired }

// There's no second schedule if both orders are the same.
pub data Schedules { depth_first: List<Step>, fastest_first: List<Step>? }

// The same, for some of the nodes.
data Clusters { depth_first: Cluster, fastest_first: Cluster? = none }

// Each node fires as often as `repetitions` says, and the steps can loop forever.
pub spec fn is_period(graph: Graph, repetitions: [Count], steps: [Step]) -> Bool {
  fires_each(firings(steps), repetitions, 1)
    and every queue in graph.queues { unrolling.is_cycle(queue, firings(steps)) }
}

// Returns one period, with the nodes in each order.
pub fn build(graph: Graph, repetitions: [Count], allowance: Allowance = Allowance {}) -> Schedules {
  proved require is_balanced(graph, repetitions)
  claim if succeeds { is_period(graph, repetitions, result.depth_first) }
  claim if succeeds and result.fastest_first is some(steps) { is_period(graph, repetitions, steps) }
  claim if fails feedback.Deadlock(problem) { feedback.is_to_blame(graph, problem) }

  nodes = List<Size>.filled_by(graph.nodes.size, node => node)
  var left = allowance
  Clusters { depth_first, fastest_first } = cluster(graph, repetitions, nodes, edit left)
  proof whole_graph_loops(graph, repetitions, nodes, depth_first)

  // The second order is a period for the same reason.
  proof if fastest_first is some(whole) { whole_graph_loops(graph, repetitions, nodes, whole) }
  Schedules {
    depth_first: schedule.looped(depth_first.repetitions, depth_first.steps),
    fastest_first: fastest_first.map(whole => schedule.looped(whole.repetitions, whole.steps)),
  }
}

// Schedules the shortest period of some nodes, as if the others weren't there. It does both orders
// at once, so that a tight loop, which is slow to untangle, is only untangled once.
fn cluster(
  graph: Graph,
  repetitions: [Count],
  nodes: [Size],
  edit allowance: Allowance,
) -> Clusters {
  proved require is_balanced(graph, repetitions) and are_nodes_of(graph, nodes)
  claim if succeeds { schedules(result.depth_first, graph, repetitions, nodes) }
  claim if succeeds and result.fastest_first is some(whole) {
    schedules(whole, graph, repetitions, nodes)
  }

  claim if fails feedback.Deadlock(problem) { feedback.is_to_blame(graph, problem) }

  periods = common_divisor(repetitions, nodes)
  members = members_of(graph, repetitions, nodes, periods)

  // A node that waits for nothing, not even itself, isn't a loop and needs no allowance.
  if members is [member] and member.inputs.is_empty() {
    alone = Cluster { steps: [:fire(member.firings, member.node)], repetitions: periods }
    proof unrolling.times_fired_of_repeated([member.node], member.firings)
    proof untangled_schedules(graph, repetitions, nodes, members, alone)
    return Clusters { depth_first: alone }
  }

  groups = depth_first_order(members)
  group_of = positions(groups)

  // The library that finds the order isn't proved, and trying the firings out works without one.
  if groups.size == 1 or not is_in_order(members, groups, group_of) {
    tight = Cluster {
      steps: feedback.untangle(graph, members, edit allowance),
      repetitions: periods,
    }

    proof untangled_schedules(graph, repetitions, nodes, members, tight)
    return Clusters { depth_first: tight }
  }

  var parts = List<Cluster>(), alternatives = List<Cluster?>()
  for done, group in groups {
    invariant parts.size == done
      and every index, part in parts { schedules(part, graph, repetitions, groups[index]) }
    invariant alternatives.size == done and every index, alternative in alternatives {
      if alternative is some(part) { schedules(part, graph, repetitions, groups[index]) }
    }

    both = cluster(graph, repetitions, group, edit allowance) catch feedback.TooTight(problem) {
      // A deadlock in another loop comes first.
      for later in groups[done + 1..] {
        _ = cluster(graph, repetitions, later, edit allowance) catch feedback.TooTight(_) {
          continue
        }
      }

      fail problem
    }

    parts.push(take both.depth_first)
    alternatives.push(take both.fastest_first)
  }

  depth_first = nesting.nest(parts, traffic_between(graph, repetitions, group_of))
  proof nested_schedules(
    graph, repetitions, nodes, periods, members, groups, group_of, parts, depth_first,
  )

  // The second order is checked too, and left out if it's wrong or would give the same steps.
  order = fastest_first_order(members, group_of, parts)
  fast_groups = order.map(index => groups[index])
  fast_group_of = positions(fast_groups)
  is_same = fast_groups == groups and alternatives.all(part => part is none)
  if is_same or not is_in_order(members, fast_groups, fast_group_of) {
    return Clusters { depth_first }
  }

  fast_parts = order.map(index => alternatives[index] else parts[index])
  fastest_first = nesting.nest(fast_parts, traffic_between(graph, repetitions, fast_group_of))
  proof nested_schedules(
    graph, repetitions, nodes, periods, members, fast_groups, fast_group_of, fast_parts,
    fastest_first,
  )
  Clusters { depth_first, fastest_first }
}

fn common_divisor(repetitions: [Count], nodes: [Size]) -> Count {
  claim is_gcd(result, repetitions, nodes)

  var common = repetitions[nodes[0]]
  for node in nodes { common = common.gcd(repetitions[node]) }
  common
}

// Returns each node's part in one of `periods` periods.
fn members_of(graph: Graph, repetitions: [Count], nodes: [Size], periods: Count) -> List<Member> {
  proved require repetitions.size == graph.nodes.size and are_nodes_of(graph, nodes)
  claim feedback.are_members_of(graph, result)
    and describe(result, graph, repetitions, nodes, periods)

  inside = Set.of(nodes)
  nodes.map(node => member_of(graph, inside, node, repetitions[node] / periods))
}

fn member_of(graph: Graph, inside: Set<Size>, node: Size, count: Count) -> Member {
  claim result.node == node and result.firings == count
  claim every queue in result.inputs { graph.has_queue(queue) and queue.to == node }
  claim every queue in graph.queues {
    if queue.to == node and inside.has(queue.from) and not is_stocked(queue, count) {
      any input in result.inputs { identical(input, queue) }
    }
  }

  inputs = graph.nodes[node].inputs.map(queue => graph.queues[queue])
  Member {
    node,
    firings: count,
    inputs: inputs.filter(queue => inside.has(queue.from) and may_wait(queue, count)),
  }
}

// Whether a queue's initial samples may run out within this many firings of its consumer.
fn may_wait(queue: Queue, count: Count) -> Bool {
  // A queue from a node to itself is refilled by each firing.
  queue.initial < queue.consumed * if queue.from == queue.to { 1 } else { count }
}

// Returns the group that each node is in.
fn positions(groups: [List<Size>]) -> Map<Size, Size> {
  claim every node, index in result { index < groups.size and groups[index].has(node) }

  var group_of = Map<Size, Size>()
  for index, group in groups {
    for node in group { group_of[node] = index }
  }

  group_of
}

// Whether each member is in just one group, which comes no earlier than those that it waits for.
fn is_in_order(members: [Member], groups: [List<Size>], group_of: Map<Size, Size>) -> Bool {
  claim if result { are_ordered(members, groups, group_of) }

  inside = Set.of(members.map(member => member.node))
  every index, group in groups {
    group.all(node => inside.has(node) and group_of.get(node) == index)
  }
    and members.all(member => {
      group_of.get(member.node) is some(own)
        and member.inputs.all(queue => group_of.get(queue.from) is some(awaited) and awaited <= own)
    })
}

fn traffic_between(graph: Graph, repetitions: [Count], group_of: Map<Size, Size>) -> List<Traffic> {
  graph.queues.filter_map(queue => Traffic {
    from: try group_of.get(queue.from),
    to: try group_of.get(queue.to),
    samples: repetitions[queue.from] * queue.produced,
  })
}

// Groups the nodes that wait for one another in a circle, and puts each group after those that it
// waits for. The order is depth first from the sinks, which finishes one branch before it starts
// another, and so keeps lifetimes short.
fn depth_first_order(members: [Member]) -> List<List<Size>> {
  var place = Map<Size, Size>(), waits = List<(Int, Int)>()
  for index, member in members { place[member.node] = index }
  for index, member in members {
    for queue in member.inputs { waits.push((index, place[queue.from])) }
  }

  components = linked(members.size, waits).strongly_connected_components()
  between = waits.map(((consumer, producer)) => {
    (Int(components.labels[consumer]), Int(components.labels[producer]))
  })

  sinks_first = List.filled_by(components.count, index => components.count - 1 - index)
  groups = components.to_lists()
  linked(components.count, between)
    .postorder(sinks_first)
    .map(group => { groups[group].sorted().map(index => members[index].node) })
}

// Returns the parts' positions in a new order. Of those that have nothing left to wait for, the one
// that repeats most often goes next, or the earliest of equals. So the fast nodes of every branch
// are neighbors, and can share an inner loop. Unconnected parts of the graph aren't mixed.
fn fastest_first_order(
  members: [Member],
  group_of: Map<Size, Size>,
  parts: [Cluster],
) -> List<Size> {
  var feeds = List<(Int, Int)>(), awaited = List.filled(parts.size, 0)
  for member in members {
    for queue in member.inputs {
      (producer, consumer) = (group_of[queue.from], group_of[queue.to])
      if producer == consumer { continue }
      feeds.push((producer, consumer))
      awaited[consumer] += 1
    }
  }

  flow = linked(parts.size, feeds)
  islands = flow.connected_components().labels
  ranks = List.filled_by(parts.size, part => (islands[part], -parts[part].repetitions, part))
  sources = List<Size>.filled_by(parts.size, part => part).filter(part => awaited[part] == 0)
  var ready = Heap.of(sources, (a, b) => ranks[a] < ranks[b]), order = List<Size>()
  while ready.pop((a, b) => ranks[a] < ranks[b]) is some(part) {
    order.push(part)
    for consumer in flow.successors(part) {
      awaited[consumer] -= 1
      if awaited[consumer] == 0 { ready.push(consumer, (a, b) => ranks[a] < ranks[b]) }
    }
  }

  order
}

fn linked(node_count: Size, edges: [(Int, Int)]) -> digraph.Graph {
  digraph.Graph.from_edges(node_count, edges) else panic("every queue joins two nodes of the graph")
}
