// Why clusters that are scheduled on their own make up a schedule of the whole graph.
part of scheduler

spec fn are_nodes_of(graph: Graph, nodes: [Size]) -> Bool {
  every node in nodes { node < graph.nodes.size }
}

spec fn divides_all(times: Int, repetitions: [Count], nodes: [Size]) -> Bool {
  times > 0 and every node in nodes { node < repetitions.size and repetitions[node] % times == 0 }
}

spec fn is_gcd(common: Int, repetitions: [Count], nodes: [Size]) -> Bool {
  divides_all(common, repetitions, nodes) and every times: Count {
    if divides_all(times, repetitions, nodes) { common % times == 0 }
  }
}

// The cluster fires just these nodes, feeds the queues between them, and has their shortest period.
spec fn schedules(cluster: Cluster, graph: Graph, repetitions: [Count], nodes: [Size]) -> Bool {
  every node: Size {
    cluster.fires(node) == nodes.has(node)
      and if nodes.has(node) {
        repetitions.get(node) is some(count) and cluster.total(node) == count
      }
  }
    and every queue in graph.queues { cluster.feeds(queue) }
    and every times: Count {
      if divides_all(times, repetitions, nodes) { cluster.repetitions % times == 0 }
    }
}

// There's a member for each node, which lists all the queues between them that it may wait for.
spec fn describe(
  members: [Member],
  graph: Graph,
  repetitions: [Count],
  nodes: [Size],
  periods: Count,
) -> Bool {
  members.size == nodes.size and every index, member in members {
    member.node == nodes[index]
      and repetitions.get(member.node) is some(count)
      and member.firings == count / periods
      and every queue in graph.queues {
        if queue.to == member.node
            and nodes.has(queue.from)
            and not is_stocked(queue, member.firings) {
          any input in member.inputs { identical(input, queue) }
        }
      }
  }
}

spec fn is_stocked(queue: Queue, count: Int) -> Bool {
  queue.initial >= queue.consumed * if queue.from == queue.to { 1 } else { count }
}

spec fn are_ordered(members: [Member], groups: [List<Size>], group_of: Map<Size, Size>) -> Bool {
  every index, group in groups {
    every node in group {
      group_of.get(node) == index and any member in members { member.node == node }
    }
  }
    and every member in members {
      group_of.get(member.node) is some(own) and every queue in member.inputs {
        group_of.get(queue.from) is some(awaited) and awaited <= own
      }
    }
}

spec fn Subgraph.allows(self, order: Order) -> Bool {
  are_ordered(@members, order.groups, order.group_of) and every node, index in order.group_of {
    index < order.groups.size and order.groups[index].has(node)
  }
}

spec fn schedule_each(
  parts: [Cluster],
  graph: Graph,
  repetitions: [Count],
  groups: [List<Size>],
) -> Bool {
  parts.size == groups.size
    and every index, part in parts { schedules(part, graph, repetitions, groups[index]) }
}

spec fn are_parts_of(
  parts: Parts,
  graph: Graph,
  repetitions: [Count],
  groups: [List<Size>],
) -> Bool {
  schedule_each(parts.depth_first, graph, repetitions, groups)
    and parts.fastest_first.size == groups.size
    and every index, alternative in parts.fastest_first {
      if alternative is some(part) { schedules(part, graph, repetitions, groups[index]) }
    }
}

// Any order suits a queue that its consumer never waits for.
proof fn stocked_is_fed(queue: Queue, count: Int, nodes: [Size]) {
  require is_stocked(queue, count), times_fired(nodes, queue.to) <= count
  require queue.from != queue.to or queue.produced == queue.consumed
  claim never_dry(queue, queue.initial, nodes)

  if queue.from == queue.to {
    prove every at in 0..nodes.size { unrolling.growth(queue, nodes[..at]) == 0 } by {
      unrolling.growth_by_counts(queue, nodes[..at])
    }
  }
}

proof fn untangled_schedules(
  graph: Graph,
  repetitions: [Count],
  nodes: [Size],
  members: [Member],
  tight: Cluster,
) {
  spec order = firings(tight.steps)

  require is_balanced(graph, repetitions), is_gcd(tight.repetitions, repetitions, nodes)
  require describe(members, graph, repetitions, nodes, tight.repetitions),
    feedback.is_safe_for(members, order)
  require every member in members { times_fired(order, member.node) == member.firings }

  claim schedules(tight, graph, repetitions, nodes)

  prove every queue in graph.queues { tight.feeds(queue) } by {
    if nodes.find(queue.to) is some(index) and is_stocked(queue, members[index].firings) {
      stocked_is_fed(queue, members[index].firings, order)
    }
  }
}

proof fn nested_schedules(
  graph: Graph,
  repetitions: [Count],
  nodes: [Size],
  periods: Count,
  members: [Member],
  groups: [List<Size>],
  group_of: Map<Size, Size>,
  parts: [Cluster],
  whole: Cluster,
) {
  require is_balanced(graph, repetitions), divides_all(periods, repetitions, nodes)
  require describe(members, graph, repetitions, nodes, periods),
    are_ordered(members, groups, group_of)
  require every node, index in group_of { index < groups.size and groups[index].has(node) }
  require parts.size == groups.size,
    every index, part in parts { schedules(part, graph, repetitions, groups[index]) }
  require if nesting.share_no_node(parts) { nesting.is_nesting_of(whole, parts) }
  claim schedules(whole, graph, repetitions, nodes)

  prove every index, part in parts {
    every node: Size {
      if part.fires(node) {
        group_of.get(node) == index and nodes.has(node) and part.total(node) == repetitions[node]
      }
    }
  }

  prove nesting.share_no_node(parts)
  prove every index, node in nodes {
    members[index].node == node and group_of.get(node) is some(own) and parts[own].fires(node)
  }

  prove every node: Size {
    whole.fires(node) == nodes.has(node)
      and if nodes.has(node) { whole.total(node) == repetitions[node] }
  }

  prove every times: Count {
    if divides_all(times, repetitions, nodes) { whole.repetitions % times == 0 }
  }

  prove every queue in graph.queues { whole.feeds(queue) } by {
    if nodes.find(queue.to) is some(index) and nodes.has(queue.from) {
      if is_stocked(queue, members[index].firings) {
        prove times_fired(firings(whole.steps), queue.to) * periods <= repetitions[queue.to]
        stocked_is_fed(queue, members[index].firings, firings(whole.steps))
      } else {
        prove nesting.flows_forward(queue, parts)
      }
    }
  }
}

proof fn whole_graph_loops(graph: Graph, repetitions: [Count], nodes: [Size], whole: Cluster) {
  require is_balanced(graph, repetitions), schedules(whole, graph, repetitions, nodes)
  require nodes.size == graph.nodes.size, every index, node in nodes { node == index }

  spec period = unrolling.repeated(firings(whole.steps), whole.repetitions)
  claim fires_each(period, repetitions, 1)
    and every queue in graph.queues { unrolling.is_cycle(queue, period) }

  prove every node: Size { nodes.has(node) == (node < nodes.size) }

  unrolling.times_fired_of_repeated(firings(whole.steps), whole.repetitions)
  prove every queue in graph.queues { unrolling.is_cycle(queue, period) } by {
    nesting.balanced_in_each_run(queue, whole)
    unrolling.cycle_repeats(queue, firings(whole.steps), whole.repetitions)
  }
}
