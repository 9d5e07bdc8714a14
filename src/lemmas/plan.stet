// Why a packed layout is safe, in one period and in any number of them.
part of plan

spec fn are_enough(slots: [Slot], graph: Graph, period: [Size]) -> Bool {
  slots.size == graph.queues.size and every index, queue in graph.queues {
    fits(queue, period, slots[index].size)
      and lifetimes.covers(slots[index].lifetime, queue, queue.initial, period)
  }
}

proof fn safe_is_cycle(graph: Graph, period: [Size], slots: [Slot]) {
  require is_safe(graph, period, slots)
  claim every queue in graph.queues { is_cycle(queue, period) }
}

proof fn layout_is_safe(graph: Graph, period: [Size], needed: [Slot], slots: [Slot]) {
  require are_enough(needed, graph, period), packing.is_layout_of(slots, needed)
  claim is_safe(graph, period, slots)
}

proof fn periods_are_safe(graph: Graph, period: [Size], slots: [Slot], count: Int) {
  require count >= 1, is_safe(graph, period, slots)
  claim is_safe(graph, repeated(period, count), slots)

  if count > 1 {
    periods_are_safe(graph, period, slots, count - 1)
    safe_in_turn(graph, repeated(period, count - 1), period, slots)
  }
}

proof fn safe_in_turn(graph: Graph, first: [Size], second: [Size], slots: [Slot]) {
  require is_safe(graph, first, slots), is_safe(graph, second, slots)

  spec both = first + second
  claim is_safe(graph, both, slots)

  prove every queue in graph.queues {
    every at in 0..both.size {
      is_live(queue, both, at)
        == if at < first.size {
          is_live(queue, first, at)
        } else {
          is_live(queue, second, at - first.size)
        }
    }
  }
}
