import ./feedback
import ./model
import ./samples { graph_of, random_links }

// Plays the steps one firing at a time, and gives each live queue its part of an empty block.
fn expect_safe(graph: Graph, plan: Program) {
  var counts = model.initial_levels(graph), peaks = model.initial_levels(graph)
  for node in model.unrolled(plan.steps) {
    expect model.can_fire(graph, counts, node)

    var is_owned = List.filled(packing.block_size(plan.slots), false)
    for index, queue in graph.queues {
      held = counts[index] + if queue.from == node { Int(queue.produced) } else { 0 }
      peaks[index] = max(peaks[index], held)
      if held == 0 { continue }

      slot = plan.slots[index]
      for address in slot.offset..slot.offset + slot.size {
        expect not is_owned[address]
        is_owned[address] = true
      }
    }

    model.fire(graph, edit counts, node)
  }

  expect counts == model.initial_levels(graph)
  expect peaks == plan.slots.map(slot => Int(slot.size))
}

test "each queue has just the room that it needs, and has it alone while it's live" (seed: u32) {
  graph = graph_of(random_links(seed, has_feedback: each(false, true)))
  plan = compile(graph) catch feedback.Deadlock(_) { return }
  expect_safe(graph, plan.unwidened(graph, 1))
  expect_safe(graph, plan.widened(graph, 2))
}
