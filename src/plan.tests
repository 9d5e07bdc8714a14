import ./balance
import ./feedback
import ./model
import ./samples { Link, graph_of, link, random_links }

// Plays the steps one firing at a time, and gives each live queue its part of an empty block.
fn expect_safe(graph: Graph, plan: Program) {
  var counts = model.initial_levels(graph), peaks = model.initial_levels(graph)
  for node in model.unrolled(plan.steps) {
    expect model.can_fire(graph, counts, node)

    var is_owned = List.filled(packing.block_size(plan.slots), false)
    for index, queue in graph.queues {
      held = counts[index] + if queue.from == node { Int(queue.produced) } else { 0 }
      peaks[index] = max(peaks[index], held)
      if held == 0 { continue }

      slot = plan.slots[index]
      for address in slot.offset..slot.offset + slot.size {
        expect not is_owned[address]
        is_owned[address] = true
      }
    }

    model.fire(graph, edit counts, node)
  }

  expect counts == model.initial_levels(graph)
  expect peaks == plan.slots.map(slot => Int(slot.size))
}

test "each queue has just the room that it needs, and has it alone while it's live" (seed: u32) {
  graph = graph_of(random_links(seed, has_feedback: each(false, true)))
  plan = compile(graph) catch feedback.Deadlock(_) { return }
  expect_safe(graph, plan.unwidened(graph, 1))
  expect_safe(graph, plan.widened(graph, 2))
}

// The claims say nothing about a call that panics, which an overflow would.
test "counts near the limit are compiled and widened, or refused as too large" (seed: u32) {
  // With a second link, no rate is over the limit by itself, which the notation would refuse.
  small = random_links(seed, has_feedback: true) + [link(7, 1, 8, 1)]
  repetitions = (compile(graph_of(small)) catch feedback.Deadlock(_) { return }).repetitions
  samples =
    graph_of(small).queues.sum(queue => queue.initial + repetitions[queue.from] * queue.produced)

  // Scaling every queue alike leaves the repetitions as they were.
  (factor, is_over) = each(((1 << 56) / samples, false), ((1 << 56) / samples + 1, true))
  links = small.map(l => Link {
    ..l,
    produced: l.produced * factor,
    consumed: l.consumed * factor,
    initial: l.initial * factor,
  })

  plan = compile(graph_of(links)) catch balance.TooLarge(_) {
    expect is_over
    return
  }

  expect not is_over and plan.repetitions == repetitions

  // A far slower sink makes the whole graph loop a trillion times in a period.
  graph = graph_of(small + [link(small[0].from, 1, 9, (1 << 40) + 15)])
  slow = compile(graph)
  expect slow.widened(graph, 3).slots.size == graph.queues.size
}
