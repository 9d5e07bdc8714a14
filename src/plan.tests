import random
import ./balance
import ./feedback
import ./graphs { Link, graph_of, link, random_links, text_of }
import ./levels
import ./model
import ./notation

// Plays the steps one firing at a time, and gives each live queue its part of an empty block.
fn expect_safe(graph: Graph, plan: Program) {
  var counts = model.initial_levels(graph), peaks = model.initial_levels(graph)
  for node in model.unrolled(plan.steps) {
    expect model.can_fire(graph, counts, node)

    var is_owned = List.filled(packing.block_size(plan.slots), false)
    for index, queue in graph.queues {
      held = counts[index] + if queue.from == node { Int(queue.produced) } else { 0 }
      peaks[index] = max(peaks[index], held)
      if held == 0 { continue }

      slot = plan.slots[index]
      for address in slot.offset..slot.offset + slot.size {
        expect not is_owned[address]
        is_owned[address] = true
      }
    }

    model.fire(graph, edit counts, node)
  }

  expect counts == model.initial_levels(graph)
  expect peaks == plan.slots.map(slot => Int(slot.size))
}

test "each queue has just the room that it needs, and has it alone while it's live" (seed: u32) {
  graph = graph_of(random_links(seed, has_feedback: each(false, true)))
  plan = compile(graph) catch feedback.Deadlock(_) { return }
  expect_safe(graph, plan.unwidened(graph, 1))
  expect_safe(graph, plan.widened(graph, 2))
}

// The claims say nothing about a call that panics, which an overflow would.
test "counts near the limit are compiled and widened, or refused as too large" (seed: u32) {
  // With a second link, no rate is over the limit by itself, which the notation would refuse.
  small = random_links(seed, has_feedback: true) + [link(7, 1, 8, 1)]
  repetitions = (compile(graph_of(small)) catch feedback.Deadlock(_) { return }).repetitions
  samples =
    graph_of(small).queues.sum(queue => queue.initial + repetitions[queue.from] * queue.produced)

  // Scaling every queue alike leaves the repetitions as they were.
  (factor, is_over) = each(((1 << 56) / samples, false), ((1 << 56) / samples + 1, true))
  links = small.map(l => Link {
    ..l,
    produced: l.produced * factor,
    consumed: l.consumed * factor,
    initial: l.initial * factor,
  })

  plan = compile(graph_of(links)) catch balance.TooLarge(_) {
    expect is_over
    return
  }

  expect not is_over and plan.repetitions == repetitions

  // A far slower sink makes the whole graph loop a trillion times in a period.
  graph = graph_of(small + [link(small[0].from, 1, 9, (1 << 40) + 15)])
  slow = compile(graph)
  expect slow.widened(graph, 3).slots.size == graph.queues.size
}

// Returns a tree of splits and decimators, with a node for each name. Of any two nodes' rates, one
// is a multiple of the other.
fn random_tree(edit rng: random.Rng, names: [Int]) -> List<Link> {
  var decimations: List<Int> = [1], links = List<Link>()
  for stage in 0..4 { decimations.push(decimations[stage] * rng.between(2, 100)) }

  var stages: List<Int> = [0]
  for child in 1..names.size {
    parent = rng.below(child)
    stages.push(min(stages[parent] + rng.below(3), 4))
    down = decimations[stages[child]] / decimations[stages[parent]]
    links.push(link(names[parent], 1, names[child], down))
  }

  links
}

fn expect_small_trees(seed: u32) {
  var rng = random.new(seed), names = List.filled_by(rng.between(6, 24), node => node)
  rng.shuffle(edit names)

  // There's one tree, or two that aren't connected.
  cut = each(names.size, names.size / 2)
  var links = random_tree(edit rng, names[..cut]) + random_tree(edit rng, names[cut..])
  rng.shuffle(edit links)
  graph = graph_of(links)
  enough = links.sum(l => l.consumed)
  compiled = compile(graph)

  // The packing is heuristic, and may leave gaps between the queues that are live together.
  expect packing.block_size(compiled.slots) <= 2 * enough

  built = scheduler.build(graph, compiled.repetitions)
  fastest = laid_out(graph, compiled.repetitions, built.fastest_first else built.depth_first)
  expect packing.block_size(compiled.slots) <= packing.block_size(fastest.slots)
  for node in 0..graph.nodes.size {
    expect fastest.slots.filter(slot => slot.lifetime.has(node)).sum(slot => Int(slot.size))
      <= enough
  }
}

test "trees of decimators need room for just one firing's samples in each queue" (seed: u32) {
  expect_small_trees(seed)
}

test "so does a tree whose packing leaves gaps" { expect_small_trees(505298065) }

// A monitor plays more slowly if its rows of samples don't stay in the processor's cache.
test "widened branches that share a loop reuse the rows that earlier ones have read" {
  branches = 32
  var links: List<Link> = [link(0, 1, 1, 1)]
  for branch in 0..branches {
    (tone, mixer, decimator) = (3 * branch + 2, 3 * branch + 3, 3 * branch + 4)
    down = [8, 6, 12][branch % 3]
    links += [link(1, 1, mixer, 1), link(tone, 1, mixer, 1), link(mixer, 1, decimator, down)]
  }

  graph = graph_of(links)
  widened = compile(graph).widened(graph, widening.max_width)

  // There's a row for each branch, and two for the tone and the output of the mixer that's firing.
  expect packing.block_size(widened.slots) <= (branches + 2) * widening.max_width
}

test "a receiver with branches gets the same block however its lines are ordered" (seed: u32) {
  (text, block) = each((graphs.meter, 402), (graphs.three_rates, 221), (graphs.rejoined, 1025))
  var rng = random.new(seed), lines = text.lines()
  rng.shuffle(edit lines)

  // A node has to be declared before it's connected.
  lines.sort_by(line => line.contains("->"))
  expect packing.block_size(compile(notation.parse(lines.join("\n"))).slots) == block
}

// Returns each queue's slot under these steps, at the offset that the file gives, if any.
fn plain_slots(graph: Graph, steps: [Step]) -> List<Slot> {
  graph.queues.map(queue => Slot {
    size: queue.initial + levels.swing(steps, queue).highest,
    lifetime: lifetimes.lifetime(steps, queue),
    offset: queue.fixed_at else 0,
    is_fixed: queue.fixed_at is not none,
  })
}

fn collide(a: Slot, b: Slot) -> Bool {
  max(a.offset, b.offset) < min(a.end(), b.end()) and a.lifetime.has_any(b.lifetime)
}

fn expect_real_clash(graph: Graph, steps: [Step], clash: Clash) {
  slots = plain_slots(graph, steps)
  for room in [clash.first, clash.second] {
    expect graph.queues[room.queue].fixed_at == room.offset and slots[room.queue].size == room.size
  }

  expect clash.first.queue < clash.second.queue
  expect collide(slots[clash.first.queue], slots[clash.second.queue])
}

test "fixed queues are in their places and the rest as low as they go, or else they clash" (
  seed: u32,
) {
  text = text_of(random_links(seed, has_feedback: each(false, true)))
  graph = notation.parse(graphs.with_random_offsets(text, seed))
  built = scheduler.build(graph, balance.solve(graph)) catch feedback.Deadlock(_) { return }
  plan = compile(graph) catch NoLayout(problem) {
    expect_real_clash(graph, built.depth_first, problem.depth_first)
    if built.fastest_first is some(steps) {
      expect_real_clash(graph, steps, problem.fastest_first else panic("an order wasn't tried"))
    }

    return
  }

  expect_safe(graph, plan.unwidened(graph, 1))
  expect_safe(graph, plan.widened(graph, 2))
  for index, slot in plan.slots {
    if graph.queues[index].fixed_at is some(offset) {
      expect slot.offset == offset
      continue
    }

    others = plan.slots[..index] + plan.slots[index + 1..]
    for offset in 0..slot.offset {
      expect others.any(other => collide(other, Slot { ..slot, offset }))
    }
  }
}

test "queues can always be fixed where the compiler put them, whichever order it chose" (
  seed: u32,
) {
  text = text_of(random_links(seed, has_feedback: each(false, true)))
  free = compile(notation.parse(text)) catch feedback.Deadlock(_) { return }
  fixed = compile(notation.parse(graphs.with_offsets(text, queue => free.slots[queue].offset)))
  expect fixed.slots.map(slot => slot.offset) == free.slots.map(slot => slot.offset)
  expect packing.block_size(fixed.slots) <= packing.block_size(free.slots)
}

test "a widened plan leaves out the gap below a fixed queue" {
  graph = notation.parse("a = antenna\nb = speaker\na -> b at 1000000000")
  expect packing.block_size(compile(graph).widened(graph, 100).slots) == 100
}
