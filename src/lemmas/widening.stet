// Why a widened loop finds its samples wherever the loop did.
//
// A queue that's filled before it's read in a loop's body gets all that the iterations need at
// once. One that's refilled later has both its nodes in that body and nowhere else. So it's
// balanced in each iteration, and begins each with its initial samples, which limit the width.
part of widening

import ../ratios

spec fn appearances_in(steps: [Step], node: Size) -> Int {
  claim result >= 0

  steps.sum(step => match step {
    :fire(_, fired) => Int(fired == node)
    :repeat(_, body) => appearances_in(body, node)
  })
}

spec fn Widener.has_counted(self, steps: [Step]) -> Bool {
  every node: Size {
    appearances_in(steps, node) <= (@appearances.get(node) else 0)
  }
}

spec fn Widener.appears_once(self, node: Size) -> Bool { @appearances.get(node) == 1 }

spec fn node_of(step: Step) -> Size {
  if step is :fire(_, node) { node } else { 0 }
}

spec fn count_of(step: Step) -> Int {
  if step is :fire(count, _) { count } else { 0 }
}

spec fn Widener.is_flat(self, steps: [Step]) -> Bool {
  every at, step in steps {
    step is :fire(_, node)
      and @appears_once(node)
      and every earlier in 0..at { node_of(steps[earlier]) != node }
  }
}

// Each queue that's refilled after this step has the initial samples for `times` iterations of it.
spec fn Widener.allows(self, body: [Step], at: Int, times: Int) -> Bool {
  0 <= at < body.size and every queue in @graph.queues {
    if queue.to == node_of(body[at])
        and any later in at + 1..body.size { node_of(body[later]) == queue.from } {
      times * count_of(body[at]) * queue.consumed <= queue.initial
    }
  }
}

// No other firings of the schedule touch the queue.
spec fn Widener.is_inside(self, queue: Queue, nodes: [Size]) -> Bool {
  @appears_once(queue.from)
    and @appears_once(queue.to)
    and times_fired(nodes, queue.from) > 0
    and times_fired(nodes, queue.to) > 0
}

// These firings could begin with `start` samples in the queue, as part of a whole cycle of it.
spec fn Widener.may_begin(self, queue: Queue, start: Int, nodes: [Size]) -> Bool {
  start >= 0
    and never_dry(queue, start, nodes)
    and if @is_inside(queue, nodes) { start == queue.initial and growth(queue, nodes) == 0 }
}

spec fn Widener.replaces(self, wide: [Size], nodes: [Size]) -> Bool {
  opaque
  unrolling.have_same_counts(wide, nodes) and every queue in @graph.queues {
    every start: ratios.Number {
      if @may_begin(queue, start.value, nodes) { never_dry(queue, start.value, wide) }
    }
  }
}

spec fn Widener.stands_for(self, widened: Widened, nodes: [Size]) -> Bool {
  @replaces(firings(widened.steps), nodes) and if widened.is_flat { @is_flat(widened.steps) }
}

proof fn replaces_at(widener: Widener, wide: [Size], nodes: [Size], queue: Queue, start: Int) {
  require widener.replaces(wide, nodes),
    widener.graph.has_queue(queue),
    widener.may_begin(queue, start, nodes)
  claim widener.may_begin(queue, start, wide) and growth(queue, wide) == growth(queue, nodes)

  unrolling.growth_by_counts(queue, wide)
}

proof fn cycles_are_kept(widener: Widener, nodes: [Size], wide: [Size]) {
  require widener.replaces(wide, nodes)
  claim unrolling.have_same_counts(nodes, wide)
  claim every queue in widener.graph.queues {
    if is_cycle(queue, nodes) { is_cycle(queue, wide) }
  } by {
    replaces_at(widener, wide, nodes, queue, queue.initial)
  }
}

proof fn replaces_in_turn(widener: Widener, widest: [Size], wide: [Size], nodes: [Size]) {
  require widener.replaces(widest, wide), widener.replaces(wide, nodes)
  claim widener.replaces(widest, nodes)

  prove every queue in widener.graph.queues {
    every start: ratios.Number {
      if widener.may_begin(queue, start.value, nodes) { never_dry(queue, start.value, widest) }
    }
  } by {
    replaces_at(widener, wide, nodes, queue, start.value)
  }
}

proof fn replaces_both(
  widener: Widener,
  wide_first: [Size],
  first: [Size],
  wide_second: [Size],
  second: [Size],
) {
  require widener.replaces(wide_first, first), widener.replaces(wide_second, second)
  require every queue in widener.graph.queues {
    if growth(queue, first + second) == 0
        and (widener.is_inside(queue, first) or widener.is_inside(queue, second)) {
      growth(queue, first) == 0
    }
  }

  claim widener.replaces(wide_first + wide_second, first + second)

  prove every queue in widener.graph.queues {
    every start: ratios.Number {
      if widener.may_begin(queue, start.value, first + second) {
        never_dry(queue, start.value, wide_first + wide_second)
      }
    }
  } by {
    unrolling.never_dry_in_turn(queue, start.value, first, second)
    unrolling.never_negative(queue, start.value, first)
    replaces_at(widener, wide_first, first, queue, start.value)
  }
}

// Replaces the first iterations of a loop and the rest, each on its own.
proof fn replaces_iterations(
  widener: Widener,
  body: [Size],
  early: [Size],
  first: Int,
  late: [Size],
  second: Int,
) {
  require first >= 0, second >= 0
  require widener.replaces(early, repeated(body, first)),
    widener.replaces(late, repeated(body, second))
  claim widener.replaces(early + late, repeated(body, first + second))

  unrolling.repeated_in_turn(body, first, second)
  prove every queue in widener.graph.queues {
    if growth(queue, repeated(body, first + second)) == 0 {
      growth(queue, repeated(body, first)) == 0
    }
  } by {
    unrolling.growth_of_repeated(queue, body, first + second)
  }

  replaces_both(widener, early, repeated(body, first), late, repeated(body, second))
}

proof fn replaces_repeated(widener: Widener, wide: [Size], body: [Size], count: Int) {
  require count >= 1, widener.replaces(wide, body)
  claim widener.replaces(repeated(wide, count), repeated(body, count))

  if count > 1 {
    replaces_repeated(widener, wide, body, count - 1)
    replaces_iterations(widener, body, repeated(wide, count - 1), count - 1, wide, 1)
  }
}

proof fn replaces_in_strides(
  widener: Widener,
  body: [Size],
  count: Count,
  width: Count,
  wide: List<Step>,
  rest: [Step],
) {
  require width <= count, widener.replaces(firings(wide), repeated(body, width))
  require widener.replaces(firings(rest), repeated(body, count % width))

  spec strides = [Step.repeat(count / width, wide)]
  claim widener.replaces(firings(strides + rest), repeated(body, count))

  unrolling.firings_of_both(strides, rest)
  replaces_repeated(widener, firings(wide), repeated(body, width), count / width)
  unrolling.repeated_twice(body, width, count / width)
  replaces_iterations(
    widener,
    body,
    firings(strides),
    count / width * width,
    firings(rest),
    count % width,
  )
}

proof fn fired_appears(steps: [Step], node: Size) {
  claim (times_fired(firings(steps), node) > 0) == (appearances_in(steps, node) > 0)

  if steps.last() is some(last) {
    fired_appears(steps[..steps.size - 1], node)
    match last {
      :fire(count, fired) => unrolling.times_fired_of_repeated([fired], count)
      :repeat(count, body) => {
        fired_appears(body, node)
        unrolling.times_fired_of_repeated(firings(body), count)
      }
    }
  }
}

spec fn Widener.are_separate(self, first: [Size], second: [Size]) -> Bool {
  every node: Size {
    if @appears_once(node) {
      times_fired(first, node) == 0 or times_fired(second, node) == 0
    }
  }
}

proof fn step_is_counted(widener: Widener, steps: [Step], at: Int) {
  require widener.has_counted(steps), 0 <= at < steps.size
  claim widener.has_counted([steps[at]])
    and widener.are_separate(firings(steps[..at]), step_firings(steps[at]))

  prove every node: Size {
    appearances_in(steps, node)
      == appearances_in(steps[..at], node)
        + appearances_in([steps[at]], node)
        + appearances_in(steps[at + 1..], node)
  }

  prove every node: Size {
    if widener.appears_once(node) {
      times_fired(firings(steps[..at]), node) == 0
        or times_fired(step_firings(steps[at]), node) == 0
    }
  } by {
    fired_appears([steps[at]], node)
  }
}

// Steps with no loops fire just the nodes that they name.
proof fn flat_fires(steps: [Step]) {
  require every step in steps { step is :fire(_, _) }
  claim every node: Size {
    (times_fired(firings(steps), node) > 0) == any step in steps { node_of(step) == node }
  }

  if steps.last() is some(:fire(count, node)) {
    flat_fires(steps[..steps.size - 1])
    unrolling.times_fired_of_repeated([node], count)
  }
}

proof fn widened_in_turn(
  widener: Widener,
  first: [Size],
  early: Widened,
  second: [Size],
  late: Widened,
) {
  require widener.stands_for(early, first),
    widener.stands_for(late, second),
    widener.are_separate(first, second)
  claim widener.replaces(firings(early.steps + late.steps), first + second)
  claim if early.is_flat and late.is_flat { widener.is_flat(early.steps + late.steps) }

  prove every queue in widener.graph.queues {
    if growth(queue, first + second) == 0
        and (widener.is_inside(queue, first) or widener.is_inside(queue, second)) {
      growth(queue, first) == 0
    }
  } by {
    unrolling.growth_by_counts(queue, first)
  }

  replaces_both(widener, firings(early.steps), first, firings(late.steps), second)
  unrolling.firings_of_both(early.steps, late.steps)
  if early.is_flat and late.is_flat {
    flat_fires(early.steps)
    flat_fires(late.steps)
    prove every a in early.steps {
      every b in late.steps { node_of(a) != node_of(b) }
    }
  }
}

spec fn is_scaled(wide: [Step], body: [Step], times: Int) -> Bool {
  wide.size == body.size and every at, step in body {
    step is :fire(count, node)
      and wide[at] is :fire(scaled, same)
      and same == node
      and scaled == count * times
  }
}

proof fn scaled_counts(body: [Step], wide: [Step], times: Int) {
  require is_scaled(wide, body, times)
  claim every node: Size {
    times_fired(firings(wide), node) == times * times_fired(firings(body), node)
  }

  if body.last() is some(:fire(count, node)) {
    scaled_counts(body[..body.size - 1], wide[..body.size - 1], times)
    unrolling.times_fired_of_repeated([node], count)
    unrolling.times_fired_of_repeated([node], count * times)
  }
}

// What a step's iterations read is there once the steps before it have had theirs.
proof fn scaled_is_stocked(
  widener: Widener,
  body: [Step],
  times: Count,
  queue: Queue,
  start: Int,
  at: Int,
) {
  require widener.is_flat(body), widener.allows(body, at, times), widener.graph.has_queue(queue)
  require widener.may_begin(queue, start, repeated(firings(body), times))
  require node_of(body[at]) == queue.to, queue.from != queue.to

  spec before = firings(body[..at])
  claim times * count_of(body[at]) * queue.consumed <= start + times * growth(queue, before)

  spec after = firings(body[at + 1..])
  unrolling.firings_of_both(body[..=at], body[at + 1..])
  prove firings(body) == before + repeated([queue.to], count_of(body[at])) + after
  unrolling.growth_of_repeated(queue, [queue.to], count_of(body[at]))
  if any later in at + 1..body.size { node_of(body[later]) == queue.from } {
    flat_fires(body)
    unrolling.times_fired_of_repeated(firings(body), times)
    prove widener.is_inside(queue, repeated(firings(body), times))
    flat_fires(body[..at])
    unrolling.growth_by_counts(queue, before)
    prove growth(queue, before) >= 0
  } else {
    flat_fires(body[at + 1..])
    unrolling.growth_by_counts(queue, after)
    prove growth(queue, after) <= 0
    unrolling.never_negative(queue, start, repeated(firings(body), times))
    unrolling.growth_of_repeated(queue, firings(body), times)
  }
}

proof fn scaled_is_fed(
  widener: Widener,
  body: [Step],
  wide: [Step],
  times: Count,
  queue: Queue,
  start: Int,
  done: Int,
) {
  require widener.is_flat(body),
    is_scaled(wide, body, times),
    every at in 0..body.size { widener.allows(body, at, times) }
  require widener.graph.has_queue(queue), queue.from != queue.to, 0 <= done <= body.size
  require widener.may_begin(queue, start, repeated(firings(body), times))
  claim never_dry(queue, start, firings(wide[..done]))

  if done > 0 {
    spec at = done - 1
    spec before = firings(wide[..at])
    spec burst = repeated([node_of(body[at])], count_of(body[at]) * times)
    scaled_is_fed(widener, body, wide, times, queue, start, at)
    if node_of(body[at]) == queue.to {
      scaled_is_stocked(widener, body, times, queue, start, at)
      scaled_counts(body[..at], wide[..at], times)
      unrolling.growth_by_counts(queue, firings(body[..at]))
    }

    unrolling.times_fired_of_repeated([node_of(body[at])], count_of(body[at]) * times)
    unrolling.never_dry_if_stocked(queue, start + growth(queue, before), burst)
    unrolling.never_dry_in_turn(queue, start, before, burst)
  }
}

// A queue from a node to itself only feels how often that node fires.
proof fn own_queue_is_fed(queue: Queue, start: Int, nodes: [Size], wide: [Size]) {
  require queue.from == queue.to,
    never_dry(queue, start, nodes),
    times_fired(nodes, queue.to) == times_fired(wide, queue.to)
  require growth(queue, nodes) == 0
  claim never_dry(queue, start, wide)

  if nodes.find(queue.to) is some(first) { prove queue.produced == queue.consumed }
}

proof fn scaled_replaces(widener: Widener, body: [Step], wide: [Step], times: Count) {
  require widener.is_flat(body),
    is_scaled(wide, body, times),
    every at in 0..body.size { widener.allows(body, at, times) }

  spec nodes = repeated(firings(body), times)
  claim widener.is_flat(wide) and widener.replaces(firings(wide), nodes)

  scaled_counts(body, wide, times)
  unrolling.times_fired_of_repeated(firings(body), times)
  prove every queue in widener.graph.queues {
    every start: ratios.Number {
      if widener.may_begin(queue, start.value, nodes) {
        never_dry(queue, start.value, firings(wide))
      }
    }
  } by {
    if queue.from == queue.to {
      flat_fires(body)
      unrolling.growth_by_counts(queue, nodes)
      own_queue_is_fed(queue, start.value, nodes, firings(wide))
    } else {
      scaled_is_fed(widener, body, wide, times, queue, start.value, body.size)
    }
  }
}

// A later step of the body gives samples to this one.
spec fn Widener.is_fed_back(self, body: [Step], at: Int) -> Bool {
  0 <= at < body.size and any queue in @graph.queues {
    queue.to == node_of(body[at])
      and any later in at + 1..body.size { node_of(body[later]) == queue.from }
  }
}

// The late firings give the early ones nothing, and don't share the reading of the queue with them.
spec fn can_go_ahead(queue: Queue, early: [Size], late: [Size]) -> Bool {
  times_fired(early, queue.to) == 0
    or (times_fired(late, queue.from) == 0 and times_fired(late, queue.to) == 0)
}

proof fn going_ahead_is_fed(queue: Queue, start: Int, early: [Size], late: [Size]) {
  require can_go_ahead(queue, early, late), never_dry(queue, start, late + early)
  claim never_dry(queue, start, early + late)

  if times_fired(early, queue.to) == 0 {
    // The early firings can only add samples, which does the late ones no harm.
    prove growth(queue, early) >= 0
  } else {
    // The late firings don't touch the queue.
    prove growth(queue, late) == 0
    unrolling.never_dry_if_stocked(queue, start + growth(queue, early), late)
  }
}

proof fn split_is_fed(queue: Queue, start: Int, early: [Size], late: [Size], count: Int) {
  require count >= 0, can_go_ahead(queue, early, late)
  require never_dry(queue, start, repeated(early + late, count))
  claim never_dry(queue, start, repeated(early, count) + repeated(late, count))

  if count > 0 {
    spec (ahead, behind) = (repeated(early, count - 1), repeated(late, count - 1))
    spec mixed = repeated(early + late, count - 1)
    unrolling.never_dry_in_turn(queue, start, mixed, early + late)
    split_is_fed(queue, start, early, late, count - 1)
    unrolling.growth_of_repeated(queue, early, count - 1)
    unrolling.growth_of_repeated(queue, late, count - 1)
    unrolling.growth_of_repeated(queue, early + late, count - 1)
    prove growth(queue, mixed) == growth(queue, ahead) + growth(queue, behind)

    // The last iteration's early firings move ahead of all the late ones.
    spec level = start + growth(queue, ahead)
    unrolling.never_dry_in_turn(queue, start, ahead, behind)
    unrolling.never_dry_in_turn(queue, start + growth(queue, mixed), early, late)
    unrolling.times_fired_of_repeated(late, count - 1)
    going_ahead_is_fed(queue, level, early, behind)
    unrolling.never_dry_in_turn(queue, level, early + behind, late)
    unrolling.never_dry_in_turn(queue, start, ahead, early + behind + late)
  }
}

proof fn split_replaces(
  widener: Widener,
  body: [Step],
  cut: Int,
  count: Count,
  wide: [Step],
  narrow: [Step],
) {
  require widener.is_flat(body), 0 <= cut <= body.size
  require every at in 0..cut { not widener.is_fed_back(body, at) }

  spec (early, late) = (firings(body[..cut]), firings(body[cut..]))

  require widener.replaces(firings(wide), repeated(early, count))
  require firings(narrow) == repeated(late, count)

  claim widener.replaces(firings(wide + narrow), repeated(firings(body), count))

  spec (ahead, behind) = (repeated(early, count), repeated(late, count))
  unrolling.firings_of_both(body[..cut], body[cut..])
  prove firings(body) == early + late
  flat_fires(body[..cut])
  flat_fires(body[cut..])
  prove every node: Size {
    times_fired(early, node) == 0 or times_fired(late, node) == 0
  }

  prove every queue in widener.graph.queues { can_go_ahead(queue, early, late) }
  unrolling.times_fired_of_repeated(early, count)
  unrolling.times_fired_of_repeated(late, count)
  unrolling.times_fired_of_repeated(early + late, count)
  prove every queue in widener.graph.queues {
    every start: ratios.Number {
      if widener.may_begin(queue, start.value, repeated(early + late, count)) {
        never_dry(queue, start.value, ahead + behind)
      }
    }
  } by {
    split_is_fed(queue, start.value, early, late, count)
  }

  prove unrolling.have_same_counts(ahead + behind, repeated(early + late, count))
  prove widener.replaces(ahead + behind, repeated(early + late, count))
  prove widener.replaces(behind, behind)
  prove every queue in widener.graph.queues {
    if growth(queue, ahead + behind) == 0
        and (widener.is_inside(queue, ahead) or widener.is_inside(queue, behind)) {
      growth(queue, ahead) == 0
    }
  } by {
    unrolling.growth_by_counts(queue, ahead)
    unrolling.growth_by_counts(queue, behind)
  }

  replaces_both(widener, firings(wide), ahead, behind, behind)
  unrolling.firings_of_both(wide, narrow)
  replaces_in_turn(widener, firings(wide + narrow), ahead + behind, repeated(early + late, count))
}
