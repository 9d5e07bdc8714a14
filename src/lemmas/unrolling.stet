// How counts and levels behave when firings are joined and repeated.
part of unrolling

pub proof fn growth_of_repeated(queue: Queue, nodes: [Size], count: Int) {
  require count >= 0
  claim growth(queue, repeated(nodes, count)) == count * growth(queue, nodes)

  if count > 0 { growth_of_repeated(queue, nodes, count - 1) }
}

pub proof fn growth_by_counts(queue: Queue, nodes: [Size]) {
  claim growth(queue, nodes)
    == times_fired(nodes, queue.from) * queue.produced
      - times_fired(nodes, queue.to) * queue.consumed

  if nodes.size > 0 { growth_by_counts(queue, nodes[..nodes.size - 1]) }
}

pub proof fn times_fired_of_repeated(nodes: [Size], count: Int) {
  require count >= 0
  claim every node: Size {
    times_fired(repeated(nodes, count), node) == count * times_fired(nodes, node)
  }

  if count > 0 { times_fired_of_repeated(nodes, count - 1) }
}

pub proof fn firings_of_both(first: [Step], second: [Step]) {
  claim firings(first + second) == firings(first) + firings(second)

  if second.size > 0 { firings_of_both(first, second[..second.size - 1]) }
}

pub proof fn repeated_in_turn(nodes: [Size], first: Int, second: Int) {
  require first >= 0, second >= 0
  claim repeated(nodes, first + second) == repeated(nodes, first) + repeated(nodes, second)

  if second > 0 { repeated_in_turn(nodes, first, second - 1) }
}

pub proof fn repeated_twice(nodes: [Size], inner: Int, outer: Int) {
  require inner >= 0, outer >= 0
  claim repeated(repeated(nodes, inner), outer) == repeated(nodes, outer * inner)

  if outer > 0 {
    repeated_twice(nodes, inner, outer - 1)
    repeated_in_turn(nodes, (outer - 1) * inner, inner)
  }
}

pub proof fn never_dry_in_turn(queue: Queue, start: Int, first: [Size], second: [Size]) {
  claim never_dry(queue, start, first + second)
    == (never_dry(queue, start, first) and never_dry(queue, start + growth(queue, first), second))
}

// A queue that's never dry never holds fewer than no samples.
pub proof fn never_negative(queue: Queue, start: Int, nodes: [Size]) {
  require start >= 0, never_dry(queue, start, nodes)
  claim start + growth(queue, nodes) >= 0

  if nodes.size > 0 { never_negative(queue, start, nodes[..nodes.size - 1]) }
}

// The order doesn't matter to a queue that begins with all that will be read from it.
pub proof fn never_dry_if_stocked(queue: Queue, start: Int, nodes: [Size]) {
  require times_fired(nodes, queue.to) == 0
    or start >= times_fired(nodes, queue.to) * queue.consumed
  claim never_dry(queue, start, nodes)

  if nodes.size > 0 {
    never_dry_if_stocked(queue, start, nodes[..nodes.size - 1])
    growth_by_counts(queue, nodes[..nodes.size - 1])
  }
}

// A queue is emptiest in a loop's first iteration or its last.
pub proof fn never_dry_repeated(queue: Queue, start: Int, nodes: [Size], count: Int) {
  require count >= 1
  claim never_dry(queue, start, repeated(nodes, count))
    == (never_dry(queue, start, nodes)
      and never_dry(queue, start + (count - 1) * growth(queue, nodes), nodes))

  if count > 1 {
    never_dry_repeated(queue, start, nodes, count - 1)
    growth_of_repeated(queue, nodes, count - 1)
    never_dry_in_turn(queue, start, repeated(nodes, count - 1), nodes)
  }
}

pub proof fn cycle_repeats(queue: Queue, nodes: [Size], count: Int) {
  require count >= 1, is_cycle(queue, nodes)
  claim is_cycle(queue, repeated(nodes, count))
}

pub proof fn kept_of_repeated(nodes: [Size], count: Int, is_kept: [Bool]) {
  claim kept(repeated(nodes, count), is_kept) == repeated(kept(nodes, is_kept), count)
  claim if kept(nodes, is_kept) == [] { kept(repeated(nodes, count), is_kept) == [] }

  if count > 0 { kept_of_repeated(nodes, count - 1, is_kept) }
}
