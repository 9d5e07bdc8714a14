// What the search knows about the ratios that it finds, and why they settle every solution.
part of balance

// `count` is `scale` times the ratio.
spec fn is_scaled(scale: Int, ratio: Ratio, count: Int) -> Bool {
  opaque
  count * ratio.bottom.value() == scale * ratio.top.value()
}

// The two counts are to each other as the two ratios are.
spec fn in_proportion(a: Int, of_a: Ratio, b: Int, of_b: Ratio) -> Bool {
  opaque
  a * of_b.top.value() * of_a.bottom.value() == b * of_a.top.value() * of_b.bottom.value()
}

// Firing the queue's nodes in these ratios balances it.
spec fn agrees(queue: Queue, from: Ratio, to: Ratio) -> Bool {
  in_proportion(queue.consumed, from, queue.produced, to)
}

// Every solution fires the node in the ratio that was found.
spec fn is_forced(graph: Graph, node: Int, visit: Visit) -> Bool {
  visit.start < graph.nodes.size and every tally: Tally {
    if tally.solves(graph) {
      is_scaled(tally.of(visit.start), visit.ratio, tally.of(node))
    }
  }
}

// What `search` returns: each node's ratio is forced, and follows from the queue that led to it.
spec fn is_forest(graph: Graph, visits: [Visit]) -> Bool {
  visits.size == graph.nodes.size
    and every queue in graph.queues { visits[queue.from].start == visits[queue.to].start }
    and every node, visit in visits {
      is_forced(graph, node, visit)
        and if visit.through is some(index) {
          graph.queues.get(index) is some(queue)
            and (queue.from == node or queue.to == node)
            and agrees(queue, visits[queue.from].ratio, visits[queue.to].ratio)
        }
    }
}

// The same, of the nodes that have been found so far.
spec fn is_partial_forest(graph: Graph, found: [Visit?]) -> Bool {
  found.size == graph.nodes.size and every node, entry in found {
    if entry is some(visit) {
      is_forced(graph, node, visit)
        and if visit.through is some(index) {
          graph.queues.get(index) is some(queue)
            and (queue.from == node or queue.to == node)
            and found[queue.from] is some(from)
            and found[queue.to] is some(to)
            and agrees(queue, from.ratio, to.ratio)
        }
    }
  }
}

// A queue's nodes were found from the same start, or neither has been.
spec fn has_whole_parts(graph: Graph, found: [Visit?]) -> Bool {
  found.size == graph.nodes.size
    and every queue in graph.queues { found[queue.from]?.start == found[queue.to]?.start }
}

spec fn only_adds(before: [Visit?], after: [Visit?], start: Int) -> Bool {
  after.size == before.size and every node, entry in after {
    identical(entry, before[node])
      or (before[node] is none and entry is some(visit) and visit.start == start)
  }
}

// `longer` is `part`, and then the nodes that have been found since.
spec fn lists_new(before: [Visit?], after: [Visit?], part: [Size], longer: [Size]) -> Bool {
  after.size == before.size
    and part.is_prefix_of(longer)
    and every node in longer[part.size..] {
      node < after.size and before[node] is none and after[node] is not none
    }
    and every node, entry in after {
      entry is none or before[node] is not none or longer.has(node)
    }
}

// Whatever balances these queues fires the two nodes in the ratios that were found.
spec fn ties(graph: Graph, visits: [Visit], queues: [Size], a: Int, b: Int) -> Bool {
  0 <= a < visits.size
    and 0 <= b < visits.size
    and every index in queues { index < graph.queues.size }
    and every tally: Tally {
      if tally.balances_all(graph, queues) {
        in_proportion(tally.of(a), visits[a].ratio, tally.of(b), visits[b].ratio)
      }
    }
}

// Each part's scale makes its visits whole, and divides what any solution has in its place.
spec fn are_scales(graph: Graph, visits: [Visit], scales: [Nat]) -> Bool {
  scales.size == graph.nodes.size
    and every scale in scales { scale.value() > 0 }
    and every visit in visits {
      visit.start < scales.size and divides(visit.ratio.bottom.value(), scales[visit.start].value())
    }
    and every tally: Tally {
      if tally.solves(graph) {
        every start, scale in scales { divides(scale.value(), tally.of(start)) }
      }
    }
}

proof fn cancel(a: Int, b: Int, factor: Int) {
  require factor > 0
  claim (a * factor == b * factor) == (a == b)
}

proof fn scaled_along(scale: Int, a: Int, of_a: Ratio, b: Int, of_b: Ratio, top: Int, bottom: Int) {
  require top > 0, bottom > 0, a * top == b * bottom
  require is_scaled(scale, of_a, a), in_proportion(bottom, of_a, top, of_b)
  claim is_scaled(scale, of_b, b)

  cancel(b * of_b.bottom.value(), scale * of_b.top.value(), bottom * of_a.bottom.value())
}

proof fn scaled_alike(scale: Int, a: Int, of_a: Ratio, b: Int, of_b: Ratio) {
  require is_scaled(scale, of_a, a), is_scaled(scale, of_b, b)
  claim in_proportion(a, of_a, b, of_b)
}

proof fn balanced_if_agrees(queue: Queue, a: Int, from: Ratio, b: Int, to: Ratio) {
  require a > 0, b > 0

  spec is_even = a * queue.produced == b * queue.consumed
  claim if agrees(queue, from, to) { is_even == in_proportion(a, from, b, to) }
  claim if is_even and in_proportion(a, from, b, to) { agrees(queue, from, to) }

  spec top = to.top.value() * from.bottom.value()
  spec bottom = from.top.value() * to.bottom.value()
  cancel(a * queue.produced, b * queue.consumed, top)
  cancel(a * top, b * bottom, queue.produced)
}

proof fn proportion_in_turn(a: Int, of_a: Ratio, b: Int, of_b: Ratio, c: Int, of_c: Ratio) {
  require in_proportion(a, of_a, b, of_b), in_proportion(c, of_c, b, of_b)
  claim in_proportion(a, of_a, c, of_c)

  cancel(
    a * of_c.top.value() * of_a.bottom.value(),
    c * of_a.top.value() * of_c.bottom.value(),
    of_b.top.value(),
  )
}

proof fn ties_further(
  graph: Graph,
  visits: [Visit],
  queues: [Size],
  first: Size,
  node: Size,
  through: Size,
) {
  require is_forest(graph, visits),
    ties(graph, visits, queues, first, node),
    visits[node].through == through

  spec queue = graph.queues[through]
  spec next = other_end(queue, node)
  claim ties(graph, visits, queues + [through], first, next)

  prove every tally: Tally {
    if tally.balances_all(graph, queues + [through]) {
      in_proportion(tally.of(first), visits[first].ratio, tally.of(next), visits[next].ratio)
    }
  } by {
    prove tally.balances(queue) and tally.balances_all(graph, queues)
    balanced_if_agrees(
      queue,
      tally.of(queue.from),
      visits[queue.from].ratio,
      tally.of(queue.to),
      visits[queue.to].ratio,
    )
    proportion_in_turn(
      tally.of(first),
      visits[first].ratio,
      tally.of(node),
      visits[node].ratio,
      tally.of(next),
      visits[next].ratio,
    )
  }
}

proof fn ties_both(
  graph: Graph,
  visits: [Visit],
  up: [Size],
  down: [Size],
  from: Size,
  middle: Size,
  to: Size,
) {
  require ties(graph, visits, up, from, middle), ties(graph, visits, down, to, middle)
  claim ties(graph, visits, up + down.reversed(), from, to)

  prove every tally: Tally {
    if tally.balances_all(graph, up + down.reversed()) {
      in_proportion(tally.of(from), visits[from].ratio, tally.of(to), visits[to].ratio)
    }
  } by {
    prove tally.balances_all(graph, up) and tally.balances_all(graph, down)
    proportion_in_turn(
      tally.of(from),
      visits[from].ratio,
      tally.of(middle),
      visits[middle].ratio,
      tally.of(to),
      visits[to].ratio,
    )
  }
}

proof fn smaller_scale(ratio: Ratio, scale: Int, count: Int, other_scale: Int, other_count: Int) {
  require other_scale > 0, divides(scale, other_scale)
  require is_scaled(scale, ratio, count), is_scaled(other_scale, ratio, other_count)
  claim count <= other_count
}

proof fn scales_grow(graph: Graph, visits: [Visit], scales: [Nat], visit: Visit, scale: Nat) {
  require are_scales(graph, visits, scales),
    visits.size < graph.nodes.size,
    is_forced(graph, visits.size, visit)

  spec before = scales[visit.start].value()
  spec bottom = visit.ratio.bottom.value()

  require ratios.is_lcm(scale.value(), before, bottom)

  claim are_scales(graph, visits + [visit], scales.with_item_at(visit.start, scale))
}
