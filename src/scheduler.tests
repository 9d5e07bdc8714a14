import random
import ./balance
import ./graphs { Link, graph_of, link, random_links }
import ./model

fn schedule_of(links: [Link]) -> Text {
  graph = graph_of(links)
  schedule.text(graph, build(graph, balance.solve(graph)).depth_first)
}

fn fastest_first_of(links: [Link]) -> Text? {
  graph = graph_of(links)
  build(graph, balance.solve(graph)).fastest_first.map(steps => schedule.text(graph, steps))
}

fn Schedules.both(self) -> List<List<Step>> { [@depth_first, @fastest_first else @depth_first] }

fn expect_one_period(graph: Graph, repetitions: [Count], steps: [Step]) {
  firings = model.unrolled(steps)
  expect model.is_period(graph, firings)
  for node, count in repetitions { expect firings.count(fired => fired == node) == count }
}

test "a cascade of decimators nests a loop for each stage" {
  expect schedule_of([link(0, 1, 1, 4), link(1, 1, 2, 3), link(2, 1, 3, 2)])
    == "2(3(4(n0) n1) n2) n3"
}

test "a cascade of interpolators nests the other way" {
  expect schedule_of([link(0, 2, 1, 1), link(1, 3, 2, 1)]) == "n0 2(n1 3(n2))"
}

test "nodes fire in the order of the flow, and each source just before it's needed" {
  expect schedule_of([link(2, 1, 3, 1), link(1, 1, 3, 1), link(3, 1, 4, 1), link(0, 1, 4, 1)])
    == "n2 n1 n3 n0 n4"
}

test "with no feedback, a schedule is one period and names each node once" (seed: u32) {
  graph = graph_of(random_links(seed, has_feedback: false))
  repetitions = balance.solve(graph)
  for steps in build(graph, repetitions).both() {
    expect_one_period(graph, repetitions, steps)
    expect schedule.text(graph, steps).count("n") == graph.nodes.size
  }
}

test "the second order puts a fast branch ahead of a slow one, and is left out if it's the same" {
  branches = [link(0, 1, 1, 1), link(0, 1, 2, 6), link(0, 1, 3, 2)]
  expect schedule_of(branches) == "3(2(n0) n3) n2 6(n1)"
  expect fastest_first_of(branches) == "3(2(n0 n1) n3) n2"
  expect fastest_first_of([link(0, 1, 1, 4), link(1, 3, 2, 1)]) is none
}

test "the second order applies inside a feedback loop too" {
  branches = [link(0, 1, 1, 4), link(0, 1, 2, 1), link(1, 1, 3, 1), link(2, 1, 3, 4)]
  links = branches[..] + [link(3, 4, 0, 1, initial: 4), link(3, 1, 4, 5)]
  expect schedule_of(links) == "5(4(n0) n1 4(n2) n3) n4"
  expect fastest_first_of(links) == "5(4(n0 n2) n1 n3) n4"
}

test "a feedback path with a period's samples is scheduled as if it weren't there" {
  expect schedule_of([link(0, 1, 1, 4), link(1, 4, 0, 1, initial: 4)]) == "4(n0) n1"
}

test "a feedback loop with a shorter period of its own becomes a loop" {
  links = [link(0, 1, 1, 1), link(1, 1, 0, 1, initial: 1), link(1, 1, 2, 64)]
  expect schedule_of(links) == "64(n0 n1) n2"
}

test "a tight loop takes turns, and deadlocks with one sample fewer" {
  expect schedule_of([link(0, 2, 1, 3), link(1, 3, 0, 2, initial: 4)]) == "2(n0) n1 n0 n1"
  expect schedule_of([link(0, 2, 1, 3), link(1, 3, 0, 2, initial: 3)]) fails feedback.Deadlock {
    ..,
  }
}

test "a tight loop of billions of firings is folded without trying each" {
  inner = [link(1, 1, 2, 1), link(2, 1, 1, 1, initial: 1)]
  big = 5_000_000_000
  outer = [link(0, 2 * big, 1, 3), link(2, 3, 0, 2 * big, initial: 2 * big + 2)]
  expect schedule_of(inner[..] + outer) == "3(n0 3333333333(n1 n2)) n1 n2"
}

fn expect_verdict(graph: Graph) {
  repetitions = balance.solve(graph)
  is_deadlocked = model.deadlocks(graph, repetitions.map(count => Int(count)))
  built = build(graph, repetitions) catch feedback.Deadlock(problem) {
    expect is_deadlocked and not problem.waits.is_empty()
    for index, wait in problem.waits {
      expect graph.queues.has(wait.queue) and 0 <= wait.level < wait.queue.consumed
      expect wait.queue.from == problem.waits[(index + 1) % problem.waits.size].queue.to
    }

    return
  }

  expect not is_deadlocked
  for steps in built.both() { expect_one_period(graph, repetitions, steps) }
}

test "a graph is scheduled unless it deadlocks, and then a circle is blamed" (seed: u32) {
  for offset in 0..10 {
    expect_verdict(graph_of(random_links(Int(seed) + offset, has_feedback: true)))
  }
}

// A circle of two needs produced + consumed - gcd initial samples, which is a known result.
test "every small circle of two, on both sides of the least samples that it needs" {
  for produced in 1..=21 {
    for consumed in 1..=21 {
      needed = produced + consumed - produced.gcd(consumed)
      for initial in needed - 1..=needed + 1 {
        links = [link(0, produced, 1, consumed), link(1, consumed, 0, produced, initial)]
        expect_verdict(graph_of(links))
        is_refused = {
          _ = schedule_of(links)
          false
        } catch _ {
          true
        }

        expect is_refused == (initial < needed)
      }
    }
  }
}

test "an order is only used if it has each node once, after those that it waits for" {
  graph = graph_of([link(0, 1, 1, 1), link(1, 1, 2, 1), link(2, 1, 1, 1, initial: 1)])
  members = members_of(graph, [2, 2, 2], [0, 1, 2], 1)
  expect depth_first_order(members) == [[0], [1, 2]]

  orders: List<List<List<Size>>> = [
    [[0], [1, 2]],
    [[1, 2], [0]],
    [[0], [1], [2]],
    [[0], [1]],
    [[0], [0, 1, 2]],
    [[0], [1, 2], [3]],
  ]
  expect orders.filter(groups => is_in_order(members, groups, positions(groups))) == orders[..1]
}

// Returns a loop of blocks with these rates, numbered from `first`.
fn ring(first: Int, rates: [Int], initial: Int) -> List<Link> {
  List.filled_by(rates.size, at => {
    next = (at + 1) % rates.size
    link(first + at, rates[at], first + next, rates[next], if next == 0 { initial } else { 0 })
  })
}

// Returns the schedule, or why there's none.
fn verdict_within(links: [Link], allowance: Allowance) -> Text {
  graph = graph_of(links)
  repetitions = balance.solve(graph)
  built = build(graph, repetitions, allowance) catch e {
    return match e {
      feedback.Deadlock(_) => "deadlock"
      feedback.TooTight(problem) =>
        "too tight: {problem.queues.map(queue => graph.queue_name(queue)).join(", ")}"
    }
  }

  schedule.text(graph, built.depth_first)
}

test "tight loops may take just the limit to print, together, and other nodes don't count" {
  one = ring(0, [2, 3], 4)
  size = "2(n0) n1 n0 n1".size
  expect verdict_within(one, Allowance { bytes: size }) == "2(n0) n1 n0 n1"
  expect verdict_within(one, Allowance { bytes: size - 1 }) == "too tight: n1 -> n0"

  two = one + ring(2, [2, 3], 4) + [link(1, 1, 2, 1, initial: 5), link(3, 1, 4, 1)]
  expect verdict_within(two, Allowance { bytes: 2 * size }) == schedule_of(two)
  expect verdict_within(two, Allowance { bytes: 2 * size - 1 }).starts_with("too tight")
}

test "a loop that isn't tight needs no allowance" {
  links = [link(0, 1, 1, 4), link(1, 4, 0, 1, initial: 4)]
  expect verdict_within(links, Allowance { bytes: 0, effort: 0 }) == "4(n0) n1"
}

test "a refusal names all of the loop's queues that have initial samples, and no others" {
  links = ring(0, [2, 3], 4)
    + [link(0, 2, 1, 3, initial: 99), link(2, 1, 0, 1, initial: 1), link(1, 1, 3, 1, initial: 1)]
  expect verdict_within(links, Allowance { bytes: 0 }) == "too tight: n1 -> n0, n0 -> n1"
}

test "a small loop's deadlock is explained, before or after a loop that's too tight" {
  (tight, stuck) = each((0, 3), (2, 0))
  links = ring(tight, [1009, 1013, 1019], 3041) + ring(stuck, [2, 3], 3)
  expect verdict_within(links, each(Allowance { bytes: 0 }, Allowance { effort: 0 })) == "deadlock"
}

test "of several loops that are too tight, the first to go past the limit is blamed" {
  links = ring(0, [2, 3], 4)
    + ring(2, [2, 3], 4)
    + ring(4, [2, 3], 4)
    + [link(1, 1, 2, 1), link(3, 1, 4, 1)]
  size = "2(n0) n1 n0 n1".size
  expect verdict_within(links, Allowance { bytes: size }) == "too tight: n3 -> n2"
}

test "a smaller allowance can only turn a verdict into too tight" (seed: u32) {
  var rng = random.new(seed)
  rates = List.filled_by(3, _ => rng.between(2, 90))
  links = ring(0, rates, rng.between(rates.sum() * 3 / 4, rates.sum()))
  graph = graph_of(links)
  whole = verdict_within(links, Allowance {})
  expect (whole == "deadlock")
    == model.deadlocks(graph, balance.solve(graph).map(count => Int(count)))

  expect [whole, "too tight: n2 -> n0"].has(verdict_within(links, Allowance { effort: 0 }))

  // The limit on the schedule's size never hides a deadlock.
  bytes = rng.below(2 * whole.size)
  limited = verdict_within(links, Allowance { bytes })
  if whole == "deadlock" or whole.size <= bytes { expect limited == whole }
  expect [whole, "too tight: n2 -> n0"].has(limited)
}

// Returns the effort that the search of a graph's tight loops is charged.
fn effort_of(links: [Link]) -> Int {
  graph = graph_of(links)
  var left = Allowance {}
  nodes = List<Size>.filled_by(graph.nodes.size, node => node)
  _ = cluster(graph, balance.solve(graph), nodes, edit left)
  Allowance {}.effort - left.effort
}

// A change to any charge would change which graphs are refused.
test "the effort of 600 graphs is what it has always been" {
  var total = 0
  for seed in 0..300 {
    var rng = random.new(seed)
    rates = List.filled_by(rng.between(2, 4), _ => rng.between(2, 30))
    total += effort_of(ring(0, rates, rates.sum()))
    total += effort_of(random_links(seed, has_feedback: true)) catch feedback.Deadlock(_) { 0 }
  }

  expect total == 48_379_538
}

test "the search gives up at the first turn that's past its allowance" {
  links = ring(0, [1009, 1013, 1019], 3041)
  expect verdict_within(links, Allowance { effort: 27_147_531 }) == schedule_of(links)
  expect verdict_within(links, Allowance { effort: 27_147_530 }) == "too tight: n2 -> n0"
}
