import ./balance
import ./model
import ./samples { Link, graph_of, link, random_links }

fn schedule_of(links: [Link]) -> Text {
  graph = graph_of(links)
  schedule.text(graph, build(graph, balance.solve(graph)))
}

fn expect_one_period(graph: Graph, repetitions: [Count], steps: [Step]) {
  firings = model.unrolled(steps)
  expect model.is_period(graph, firings)
  for node, count in repetitions { expect firings.count(fired => fired == node) == count }
}

test "a cascade of decimators nests a loop for each stage" {
  expect schedule_of([link(0, 1, 1, 4), link(1, 1, 2, 3), link(2, 1, 3, 2)])
    == "2(3(4(n0) n1) n2) n3"
}

test "a cascade of interpolators nests the other way" {
  expect schedule_of([link(0, 2, 1, 1), link(1, 3, 2, 1)]) == "n0 2(n1 3(n2))"
}

test "nodes fire in the order of the flow, and each source just before it's needed" {
  expect schedule_of([link(2, 1, 3, 1), link(1, 1, 3, 1), link(3, 1, 4, 1), link(0, 1, 4, 1)])
    == "n2 n1 n3 n0 n4"
}

test "with no feedback, a schedule is one period and names each node once" (seed: u32) {
  graph = graph_of(random_links(seed, has_feedback: false))
  repetitions = balance.solve(graph)
  steps = build(graph, repetitions)
  expect_one_period(graph, repetitions, steps)
  expect schedule.text(graph, steps).count("n") == graph.nodes.size
}
