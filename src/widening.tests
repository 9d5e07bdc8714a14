import ./feedback
import ./graphs { Link, graph_of, link, random_links }
import ./model
import ./plan

fn widened_text(links: [Link], periods: Count, max_samples: Count) -> Text {
  graph = graph_of(links)
  schedule.text(graph, widen(graph, [:repeat(periods, plan.compile(graph).steps)], max_samples))
}

test "loops are widened from the inside out, until a queue would carry too much" {
  cascade = [link(0, 1, 1, 1), link(1, 1, 2, 4), link(2, 1, 3, 3)]
  expect widened_text(cascade, 5, 1) == "5(3(4(n0 n1) n2) n3)"
  expect widened_text(cascade, 5, 4) == "5(3(4(n0) 4(n1) n2) n3)"
  expect widened_text(cascade, 5, 24) == "2(24(n0) 24(n1) 6(n2) 2(n3)) 12(n0) 12(n1) 3(n2) n3"
  expect widened_text(cascade, 5, 60) == "60(n0) 60(n1) 15(n2) 5(n3)"
}

test "a feedback loop is only as wide as its initial samples" {
  expect widened_text([link(0, 1, 1, 1), link(1, 1, 0, 1, initial: 1)], 6, 99) == "6(n0 n1)"
  expect widened_text([link(0, 1, 1, 1), link(1, 1, 0, 1, initial: 3)], 6, 99) == "2(3(n0) 3(n1))"
}

test "the nodes ahead of a narrow feedback loop are widened without it, if they have room" {
  links = [link(0, 1, 1, 1), link(1, 1, 2, 1), link(2, 1, 3, 1), link(3, 1, 2, 1, initial: 1)]
  expect widened_text(links, 6, 6) == "6(n0) 6(n1) 6(n2 n3)"
  expect widened_text(links, 6, 5) == "6(n0 n1 n2 n3)"
}

test "widened steps have the same firings, and each finds its samples" (seed: u32) {
  graph = graph_of(random_links(seed, has_feedback: each(false, true)))
  compiled = plan.compile(graph) catch feedback.Deadlock(_) { return }
  steps: List<Step> = [:repeat(each(1, 7), compiled.steps)]
  firings = model.unrolled(widen(graph, steps, each(5, 40, max_width)))
  expect model.is_period(graph, firings) and firings.sorted() == model.unrolled(steps).sorted()
}
