import ./samples { graph_of, link, random_steps }

test "a schedule's size is that of its text" (seed: u32) {
  graph = graph_of([link(0, 1, 1, 1), link(2, 1, 3, 1)])
  steps = [Step.repeat(1 + Int(seed), random_steps(seed)), Step.fire(1 + Int(seed), 0)]
  expect text_size(graph, steps) == text(graph, steps).size
}
