import ./graphs { graph_of, link, random_steps }
import ./model

test "a schedule's size is that of its text" (seed: u32) {
  graph = graph_of([link(0, 1, 1, 1), link(2, 1, 3, 1)])
  steps = [Step.repeat(1 + Int(seed), random_steps(seed)), Step.fire(1 + Int(seed), 0)]
  expect text_size(graph, steps) == text(graph, steps).size
}

fn has_short_bursts(steps: [Step], longest: [Count]) -> Bool {
  steps.all(step => match step {
    :fire(count, node) => count <= longest[node]
    :repeat(_, body) => has_short_bursts(body, longest)
  })
}

test "chopped steps have the same firings, in bursts that are short enough" (seed: u32) {
  longest: List<Count> = [1, 2, 3, 2]
  steps = random_steps(seed) + [Step.fire(11, 2)]
  pieces = chopped(steps, longest)
  expect model.unrolled(pieces) == model.unrolled(steps) and has_short_bursts(pieces, longest)
}
