import ./graphs { random_steps }

type Rate = Int where 1 <= it <= 4

fn renumbered(steps: [Step], first: Size) -> List<Step> {
  steps.map(step => match step {
    :fire(count, node) => Step.fire(count, first + node)
    :repeat(count, body) => Step.repeat(count, renumbered(body, first))
  })
}

test "an outline gives the same swing and lifetime as its steps" (
  seed: u32,
  produced: Rate,
  consumed: Rate,
) {
  parts = List
    .filled_by(each(1, 12), part => renumbered(random_steps(Int(seed) + part), part % 5 * 3))
    .flatten()
  steps = [Step.repeat(2, parts[..parts.size / 2].list())] + parts[parts.size / 2..]
  queue = Queue { from: 0, to: each(0, 1, 7), produced, consumed, initial: each(0, 3) }
  outline = Outline.new(steps)
  expect outline.swing(queue) == levels.swing(steps, queue)
  expect outline.lifetime(queue).list() == lifetimes.lifetime(steps, queue).list()
}

test "so does one of a long schedule of few nodes, as a tight loop's is" (seed: u32) {
  parts = List.filled_by(3, part => {
    Step.repeat(2, List.filled_by(150, at => random_steps(Int(seed) + 150 * part + at)).flatten())
  })

  queue = Queue { from: 0, to: each(1, 7), produced: 2, consumed: 3, initial: each(0, 900) }
  outline = Outline.new(parts)
  expect outline.swing(queue) == levels.swing(parts, queue)
  expect outline.lifetime(queue).list() == lifetimes.lifetime(parts, queue).list()
}
