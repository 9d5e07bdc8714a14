import ./samples { random_steps }

type Rate = Int where 1 <= it <= 4

test "an outline gives the same swing and lifetime as its steps" (
  seed: u32,
  produced: Rate,
  consumed: Rate,
) {
  steps = List.filled_by(each(1, 12), part => random_steps(Int(seed) + part)).flatten()
  queue = Queue { from: 0, to: each(0, 1), produced, consumed, initial: each(0, 3) }
  outline = Outline.new(steps)
  expect outline.swing(queue) == levels.swing(steps, queue)
  expect outline.lifetime(queue).list() == lifetimes.lifetime(steps, queue).list()
}
