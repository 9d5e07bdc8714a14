import ./graphs { random_steps }
import ./model

type Rate = Int where 1 <= it <= 5

test "a swing matches the unrolled firings" (seed: u32, produced: Rate, consumed: Rate) {
  steps = random_steps(seed)
  queue = Queue { from: 0, to: each(0, 1), produced, consumed }

  var expected = Swing {}
  for node in model.unrolled(steps) {
    if node == queue.to {
      expected.lowest = min(expected.lowest, expected.net - consumed)
    }

    if node == queue.from {
      expected.highest = max(expected.highest, expected.net + produced)
    }

    if node == queue.to { expected.net -= consumed }
    if node == queue.from { expected.net += produced }
  }

  expect swing(steps, queue) == expected
}

test "a loop of a trillion firings isn't unrolled" {
  steps: List<Step> = [:repeat(1_000_000, [:fire(1_000_000, 0), :fire(1, 1)])]
  expect swing(steps, Queue { from: 0, to: 1, produced: 1, consumed: 999_999 })
    == Swing { net: 1_000_000, lowest: 0, highest: 1_999_999 }
}
