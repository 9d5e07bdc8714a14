import ./graphs { random_steps }
import ./model

type Small = Int where 1 <= it <= 4

test "a queue is dead in the part of a loop where it's empty" {
  steps: List<Step> = [:repeat(3, [:fire(1, 0), :fire(1, 1), :fire(1, 2)]), :fire(1, 3)]
  expect lifetime(steps, Queue { from: 0, to: 1, produced: 1, consumed: 1 }).list() == [0, 1]

  // From the second iteration on, this one holds samples while the nodes before its producer fire.
  expect lifetime(steps, Queue { from: 2, to: 3, produced: 1, consumed: 3 }).list() == [0, 1, 2, 3]
}

test "a feedback queue is dead from when it's drained until it's refilled" {
  steps: List<Step> = [:fire(1, 0), :fire(1, 1), :fire(1, 2), :fire(1, 3), :fire(1, 4)]
  back = Queue { from: 3, to: 1, produced: 1, consumed: 1, initial: 1 }
  expect lifetime(steps, back).list() == [0, 1, 3, 4]
  expect lifetime(steps, Queue { ..back, initial: 2 }).list() == [0, 1, 2, 3, 4]
}

test "a lifetime matches the unrolled firings" (seed: u32, produced: Small, consumed: Small) {
  steps = random_steps(seed)
  queue = Queue { from: 0, to: each(0, 1), produced, consumed, initial: each(0, 3) }

  var expected = BitSet.new(), level = Int(queue.initial)
  for node in model.unrolled(steps) {
    if level > 0 or node == queue.from or node == queue.to { expected.add(node) }
    if node == queue.to { level -= consumed }
    if node == queue.from { level += produced }
  }

  expect lifetime(steps, queue).list() == expected.list()
}
