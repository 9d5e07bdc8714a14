import ./graphs { random_steps }
import ./model

test "a walk gives the unrolled firings, and stays at a burst until it's passed" (seed: u32) {
  steps = random_steps(seed)
  var walk = Walk.new(steps), nodes = List<Size>()
  while walk.seek() is some(burst) {
    expect not walk.is_done() and walk.seek() == burst
    nodes.grow_by(burst.count, burst.node)
    walk.pass(proof_only(burst))
  }

  expect walk.is_done() and nodes == model.unrolled(steps)
}
