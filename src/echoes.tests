import random
import ./graphs { random_steps }

fn plain_shortest(steps: [Step], longest: Size) -> Size? {
  end = steps.size
  for length in 1..=min(end / 2, longest) {
    if steps[end - length..] == steps[end - 2 * length..end - length] { return length }
  }

  none
}

test "it finds what trying every length does, as a schedule grows and is cut back" (seed: u32) {
  var rng = random.new(seed), steps = List<Step>()
  choices = random_steps(seed) + [Step.fire(1, 0), Step.fire(2, 0)]
  longest = rng.between(1, 12)
  var echoes = Echoes.new(longest), bill = budget.Allowance {}.open_bill()
  for _ in 0..40 {
    expect echoes.shortest(steps, edit bill) == plain_shortest(steps, longest)

    // Long runs are seldom repeated by chance.
    echo = copy steps.last_items(rng.between(0, 14))
    for step in echo + [choices[rng.below(choices.size)]] {
      steps.push(step)
      echoes.push(step)
      expect echoes.shortest(steps, edit bill) == plain_shortest(steps, longest)
    }

    if rng.chance(0.4) {
      steps.truncate(rng.below(steps.size))
      echoes.truncate(steps.size)
    }
  }
}
