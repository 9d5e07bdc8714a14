import random

// The best nesting of a run of neighbors, whose second half begins at `split`.
data Choice { repetitions: Count, samples: Int = 0, memory: Int = 0, split: Size = 0 }

// Tries every split of every run.
fn plain_nest(clusters: [Cluster], traffic: [Traffic]) -> Cluster {
  require clusters.size > 0

  // The choice for the run `first..=last` is kept at both [first][last] and [last][first], so that
  // the innermost loop reads two rows in order.
  var choices = clusters.map(cluster => {
    List.filled(clusters.size, Choice { repetitions: cluster.repetitions })
  })

  for link in traffic {
    if link.from != link.to {
      choices[min(link.from, link.to)][max(link.from, link.to)].samples += link.samples
    }
  }

  for first in reverse 0..clusters.size {
    var from_first = 0
    for last in first + 1..clusters.size {
      from_first += choices[first][last].samples
      others = choices[first + 1][last]
      choice = plain_split(choices[first], choices[last], first, last, Choice {
        repetitions: others.repetitions.gcd(clusters[first].repetitions),
        samples: others.samples + from_first,
      })

      choices[first][last] = choice
      choices[last][first] = choice
    }
  }

  plain_assemble(clusters, choices, 0, clusters.size - 1)
}

// The two halves take turns, so they can share their memory. The queues between them can't, and
// hold what passes in one iteration of the loop around both.
fn plain_split(
  starting: [Choice],
  ending: [Choice],
  first: Size,
  last: Size,
  run: Choice,
) -> Choice {
  var best = Int.max_value(), best_split = last
  for split in first + 1..=last {
    left = starting[split - 1]
    right = ending[split]

    // This is the memory times the run's repetitions, which saves a division.
    scaled = max(left.memory, right.memory) * run.repetitions
      + (run.samples - left.samples - right.samples)
    if scaled < best { (best, best_split) = (scaled, split) }
  }

  Choice { ..run, memory: best / run.repetitions, split: best_split }
}

fn plain_assemble(
  clusters: [Cluster],
  choices: [List<Choice>],
  first: Size,
  last: Size,
) -> Cluster {
  if first == last { return clusters[first] }

  choice = choices[first][last]
  var steps = List<Step>()
  for (low, high) in [(first, choice.split - 1), (choice.split, last)] {
    half = plain_assemble(clusters, choices, low, high)
    steps.append(schedule.looped(half.repetitions / choice.repetitions, half.steps))
  }

  Cluster { steps, repetitions: choice.repetitions }
}

// Few links leave many places that no queue crosses, and few sizes make many ties.
test "it chooses the loops that trying every split does" (seed: u32) {
  var rng = random.new(seed)
  counts = [1, 2, 3, 4, 6, 8, 12, 24, 35, 240]
  clusters = List.filled_by(rng.between(1, 24), node => Cluster {
    steps: [:fire(1, node)],
    repetitions: counts[rng.below(counts.size)],
  })

  reach = each(1, 3, 24)
  traffic = List.filled_by(rng.below(2 * clusters.size), _ => {
    from = rng.below(clusters.size)
    to = rng.between(max(from - reach, 0), min(from + reach, clusters.size - 1))
    samples = clusters[from].repetitions * clusters[to].repetitions * rng.between(1, 3)
    Traffic { from, to, samples }
  })

  expect nest(clusters, traffic) == plain_nest(clusters, traffic)
}
