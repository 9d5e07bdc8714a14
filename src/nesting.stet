// Chooses the loops around a sequence of nodes whose order is already fixed.
//
// Any run of neighbors can share a loop, which repeats as often as the greatest common divisor of
// their repetitions. That divides the size of the queues between them. Dynamic programming finds
// the nesting with the lowest estimate of memory, in time that's cubic in the sequence's length.
import ./kinds { Count }
import ./schedule { Step }

// Steps that run `repetitions` times in a period, and are placed as if they were one node.
pub data Cluster { steps: List<Step>, repetitions: Count }

// The samples that pass between two clusters in a period, in either direction.
pub data Traffic { from: Size, to: Size, samples: Size }

// The best nesting of a run of neighbors, whose second half begins at `split`.
data Choice { repetitions: Count, samples: Int = 0, memory: Int = 0, split: Size = 0 }

// Joins the clusters into one. Each has to come after those whose samples it waits for.
pub fn nest(clusters: [Cluster], traffic: [Traffic]) -> Cluster {
  require clusters.size > 0

  // The choice for the run `first..=last` is kept at both [first][last] and [last][first], so that
  // the innermost loop reads two rows in order.
  var choices = clusters.map(cluster => {
    List.filled(clusters.size, Choice { repetitions: cluster.repetitions })
  })

  for link in traffic {
    if link.from != link.to {
      choices[min(link.from, link.to)][max(link.from, link.to)].samples += link.samples
    }
  }

  for first in reverse 0..clusters.size {
    var from_first = 0
    for last in first + 1..clusters.size {
      from_first += choices[first][last].samples
      others = choices[first + 1][last]
      choice = best_split(choices[first], choices[last], first, last, Choice {
        repetitions: others.repetitions.gcd(clusters[first].repetitions),
        samples: others.samples + from_first,
      })

      choices[first][last] = choice
      choices[last][first] = choice
    }
  }

  assemble(clusters, choices, 0, clusters.size - 1)
}

// The two halves take turns, so they can share their memory. The queues between them can't, and
// hold what passes in one iteration of the loop around both.
fn best_split(
  starting: [Choice],
  ending: [Choice],
  first: Size,
  last: Size,
  run: Choice,
) -> Choice {
  var best = Int.max_value(), best_split = last
  for split in first + 1..=last {
    left = starting[split - 1]
    right = ending[split]

    // This is the memory times the run's repetitions, which saves a division.
    scaled = max(left.memory, right.memory) * run.repetitions
      + (run.samples - left.samples - right.samples)
    if scaled < best { (best, best_split) = (scaled, split) }
  }

  Choice { ..run, memory: best / run.repetitions, split: best_split }
}

fn assemble(clusters: [Cluster], choices: [List<Choice>], first: Size, last: Size) -> Cluster {
  if first == last { return clusters[first] }

  choice = choices[first][last]
  var steps = List<Step>()
  for (low, high) in [(first, choice.split - 1), (choice.split, last)] {
    half = assemble(clusters, choices, low, high)
    steps.append(schedule.looped(half.repetitions / choice.repetitions, half.steps))
  }

  Cluster { steps, repetitions: choice.repetitions }
}
