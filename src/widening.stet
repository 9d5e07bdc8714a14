// Vectorizes a schedule's inner loops. Where nothing in a loop needs its last iteration's samples,
// `8(a 2(b))` can run as `8(a) 16(b)`, and each node then does a long row of firings at once.
import ./dataflow { Graph }
import ./kinds { Count }
import ./schedule { Step }

// A widened loop moves at most this many samples through a queue in one iteration, so that they're
// still in the processor's cache when they're read.
pub const max_width = 2048

// Steps are flat if they only fire nodes that appear nowhere else in the schedule.
data Widened { steps: List<Step>, is_flat: Bool }

type Widener { graph: read Graph, appearances: List<Int>, max_samples: Count }

// Returns steps that fire each node as often as `steps` do, with the same samples.
pub fn widen(graph: Graph, steps: [Step], max_samples: Count = max_width) -> List<Step> {
  var appearances = List.filled(graph.nodes.size, 0)
  count_appearances(steps, edit appearances)
  Widener { graph, appearances, max_samples }.sequence(steps).steps
}

fn count_appearances(steps: [Step], edit appearances: [Int]) {
  for step in steps {
    match step {
      :fire(_, node) => appearances[node] += 1
      :repeat(_, body) => count_appearances(body, edit appearances)
    }
  }
}

fn Widener.sequence(self, steps: [Step]) -> Widened {
  var whole = Widened { steps: [], is_flat: true }
  for step in steps {
    part = match step {
      :fire(_, node) => Widened { steps: [step], is_flat: @appearances[node] == 1 }
      :repeat(count, body) => @repeated(count, @sequence(body))
    }

    whole.is_flat = whole.is_flat and part.is_flat
    whole.steps.append(take part.steps)
  }

  whole
}

fn Widener.repeated(self, count: Count, take body: Widened) -> Widened {
  most = if body.is_flat { @most_iterations(body.steps) } else { 0 }
  if count <= most {
    return Widened { steps: scaled(body.steps, count), is_flat: true }
  }

  if most <= 1 {
    return Widened { steps: [:repeat(count, take body.steps)], is_flat: false }
  }

  // A multiple of 16 fills whole vectors.
  width = if most >= 16 { most - most % 16 } else { most }
  var steps: List<Step> = [:repeat(count / width, scaled(body.steps, width))]
  if count % width > 0 { steps.append(scaled(body.steps, count % width)) }
  Widened { steps, is_flat: false }
}

// Returns how many iterations of a flat body can be done as one, which may be 0 if it's large.
fn Widener.most_iterations(self, body: [Step]) -> Int {
  var most: Int = @max_samples, later = Set<Size>()
  for step in reverse body {
    :fire(count, node) = step else panic("a flat body has no loops")
    for input in @graph.nodes[node].inputs {
      queue = @graph.queues[input]

      // A queue that's refilled later in the loop has only its initial samples to give.
      limit = if later.has(queue.from) { min(queue.initial, @max_samples) } else { @max_samples }
      most = min(most, limit / (count * queue.consumed))
    }

    for output in @graph.nodes[node].outputs {
      most = min(most, @max_samples / (count * @graph.queues[output].produced))
    }

    later.add(node)
  }

  most
}

fn scaled(body: [Step], times: Count) -> List<Step> {
  body.map(step => {
    :fire(count, node) = step else panic("a flat body has no loops")
    Step.fire(count * times, node)
  })
}
