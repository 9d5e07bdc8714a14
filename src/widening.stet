// Vectorizes a schedule's inner loops. Where nothing in a loop needs its last iteration's samples,
// `8(a 2(b))` can run as `8(a) 16(b)`, and each node then does a long row of firings at once.
part lemmas/widening

import ./dataflow { Graph, Queue }
import ./kinds { Count }
import ./schedule { Step }
import ./unrolling { firings, growth, is_cycle, never_dry, repeated, step_firings, times_fired }

// A widened loop moves at most this many samples through a queue in one iteration, so that they're
// still in the processor's cache when they're read.
pub const max_width = 2048

// Steps are flat if they only fire nodes that appear nowhere else in the schedule.
data Widened { steps: List<Step>, is_flat: Bool }

type Widener { graph: read Graph, appearances: List<Int>, max_samples: Count }

// Returns steps that fire each node as often as `steps` do, with the same samples.
pub fn widen(graph: Graph, steps: [Step], max_samples: Count = max_width) -> List<Step> {
  claim unrolling.have_same_counts(firings(steps), firings(result))
  claim every queue in graph.queues {
    if is_cycle(queue, firings(steps)) { is_cycle(queue, firings(result)) }
  }

  var appearances = List.filled(graph.nodes.size, 0)
  count_appearances(steps, edit appearances)
  widener = Widener { graph, appearances, max_samples }
  widened = widener.sequence(steps).steps
  proof cycles_are_kept(widener, firings(steps), firings(widened))
  widened
}

fn count_appearances(steps: [Step], edit appearances: [Int]) {
  claim appearances.size == (old appearances).size
  claim every node: Size {
    (appearances.get(node) else 0)
      == ((old appearances).get(node) else 0) + appearances_in(steps, node)
  }

  for step in steps {
    match step {
      :fire(_, node) => appearances[node] += 1
      :repeat(_, body) => count_appearances(body, edit appearances)
    }
  }
}

fn Widener.sequence(self, steps: [Step]) -> Widened {
  proved require @has_counted(steps)
  claim @stands_for(result, firings(steps))

  var whole = Widened { steps: [], is_flat: true }
  for done, step in steps {
    // The widened steps so far can stand in for the steps so far.
    invariant @stands_for(whole, firings(steps[..done]))

    proof step_is_counted(self, steps, done)
    part = @step(step)
    proof widened_in_turn(self, firings(steps[..done]), whole, step_firings(step), part)
    whole.is_flat = whole.is_flat and part.is_flat
    whole.steps.append(take part.steps)
  }

  whole
}

fn Widener.step(self, step: Step) -> Widened {
  proved require @has_counted([step])
  claim @stands_for(result, step_firings(step))

  match step {
    :fire(_, node) => Widened { steps: [step], is_flat: @appearances[node] == 1 }
    :repeat(count, body) => {
      once = @sequence(body)
      spec inner = firings(once.steps)
      whole = @repeated(count, once)
      proof replaces_repeated(self, inner, firings(body), count)
      proof replaces_in_turn(self, firings(whole.steps), repeated(inner, count), step_firings(step))
      whole
    }
  }
}

fn Widener.repeated(self, count: Count, take body: Widened) -> Widened {
  proved require if body.is_flat { @is_flat(body.steps) }
  claim @stands_for(result, repeated(firings((old body).steps), count))

  most = if body.is_flat { @most_iterations(body.steps) } else { 0 }
  if count <= most {
    return Widened { steps: @scaled(body.steps, count), is_flat: true }
  }

  if most <= 1 {
    if body.is_flat and @split_at_feedback(count, body.steps) is some(split) { return split }
    return Widened { steps: [:repeat(count, take body.steps)], is_flat: false }
  }

  // A multiple of 16 fills whole vectors.
  width = if most >= 16 { most - most % 16 } else { most }
  wide = @scaled(body.steps, width)
  rest = if count % width > 0 { @scaled(body.steps, count % width) } else { [] }
  proof replaces_in_strides(self, firings(body.steps), count, width, wide, rest)
  Widened { steps: [Step.repeat(count / width, wide)] + rest, is_flat: false }
}

// Where feedback keeps a loop narrow, the nodes ahead of it can still be widened. If only `b` and
// `c` wait for each other, `2(a b c)` can run as `2(a) 2(b c)`.
fn Widener.split_at_feedback(self, count: Count, body: [Step]) -> Widened? {
  proved require @is_flat(body)
  claim if result is some(split) { @stands_for(split, repeated(firings(body), count)) }

  cut = @steps_before_feedback(body)
  if cut == 0 or count > @most_iterations(body[..cut]) { return none }

  wide = @scaled(body[..cut], count)
  narrow = [Step.repeat(count, body[cut..])]
  proof split_replaces(self, body, cut, count, wide, narrow)
  Widened { steps: wide + narrow, is_flat: false }
}

// Returns how many steps of a flat body come before the first that a later one feeds.
fn Widener.steps_before_feedback(self, body: [Step]) -> Size {
  claim result <= body.size and every at in 0..result { not @is_fed_back(body, at) }

  var cut = body.size, later = Set<Size>()
  for at, step in reverse body {
    invariant cut <= body.size and every done in at..body.size {
      later.has(node_of(body[done])) and (done >= cut or not @is_fed_back(body, done))
    }

    :fire(_, node) = step else panic("a flat body has no loops")
    if @graph.nodes[node].inputs.any(input => later.has(@graph.queues[input].from)) { cut = at }
    later.add(node)
  }

  cut
}

// Returns how many iterations of a flat body can be done as one, which may be 0 if it's large.
fn Widener.most_iterations(self, body: [Step]) -> Int {
  claim result >= 0 and every at in 0..body.size { @allows(body, at, result) }

  var most: Int = @max_samples, later = Set<Size>()
  for at, step in reverse body {
    invariant most >= 0 and every done in at..body.size {
      later.has(node_of(body[done])) and @allows(body, done, most)
    }

    :fire(count, node) = step else panic("a flat body has no loops")
    for port, input in @graph.nodes[node].inputs {
      invariant most >= 0 and every done in at + 1..body.size { @allows(body, done, most) }
      invariant every earlier in @graph.nodes[node].inputs[..port] {
        if later.has(@graph.queues[earlier].from) {
          most * count * @graph.queues[earlier].consumed <= @graph.queues[earlier].initial
        }
      }

      queue = @graph.queues[input]

      // A queue that's refilled later in the loop has only its initial samples to give.
      limit = if later.has(queue.from) { min(queue.initial, @max_samples) } else { @max_samples }
      most = min(most, limit / (count * queue.consumed))
    }

    for output in @graph.nodes[node].outputs {
      invariant most >= 0 and every done in at..body.size { @allows(body, done, most) }

      most = min(most, @max_samples / (count * @graph.queues[output].produced))
    }

    later.add(node)
  }

  most
}

fn Widener.scaled(self, body: [Step], times: Count) -> List<Step> {
  proved require @is_flat(body) and every at in 0..body.size { @allows(body, at, times) }
  claim @is_flat(result) and @replaces(firings(result), repeated(firings(body), times))

  wide = body.map(step => {
    :fire(count, node) = step else panic("a flat body has no loops")
    Step.fire(count * times, node)
  })

  proof scaled_replaces(self, body, wide, times)
  wide
}
