// A schedule cut in halves again and again, with the nodes that fire in each piece. A queue is only
// affected by its two nodes, so finding its size and lifetime can pass over nearly all the pieces.
part lemmas/outline

import bitset { BitSet }
import ./dataflow { Queue }
import ./levels { Swing, describes }
import ./lifetimes { covers }
import ./schedule { Step }
import ./unrolling { firings, growth, repeated }
import ./kinds { Count }

// Cutting a piece with this few nodes wouldn't let their queues skip much.
const few_nodes = 6

// A tight loop's long schedule is cut anyway, as a queue is often live for all its nodes early on.
const few_steps = 1000

pub type Outline { nodes: BitSet, shape: Shape }
  claim every node in shape_firings(@shape) { @nodes.has(node) }

type Shape =
  | few([Step])
  | repeat(count: Count, body: Box<Outline>)
  | halves(Box<Outline>, Box<Outline>)

// The node of each firing, in order.
pub spec fn outline_firings(outline: Outline) -> [Size] { shape_firings(outline.shape) }

spec fn shape_firings(shape: Shape) -> [Size] {
  match shape {
    :few(steps) => firings(steps)
    :repeat(count, body) => repeated(shape_firings(body.shape), count)
    :halves(first, second) => shape_firings(first.shape) + shape_firings(second.shape)
  }
}

pub fn Outline.new(steps: [Step]) -> Outline {
  claim outline_firings(result) == firings(steps)

  var nodes = BitSet.new()
  add_nodes(steps, edit nodes)
  shape: Shape = if nodes.count() <= few_nodes and schedule.step_count(steps) <= few_steps {
    :few(steps)
  } else if steps is [:repeat(count, body)] {
    :repeat(count, Box.of(Outline.new(body)))
  } else {
    half = steps.size / 2
    proof unrolling.firings_of_both(steps[..half], steps[half..])
    :halves(Box.of(Outline.new(steps[..half])), Box.of(Outline.new(steps[half..])))
  }

  Outline { nodes, shape }
}

fn add_nodes(steps: [Step], edit nodes: BitSet) {
  claim every node in firings(steps) { nodes.has(node) }
  claim every node: Int {
    if (old nodes).has(node) { nodes.has(node) }
  }

  for done, step in steps {
    invariant every node in firings(steps[..done]) { nodes.has(node) }

    match step {
      :fire(count, node) => {
        nodes.add(node)
        proof has_repeated(nodes, [node], count)
      }
      :repeat(count, body) => add_nodes(body, edit nodes)
    }
  }
}

fn Outline.touches(self, queue: Queue) -> Bool { @nodes.has(queue.from) or @nodes.has(queue.to) }

// Gives what `levels.swing` does for the outline's steps.
pub fn Outline.swing(self, queue: Queue) -> Swing {
  claim describes(result, queue, outline_firings(self))

  if not @touches(queue) { return Swing {} }

  match @shape {
    :few(steps) => levels.swing(steps, queue)
    :repeat(count, body) => {
      once = body.swing(queue)
      proof levels.within_repeated(queue, outline_firings(body), once.lowest, once.highest, count)
      once.times(count)
    }
    :halves(first, second) => {
      (early, late) = (first.swing(queue), second.swing(queue))
      proof levels.within_both(
        queue,
        outline_firings(first),
        early.lowest,
        early.highest,
        outline_firings(second),
        late.lowest,
        late.highest,
      )
      early.then(late)
    }
  }
}

// Gives what `lifetimes.lifetime` does for the outline's steps.
pub fn Outline.lifetime(self, queue: Queue) -> BitSet {
  claim covers(result, queue, queue.initial, outline_firings(self))

  var live = BitSet.new()
  _ = @mark(queue, queue.initial, edit live)
  live
}

// Returns the queue's level afterwards, which saves going through each first half again to find it.
fn Outline.mark(self, queue: Queue, start: Int, edit live: BitSet) -> Int {
  claim result == start + growth(queue, outline_firings(self))
  claim covers(live, queue, start, outline_firings(self))
  claim every node: Int {
    if (old live).has(node) { live.has(node) }
  }

  if not @touches(queue) {
    if start > 0 { live.add_all(@nodes) }
    return start
  }

  if live.has_all(@nodes) { return start + @swing(queue).net }

  match @shape {
    :few(steps) => lifetimes.mark(steps, queue, start, edit live)
    :repeat(count, body) => {
      net = body.swing(queue).net
      rise = max((count - 1) * net, 0)
      _ = body.mark(queue, start + rise, edit live)
      proof lifetimes.covers_repeated(
        live,
        queue,
        start,
        start + rise,
        outline_firings(body),
        count,
      )
      proof unrolling.growth_of_repeated(queue, outline_firings(body), count)
      start + count * net
    }
    :halves(first, second) => {
      middle = first.mark(queue, start, edit live)
      end = second.mark(queue, middle, edit live)
      proof lifetimes.covers_both(
        live,
        queue,
        start,
        outline_firings(first),
        outline_firings(second),
      )
      end
    }
  }
}
