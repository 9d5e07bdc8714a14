// A schedule cut in halves again and again, with the nodes that fire in each piece. A queue is only
// affected by its two nodes, so finding its size and lifetime can pass over nearly all the pieces.
import bitset { BitSet }
import ./dataflow { Queue }
import ./levels { Swing, describes }
import ./lifetimes { covers }
import ./schedule { Step }
import ./unrolling { firings, growth, repeated }
import ./kinds { Count }

// Cutting a piece with this few nodes wouldn't let their queues skip much.
const few_nodes = 6

pub type Outline { nodes: BitSet, shape: Shape }

type Shape =
  | few([Step])
  | repeat(count: Count, body: Box<Outline>)
  | halves(Box<Outline>, Box<Outline>)

pub fn Outline.new(steps: [Step]) -> Outline {
  var nodes = BitSet.new()
  add_nodes(steps, edit nodes)
  shape: Shape = if nodes.count() <= few_nodes {
    :few(steps)
  } else if steps is [:repeat(count, body)] {
    :repeat(count, Box.of(Outline.new(body)))
  } else {
    half = steps.size / 2
    :halves(Box.of(Outline.new(steps[..half])), Box.of(Outline.new(steps[half..])))
  }

  Outline { nodes, shape }
}

fn add_nodes(steps: [Step], edit nodes: BitSet) {
  for step in steps {
    match step {
      :fire(_, node) => nodes.add(node)
      :repeat(_, body) => add_nodes(body, edit nodes)
    }
  }
}

fn Outline.touches(self, queue: Queue) -> Bool { @nodes.has(queue.from) or @nodes.has(queue.to) }

// Gives what `levels.swing` does for the outline's steps.
pub fn Outline.swing(self, queue: Queue) -> Swing {
  if not @touches(queue) { return Swing {} }

  match @shape {
    :few(steps) => levels.swing(steps, queue)
    :repeat(count, body) => body.swing(queue).times(count)
    :halves(first, second) => first.swing(queue).then(second.swing(queue))
  }
}

// Gives what `lifetimes.lifetime` does for the outline's steps.
pub fn Outline.lifetime(self, queue: Queue) -> BitSet {
  var live = BitSet.new()
  @mark(queue, queue.initial, edit live)
  live
}

fn Outline.mark(self, queue: Queue, start: Int, edit live: BitSet) {
  if not @touches(queue) {
    if start > 0 { live.add_all(@nodes) }
    return
  }

  match @shape {
    :few(steps) => lifetimes.mark(steps, queue, start, edit live)
    :repeat(count, body) => {
      rise = max((count - 1) * body.swing(queue).net, 0)
      body.mark(queue, start + rise, edit live)
    }
    :halves(first, second) => {
      first.mark(queue, start, edit live)
      second.mark(queue, start + first.swing(queue).net, edit live)
    }
  }
}
