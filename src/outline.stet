// A schedule cut in halves again and again, with the nodes that fire in each piece. A queue is only
// affected by its two nodes, so finding its size and lifetime can pass over nearly all the pieces.
import bitset { BitSet }
import ./dataflow { Queue }
import ./levels { Swing, describes }
import ./lifetimes { covers }
import ./schedule { Step }
import ./unrolling { firings, growth, repeated }
import ./kinds { Count }

// A piece of this many steps is as quick to go through as to cut.
const few_steps = 8

pub type Outline { nodes: BitSet, shape: Shape }

type Shape =
  | few(List<Step>)
  | repeat(count: Count, body: Box<Outline>)
  | halves(Box<Outline>, Box<Outline>)

pub fn Outline.new(steps: [Step]) -> Outline {
  if steps is [:repeat(count, body)] {
    inside = Outline.new(body)
    return Outline { nodes: inside.nodes, shape: :repeat(count, Box.of(inside)) }
  }

  if steps.size <= few_steps and steps.all(step => step is :fire(_, _)) {
    var nodes = BitSet.new()
    for step in steps {
      if step is :fire(_, node) { nodes.add(node) }
    }

    return Outline { nodes, shape: :few(copy steps) }
  }

  first = Outline.new(steps[..steps.size / 2])
  second = Outline.new(steps[steps.size / 2..])
  var nodes = copy first.nodes
  nodes.add_all(second.nodes)
  Outline { nodes, shape: :halves(Box.of(first), Box.of(second)) }
}

fn Outline.touches(self, queue: Queue) -> Bool { @nodes.has(queue.from) or @nodes.has(queue.to) }

// Gives what `levels.swing` does for the outline's steps.
pub fn Outline.swing(self, queue: Queue) -> Swing {
  if not @touches(queue) { return Swing {} }

  match @shape {
    :few(steps) => levels.swing(steps, queue)
    :repeat(count, body) => body.swing(queue).times(count)
    :halves(first, second) => first.swing(queue).then(second.swing(queue))
  }
}

// Gives what `lifetimes.lifetime` does for the outline's steps.
pub fn Outline.lifetime(self, queue: Queue) -> BitSet {
  var live = BitSet.new()
  @mark(queue, queue.initial, edit live)
  live
}

fn Outline.mark(self, queue: Queue, start: Int, edit live: BitSet) {
  if not @touches(queue) {
    if start > 0 { live.add_all(@nodes) }
    return
  }

  match @shape {
    :few(steps) => lifetimes.mark(steps, queue, start, edit live)
    :repeat(count, body) => {
      rise = max((count - 1) * body.swing(queue).net, 0)
      body.mark(queue, start + rise, edit live)
    }
    :halves(first, second) => {
      first.mark(queue, start, edit live)
      second.mark(queue, start + first.swing(queue).net, edit live)
    }
  }
}
