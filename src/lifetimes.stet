// Works out when a queue is live. A queue is live during a firing if it holds any samples then, or
// if that firing reads or writes it.
//
// A lifetime is the set of nodes during any of whose firings the queue is live. Unlike one stretch
// of time, that leaves out the parts of each loop in which the queue is empty.
import bitset { BitSet }
import ./dataflow { Queue }
import ./levels
import ./schedule { Step }

pub fn lifetime(steps: [Step], queue: Queue) -> BitSet {
  var nodes = BitSet.new()
  mark(steps, queue, queue.initial, edit nodes)
  nodes
}

// `start` is the most that the queue holds on any occasion when these steps begin.
fn mark(steps: [Step], queue: Queue, start: Int, edit nodes: BitSet) {
  var level = start
  for step in steps {
    match step {
      :fire(_, node) => if level > 0 or node == queue.from or node == queue.to { nodes.add(node) }
      :repeat(count, body) => {
        growth = (count - 1) * levels.swing(body, queue).net
        mark(body, queue, level + max(growth, 0), edit nodes)
      }
    }

    level += levels.step_swing(step, queue).net
  }
}
