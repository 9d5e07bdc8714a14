// Works out when a queue is live. A queue is live during a firing if it holds any samples then, or
// if that firing reads or writes it.
//
// A lifetime is the set of nodes during any of whose firings the queue is live. Unlike one stretch
// of time, that leaves out the parts of each loop in which the queue is empty.
part lemmas/lifetimes

import bitset { BitSet }
import ./dataflow { Queue }
import ./levels
import ./schedule { Step }
import ./unrolling { firings, growth, repeated, step_firings }

// Goes through every step. The compiler uses `Outline.lifetime`, which is tested against this.
pub fn lifetime(steps: [Step], queue: Queue) -> BitSet {
  claim covers(result, queue, queue.initial, firings(steps))

  var live = BitSet.new()
  _ = mark(steps, queue, queue.initial, edit live)
  live
}

// The set has the node of each firing during which the queue is live, if it begins with `start`
// samples.
pub spec fn covers(live: BitSet, queue: Queue, start: Int, nodes: [Size]) -> Bool {
  every at in 0..nodes.size {
    if start + growth(queue, nodes[..at]) > 0 or nodes[at] == queue.from or nodes[at] == queue.to {
      live.has(nodes[at])
    }
  }
}

// `start` is the most that the queue holds on any occasion when these steps begin. Returns the
// most that it holds when they end.
pub fn mark(steps: [Step], queue: Queue, start: Int, edit live: BitSet) -> Int {
  claim result == start + growth(queue, firings(steps))
  claim covers(live, queue, start, firings(steps))
  claim every node: Int {
    if (old live).has(node) { live.has(node) }
  }

  var level = start
  for done, step in steps {
    invariant level == start + growth(queue, firings(steps[..done]))

    // The set only grows, so what the earlier steps added still covers them.
    invariant covers(live, queue, start, firings(steps[..done]))

    match step {
      :fire(count, node) => {
        if level > 0 or node == queue.from or node == queue.to { live.add(node) }
        proof covers_firing(live, queue, level, node, count)
      }
      :repeat(count, body) => {
        rise = max((count - 1) * levels.swing(body, queue).net, 0)
        _ = mark(body, queue, level + rise, edit live)
        proof covers_repeated(live, queue, level, level + rise, firings(body), count)
      }
    }

    proof covers_both(live, queue, start, firings(steps[..done]), step_firings(step))
    level += levels.step_swing(step, queue).net
  }

  level
}
