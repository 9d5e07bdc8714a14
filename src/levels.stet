// Works out how full a queue gets under a schedule, without unrolling the schedule's loops.
part lemmas/levels

import ./dataflow { Queue }
import ./schedule { Step }
import ./unrolling { firings, growth, reads, repeated, step_firings, writes }

// What some firings do to a queue's level, relative to where it starts. A node may read and write
// in any order as it fires, so `lowest` counts a firing's reads before its writes, and `highest`
// its writes before its reads.
pub data Swing { net: Int = 0, lowest: Int = 0, highest: Int = 0 }

// No firing takes the queue's level below `lowest` or above `highest`, relative to where it starts.
pub spec fn stays_within(queue: Queue, nodes: [Size], lowest: Int, highest: Int) -> Bool {
  lowest <= 0 <= highest and every at in 0..nodes.size {
    lowest <= growth(queue, nodes[..at]) - reads(queue, nodes[at])
      and growth(queue, nodes[..at]) + writes(queue, nodes[at]) <= highest
  }
}

pub spec fn describes(swing: Swing, queue: Queue, nodes: [Size]) -> Bool {
  swing.net == growth(queue, nodes) and stays_within(queue, nodes, swing.lowest, swing.highest)
}

pub fn swing(steps: [Step], queue: Queue) -> Swing {
  claim describes(result, queue, firings(steps))

  var total = Swing {}
  for done, step in steps {
    invariant describes(total, queue, firings(steps[..done]))

    next = step_swing(step, queue)
    proof within_both(
      queue,
      firings(steps[..done]),
      total.lowest,
      total.highest,
      step_firings(step),
      next.lowest,
      next.highest,
    )
    total = total.then(next)
  }

  total
}

pub fn step_swing(step: Step, queue: Queue) -> Swing {
  claim describes(result, queue, step_firings(step))

  match step {
    :fire(count, node) => {
      taken = if node == queue.to { Int(queue.consumed) } else { 0 }
      given = if node == queue.from { Int(queue.produced) } else { 0 }
      proof within_repeated(queue, [node], -taken, given, count)
      Swing { net: given - taken, lowest: -taken, highest: given }.times(count)
    }
    :repeat(count, body) => {
      once = swing(body, queue)
      proof within_repeated(queue, firings(body), once.lowest, once.highest, count)
      once.times(count)
    }
  }
}

pub fn Swing.then(self, next: Swing) -> Swing {
  Swing {
    net: @net + next.net,
    lowest: min(@lowest, @net + next.lowest),
    highest: max(@highest, @net + next.highest),
  }
}

// Each iteration shifts the level by the same amount, so the extremes are in the first or the last.
pub fn Swing.times(self, count: Int) -> Swing {
  before_last = (count - 1) * @net
  Swing {
    net: before_last + @net,
    lowest: @lowest + min(before_last, 0),
    highest: @highest + max(before_last, 0),
  }
}
