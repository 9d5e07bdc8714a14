// Works out how full a queue gets under a schedule, without unrolling the schedule's loops.
import ./dataflow { Queue }
import ./schedule { Step }

// What some firings do to a queue's level, relative to where it starts. A node may read and write
// in any order as it fires, so `lowest` counts a firing's reads before its writes, and `highest`
// its writes before its reads.
pub data Swing { net: Int = 0, lowest: Int = 0, highest: Int = 0 }

pub fn swing(steps: [Step], queue: Queue) -> Swing {
  var total = Swing {}
  for step in steps { total = total.then(step_swing(step, queue)) }
  total
}

pub fn step_swing(step: Step, queue: Queue) -> Swing {
  match step {
    :fire(count, node) => {
      taken = if node == queue.to { Int(queue.consumed) } else { 0 }
      given = if node == queue.from { Int(queue.produced) } else { 0 }
      Swing { net: given - taken, lowest: -taken, highest: given }.times(count)
    }
    :repeat(count, body) => swing(body, queue).times(count)
  }
}

fn Swing.then(self, next: Swing) -> Swing {
  Swing {
    net: @net + next.net,
    lowest: min(@lowest, @net + next.lowest),
    highest: max(@highest, @net + next.highest),
  }
}

// Each iteration shifts the level by the same amount, so the extremes are in the first or the last.
fn Swing.times(self, count: Int) -> Swing {
  before_last = (count - 1) * @net
  Swing {
    net: before_last + @net,
    lowest: @lowest + min(before_last, 0),
    highest: @highest + max(before_last, 0),
  }
}
