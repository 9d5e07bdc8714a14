// What happens when one processor does a schedule forever, one firing at a time. The claims about
// buffers and starts are stated in these terms, and none of this is built into the program.
//
// Times are in ticks, and a second has 24,000,000 for each cycle of the clock.
part lemmas/timeline

import ./timing { Machine }
import ./unrolling { repeated, times_fired }

pub spec fn second(machine: Machine) -> Int { 24_000_000 * machine.clock }

pub spec fn microsecond(machine: Machine) -> Int { 24 * machine.clock }

// When an antenna's sample n arrives, which is after n/192,000 seconds.
pub spec fn arrival(machine: Machine, n: Int) -> Int { n * 125 * machine.clock }

// When a speaker's sample n is played, multiplied by its rate.
pub spec fn played(machine: Machine, rate: Int, start: Int, n: Int) -> Int {
  start * microsecond(machine) * rate + n * second(machine)
}

pub spec fn cycles(machine: Machine, node: Size) -> Int { machine.duties.get(node)?.cycles else 0 }

pub spec fn work(machine: Machine, fired: [Size]) -> Int {
  fired.sum(node => cycles(machine, node))
}

pub spec fn is_antenna(machine: Machine, node: Size) -> Bool {
  machine.duties.get(node) is some(duty) and duty.role is :antenna
}

// When the processor has done these firings, if it's free for them at the time `from`.
pub spec fn finish(machine: Machine, from: Int, fired: [Size]) -> Int {
  last = fired.last() else return from
  earlier = fired[..fired.size - 1]
  begin(machine, finish(machine, from, earlier), last, times_fired(earlier, last))
    + 24_000_000 * cycles(machine, last)
}

// A node's firing n begins as soon as the processor is free, but an antenna's waits for its sample.
pub spec fn begin(machine: Machine, free: Int, node: Size, n: Int) -> Int {
  if is_antenna(machine, node) { max(free, arrival(machine, n)) } else { free }
}

// Any firing, however far in the future. It's at this place in a period, after that many whole
// ones.
pub spec data Turn { periods: Int, at: Int }

pub spec fn Turn.is_of(self, period: [Size], node: Size) -> Bool {
  @periods >= 0 and 0 <= @at < period.size and period[@at] == node
}

// All the firings before this one.
pub spec fn Turn.earlier(self, period: [Size]) -> [Size] {
  repeated(period, @periods) + period[..@at.clamp(0, period.size)]
}

// The number of the sample that the firing takes from its antenna, or gives to its speaker.
pub spec fn Turn.sample(self, period: [Size], node: Size) -> Int {
  times_fired(@earlier(period), node)
}

pub spec fn Turn.begins(self, machine: Machine, period: [Size], node: Size) -> Int {
  begin(machine, finish(machine, 0, @earlier(period)), node, @sample(period, node))
}

pub spec fn Turn.ends(self, machine: Machine, period: [Size], node: Size) -> Int {
  @begins(machine, period, node) + 24_000_000 * cycles(machine, node)
}

// An antenna's buffer never overflows: each sample has left before the one `size` later arrives.
pub spec fn holds_input(machine: Machine, period: [Size], node: Size, size: Int) -> Bool {
  every turn: Turn {
    if turn.is_of(period, node) {
      turn.begins(machine, period, node) < arrival(machine, turn.sample(period, node) + size)
    }
  }
}

// A speaker never runs dry: each sample has entered its buffer by the time that it's due.
pub spec fn is_on_time(
  machine: Machine,
  period: [Size],
  node: Size,
  rate: Int,
  start: Int,
) -> Bool {
  every turn: Turn {
    if turn.is_of(period, node) {
      turn.ends(machine, period, node) * rate
        <= played(machine, rate, start, turn.sample(period, node))
    }
  }
}

// A speaker's buffer never overflows: the sample `size` earlier has left before each one enters.
pub spec fn holds_output(
  machine: Machine,
  period: [Size],
  node: Size,
  rate: Int,
  start: Int,
  size: Int,
) -> Bool {
  every turn: Turn {
    if turn.is_of(period, node) and turn.sample(period, node) >= size {
      played(machine, rate, start, turn.sample(period, node) - size)
        < turn.ends(machine, period, node) * rate
    }
  }
}

// The node's buffer and start last forever, and neither would if it were smaller by one.
pub spec fn is_just_enough(
  machine: Machine,
  period: [Size],
  node: Size,
  size: Int,
  start: Int,
) -> Bool {
  machine.duties.get(node) is some(duty) and match duty.role {
    :antenna =>
      holds_input(machine, period, node, size) and not holds_input(machine, period, node, size - 1)
    :speaker(rate) => is_on_time(machine, period, node, rate, start)
      and not is_on_time(machine, period, node, rate, start - 1)
      and holds_output(machine, period, node, rate, start, size)
      and not holds_output(machine, period, node, rate, start, size - 1)
    :inner => size == 0
  }
}

// A period lasts as long as every antenna takes to deliver `samples`, and every speaker takes to
// play its own. The processor has time for it.
pub spec fn is_paced(machine: Machine, period: [Size], samples: Int) -> Bool {
  samples > 0
    and any node in 0..machine.duties.size { is_antenna(machine, node) }
    and every node, duty in machine.duties {
      match duty.role {
        :antenna => times_fired(period, node) == samples
        :speaker(rate) => times_fired(period, node) * 192_000 == rate * samples
        :inner => true
      }
    }
    and 24_000_000 * work(machine, period) <= arrival(machine, samples)
}
