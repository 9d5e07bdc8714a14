// Compares the buffers and starts with a plain account of many periods, written from the rules.
import random
import ./graphs { random_steps }
import ./model

// When a sample enters its buffer and when it leaves, in any unit that makes both whole.
data Stay { enters: i128, leaves: i128 }

// Returns when each firing of each node begins and ends, in units of 1 / (192,000 * clock) seconds.
fn timeline(machine: Machine, firings: [Size]) -> List<List<(i128, i128)>> {
  var times = List.filled(machine.duties.size, List<(i128, i128)>()), now = i128(0)
  for node in firings {
    duty = machine.duties[node]
    if duty.role is :antenna { now = max(now, i128(times[node].size) * machine.clock) }
    end = now + i128(duty.cycles) * 192_000
    times[node].push((now, end))
    now = end
  }

  times
}

fn speaker_stays(clock: Int, rate: Int, start: Int, times: [(i128, i128)]) -> List<Stay> {
  List.filled_by(times.size, n => Stay {
    enters: times[n].1 * 1_000_000 * rate,
    leaves: (i128(start) * rate + n * 1_000_000) * 192_000 * clock,
  })
}

// Counts what's in the buffer as each sample enters it.
fn most_held(stays: [Stay]) -> Int {
  var most = 0, gone = 0
  for n, stay in stays {
    while stays[gone].leaves < stay.enters { gone += 1 }
    most = max(most, n + 1 - gone)
  }

  most
}

fn expect_least_buffers(machine: Machine, steps: [Step], buffers: [Buffer], periods: Int) {
  clock = machine.clock
  for node, times in timeline(machine, model.unrolled(steps).repeat(periods)) {
    Buffer { size, start } = buffers[node]
    match machine.duties[node].role {
      :antenna => {
        stays =
          List.filled_by(times.size, n => Stay { enters: i128(n) * clock, leaves: times[n].0 })
        expect size == most_held(stays)
      }
      :speaker(rate) => {
        stays = speaker_stays(clock, rate, start, times)
        expect stays.all(stay => stay.enters <= stay.leaves)
        expect speaker_stays(clock, rate, start - 1, times).any(stay => stay.enters > stay.leaves)
        expect size == most_held(stays)
      }
      :inner => expect size == 0
    }
  }
}

// The load is 100%, or leaves at least half a percent, so that 300 periods are enough to settle.
test "the buffers and starts of any schedule are the least that last" (seed: u32) {
  var rng = random.new(seed)
  steps = random_steps(seed)
  period = model.unrolled(steps)
  samples = period.count(node => node == period[period.size * (Int(seed) % 3) / 3])
  duties = List.filled_by(4, node => {
    count = period.count(fired => fired == node)
    role: Role = if count == samples and rng.chance(0.7) {
      :antenna
    } else if count > 0 and count * 192_000 % samples == 0 and rng.chance(0.8) {
      :speaker(count * 192_000 / samples)
    } else {
      :inner
    }

    Duty { cycles: samples * rng.between(1, [1, 5, 1000][rng.below(3)]), role }
  })

  if not duties.any(duty => duty.role is :antenna) { return }

  busy = period.sum(node => duties[node].cycles)
  least = busy * 192_000 / samples
  clock = each(least, least + least / 200, least * 5 / 4, least * 2, least * rng.between(3, 20))
  machine = Machine { clock, duties }
  expect_least_buffers(machine, steps, machine.buffers(steps, samples, busy), 300)
}

// The speaker goes first, and the processor gains a cycle in each period until it's nearly a whole
// sample ahead.
test "a buffer that takes over a thousand periods to fill is found" {
  duties: List<Duty> = [
    Duty { cycles: 1, role: :speaker(192_000) },
    Duty { cycles: 1997, role: :inner },
    Duty { cycles: 1, role: :antenna },
  ]
  steps: List<Step> = [:fire(1, 0), :fire(1, 1), :fire(1, 2)]

  machine = Machine { clock: 2000 * 192_000, duties }
  buffers = machine.buffers(steps, 1, 1999)
  expect buffers[0] == Buffer { size: 2, start: 1 }
  expect_least_buffers(machine, steps, buffers, 2500)

  // With no cycle to spare, it never gets ahead.
  flat_out = Machine { clock: 1999 * 192_000, duties }
  expect flat_out.buffers(steps, 1, 1999)[0] == Buffer { size: 1, start: 1 }
}
