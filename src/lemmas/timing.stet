// Why the peaks of the passes are the worst cases of all time.
part of timing

// What a gauge reads at a node's firing, after the earlier ones of a period with this lag.
spec fn reading(machine: Machine, gauge: Gauge, lag: Int, earlier: [Size], node: Size) -> Int {
  duty = machine.duties.get(node) else return 0
  match duty.role {
    :antenna => wait(machine, lag, earlier, node)
    :speaker(rate) => match gauge {
      :delay => lateness(machine, lag, earlier, node, rate)
      :backlog(starts, is_first) => {
        ahead = timeline.played(machine, rate, starts.get(node) else 0, 0)
          - lateness(machine, lag, earlier, node, rate)
        if is_first {
          min(ahead, times_fired(earlier, node) * timeline.second(machine))
        } else {
          ahead
        }
      }
    }
    :inner => 0
  }
}

spec fn peak(machine: Machine, gauge: Gauge, lag: Int, fired: [Size], node: Size) -> Int {
  claim result >= 0

  last = fired.last() else return 0
  earlier = fired[..fired.size - 1]
  before = peak(machine, gauge, lag, earlier, node)
  if last == node { max(before, reading(machine, gauge, lag, earlier, node)) } else { before }
}

// The place of the node's firing that sets its peak.
spec fn peak_place(machine: Machine, gauge: Gauge, lag: Int, fired: [Size], node: Size) -> Int {
  last = fired.last() else return 0
  earlier = fired[..fired.size - 1]
  is_new = reading(machine, gauge, lag, earlier, node) >= peak(machine, gauge, lag, earlier, node)
  if last == node and (is_new or times_fired(earlier, node) == 0) { return earlier.size }
  peak_place(machine, gauge, lag, earlier, node)
}

proof fn peak_is_highest(
  machine: Machine,
  gauge: Gauge,
  lag: Int,
  fired: [Size],
  node: Size,
  at: Int,
) {
  require 0 <= at < fired.size, fired[at] == node
  claim reading(machine, gauge, lag, fired[..at], node) <= peak(machine, gauge, lag, fired, node)

  if at < fired.size - 1 {
    peak_is_highest(machine, gauge, lag, fired[..fired.size - 1], node, at)
  }
}

proof fn peak_is_reached(machine: Machine, gauge: Gauge, lag: Int, fired: [Size], node: Size) {
  spec at = peak_place(machine, gauge, lag, fired, node)
  claim if times_fired(fired, node) == 0 {
    peak(machine, gauge, lag, fired, node) == 0
  } else {
    0 <= at < fired.size
      and fired[at] == node
      and peak(machine, gauge, lag, fired, node)
        == max(reading(machine, gauge, lag, fired[..at], node), 0)
  }

  if fired.size > 0 {
    peak_is_reached(machine, gauge, lag, fired[..fired.size - 1], node)
  }
}

// A speaker's first sample can't be there at time 0.
proof fn speaker_has_delay(machine: Machine, lag: Int, fired: [Size], node: Size, rate: Int) {
  require is_speaker(machine, node, rate), lag >= 0, times_fired(fired, node) > 0
  claim peak(machine, :delay, lag, fired, node) > 0

  spec earlier = fired[..fired.size - 1]
  if times_fired(earlier, node) > 0 {
    speaker_has_delay(machine, lag, earlier, node, rate)
  } else {
    timeline.finish_is_later(machine, lag, earlier)
  }
}

spec fn worst_delay(machine: Machine, period: [Size], samples: Int, node: Size) -> Int {
  peak(machine, :delay, max(timeline.settled_lag(machine, period, samples), 0), period, node)
}

// Returns a firing with the worst delay, which is in the first period or a settled one.
spec fn slowest_turn(machine: Machine, period: [Size], samples: Int, node: Size) -> Turn {
  settled = timeline.settled_lag(machine, period, samples)
  Turn {
    periods: if settled > 0 { arrival(machine, samples) } else { 0 },
    at: peak_place(machine, :delay, max(settled, 0), period, node),
  }
}

proof fn input_is_just_enough(
  machine: Machine,
  period: [Size],
  samples: Int,
  node: Size,
  size: Int,
) {
  require is_paced(machine, period, samples), timeline.is_antenna(machine, node)
  require arrival(machine, size - 1) <= worst_delay(machine, period, samples, node)
  require worst_delay(machine, period, samples, node) < arrival(machine, size)
  claim timeline.holds_input(machine, period, node, size)
  claim not timeline.holds_input(machine, period, node, size - 1)

  spec highest = max(timeline.settled_lag(machine, period, samples), 0)
  prove every turn: Turn {
    if turn.is_of(period, node) {
      turn.begins(machine, period, node) < arrival(machine, turn.sample(period, node) + size)
    }
  } by {
    timeline.wait_of_turn(machine, period, samples, node, turn)

    // No period lags more than the one that was tried.
    timeline.lag_settles(machine, period, samples, turn.periods)
    timeline.finish_from_later(
      machine,
      timeline.lag(machine, period, samples, turn.periods),
      highest,
      period[..turn.at],
    )
    peak_is_highest(machine, :delay, highest, period, node, turn.at)
  }

  spec worst = slowest_turn(machine, period, samples, node)
  peak_is_reached(machine, :delay, highest, period, node)
  timeline.lag_settles(machine, period, samples, worst.periods)
  timeline.wait_of_turn(machine, period, samples, node, worst)
}

proof fn start_is_just_enough(
  machine: Machine,
  period: [Size],
  samples: Int,
  node: Size,
  rate: Int,
  start: Int,
) {
  require is_paced(machine, period, samples), is_speaker(machine, node, rate)
  require played(machine, rate, start - 1, 0) < worst_delay(machine, period, samples, node)
  require worst_delay(machine, period, samples, node) <= played(machine, rate, start, 0)
  claim timeline.is_on_time(machine, period, node, rate, start)
  claim not timeline.is_on_time(machine, period, node, rate, start - 1)

  spec highest = max(timeline.settled_lag(machine, period, samples), 0)
  prove every turn: Turn {
    if turn.is_of(period, node) {
      turn.ends(machine, period, node) * rate
        <= played(machine, rate, start, turn.sample(period, node))
    }
  } by {
    timeline.lateness_of_turn(machine, period, samples, node, rate, turn)

    // No period lags more than the one that was tried.
    timeline.lag_settles(machine, period, samples, turn.periods)
    timeline.lateness_grows(
      machine,
      timeline.lag(machine, period, samples, turn.periods),
      highest,
      period[..turn.at],
      node,
      rate,
    )
    peak_is_highest(machine, :delay, highest, period, node, turn.at)
  }

  spec worst = slowest_turn(machine, period, samples, node)
  speaker_has_delay(machine, highest, period, node, rate)
  peak_is_reached(machine, :delay, highest, period, node)
  timeline.lag_settles(machine, period, samples, worst.periods)
  timeline.lateness_of_turn(machine, period, samples, node, rate, worst)
}

spec fn worst_backlog(
  machine: Machine,
  period: [Size],
  samples: Int,
  node: Size,
  starts: [Int],
) -> Int {
  settled = timeline.settled_lag(machine, period, samples)
  max(
    peak(machine, :backlog(starts, true), 0, period, node),
    peak(machine, :backlog(starts, false), settled, period, node),
  )
}

// The buffer is too small for this firing's sample.
spec fn overflows(
  machine: Machine,
  period: [Size],
  node: Size,
  rate: Int,
  start: Int,
  size: Int,
  turn: Turn,
) -> Bool {
  turn.is_of(period, node)
    and turn.sample(period, node) >= size
    and played(machine, rate, start, turn.sample(period, node) - size)
      >= turn.ends(machine, period, node) * rate
}

proof fn output_is_enough(
  machine: Machine,
  period: [Size],
  samples: Int,
  node: Size,
  rate: Int,
  starts: List<Int>,
  size: Int,
) {
  require is_paced(machine, period, samples), is_speaker(machine, node, rate), node < starts.size
  require worst_backlog(machine, period, samples, node, starts) < size * timeline.second(machine)
  claim timeline.holds_output(machine, period, node, rate, starts[node], size)

  spec settled = timeline.settled_lag(machine, period, samples)
  prove every turn: Turn {
    if turn.is_of(period, node) {
      not overflows(machine, period, node, rate, starts[node], size, turn)
    }
  } by {
    timeline.lateness_of_turn(machine, period, samples, node, rate, turn)
    timeline.lag_settles(machine, period, samples, turn.periods)
    if turn.periods == 0 {
      peak_is_highest(machine, :backlog(starts, true), 0, period, node, turn.at)
    } else {
      timeline.lateness_grows(
        machine,
        settled,
        timeline.lag(machine, period, samples, turn.periods),
        period[..turn.at],
        node,
        rate,
      )
      peak_is_highest(machine, :backlog(starts, false), settled, period, node, turn.at)
    }
  }
}

proof fn output_is_needed(
  machine: Machine,
  period: [Size],
  samples: Int,
  node: Size,
  rate: Int,
  starts: List<Int>,
  size: Int,
) {
  require is_paced(machine, period, samples), is_speaker(machine, node, rate), node < starts.size
  require timeline.is_on_time(machine, period, node, rate, starts[node])
  require 0 <= size,
    size * timeline.second(machine) <= worst_backlog(machine, period, samples, node, starts)
  claim not timeline.holds_output(machine, period, node, rate, starts[node], size)

  spec settled = timeline.settled_lag(machine, period, samples)
  prove times_fired(period, node) > 0
  peak_is_reached(machine, :backlog(starts, true), 0, period, node)
  peak_is_reached(machine, :backlog(starts, false), settled, period, node)

  // The settled period is so late that the speaker has started.
  spec is_in_first =
    peak(machine, :backlog(starts, true), 0, period, node) >= size * timeline.second(machine)
  spec fullest = if is_in_first {
    Turn { periods: 0, at: peak_place(machine, :backlog(starts, true), 0, period, node) }
  } else {
    Turn {
      periods: max(arrival(machine, samples), size),
      at: peak_place(machine, :backlog(starts, false), settled, period, node),
    }
  }

  timeline.lag_settles(machine, period, samples, fullest.periods)
  timeline.lateness_of_turn(machine, period, samples, node, rate, fullest)
  prove overflows(machine, period, node, rate, starts[node], size, fullest)
}

// The start and the size are the worst delay and the worst backlog, rounded as they should be.
spec fn are_rounded(
  machine: Machine,
  role: Role,
  delay: Int,
  backlog: Int,
  start: Int,
  size: Int,
) -> Bool {
  match role {
    :antenna => arrival(machine, size - 1) <= delay < arrival(machine, size)
    :speaker(rate) => played(machine, rate, start - 1, 0) < delay <= played(machine, rate, start, 0)
      and size >= 1
      and (size - 1) * timeline.second(machine) <= backlog < size * timeline.second(machine)
    :inner => size == 0
  }
}

proof fn buffer_is_just_enough(
  machine: Machine,
  period: [Size],
  samples: Int,
  node: Size,
  starts: List<Int>,
  size: Int,
) {
  require is_paced(machine, period, samples), node < machine.duties.size, node < starts.size
  require are_rounded(
    machine,
    machine.duties[node].role,
    worst_delay(machine, period, samples, node),
    worst_backlog(machine, period, samples, node, starts),
    starts[node],
    size,
  )
  claim timeline.is_just_enough(machine, period, node, size, starts[node])

  match machine.duties[node].role {
    :antenna => input_is_just_enough(machine, period, samples, node, size)
    :speaker(rate) => {
      start_is_just_enough(machine, period, samples, node, rate, starts[node])
      output_is_enough(machine, period, samples, node, rate, starts, size)
      output_is_needed(machine, period, samples, node, rate, starts, size - 1)
    }
    :inner => {}
  }
}

// The pass has done just these firings, of a period with this lag.
spec fn Pass.has_done(self, machine: Machine, gauge: Gauge, lag: Int, done: [Size]) -> Bool {
  @now == timeline.finish(machine, lag, done)
    and @fired.size == machine.duties.size
    and @peaks.size == machine.duties.size
    and every node, count in @fired { count == times_fired(done, node) }
    and every node, highest in @peaks { highest == peak(machine, gauge, lag, done, node) }
}
