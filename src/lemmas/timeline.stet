// Why every period is a copy of the first that only differs in its lag, and how the lag settles.
part of timeline

// How long after its first antenna sample a period begins, with this many before it.
pub spec fn lag(machine: Machine, period: [Size], samples: Int, periods: Int) -> Int {
  finish(machine, 0, repeated(period, periods)) - arrival(machine, periods * samples)
}

// The lag after a period that began very early.
spec fn least_lag(machine: Machine, period: [Size], samples: Int) -> Int {
  finish(machine, -arrival(machine, samples), period) - arrival(machine, samples)
}

pub spec fn settled_lag(machine: Machine, period: [Size], samples: Int) -> Int {
  least = least_lag(machine, period, samples)
  has_no_spare_time = 24_000_000 * work(machine, period) == arrival(machine, samples)
  if has_no_spare_time { max(least, 0) } else { least }
}

// With a later start, either no antenna's firing waits, or the end is where it was.
pub proof fn finish_from_later(machine: Machine, early: Int, late: Int, fired: [Size]) {
  require early <= late
  claim finish(machine, late, fired)
    == max(late + 24_000_000 * work(machine, fired), finish(machine, early, fired))

  if fired.size > 0 {
    finish_from_later(machine, early, late, fired[..fired.size - 1])
  }
}

pub proof fn finish_is_later(machine: Machine, from: Int, fired: [Size]) {
  claim finish(machine, from, fired) >= from

  if fired.size > 0 { finish_is_later(machine, from, fired[..fired.size - 1]) }
}

proof fn finish_follows_antenna(machine: Machine, from: Int, fired: [Size], antenna: Size) {
  require is_antenna(machine, antenna), times_fired(fired, antenna) > 0
  claim finish(machine, from, fired) >= 0

  if fired[fired.size - 1] != antenna {
    finish_follows_antenna(machine, from, fired[..fired.size - 1], antenna)
  }
}

// Firings that follow whole periods take the times that they would in a first one with that lag.
proof fn finish_after_periods(
  machine: Machine,
  period: [Size],
  samples: Int,
  periods: Int,
  fired: [Size],
) {
  require is_paced(machine, period, samples), periods >= 0
  claim finish(machine, 0, repeated(period, periods) + fired)
    == arrival(machine, periods * samples)
      + finish(machine, lag(machine, period, samples, periods), fired)

  if fired.size > 0 {
    spec earlier = fired[..fired.size - 1]
    spec last = fired[fired.size - 1]
    finish_after_periods(machine, period, samples, periods, earlier)
    unrolling.times_fired_of_repeated(period, periods)
    prove if is_antenna(machine, last) {
      times_fired(repeated(period, periods) + earlier, last)
        == periods * samples + times_fired(earlier, last)
    }

    prove (repeated(period, periods) + fired)[..repeated(period, periods).size + fired.size - 1]
      == repeated(period, periods) + earlier
  }
}

proof fn least_lag_is_bounded(machine: Machine, period: [Size], samples: Int) {
  require is_paced(machine, period, samples)
  claim least_lag(machine, period, samples) >= -arrival(machine, samples)

  prove every node in 0..machine.duties.size {
    if is_antenna(machine, node) { finish(machine, -arrival(machine, samples), period) >= 0 }
  } by {
    finish_follows_antenna(machine, -arrival(machine, samples), period, node)
  }
}

// Each period makes up the processor's spare time, until the antennas hold it back.
proof fn lag_falls(machine: Machine, period: [Size], samples: Int, periods: Int) {
  require is_paced(machine, period, samples), periods >= 1

  spec spare = arrival(machine, samples) - 24_000_000 * work(machine, period)
  claim lag(machine, period, samples, periods)
    == max(-periods * spare, least_lag(machine, period, samples))

  if periods > 1 { lag_falls(machine, period, samples, periods - 1) }
  least_lag_is_bounded(machine, period, samples)
  finish_after_periods(machine, period, samples, periods - 1, period)
  spec before = lag(machine, period, samples, periods - 1)
  finish_from_later(machine, -arrival(machine, samples), before, period)
}

// A period that has any spare time has at least a tick of it, which bounds how long settling takes.
pub proof fn lag_settles(machine: Machine, period: [Size], samples: Int, periods: Int) {
  require is_paced(machine, period, samples), periods >= 0

  spec settled = settled_lag(machine, period, samples)
  claim if periods == 0 {
    lag(machine, period, samples, periods) == 0
  } else {
    settled <= lag(machine, period, samples, periods) <= max(settled, 0)
  }

  claim if periods >= arrival(machine, samples) {
    lag(machine, period, samples, periods) == settled
  }

  least_lag_is_bounded(machine, period, samples)
  if periods > 0 { lag_falls(machine, period, samples, periods) }
}

// How long an antenna's next sample waits, after the firings of a period with this lag so far.
pub spec fn wait(machine: Machine, from: Int, earlier: [Size], node: Size) -> Int {
  max(finish(machine, from, earlier) - arrival(machine, times_fired(earlier, node)), 0)
}

// How late a speaker's next sample would be with a start of 0, multiplied by its rate.
pub spec fn lateness(machine: Machine, from: Int, earlier: [Size], node: Size, rate: Int) -> Int {
  (finish(machine, from, earlier) + 24_000_000 * cycles(machine, node)) * rate
    - times_fired(earlier, node) * second(machine)
}

pub spec fn is_speaker(machine: Machine, node: Size, rate: Int) -> Bool {
  machine.duties.get(node) is some(duty) and duty.role is :speaker(own) and own == rate
}

pub proof fn wait_of_turn(machine: Machine, period: [Size], samples: Int, node: Size, turn: Turn) {
  require is_paced(machine, period, samples), is_antenna(machine, node), turn.is_of(period, node)
  claim turn.begins(machine, period, node)
    == arrival(machine, turn.sample(period, node))
      + wait(machine, lag(machine, period, samples, turn.periods), period[..turn.at], node)

  finish_after_periods(machine, period, samples, turn.periods, period[..turn.at])
  unrolling.times_fired_of_repeated(period, turn.periods)
  prove turn.sample(period, node) == turn.periods * samples + times_fired(period[..turn.at], node)
}

pub proof fn lateness_of_turn(
  machine: Machine,
  period: [Size],
  samples: Int,
  node: Size,
  rate: Int,
  turn: Turn,
) {
  require is_paced(machine, period, samples), is_speaker(machine, node, rate)
  require turn.is_of(period, node)
  claim turn.ends(machine, period, node) * rate
    == turn.sample(period, node) * second(machine) + lateness(
      machine,
      lag(machine, period, samples, turn.periods),
      period[..turn.at],
      node,
      rate,
    )
  claim turn.sample(period, node) >= turn.periods
  claim if turn.periods == 0 {
    turn.sample(period, node) == times_fired(period[..turn.at], node)
  }

  spec each_period = times_fired(period, node)
  finish_after_periods(machine, period, samples, turn.periods, period[..turn.at])
  unrolling.times_fired_of_repeated(period, turn.periods)
  prove turn.sample(period, node)
    == turn.periods * each_period + times_fired(period[..turn.at], node)
  prove each_period * 192_000 == rate * samples
}

pub proof fn lateness_grows(
  machine: Machine,
  early: Int,
  late: Int,
  earlier: [Size],
  node: Size,
  rate: Int,
) {
  require early <= late, rate > 0
  claim lateness(machine, early, earlier, node, rate)
    <= lateness(machine, late, earlier, node, rate)
}
