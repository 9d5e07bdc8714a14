// Works out the buffers and starts that a schedule needs, when one processor does it forever.
//
// A period's lag is how long after its first antenna sample it begins, which may be negative. The
// first period's is 0, and the later ones' move steadily from there to a settled lag, though that
// can take any number of periods. No firing comes earlier in a period that lags more, so the worst
// cases are all in the first period or a settled one, and only those are tried.
part lemmas/timing

import ./kinds { Count, SampleRate }
import ./schedule { Step }
import ./timeline { Turn, arrival, is_paced, is_speaker, lateness, played, wait }
import ./tunes { sample_rate }
import ./unrolling { firings, repeated, times_fired }
import ./walk { Walk }

pub type Hertz = Int where 1 <= it <= 1_000_000_000_000

// Times are in ticks, which are so short that a cycle, a microsecond and the time between an
// antenna's samples are all whole numbers of them.
const cycle = 24_000_000

// There's a duty for each node.
pub data Machine { clock: Hertz, duties: List<Duty> }

pub data Duty { cycles: Count, role: Role }

pub type Role = antenna | speaker(rate: SampleRate) | inner

// The size is in samples. The start is in microseconds, and only a speaker has one.
pub data Buffer { size: Int, start: Int = 0 }

fn Machine.second(self) -> i128 { i128(@clock) * cycle }

fn Machine.microsecond(self) -> Int { @clock * (cycle / 1_000_000) }

// The time between an antenna's samples.
fn Machine.interval(self) -> Int { @clock * (cycle / sample_rate) }

// Returns each node's buffer. In a period, each antenna takes `samples` samples, and the processor
// is `busy` for that many cycles, which it has to have time for.
pub fn Machine.buffers(self, steps: [Step], samples: Count, busy: Int) -> List<Buffer> {
  proved require is_paced(self, firings(steps), samples)
  proved require busy == timeline.work(self, firings(steps))
  claim result.size == @duties.size and every node, buffer in result {
    timeline.is_just_enough(self, firings(steps), node, buffer.size, buffer.start)
  }

  settled_lag = @settled_lag(steps, samples, busy)
  delays = @pass(steps, max(settled_lag, 0), :delay).peaks
  starts = List.filled_by(@duties.size, node => @start(@duties[node].role, delays[node]))
  first = @pass(steps, 0, :backlog(starts, true)).peaks
  settled = @pass(steps, settled_lag, :backlog(starts, false)).peaks

  var buffers = List<Buffer>()
  for node, duty in @duties {
    size = @buffer_size(duty.role, delays[node], max(first[node], settled[node]))
    proof buffer_is_just_enough(self, firings(steps), samples, node, starts, size)
    buffers.push(Buffer { size, start: starts[node] })
  }

  buffers
}

// A period that begins early enough ends at a time that only the antennas decide. The processor's
// spare time brings the lag down to that, but with none to spare it never makes up any lag.
fn Machine.settled_lag(self, steps: [Step], samples: Count, busy: Int) -> i128 {
  proved require busy == timeline.work(self, firings(steps))
  claim result == timeline.settled_lag(self, firings(steps), samples)

  length = i128(samples) * @interval()
  least = @pass(steps, -length, :delay).now - length
  if i128(busy) * cycle == length { max(least, 0) } else { least }
}

fn Machine.start(self, role: Role, delay: i128) -> Int {
  claim if role is :speaker(rate) and delay >= 0 {
    played(self, rate, result - 1, 0) < delay <= played(self, rate, result, 0)
  }

  :speaker(rate) = role else return 0
  Int(ceil_div(delay, i128(rate) * @microsecond()))
}

// A buffer holds the sample that's entering or leaving it, and any whole ones that are waiting.
fn Machine.buffer_size(self, role: Role, delay: i128, backlog: i128) -> Int {
  match role {
    :antenna => Int(delay / @interval()) + 1
    :speaker(_) => Int(backlog / @second()) + 1
    :inner => 0
  }
}

pub fn ceil_div(number: i128, divisor: i128) -> i128 { (number + divisor - 1) / divisor }

// What's measured at each firing. A speaker's times are multiplied by its rate, to keep them whole.
type Gauge =
  // How long an antenna's sample waited, or how late a speaker's would be with a start of 0.
  | delay
  // How long a speaker has to play before it reaches the new sample. In the first period it may not
  // have started yet, and then the wait for that adds nothing to its buffer.
  | backlog(starts: [Int], is_first: Bool)

// Some of a period's firings. Times and samples are counted from the period's first antenna sample.
type Pass {
  now: i128,
  fired: List<Size>,
  peaks: List<i128>,  // each node's highest reading, or 0
}

fn Machine.pass(self, steps: [Step], lag: i128, gauge: Gauge) -> Pass {
  claim result.has_done(self, gauge, lag, firings(steps))

  nodes = @duties.size
  var pass = Pass { now: lag, fired: List.filled(nodes, 0), peaks: List.filled(nodes, 0) }
  var walk = Walk.new(steps)
  while walk.seek() is some(burst) {
    invariant walk.planned == firings(steps) and pass.has_done(self, gauge, lag, walk.passed)

    for count in 0..burst.count {
      invariant pass.has_done(self, gauge, lag, walk.passed + repeated([burst.node], count))

      spec done = walk.passed + repeated([burst.node], count)
      pass.fire(self, gauge, burst.node, proof_only(lag), proof_only(done))
    }

    walk.pass(proof_only(burst))
  }

  pass
}

inline fn Pass.fire(
  edit self,
  machine: Machine,
  gauge: Gauge,
  node: Size,
  lag: ProofOnly<i128>,
  done: ProofOnly<List<Size>>,
) {
  proved require @has_done(machine, gauge, lag, done)
  claim @has_done(machine, gauge, lag, done + [node])

  duty = machine.duties[node]
  sample = i128(@fired[node])
  @fired[node] += 1
  match duty.role {
    :antenna => {
      arrival = sample * machine.interval()
      begin = max(@now, arrival)
      @peaks[node] = max(@peaks[node], begin - arrival)
      @now = begin + i128(duty.cycles) * cycle
    }
    :speaker(rate) => {
      @now += i128(duty.cycles) * cycle
      reading = match gauge {
        :delay => @now * rate - sample * machine.second()
        :backlog(starts, is_first) => {
          playing = @now - i128(starts[node]) * machine.microsecond()
          sample * machine.second() - (if is_first { max(playing, 0) } else { playing }) * rate
        }
      }

      @peaks[node] = max(@peaks[node], reading)
    }
    :inner => @now += i128(duty.cycles) * cycle
  }
}
