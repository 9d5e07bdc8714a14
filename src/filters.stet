// What each kind of node does when it fires.
import math { tau }
import ./antenna { Antenna, Tape }
import ./dataflow { Graph }
import ./fir { Fir }
import ./kinds { Count, Kind }
import ./ring { Cursor }
import ./rows
import ./waves { Oscillator, Wave }

// A node as it runs. Whoever runs it points the cursors at its queues.
pub type Unit {
  state: State,
  pub inputs: List<Cursor> = [],
  pub outputs: List<Cursor> = [],
  pub heard: List<F32> = [],   // what a speaker has played since this was last cleared
  wave: Frozen<Wave>? = none,  // for an oscillator that fires enough to repay making one
}

type State =
  | antenna(Antenna)
  | oscillator(Oscillator)
  | mixer
  | tuner(Oscillator)
  | add
  | gain(F32)
  | split
  | lowpass(Fir)
  | envelope
  | discriminator(Discriminator)
  | dc_block(DcBlock)
  | agc(Agc)
  | block(Scrambler)
  | speaker

// `seed` sets this node's noise apart from the others'.
pub fn Unit.new(kind: Kind, seed: Size) -> Unit {
  Unit {
    state: match kind {
      :antenna => :antenna(Antenna.new())
      :oscillator(frequency, phase) => :oscillator(Oscillator.new(frequency, phase))
      :mixer => :mixer
      :add => :add
      :gain(factor) => :gain(factor)
      :split => :split
      :lowpass(settings) => :lowpass(Fir.new(settings))
      :envelope => :envelope
      :discriminator => :discriminator(Discriminator {})
      :dc_block(cutoff) => :dc_block(DcBlock { pull: F32(1.0 - (-tau * cutoff).exp()) })
      :agc(window, target) => :agc(Agc { window, target })
      :block(inputs, outputs) => :block(Scrambler { inputs, outputs, hash: u32.wrap(seed) })
      :speaker(_) => :speaker
    },
  }
}

// Gives a mixer the oscillator that feeds its input `port`, if that's what the two units are. It
// then takes each sample as it's made, and the oscillator's own unit mustn't be fired.
pub fn Unit.absorb(edit self, port: Size, source: Unit) -> Bool {
  if @state is not :mixer { return false }
  :oscillator(oscillator) = source.state else return false
  @state = :tuner(oscillator)
  _ = @inputs.remove(port)
  true
}

pub fn Unit.is_speaker(self) -> Bool { @state is :speaker }

// Returns how many samples an antenna has given, and none for any other node.
pub fn Unit.antenna_time(self) -> Int? {
  if @state is :antenna(antenna) { antenna.time } else { none }
}

// Waves by their steps. Oscillators with the same frequency share one.
pub type Waves = Map<u32, Frozen<Wave>>

// Tells a unit how often it will fire in rows, so that it can get ready.
pub fn Unit.prepare(edit self, firings: Int, edit shared: Waves) {
  if @state is :oscillator(oscillator) | :tuner(oscillator)
      and firings >= waves.break_even
      and @wave is none {
    @wave = shared.get_or_insert_by(oscillator.step, () => Frozen.of(Wave.new(oscillator.step)))
  }
}

// Fires `count` times, a sample at a time. This works for any queues, even one that wraps around in
// the middle of a firing or leads back to the same node.
pub inline fn Unit.fire(edit self, count: Count, edit memory: [F32], tape: Tape) {
  match edit @state {
    :antenna(antenna) => for _ in 0..count { @outputs[0].put(edit memory, antenna.next(tape)) }
    :oscillator(oscillator) => for _ in 0..count { @outputs[0].put(edit memory, oscillator.next()) }
    :mixer => combine(count, edit @inputs, edit @outputs[0], edit memory, (a, b) => a * b)
    :tuner(oscillator) => convert(count, edit @inputs[0], edit @outputs[0], edit memory, sample => {
      sample * oscillator.next()
    })
    :add => for _ in 0..count {
      var sum = F32(0)
      for edit input in @inputs { sum += input.get(memory) }
      @outputs[0].put(edit memory, sum)
    }
    :gain(factor) =>
      convert(count, edit @inputs[0], edit @outputs[0], edit memory, sample => sample * factor)
    :split => for _ in 0..count {
      sample = @inputs[0].get(memory)
      for edit output in @outputs { output.put(edit memory, sample) }
    }
    :lowpass(fir) => fir.fire(count, edit @inputs[0], edit @outputs[0], edit memory)
    :envelope =>
      combine(count, edit @inputs, edit @outputs[0], edit memory, (i, q) => { envelope(i, q) })
    :discriminator(state) =>
      combine(count, edit @inputs, edit @outputs[0], edit memory, (i, q) => { state.next(i, q) })
    :dc_block(state) => convert(count, edit @inputs[0], edit @outputs[0], edit memory, sample => {
      state.next(sample)
    })
    :agc(agc) => for _ in 0..count { agc.fire(edit @inputs[0], edit @outputs[0], edit memory) }
    :block(scrambler) => for _ in 0..count {
      scrambler.fire(edit @inputs, edit @outputs, edit memory)
    }
    :speaker => for _ in 0..count { @heard.push(@inputs[0].get(memory)) }
  }
}

// Whether `compute` can stand in for a node's firings.
pub fn has_rows(graph: Graph, node: Size) -> Bool {
  graph.nodes[node].kind is not :block(_, _)
    and graph.nodes[node].inputs.all(queue => graph.queues[queue].from != node)
}

// Gives one output's samples for some firings, just as `fire` would, from the samples of the first
// two inputs. One that's missing is empty, and an `add` takes any others by `accumulate`. A speaker
// has no output, and a block is always fired a sample at a time.
pub simd fn Unit.compute(edit self, first: [F32], second: [F32], edit output: [F32], tape: Tape) {
  match edit @state {
    :antenna(antenna) => antenna.fill(edit output, tape)
    :oscillator(oscillator) => if @wave is some(wave) and output.size >= rows.width {
      wave.fill(oscillator.skip(output.size), edit output)
    } else {
      for edit sample in output { sample = oscillator.next() }
    }
    :mixer => combine_rows(first, second, edit output, (a, b) => a * b)
    :tuner(oscillator) => if @wave is some(wave) and output.size >= rows.width {
      wave.mix(oscillator.skip(output.size), first, edit output)
    } else {
      for at, sample in first { output[at] = sample * oscillator.next() }
    }
    :add if second.is_empty() => combine_rows(first, first, edit output, (a, _) => 0.0 + a)
    :add => combine_rows(first, second, edit output, (a, b) => 0.0 + a + b)
    :gain(factor) => combine_rows(first, first, edit output, (sample, _) => sample * factor)
    :split => rows.copy_into(first, edit output)
    :lowpass(fir) => fir.compute(first, edit output)
    :envelope => combine_rows(first, second, edit output, (i, q) => envelope(i, q))
    :discriminator(state) => state.compute(first, second, edit output)
    :dc_block(state) => state.compute(first, edit output)
    :agc(agc) => agc.compute(first, edit output)
    :block(_) | :speaker => panic("a block or a speaker isn't computed in rows")
  }
}

pub simd fn accumulate(input: [F32], edit sums: [F32]) {
  require input.size == sums.size

  for at in 0..sums.size { sums[at] += input[at] }
}

inline fn combine_rows(first: [F32], second: [F32], edit output: [F32], rule: fn(F32, F32) -> F32) {
  require first.size == output.size, second.size == output.size

  rows.fill(edit output, at => rule(first[at], second[at]))
}

inline fn convert(
  count: Count,
  edit input: Cursor,
  edit output: Cursor,
  edit memory: [F32],
  rule: fn(F32) -> F32,
) {
  for _ in 0..count {
    sample = rule(input.get(memory))
    output.put(edit memory, sample)
  }
}

inline fn combine(
  count: Count,
  edit inputs: [Cursor],
  edit output: Cursor,
  edit memory: [F32],
  rule: fn(F32, F32) -> F32,
) {
  for _ in 0..count {
    sample = rule(inputs[0].get(memory), inputs[1].get(memory))
    output.put(edit memory, sample)
  }
}

inline fn envelope(i: F32, q: F32) -> F32 { (i * i + q * q).sqrt() }

// Demodulates FM, by measuring how far the point (i, q) has turned since the last sample.
type Discriminator { i: F32 = 1.0, q: F32 = 0.0 }

fn Discriminator.next(edit self, i: F32, q: F32) -> F32 {
  turns = @turns_to(i, q)
  self = Discriminator { i, q }
  turns
}

inline fn Discriminator.turns_to(self, i: F32, q: F32) -> F32 {
  (q * @i - i * @q).atan2(i * @i + q * @q) / F32(tau)
}

simd fn Discriminator.compute(edit self, i: [F32], q: [F32], edit output: [F32]) {
  require output.size > 0, i.size == output.size, q.size == output.size

  output[0] = @turns_to(i[0], q[0])
  rows.fill(edit output[1..], at => {
    Discriminator { i: i[at], q: q[at] }.turns_to(i[at + 1], q[at + 1])
  })

  self = Discriminator { i: i[i.size - 1], q: q[q.size - 1] }
}

// Subtracts a running average, which each sample pulls a little toward itself.
type DcBlock { pull: F32, average: F32 = 0.0 }

fn DcBlock.next(edit self, sample: F32) -> F32 {
  difference = sample - @average
  @average += difference * @pull
  difference
}

fn DcBlock.compute(edit self, input: [F32], edit output: [F32]) {
  require input.size == output.size

  for at, sample in input { output[at] = @next(sample) }
}

// Automatic gain control. It measures a window of the signal after the gain has been applied, and
// gives the gain for each sample of a later window.
type Agc { window: Count, target: F32, gain: F32 = 1.0 }

fn Agc.fire(edit self, edit input: Cursor, edit output: Cursor, edit memory: [F32]) {
  var total = F32(0)
  for _ in 0..@window { total += input.get(memory).abs() }
  @adjust(total)
  for _ in 0..@window { output.put(edit memory, @gain) }
}

fn Agc.compute(edit self, input: [F32], edit output: [F32]) {
  for start in 0..input.size by @window {
    var total = F32(0)
    for sample in input[start..start + @window] { total += sample.abs() }
    @adjust(total)
    output[start..start + @window].fill(@gain)
  }
}

// It makes an eighth of the correction each time, within 60 dB either way. Silence turns it up.
fn Agc.adjust(edit self, total: F32) {
  mean = total / F32(@window)
  wanted = if mean * 2.0 <= @target { 2.0 } else { @target / mean }
  @gain = (@gain * (0.875 + 0.125 * wanted)).clamp(0.001, 1000.0)
}

// Stands in for a filter with any rates. Its outputs are noise that depends on every input so far
// and on their order, so that one misplaced sample changes all that follows.
type Scrambler { inputs: List<Count>, outputs: List<Count>, hash: u32 }

fn Scrambler.fire(edit self, edit inputs: [Cursor], edit outputs: [Cursor], edit memory: [F32]) {
  for port, rate in @inputs {
    for _ in 0..rate { @hash = scrambled(@hash ^ inputs[port].get(memory).bits()) }
  }

  for port, rate in @outputs {
    for _ in 0..rate {
      @hash = scrambled(@hash)
      outputs[port].put(edit memory, F32(@hash >> 8) / F32(1 << 23) - 1.0)
    }
  }
}

fn scrambled(hash: u32) -> u32 { (hash.rotate_left(13) +% 1) *% 0x9e37_79b1 }
