// What each kind of node does when it fires.
import math { tau }
import ./antenna { Antenna }
import ./fir { Fir }
import ./kinds { Count, Kind }
import ./ring { Cursor }
import ./waves { Oscillator }

// A node as it runs. Whoever runs it points the cursors at its queues.
pub type Unit {
  state: State,
  pub inputs: List<Cursor> = [],
  pub outputs: List<Cursor> = [],
  pub heard: List<F32> = [],  // what a speaker has played since this was last cleared
}

type State =
  | antenna(Antenna)
  | oscillator(Oscillator)
  | mixer
  | add
  | gain(F32)
  | split
  | lowpass(Fir)
  | envelope
  | discriminator(Discriminator)
  | dc_block(DcBlock)
  | agc(Agc)
  | block(Scrambler)
  | speaker

// `seed` sets this node's noise apart from the others'.
pub fn Unit.new(kind: Kind, seed: Size) -> Unit {
  Unit {
    state: match kind {
      :antenna => :antenna(Antenna.new())
      :oscillator(frequency, phase) => :oscillator(Oscillator.new(frequency, phase))
      :mixer => :mixer
      :add => :add
      :gain(factor) => :gain(factor)
      :split => :split
      :lowpass(settings) => :lowpass(Fir.new(settings))
      :envelope => :envelope
      :discriminator => :discriminator(Discriminator {})
      :dc_block(cutoff) => :dc_block(DcBlock { pull: F32(1.0 - (-tau * cutoff).exp()) })
      :agc(window, target) => :agc(Agc { window, target })
      :block(inputs, outputs) => :block(Scrambler { inputs, outputs, hash: u32.wrap(seed) })
      :speaker(_) => :speaker
    },
  }
}

// Fires `count` times in a row, with just the same effect as that many single firings.
pub inline fn Unit.fire(edit self, count: Count, edit memory: [F32]) {
  match edit @state {
    :antenna(antenna) => for _ in 0..count { @outputs[0].put(edit memory, antenna.next()) }
    :oscillator(oscillator) => for _ in 0..count { @outputs[0].put(edit memory, oscillator.next()) }
    :mixer => combine(count, edit @inputs, edit @outputs[0], edit memory, (a, b) => a * b)
    :add => for _ in 0..count {
      var sum = F32(0)
      for edit input in @inputs { sum += input.get(memory) }
      @outputs[0].put(edit memory, sum)
    }
    :gain(factor) =>
      convert(count, edit @inputs[0], edit @outputs[0], edit memory, sample => sample * factor)
    :split => for _ in 0..count {
      sample = @inputs[0].get(memory)
      for edit output in @outputs { output.put(edit memory, sample) }
    }
    :lowpass(fir) => fir.fire(count, edit @inputs[0], edit @outputs[0], edit memory)
    :envelope => combine(count, edit @inputs, edit @outputs[0], edit memory, (i, q) => {
      (i * i + q * q).sqrt()
    })
    :discriminator(state) =>
      combine(count, edit @inputs, edit @outputs[0], edit memory, (i, q) => { state.next(i, q) })
    :dc_block(state) => convert(count, edit @inputs[0], edit @outputs[0], edit memory, sample => {
      state.next(sample)
    })
    :agc(agc) => for _ in 0..count { agc.fire(edit @inputs[0], edit @outputs[0], edit memory) }
    :block(scrambler) => for _ in 0..count {
      scrambler.fire(edit @inputs, edit @outputs, edit memory)
    }
    :speaker => for _ in 0..count { @heard.push(@inputs[0].get(memory)) }
  }
}

inline fn convert(
  count: Count,
  edit input: Cursor,
  edit output: Cursor,
  edit memory: [F32],
  rule: fn(F32) -> F32,
) {
  for _ in 0..count {
    sample = rule(input.get(memory))
    output.put(edit memory, sample)
  }
}

inline fn combine(
  count: Count,
  edit inputs: [Cursor],
  edit output: Cursor,
  edit memory: [F32],
  rule: fn(F32, F32) -> F32,
) {
  for _ in 0..count {
    sample = rule(inputs[0].get(memory), inputs[1].get(memory))
    output.put(edit memory, sample)
  }
}

// Demodulates FM, by measuring how far the point (i, q) has turned since the last sample.
type Discriminator { i: F32 = 1.0, q: F32 = 0.0 }

fn Discriminator.next(edit self, i: F32, q: F32) -> F32 {
  angle = (q * @i - i * @q).atan2(i * @i + q * @q)
  self = Discriminator { i, q }
  angle / F32(tau)
}

// Subtracts a running average, which each sample pulls a little toward itself.
type DcBlock { pull: F32, average: F32 = 0.0 }

fn DcBlock.next(edit self, sample: F32) -> F32 {
  difference = sample - @average
  @average += difference * @pull
  difference
}

// Automatic gain control. It measures a window of the signal after the gain has been applied, and
// gives the gain for each sample of a later window.
type Agc { window: Count, target: F32, gain: F32 = 1.0 }

fn Agc.fire(edit self, edit input: Cursor, edit output: Cursor, edit memory: [F32]) {
  var total = F32(0)
  for _ in 0..@window { total += input.get(memory).abs() }

  // It makes an eighth of the correction each time, within 60 dB either way. Silence turns it up.
  mean = total / F32(@window)
  wanted = if mean * 2.0 <= @target { 2.0 } else { @target / mean }
  @gain = (@gain * (0.875 + 0.125 * wanted)).clamp(0.001, 1000.0)
  for _ in 0..@window { output.put(edit memory, @gain) }
}

// Stands in for a filter with any rates. Its outputs are noise that depends on every input so far
// and on their order, so that one misplaced sample changes all that follows.
type Scrambler { inputs: List<Count>, outputs: List<Count>, hash: u32 }

fn Scrambler.fire(edit self, edit inputs: [Cursor], edit outputs: [Cursor], edit memory: [F32]) {
  for port, rate in @inputs {
    for _ in 0..rate { @hash = scrambled(@hash ^ inputs[port].get(memory).bits()) }
  }

  for port, rate in @outputs {
    for _ in 0..rate {
      @hash = scrambled(@hash)
      outputs[port].put(edit memory, F32(@hash >> 8) / F32(1 << 23) - 1.0)
    }
  }
}

fn scrambled(hash: u32) -> u32 { (hash.rotate_left(13) +% 1) *% 0x9e37_79b1 }
