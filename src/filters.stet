// What each kind of node does when it fires.
import math { tau }
import ./antenna { Antenna, Tape }
import ./dataflow { Graph }
import ./faint
import ./fir { Fir }
import ./kinds { Count, Kind }
import ./ring { Cursor, are_past, first_are_past }
import ./rows
import ./waves { Oscillator, Wave }

// A node as it runs. Whoever runs it points the cursors at its queues.
pub type Unit {
  state: State,
  cuts_output: Bool = false,  // whether it gives 0 in place of a faint sample
  pub inputs: List<Cursor> = [],
  pub outputs: List<Cursor> = [],
  pub heard: List<F32> = [],   // what a speaker has played since this was last cleared
  wave: Frozen<Wave>? = none,  // for an oscillator that fires enough to repay making one
}

type State =
  | antenna(Antenna)
  | oscillator(Oscillator)
  | mixer
  | tuner(Oscillator)
  | add
  | gain(F32)
  | split
  | lowpass(Fir)
  | envelope(Envelope)
  | discriminator(Discriminator)
  | dc_block(DcBlock)
  | agc(Agc)
  | block(Scrambler)
  | speaker

// The samples that a firing takes from a port, or gives to one. That's 0 if there's no such port.
pub spec fn Unit.takes(self, port: Size) -> Int {
  match @state {
    :antenna(_) | :oscillator(_) => 0
    :mixer | :envelope(_) | :discriminator(_) => Int(port < 2)
    :add => 1
    :tuner(_) | :gain(_) | :dc_block(_) | :split | :speaker => Int(port == 0)
    :lowpass(fir) => if port == 0 { fir.settings.down } else { 0 }
    :agc(agc) => if port == 0 { agc.window } else { 0 }
    :block(scrambler) => scrambler.inputs.get(port) else 0
  }
}

pub spec fn Unit.gives(self, port: Size) -> Int {
  match @state {
    :speaker => 0
    :split => 1
    :lowpass(fir) => if port == 0 { fir.settings.up } else { 0 }
    :agc(agc) => if port == 0 { agc.window } else { 0 }
    :block(scrambler) => scrambler.outputs.get(port) else 0
    else => Int(port == 0)
  }
}

pub spec fn Unit.has_rates_of(self, other: Unit) -> Bool {
  every port: Size {
    @takes(port) == other.takes(port) and @gives(port) == other.gives(port)
  }
}

pub spec fn Unit.is_wired_as(self, other: Unit) -> Bool {
  @has_rates_of(other) and identical(@inputs, other.inputs) and identical(@outputs, other.outputs)
}

// Since it was `earlier`, each of its cursors has moved by just `count` firings' samples, and the
// memory has changed only where its outputs have passed.
pub spec fn Unit.has_fired(self, earlier: Unit, count: Int, before: [F32], after: [F32]) -> Bool {
  @has_rates_of(earlier)
    and @inputs.size == earlier.inputs.size
    and ring.wrote_only(@outputs, earlier.outputs, before, after)
    and every port, input in @inputs {
      input.is_past(earlier.inputs[port], count * earlier.takes(port))
    }
    and every port, output in @outputs {
      output.is_past(earlier.outputs[port], count * earlier.gives(port))
    }
}

pub proof fn fired_in_turn(
  first: Unit,
  early: Int,
  middle: Unit,
  late: Int,
  last: Unit,
  before: [F32],
  between: [F32],
  after: [F32],
) {
  require early >= 0, late >= 0
  require middle.has_fired(first, early, before, between),
    last.has_fired(middle, late, between, after)
  claim last.has_fired(first, early + late, before, after)
}

// `seed` sets this node's noise apart from the others'.
pub fn Unit.new(kind: Kind, seed: Size) -> Unit {
  claim every port: Size {
    result.takes(port) == kind.takes(port) and result.gives(port) == kind.gives(port)
  }

  Unit {
    state: match kind {
      :antenna => :antenna(Antenna.new())
      :oscillator(frequency, phase) => :oscillator(Oscillator.new(frequency, phase))
      :mixer => :mixer
      :add => :add
      :gain(factor) => :gain(factor)
      :split => :split
      :lowpass(settings) => :lowpass(Fir.new(settings))
      :envelope => :envelope(Envelope {})
      :discriminator => :discriminator(Discriminator {})
      :dc_block(cutoff) => :dc_block(DcBlock { pull: F32(1.0 - (-tau * cutoff).exp()) })
      :agc(window, target) => :agc(Agc { window, target })
      :block(inputs, outputs) => :block(Scrambler { inputs, outputs, hash: u32.wrap(seed) })
      :speaker(_) => :speaker
    },
  }
}

// Returns a mixer with an oscillator built in, which takes each of its samples as it's made.
pub fn Unit.tuner(frequency: F64, phase: F64) -> Unit {
  claim result.takes(0) == 1 and result.gives(0) == 1

  Unit { state: :tuner(Oscillator.new(frequency, phase)) }
}

// Makes a unit cut its faint samples, each kind in its own way. Call it before the first firing.
pub fn Unit.allow_for_fading(edit self) {
  claim @is_wired_as(old self)

  match edit @state {
    :mixer | :tuner(_) | :gain(_) | :discriminator(_) => @cuts_output = true
    :envelope(envelope) => envelope.cuts_squares = true
    :lowpass(fir) => fir.allow_for_fading()
    // A dc_block always cuts, and the others can't make a signal fade.
    :dc_block(_)
      | :antenna(_)
      | :oscillator(_)
      | :add
      | :split
      | :agc(_)
      | :block(_)
      | :speaker => {}
  }
}

pub fn Unit.is_speaker(self) -> Bool { @state is :speaker }

// Returns how many samples an antenna has given, and none for any other node.
pub fn Unit.antenna_time(self) -> Int? {
  if @state is :antenna(antenna) { antenna.time } else { none }
}

// Waves by their steps. Oscillators with the same frequency share one.
pub type Waves = Map<u32, Frozen<Wave>>

// Tells a unit how often it will fire in rows, so that it can get ready.
pub fn Unit.prepare(edit self, firings: Int, edit shared: Waves) {
  claim @is_wired_as(old self)

  if @state is :oscillator(oscillator) | :tuner(oscillator)
      and firings >= waves.break_even
      and @wave is none {
    @wave = shared.get_or_insert_by(oscillator.step, () => Frozen.of(Wave.new(oscillator.step)))
  }
}

// Fires `count` times, a sample at a time. This works for any queues, even one that wraps around in
// the middle of a firing or leads back to the same node.
pub inline fn Unit.fire(edit self, count: Count, edit memory: [F32], tape: Tape) {
  claim @has_fired(old self, count, old memory, memory)

  cuts = @cuts_output
  match edit @state {
    :antenna(antenna) => generate(count, edit @outputs[0], edit memory, () => antenna.next(tape))
    :oscillator(oscillator) =>
      generate(count, edit @outputs[0], edit memory, () => oscillator.next())
    :mixer => combine(count, edit @inputs, edit @outputs[0], edit memory, cuts, (a, b) => a * b)
    :tuner(oscillator) => convert(
      count,
      edit @inputs[0],
      edit @outputs[0],
      edit memory,
      cuts,
      a => a * oscillator.next(),
    )
    :add => add_up(count, edit @inputs, edit @outputs[0], edit memory)
    :gain(factor) =>
      convert(count, edit @inputs[0], edit @outputs[0], edit memory, cuts, a => a * factor)
    :split => fan_out(count, edit @inputs[0], edit @outputs, edit memory)
    :lowpass(fir) => fir.fire(count, edit @inputs[0], edit @outputs[0], edit memory)
    :envelope(envelope) =>
      combine(count, edit @inputs, edit @outputs[0], edit memory, cuts, (i, q) => envelope.of(i, q))
    :discriminator(state) =>
      combine(count, edit @inputs, edit @outputs[0], edit memory, cuts, (i, q) => state.next(i, q))
    :dc_block(state) =>
      convert(count, edit @inputs[0], edit @outputs[0], edit memory, cuts, a => state.next(a))
    :agc(agc) => agc.fire(count, edit @inputs[0], edit @outputs[0], edit memory)
    :block(scrambler) => scrambler.fire(count, edit @inputs, edit @outputs, edit memory)
    :speaker => drain(count, edit @inputs[0], memory, sample => @heard.push(sample))
  }
}

// Whether `compute` can stand in for a node's firings.
pub fn has_rows(graph: Graph, node: Size) -> Bool {
  graph.nodes[node].kind is not :block(_, _)
    and graph.nodes[node].inputs.all(queue => graph.queues[queue].from != node)
}

// Gives one output's samples for some firings, just as `fire` would, from the samples of the first
// two inputs. One that's missing is empty, and an `add` takes any others by `accumulate`. A speaker
// has no output, and a block is always fired a sample at a time.
pub simd fn Unit.compute(edit self, first: [F32], second: [F32], edit output: [F32], tape: Tape) {
  claim @has_rates_of(old self)

  match edit @state {
    :antenna(antenna) => antenna.fill(edit output, tape)
    :oscillator(oscillator) => if @wave is some(wave) and output.size >= rows.width {
      wave.fill(oscillator.skip(output.size), edit output)
    } else {
      for edit sample in output { sample = oscillator.next() }
    }
    :mixer => combine_rows(first, second, edit output, (a, b) => a * b)
    :tuner(oscillator) => if @wave is some(wave) and output.size >= rows.width {
      wave.mix(oscillator.skip(output.size), first, edit output)
    } else {
      for at, sample in first { output[at] = sample * oscillator.next() }
    }
    :add if second.is_empty() => combine_rows(first, first, edit output, (a, _) => 0.0 + a)
    :add => combine_rows(first, second, edit output, (a, b) => 0.0 + a + b)
    :gain(factor) => combine_rows(first, first, edit output, (sample, _) => sample * factor)
    :split => rows.copy_into(first, edit output)
    :lowpass(fir) => fir.compute(first, edit output)
    :envelope(envelope) => combine_rows(first, second, edit output, (i, q) => envelope.of(i, q))
    :discriminator(state) => state.compute(first, second, edit output)
    :dc_block(state) => state.compute(first, edit output)
    :agc(agc) => agc.compute(first, edit output)
    :block(_) | :speaker => panic("a block or a speaker isn't computed in rows")
  }

  if @cuts_output { faint.cut_all(edit output) }
}

pub simd fn accumulate(input: [F32], edit sums: [F32]) {
  require input.size == sums.size

  for at in 0..sums.size { sums[at] += input[at] }
}

inline fn combine_rows(first: [F32], second: [F32], edit output: [F32], rule: fn(F32, F32) -> F32) {
  require first.size == output.size, second.size == output.size

  rows.fill(edit output, at => rule(first[at], second[at]))
}

pub inline fn generate(count: Count, edit output: Cursor, edit memory: [F32], next: fn() -> F32) {
  claim output.has_written(old output, count, old memory, memory)

  for done in 0..count {
    invariant output.has_written(old output, done, old memory, memory)

    output.put(edit memory, next())
  }
}

inline fn drain(count: Count, edit input: Cursor, memory: [F32], use: fn(F32)) {
  claim input.is_past(old input, count)

  for done in 0..count {
    invariant input.is_past(old input, done)

    use(input.get(memory))
  }
}

inline fn convert(
  count: Count,
  edit input: Cursor,
  edit output: Cursor,
  edit memory: [F32],
  cuts: Bool,
  rule: fn(F32) -> F32,
) {
  claim input.is_past(old input, count)
    and output.has_written(old output, count, old memory, memory)

  for done in 0..count {
    invariant input.is_past(old input, done)
      and output.has_written(old output, done, old memory, memory)

    sample = rule(input.get(memory))
    output.put(edit memory, faint.cut(cuts, sample))
  }
}

inline fn combine(
  count: Count,
  edit inputs: [Cursor],
  edit output: Cursor,
  edit memory: [F32],
  cuts: Bool,
  rule: fn(F32, F32) -> F32,
) {
  claim first_are_past(inputs, old inputs, 2, count, 0)
    and output.has_written(old output, count, old memory, memory)

  for done in 0..count {
    invariant first_are_past(inputs, old inputs, 2, done, 0)
      and output.has_written(old output, done, old memory, memory)

    sample = rule(inputs[0].get(memory), inputs[1].get(memory))
    output.put(edit memory, faint.cut(cuts, sample))
  }
}

inline fn add_up(count: Count, edit inputs: [Cursor], edit output: Cursor, edit memory: [F32]) {
  claim are_past(inputs, old inputs, count)
    and output.has_written(old output, count, old memory, memory)

  for done in 0..count {
    invariant are_past(inputs, old inputs, done)
      and output.has_written(old output, done, old memory, memory)

    var sum = F32(0)
    for edit input in inputs { sum += input.get(memory) }

    output.put(edit memory, sum)
  }
}

inline fn fan_out(count: Count, edit input: Cursor, edit outputs: [Cursor], edit memory: [F32]) {
  claim input.is_past(old input, count) and are_past(outputs, old outputs, count)
  claim ring.wrote_only(outputs, old outputs, old memory, memory)

  for done in 0..count {
    sample = input.get(memory)
    for port, edit output in outputs {
      invariant first_are_past(outputs, old outputs, port, done + 1, done)
      invariant ring.wrote_only(outputs, old outputs, old memory, memory)

      output.put(edit memory, sample)
    }
  }
}

// Demodulates AM, by measuring how far the point (i, q) is from 0.
type Envelope { cuts_squares: Bool = false }

inline fn Envelope.of(self, i: F32, q: F32) -> F32 {
  (faint.square(@cuts_squares, i) + faint.square(@cuts_squares, q)).sqrt()
}

// Demodulates FM, by measuring how far the point (i, q) has turned since the last sample.
type Discriminator { i: F32 = 1.0, q: F32 = 0.0 }

fn Discriminator.next(edit self, i: F32, q: F32) -> F32 {
  turns = @turns_to(i, q)
  self = Discriminator { i, q }
  turns
}

inline fn Discriminator.turns_to(self, i: F32, q: F32) -> F32 {
  (q * @i - i * @q).atan2(i * @i + q * @q) / F32(tau)
}

simd fn Discriminator.compute(edit self, i: [F32], q: [F32], edit output: [F32]) {
  require output.size > 0, i.size == output.size, q.size == output.size

  output[0] = @turns_to(i[0], q[0])
  rows.fill(edit output[1..], at => {
    Discriminator { i: i[at], q: q[at] }.turns_to(i[at + 1], q[at + 1])
  })

  self = Discriminator { i: i[i.size - 1], q: q[q.size - 1] }
}

// Subtracts a running average, which each sample pulls a little toward itself.
type DcBlock { pull: F32, average: F32 = 0.0 }

fn DcBlock.next(edit self, sample: F32) -> F32 {
  difference = faint.cut(may_fade: true, sample - @average)
  @average += difference * @pull
  difference
}

fn DcBlock.compute(edit self, input: [F32], edit output: [F32]) {
  require input.size == output.size

  for at, sample in input { output[at] = @next(sample) }
}

// Automatic gain control. It measures a window of the signal after the gain has been applied, and
// gives the gain for each sample of a later window.
type Agc { window: Count, target: F32, gain: F32 = 1.0 }

// A call would slow a short window noticeably, so this is inlined.
inline fn Agc.fire(
  edit self,
  count: Count,
  edit input: Cursor,
  edit output: Cursor,
  edit memory: [F32],
) {
  claim input.is_past(old input, count * @window)
    and output.has_written(old output, count * @window, old memory, memory)

  for done in 0..count {
    invariant input.is_past(old input, done * @window)
      and output.has_written(old output, done * @window, old memory, memory)

    @adjust(mean_size(@window, add => drain(@window, edit input, memory, add)))
    generate(@window, edit output, edit memory, () => @gain)
  }
}

fn Agc.compute(edit self, input: [F32], edit output: [F32]) {
  for start in 0..input.size by @window {
    @adjust(mean_size(@window, add => {
      for sample in input[start..start + @window] { add(sample) }
    }))

    output[start..start + @window].fill(@gain)
  }
}

// A 32-bit sum of this many is within 0.025%, but a longer one loses more of each sample.
const longest_narrow = 4096

// Returns the mean size of the `count` samples that `each_sample` goes through. A short window is
// added up in 32 bits, since 64 would change the last bits of what receivers play.
inline fn mean_size(count: Count, each_sample: fn(fn(F32))) -> F32 {
  if count <= longest_narrow {
    var total = F32(0)
    each_sample(sample => { total += sample.abs() })
    total / F32(count)
  } else {
    var total = F64(0)
    each_sample(sample => { total += F64(sample.abs()) })
    F32(total / F64(count))
  }
}

// It makes an eighth of the correction each time, within 60 dB either way. Silence turns it up.
fn Agc.adjust(edit self, mean: F32) {
  wanted = if mean * 2.0 <= @target { 2.0 } else { @target / mean }
  @gain = (@gain * (0.875 + 0.125 * wanted)).clamp(0.001, 1000.0)
}

// Stands in for a filter with any rates. Its outputs are noise that depends on every input so far
// and on their order, so that one misplaced sample changes all that follows.
type Scrambler { inputs: List<Count>, outputs: List<Count>, hash: u32 }

fn Scrambler.fire(
  edit self,
  count: Count,
  edit inputs: [Cursor],
  edit outputs: [Cursor],
  edit memory: [F32],
) {
  claim have_moved(inputs, old inputs, @inputs, count, 0)
    and have_moved(outputs, old outputs, @outputs, count, 0)
  claim ring.wrote_only(outputs, old outputs, old memory, memory)

  for done in 0..count {
    for port, rate in @inputs {
      drain(rate, edit inputs[port], memory, sample => { @hash = scrambled(@hash ^ sample.bits()) })
    }

    for port, rate in @outputs {
      invariant have_moved(outputs, old outputs, @outputs, done, port)

      generate(rate, edit outputs[port], edit memory, () => {
        @hash = scrambled(@hash)
        F32(@hash >> 8) / F32(1 << 23) - 1.0
      })
    }
  }
}

// The cursors have moved by `count` firings at these rates, and the first `ports` by one more.
spec fn have_moved(
  cursors: [Cursor],
  earlier: [Cursor],
  rates: [Count],
  count: Int,
  ports: Int,
) -> Bool {
  cursors.size == earlier.size and every port, cursor in cursors {
    cursor.is_past(earlier[port], (count + Int(port < ports)) * (rates.get(port) else 0))
  }
}

fn scrambled(hash: u32) -> u32 { (hash.rotate_left(13) +% 1) *% 0x9e37_79b1 }
