// Sine waves from a table. A phase is a fraction of a turn in 32 bits, so it wraps by itself.
import math { tau }
import ./rows { Row, width }

const index_bits = 10
const fraction_bits = 32 - index_bits
const fraction_mask = (1 << fraction_bits) - 1
const table_size = 1 << index_bits

const cosines: List<F32> =
  List.filled_by(table_size + 1, index => { F32((tau * F64(index) / F64(table_size)).cos()) })

pub fn phase_of(turns: F64) -> u32 {
  steps = (turns * F64(1 << 32)).round().to_int() else panic("a phase is at most a few turns")
  u32.wrap(steps)
}

pub inline fn cosine(phase: u32) -> F32 {
  index = Int(phase >> fraction_bits)
  fraction = F32(phase & fraction_mask) / F32(1 << fraction_bits)
  cosines[index] + (cosines[index + 1] - cosines[index]) * fraction
}

// An entry of the table, and how much higher the next one is.
pub type Segment = [F32; 2]

const segments = all_segments()

fn all_segments() -> [Segment; table_size] {
  var found = [[F32(0); 2]; table_size]
  for index, edit segment in found {
    segment = [cosines[index], cosines[index + 1] - cosines[index]]
  }

  found
}

// Phases that follow no pattern are looked up one by one. Doing that well before `cosines_in` needs
// the segments lets it load them as vectors.
pub inline fn look_up(phases: [u32], edit found: [Segment]) {
  require phases.size == width, found.size == width

  for k in 0..width { found[k] = segments[Int(phases[k] >> fraction_bits)] }
}

pub inline fn cosines_in(found: [Segment], phases: [u32]) -> Row {
  require phases.size == width, found.size == width

  var row = [F32(0); width]
  for k in 0..width {
    row[k] = found[k][0] + found[k][1] * (F32.from_bits(two_and_fraction(phases[k])) - 2.0)
  }

  row
}

pub type Oscillator { pub readonly phase: u32, pub readonly step: u32 }

// `frequency` is in turns per sample, and `phase` in turns.
pub fn Oscillator.new(frequency: F64, phase: F64 = 0.0) -> Oscillator {
  Oscillator { phase: phase_of(phase), step: phase_of(frequency) }
}

pub inline fn Oscillator.next(edit self) -> F32 {
  sample = cosine(@phase)
  @phase = @phase +% @step
  sample
}

// Returns the phase of the next sample, and moves past `count` samples.
pub fn Oscillator.skip(edit self, count: Int) -> u32 {
  phase = @phase
  @phase = phase +% u32.wrap(count) *% @step
  phase
}

// The table's entries for a few samples in a row, at one frequency, so that they can be loaded
// together. `entries[i][k]` is the entry for `k` steps past entry `i`. A phase that begins between
// two entries may get one further, and then finds its own in `entries[i + 1]`.
pub type Wave { step: u32, entries: List<[F32; stride]> } where entries.size == table_size + 2

// A longer stride takes fewer loads, but more room in the cache.
const stride = 8

// A wave takes about as long to make as it saves over this many samples.
pub const break_even = 8192

pub fn Wave.new(step: u32) -> Wave {
  var entries = List.filled(table_size + 2, [F32(0); stride])
  for index, edit entry in entries {
    for k in 0..stride {
      entry[k] = cosines[(index + Int((u32(k) *% step) >> fraction_bits)) % table_size]
    }
  }

  Wave { step, entries }
}

// Returns the phase after some steps from 0.
pub inline fn Wave.phase_at(self, steps: Int) -> u32 { u32.wrap(steps) *% @step }

// Returns the cosines of `phase` and of the 15 steps after it.
pub inline fn Wave.row(self, phase: u32) -> Row {
  var near = [[[F32(0); stride]; width / stride]; 3]
  for piece in 0..width / stride {
    index = Int((phase +% u32(piece * stride) *% @step) >> fraction_bits)
    for j in 0..3 {
      for k in 0..stride { near[j][piece][k] = @entries[index + j][k] }
    }
  }

  var entries = [[F32(0); width]; 3], row = [F32(0); width]
  for j in 0..3 {
    for k in 0..width { entries[j][k] = near[j][k / stride][k % stride] }
  }

  for k in 0..width {
    bits = two_and_fraction(phase +% u32(k) *% @step)
    is_further = bits < two_and_fraction(u32(k % stride) *% @step)
    low = if is_further { entries[1][k] } else { entries[0][k] }
    high = if is_further { entries[2][k] } else { entries[1][k] }
    row[k] = low + (high - low) * (F32.from_bits(bits) - 2.0)
  }

  row
}

// Returns the bits of 2 plus how far a phase is between two entries. From 2 to 4, a float's low 22
// bits are its fraction.
inline fn two_and_fraction(phase: u32) -> u32 { 0x4000_0000 | (phase & fraction_mask) }

// Gives what an oscillator with the wave's frequency would, from `phase` on.
pub simd fn Wave.fill(self, phase: u32, edit output: [F32]) {
  require output.size >= width

  rows.each_start(output.size, at => { rows.store(edit output, at, @row(phase +% @phase_at(at))) })
}

// Multiplies each sample of `input` by what `fill` would give.
pub simd fn Wave.mix(self, phase: u32, input: [F32], edit output: [F32]) {
  require output.size >= width, input.size == output.size

  rows.each_start(output.size, at => {
    var row = @row(phase +% @phase_at(at))
    for k in 0..width { row[k] *= input[at + k] }
    rows.store(edit output, at, row)
  })
}

test "a wave gives an oscillator's samples" (phase: u32, step: u32) {
  var oscillator = Oscillator { phase: phase *% each(1, 0x9e37_79b1), step: step *% 0x85eb_ca6b }
  var samples = List.filled(75, F32(0))
  Wave.new(oscillator.step).fill(oscillator.phase, edit samples)
  for sample in samples { expect sample.bits() == oscillator.next().bits() }
}

test "the table is good to 100 dB" (phase: u32) {
  expect F64(cosine(phase)).is_near((tau * F64(phase) / F64(1 << 32)).cos(), 0.00001)
}
