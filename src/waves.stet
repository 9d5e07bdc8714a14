// Sine waves from a table. A phase is a fraction of a turn in 32 bits, so it wraps by itself.
import math { tau }

const index_bits = 10
const fraction_bits = 32 - index_bits

const cosines: List<F32> = List.filled_by((1 << index_bits) + 1, index => {
  F32((tau * F64(index) / F64(1 << index_bits)).cos())
})

pub fn phase_of(turns: F64) -> u32 {
  steps = (turns * F64(1 << 32)).round().to_int() else panic("a phase is at most a few turns")
  u32.wrap(steps)
}

pub inline fn cosine(phase: u32) -> F32 {
  index = Int(phase >> fraction_bits)
  fraction = F32(phase & ((1 << fraction_bits) - 1)) / F32(1 << fraction_bits)
  cosines[index] + (cosines[index + 1] - cosines[index]) * fraction
}

pub type Oscillator { phase: u32, step: u32 }

// `frequency` is in turns per sample, and `phase` in turns.
pub fn Oscillator.new(frequency: F64, phase: F64 = 0.0) -> Oscillator {
  Oscillator { phase: phase_of(phase), step: phase_of(frequency) }
}

pub inline fn Oscillator.next(edit self) -> F32 {
  sample = cosine(@phase)
  @phase = @phase +% @step
  sample
}

test "the table is good to 100 dB" (phase: u32) {
  expect F64(cosine(phase)).is_near((tau * F64(phase) / F64(1 << 32)).cos(), 0.00001)
}
