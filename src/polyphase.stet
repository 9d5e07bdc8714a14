// A lowpass filter's weights, laid out for working out a row of outputs at a time.
import ./dots
import ./kinds { Count, Lowpass }
import ./rows { Row, width }

pub type Polyphase { settings: Lowpass, method: Method }

// The lists have an item for each output of a firing, and for a row's worth after those.
type Method =
  | decimate(weights: List<F32>)                    // every output has the same weights
  | resample(bank: List<F32>, places: List<Place>)  // each takes its weights from a bank
  | slide(by_tap: List<F32>, inputs: List<u32>)     // a row's inputs for a tap are close together

// Where an output's weights begin, and its newest input, counting from its firing's first.
data Place { weights: Size, input: Size }

// Sliding reads two rows of samples for each tap, which may go past the last that it needs.
pub const padding = 2 * width

fn can_slide(settings: Lowpass) -> Bool {
  settings.taps < 32
    and settings.down <= 2 * settings.up
    and u32.of(4 * (settings.up + width)) is not none
}

// Whether rows are quicker than single outputs.
pub fn suits(settings: Lowpass) -> Bool {
  settings.taps >= 32 or settings.up == 1 or can_slide(settings)
}

// `bank` has the weights of each phase, for the newest input first.
pub fn Polyphase.new(settings: Lowpass, bank: [F32]) -> Polyphase {
  Lowpass { taps, up, down, .. } = settings
  places = List.filled_by(up + width, output => {
    Place { weights: output * down % up * taps, input: output * down / up }
  })

  method: Method = if can_slide(settings) {
    by_tap = List.filled_by(taps, tap => places.map(place => bank[place.weights + tap]))
    :slide(by_tap.flatten(), places.map(place => u32(place.input)))
  } else if up == 1 {
    :decimate(bank.reversed())
  } else {
    :resample(bank.chunks(taps).list().flat_map(weights => weights.reversed()), places)
  }

  Polyphase { settings, method }
}

pub fn Polyphase.needs_padding(self) -> Bool { @method is :slide(_, _) }

// Gives the outputs from number `first` on. The window that ends at input 0 begins at `offset`.
pub fn Polyphase.filter(self, samples: [F32], offset: Int, first: Size, edit output: [F32]) {
  match @method {
    :decimate(weights) =>
      decimate(weights, @settings.down, samples[offset + first * @settings.down..], edit output)
    :resample(bank, places) =>
      resample(@settings, bank, places, samples, offset, first, edit output)
    :slide(by_tap, inputs) => slide(@settings, by_tap, inputs, samples, offset, first, edit output)
  }
}

simd fn decimate(weights: [F32], down: Count, samples: [F32], edit output: [F32]) {
  // With a fixed number of taps, the weights stay in registers.
  match weights.size {
    48 => decimate_with(weights, 48, down, samples, edit output)
    64 => decimate_with(weights, 64, down, samples, edit output)
    96 => decimate_with(weights, 96, down, samples, edit output)
    else => decimate_with(weights, weights.size, down, samples, edit output)
  }
}

inline fn decimate_with(
  weights: [F32],
  taps: Size,
  down: Count,
  samples: [F32],
  edit output: [F32],
) {
  rows.each_start(output.size, at => {
    span = samples[at * down..][..(width - 1) * down + taps]
    rows.store(edit output, at, dots.sixteen(taps, weights, _ => 0, span, k => k * down))
  })
}

simd fn resample(
  settings: Lowpass,
  bank: [F32],
  places: [Place],
  samples: [F32],
  offset: Int,
  first: Size,
  edit output: [F32],
) {
  Lowpass { taps, up, down, .. } = settings
  rows.each_start(output.size, at => {
    start = offset + (first + at) / up * down
    next = places[(first + at) % up..][..width]
    row = dots.sixteen(taps, bank, k => next[k].weights, samples, k => start + next[k].input)
    rows.store(edit output, at, row)
  })
}

// Each output has a lane, and picks its sample for each tap out of two rows.
simd fn slide(
  settings: Lowpass,
  by_tap: [F32],
  inputs: [u32],
  samples: [F32],
  offset: Int,
  first: Size,
  edit output: [F32],
) {
  Lowpass { taps, up, down, .. } = settings
  rows.each_start(output.size, at => {
    phase = (first + at) % up
    next = inputs[phase..][..width]
    var picks = [u32(0); width]
    for k in 0..width { picks[k] = (next[k] -% next[0]) % (2 * width) }

    window = samples[offset + (first + at) / up * down + Int(next[0])..][..taps - 1 + padding]
    row = dots.across_lanes(taps, tap => {
      near = window[taps - 1 - tap..][..2 * width]
      weights = rows.load(by_tap, tap * inputs.size + phase)
      var both = [F32(0); 2 * width], products = [F32(0); width]
      for k in 0..2 * width { both[k] = near[k] }
      for k in 0..width { products[k] = weights[k] * both[Int(picks[k])] }
      products
    })

    rows.store(edit output, at, row)
  })
}
