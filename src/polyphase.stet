// A lowpass filter that works out a row of outputs at a time.
import ./dots
import ./kinds { Count, Lowpass }
import ./rows { Row, width }

// The first outputs of a burst reach back into the history, so the inputs that they need are copied
// to the seam. The rest read the input where it is.
pub type Polyphase {
  settings: Lowpass,
  method: Method,
  seam: List<F32>,  // the history, oldest first, and then the first new inputs
  seam_outputs: Size,
  seam_inputs: Size,
}

// The lists have an item for each output of a firing, and for a row's worth after those.
type Method =
  | decimate(weights: List<F32>)                    // every output has the same weights
  | resample(bank: List<F32>, places: List<Place>)  // each takes its weights from a bank
  | slide(by_tap: List<F32>, inputs: List<u32>)     // a row's inputs for a tap are close together

// Where an output's weights begin, and its newest input, counting from its firing's first.
data Place { weights: Size, input: Size }

// Sliding reads two rows of samples for each tap, which may go past the last that it needs.
const padding = 2 * width

// The inputs of a row of outputs, for four taps, have to be within two rows.
fn can_slide(settings: Lowpass) -> Bool {
  settings.taps < 32 and 5 * settings.down <= 9 * settings.up and settings.up < 1 << 30
}

// Whether rows are quicker than single outputs.
pub fn suits(settings: Lowpass) -> Bool {
  settings.taps >= 32 or settings.up == 1 or can_slide(settings)
}

// `bank` has the weights of each phase, for the newest input first.
pub fn Polyphase.new(settings: Lowpass, bank: [F32]) -> Polyphase {
  Lowpass { taps, up, down, .. } = settings
  places = List.filled_by(up + width, output => {
    Place { weights: output * down % up * taps, input: output * down / up }
  })

  method: Method = if can_slide(settings) {
    by_tap = List.filled_by(taps, tap => places.map(place => bank[place.weights + tap]))
    :slide(by_tap.flatten(), places.map(place => u32(place.input)))
  } else if up == 1 {
    :decimate(bank.reversed())
  } else {
    :resample(bank.chunks(taps).list().flat_map(weights => weights.reversed()), places)
  }

  seam_outputs = max(((taps - 1) * up).ceil_div(down), 1).round_up(width)
  Polyphase {
    settings,
    method,
    seam: List.filled(taps, F32(0)),
    seam_outputs,
    seam_inputs: (seam_outputs * down).ceil_div(up),
  }
}

// The latest inputs, oldest first.
pub fn Polyphase.history(self) -> edit [F32] { @seam[..@settings.taps] }

// Gives the sums of whole firings, which have to fill a row at least. The history stays as it was
// until `remember` is called, so that the firings can be done again.
pub simd fn Polyphase.sum(edit self, input: [F32], edit output: [F32]) {
  taps = @settings.taps
  is_all_seam = output.size < @seam_outputs + width or @method is :slide(_, _)
  (early, joined) = if is_all_seam {
    (output.size, input.size)
  } else {
    (@seam_outputs, @seam_inputs)
  }

  @seam.grow_to(taps + joined + padding, 0.0)
  rows.copy_into(input[..joined], edit @seam[taps..][..joined])

  // The seam is done last, when the copy has had time to reach the cache.
  if not is_all_seam { @filter(input, 1 - taps, early, edit output[early..]) }
  @filter(@seam, 1, 0, edit output[..early])
}

// Moves the history on past the input that was last summed.
pub inline fn Polyphase.remember(edit self, input: [F32]) {
  taps = @settings.taps
  if input.size >= taps {
    rows.copy_into(input.last_items(taps), edit @seam[..taps])
  } else {
    @seam.copy_items(input.size, 0, taps)
  }
}

// Gives the outputs from number `first` on. The window that ends at input 0 begins at `offset`.
inline fn Polyphase.filter(self, samples: [F32], offset: Int, first: Size, edit output: [F32]) {
  match @method {
    :decimate(weights) =>
      decimate(weights, @settings.down, samples[offset + first * @settings.down..], edit output)
    :resample(bank, places) =>
      resample(@settings, bank, places, samples, offset, first, edit output)
    :slide(by_tap, inputs) => slide(@settings, by_tap, inputs, samples, edit output)
  }
}

simd fn decimate(weights: [F32], down: Count, samples: [F32], edit output: [F32]) {
  // With a fixed number of taps, the weights stay in registers.
  match weights.size {
    64 if down == 8 => decimate_with(weights, 64, 8, samples, edit output)
    96 if down == 8 => decimate_with(weights, 96, 8, samples, edit output)
    48 => decimate_with(weights, 48, down, samples, edit output)
    64 => decimate_with(weights, 64, down, samples, edit output)
    96 => decimate_with(weights, 96, down, samples, edit output)
    else => decimate_with(weights, weights.size, down, samples, edit output)
  }
}

inline fn decimate_with(
  weights: [F32],
  taps: Size,
  down: Count,
  samples: [F32],
  edit output: [F32],
) {
  rows.each_start(output.size, at => {
    span = samples[at * down..][..(width - 1) * down + taps]
    rows.store(edit output, at, dots.sixteen(taps, weights, _ => 0, span, k => k * down))
  })
}

simd fn resample(
  settings: Lowpass,
  bank: [F32],
  places: [Place],
  samples: [F32],
  offset: Int,
  first: Size,
  edit output: [F32],
) {
  Lowpass { taps, up, down, .. } = settings
  rows.each_start(output.size, at => {
    start = offset + (first + at) / up * down
    next = places[(first + at) % up..][..width]
    row = dots.sixteen(taps, bank, k => next[k].weights, samples, k => start + next[k].input)
    rows.store(edit output, at, row)
  })
}

// Each output has a lane, and picks its sample for each tap out of two rows of the seam.
simd fn slide(settings: Lowpass, by_tap: [F32], inputs: [u32], seam: [F32], edit output: [F32]) {
  Lowpass { taps, up, down, .. } = settings
  rows.each_start(output.size, at => {
    firing = at / up
    phase = at - firing * up
    next = inputs[phase..][..width]
    var picks = [u32(0); width]
    for k in 0..width { picks[k] = next[k] -% next[0] }

    window = seam[1 + firing * down + Int(next[0])..][..taps - 1 + padding]
    weights = by_tap[phase..]
    row = dots.across_lanes(taps, (tap, oldest) => {
      near = window[taps - 1 - oldest..][..2 * width]
      var both = [F32(0); 2 * width], products = rows.load(weights, tap * inputs.size)
      for k in 0..2 * width { both[k] = near[k] }
      for k in 0..width {
        products[k] *= both[Int((picks[k] +% u32.wrap(oldest - tap)) % (2 * width))]
      }

      products
    })

    rows.store(edit output, at, row)
  })
}
