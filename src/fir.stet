// A polyphase lowpass filter that also changes the rate. It gives what you'd get by putting
// `up - 1` zeros after each input, filtering, and keeping one sample in `down`, but works out only
// the samples that are kept, and never multiplies by those zeros.
import math { pi, tau }
import ./faint { Sums }
import ./kinds { Lowpass }
import ./polyphase { Polyphase }
import ./ring { Cursor }
import ./rows { width }

pub type Fir {
  pub readonly settings: Lowpass,
  bank: List<F32>,     // a row of weights for each of the `up` phases, for the newest input first
  history: List<F32>,  // the latest inputs, twice over, so that they can be read with no wrap
  newest: Size = 0,
  sums: Sums = :kept,
  in_rows: Polyphase? = none,  // made when it's first needed
  is_in_rows: Bool = false,    // whether that has the latest inputs, and `history` is out of date
}

pub fn Fir.new(settings: Lowpass) -> Fir {
  response = impulse_response(settings)
  Fir {
    settings,
    bank: List.filled_by(response.size, index => {
      F32(response[index % settings.taps * settings.up + index / settings.taps])
    }),
    history: List.filled(2 * settings.taps, F32(0)),
  }
}

// Makes it cut its faint samples. Call it before the first firing.
pub fn Fir.allow_for_fading(edit self) {
  claim identical(@settings, old @settings)

  for edit weight in @bank { weight *= faint.boost }
  @sums = :boosted
}

// A sinc in a Blackman window, scaled so that a steady input comes out unchanged.
fn impulse_response(settings: Lowpass) -> List<F64> {
  length = settings.taps * settings.up
  weights = List.filled_by(length, index => {
    angle = pi * F64(2 * index + 1 - length) * settings.cutoff / F64(settings.up)
    sinc = if angle == 0.0 { 1.0 } else { angle.sin() / angle }
    along = tau * F64(index + 1) / F64(length + 1)
    sinc * (0.42 - 0.5 * along.cos() + 0.08 * (2.0 * along).cos())
  })

  scale = F64(settings.up) / math.sum(weights)
  weights.map(weight => weight * scale)
}

pub simd fn Fir.fire(
  edit self,
  count: Int,
  edit input: Cursor,
  edit output: Cursor,
  edit memory: [F32],
) {
  proved require count >= 0
  claim input.is_past(old input, count * @settings.down)
  claim output.has_written(old output, count * @settings.up, old memory, memory)

  @leave_rows()
  spec (up, down) = (@settings.up, @settings.down)
  var phase = 0
  for done in 0..count * @settings.down {
    spec given = output.passed() - (old output).passed()

    invariant input.is_past(old input, done)
      and output.has_written(old output, given, old memory, memory)

    @feed(input.get(memory), edit phase, sample => {
      spec so_far = output.passed() - (old output).passed()

      invariant 0 <= phase < up + down and so_far * down == done * up + phase

      output.put(edit memory, sample)
    })
  }
}

// Gives the outputs of whole firings, just as `fire` would. It goes a sample at a time if they
// don't fill a row, or if rows would be slower. It also does so if a boosted sum overflows in rows,
// since the boost has to be dropped at just that sample.
pub inline fn Fir.compute(edit self, input: [F32], edit output: [F32]) {
  if output.size >= width and not @is_in_rows and polyphase.suits(@settings) { @enter_rows() }
  if output.size >= width and @is_in_rows and edit @in_rows is some(filter) {
    filter.sum(input, edit output)
    if @sums.finish(edit output) { return filter.remember(input) }
  }

  @compute_singly(input, edit output)
}

fn Fir.enter_rows(edit self) {
  if @in_rows is none { @in_rows = Polyphase.new(@settings, @bank) }
  edit filter = @in_rows else panic("it was just made")
  mirror(@history[@newest..][..@settings.taps], edit filter.history())
  @is_in_rows = true
}

inline fn Fir.leave_rows(edit self) {
  if @is_in_rows and edit @in_rows is some(filter) {
    mirror(filter.history(), edit @history[..@settings.taps])
    mirror(filter.history(), edit @history[@settings.taps..])
    (@newest, @is_in_rows) = (0, false)
  }
}

simd fn mirror(samples: [F32], edit mirrored: [F32]) {
  require samples.size == mirrored.size

  rows.fill(edit mirrored, at => samples[samples.size - 1 - at])
}

simd fn Fir.compute_singly(edit self, input: [F32], edit output: [F32]) {
  @leave_rows()
  var phase = 0, done = 0
  for next in input {
    @feed(next, edit phase, sample => {
      output[done] = sample
      done += 1
    })
  }
}

// Takes one input, and gives the outputs that are due. `phase` is how far the next output is past
// the newest input, at the raised rate. It's 0 between firings.
inline fn Fir.feed(edit self, sample: F32, edit phase: Int, give: fn(F32)) {
  Lowpass { taps, up, down, .. } = @settings
  @newest = if @newest == 0 { taps - 1 } else { @newest - 1 }
  @history[@newest] = sample
  @history[@newest + taps] = sample
  while phase < up {
    var sum = @weighted_sum(phase)
    if @sums.overflows(sum) {
      @drop_boost()
      sum = @weighted_sum(phase)
    }

    give(@sums.sample(sum))
    phase += down
  }

  phase -= up
}

inline fn Fir.weighted_sum(self, phase: Int) -> F32 {
  taps = @settings.taps
  math.dot(@bank[phase * taps..(phase + 1) * taps], @history[@newest..@newest + taps])
}

fn Fir.drop_boost(edit self) {
  claim identical(@settings, old @settings)

  for edit weight in @bank { weight /= faint.boost }
  @sums = :cut
  @in_rows = none
}
