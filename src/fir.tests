import random
import ./playback { bits_of }

type Factor = Int where 1 <= it <= 5
type Taps = Int where 1 <= it <= 40

fn new_filter(settings: Lowpass, may_fade: Bool) -> Fir {
  var filter = Fir.new(settings)
  if may_fade { filter.allow_for_fading() }
  filter
}

fn filtered(settings: Lowpass, signal: [F32], may_fade: Bool = false) -> List<F32> {
  count = signal.size / settings.down
  var memory = signal + List.filled(count * settings.up, F32(0))
  var input = Cursor.new(0, signal.size), output = Cursor.new(signal.size, count * settings.up)
  var filter = new_filter(settings, may_fade)
  filter.fire(1, edit input, edit output, edit memory)
  if count > 1 { filter.fire(count - 1, edit input, edit output, edit memory) }
  memory.split_off(signal.size)
}

test "it matches padding with zeros, convolving and dropping" (
  taps: Taps,
  up: Factor,
  down: Factor,
) {
  settings = Lowpass { taps, cutoff: 0.1, up, down }
  var rng = random.new(taps)
  signal = List.filled_by(60, _ => F32(rng.float() - 0.5))
  padded = List.filled_by(60 * up, at => if at % up == 0 { F64(signal[at / up]) } else { 0.0 })
  response = impulse_response(settings)
  for index, sample in filtered(settings, signal) {
    var expected = 0.0
    for age, weight in response {
      expected += weight * (padded.get(index * down - age) else 0.0)
    }

    expect F64(sample).is_near(expected, 0.00001)
  }
}

fn gain_at(frequency: F64) -> F32 {
  tone = List.filled_by(2000, at => F32((tau * frequency * F64(at)).cos()))
  output = filtered(Lowpass { taps: 64, cutoff: 0.1, up: 3, down: 2 }, tone)
  output[200..].map(sample => sample.abs()).max() else panic("there are 3,000 outputs")
}

test "it passes a low tone, halves one at the cutoff and stops a high one" {
  expect gain_at(0.0).is_near(1.0, 0.001) and gain_at(0.03).is_near(1.0, 0.001)
  expect gain_at(0.1).is_near(0.5, 0.01)
  expect gain_at(0.16) < 0.001 and gain_at(0.45) < 0.001
}

// Filters bursts of these many firings, every third of them a sample at a time.
fn expect_rows_match(settings: Lowpass, bursts: [Int], signal: fn(Int) -> F32) {
  input = List.filled_by(bursts.sum() * settings.down, signal)
  var output = List.filled(bursts.sum() * settings.up, F32(9))
  may_fade = each(false, true)
  var filter = new_filter(settings, may_fade), done = 0
  for index, burst in bursts {
    taken = input[done * settings.down..][..burst * settings.down]
    edit given = output[done * settings.up..][..burst * settings.up]
    if index % 3 == 2 {
      filter.compute_singly(taken, edit given)
    } else {
      filter.compute(taken, edit given)
    }

    done += burst
  }

  expect bits_of(output) == bits_of(filtered(settings, input, may_fade))
}

test "rows give the same bits for every number of taps" {
  var rng = random.new(1)
  settings = Lowpass { taps: each(1..=132), cutoff: 0.1, up: each(1, 3), down: 4 }
  expect_rows_match(settings, [17, 75, 3, 20], _ => F32(rng.float() - 0.5))
}

test "rows give the same bits for any rates and bursts" (seed: u32, up: Factor, down: Factor) {
  var rng = random.new(seed)
  settings = Lowpass { taps: rng.between(1, 100), cutoff: 0.1, up, down: down * each(1, 7) }
  bursts = List.filled_by(4, _ => rng.between(1, 60))
  expect_rows_match(settings, bursts, _ => F32(rng.float() - 0.5))
}

test "rows give the same zeros, infinities and NaNs" {
  settings = Lowpass { taps: each(5, 24, 64), cutoff: 0.0, up: 1, down: 2 }
  odd = each(F32(-0.0), F32.infinity(), F32.nan())
  expect_rows_match(settings, [120], at => if at == 150 { odd } else { -0.0 })
}

test "rows give the same bits on both sides of the steepest ratio that can slide" {
  var rng = random.new(2)
  settings = Lowpass { taps: each(16, 31), cutoff: 0.1, up: 25, down: each(44, 45, 46) }
  expect_rows_match(settings, [3, 1, 1, 2], _ => F32(rng.float() - 0.5))
}

test "a boost changes no sample, however loud the signal gets" (seed: u32, up: Factor) {
  var rng = random.new(seed)
  settings = Lowpass { taps: rng.between(1, 70), cutoff: 0.25, up, down: 2 }
  loud = each(1e-9, 1e19, 1e21, 3e38)
  signal =
    List.filled_by(240, at => F32((rng.float() - 0.5) * if 90 < at < 99 { loud } else { 1.0 }))
  expect bits_of(filtered(settings, signal, may_fade: true)) == bits_of(filtered(settings, signal))
  expect_rows_match(settings, [20, 40, 20, 40], at => signal[at])
}

test "rows cut the same faint samples, with a boost and after it's dropped" (seed: u32) {
  var rng = random.new(seed)
  settings = Lowpass { taps: rng.between(1, 70), cutoff: 0.25, up: each(1, 3), down: 2 }
  first = each(F32(0), F32(1e30))
  expect_rows_match(settings, [20, 40, 20, 40], at => {
    if at == 0 { first } else { F32((rng.float() - 0.5) * 1e-29) }
  })
}
