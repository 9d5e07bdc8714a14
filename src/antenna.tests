// The example receivers, tuned to the antenna's stations, and a plain version of the antenna.
import math { tau }
import random
import ./graphs { am_receiver, fm_receiver, morse_receiver }
import ./notation
import ./plan
import ./playback { play_session }
import ./session
import ./waves { Oscillator }

fn listen(receiver: Str, milliseconds: Int) -> List<F32> {
  graph = notation.parse(receiver)
  compiled = plan.compile(graph)
  periods = (milliseconds * 192).ceil_div(session.busiest_traffic(graph, compiled))
  var audio = List<F32>()
  _ = play_session(graph, compiled, periods, should_check: false, samples => audio.extend(samples))
  audio
}

// Returns the share of the audio's energy that's in a steady tone.
fn share_at(audio: [F32], hertz: F64, rate: F64) -> F64 {
  var real = 0.0, imaginary = 0.0, energy = 0.0
  for at, sample in audio {
    angle = tau * hertz * F64(at) / rate
    real += F64(sample) * angle.cos()
    imaginary += F64(sample) * angle.sin()
    energy += F64(sample) * F64(sample)
  }

  2.0 * (real * real + imaginary * imaginary) / (F64(audio.size) * energy)
}

test "the AM receiver plays the music box's first two notes" {
  audio = listen(am_receiver, 400)
  expect share_at(audio[1100..2200], 523.0, 11025.0) > 0.95
  expect share_at(audio[3300..4400], 659.0, 11025.0) > 0.95
}

test "the FM receiver plays the interval signal's first note" {
  expect share_at(listen(fm_receiver, 150)[400..1200], 392.0, 8000.0) > 0.95
}

test "the Morse receiver plays a dash, and then only its echo" {
  audio = listen(morse_receiver, 280)
  expect share_at(audio[200..1000], 700.0, 8000.0) > 0.95
  expect audio[200..1000].any(sample => sample > 0.5)
  expect audio[1800..2200].all(sample => sample.abs() < 0.15)
}

test "each receiver matches its naive run" {
  graph = notation.parse(each(am_receiver, morse_receiver, fm_receiver))
  compiled = plan.compile(graph)
  periods = 15_000.ceil_div(session.busiest_traffic(graph, compiled))
  expect play_session(graph, compiled, periods, should_check: true, _ => {})[0].peak > 0.1
}

// The antenna, worked out one sample after another.
type PlainAntenna {
  am_tune: PlainTune = PlainTune { notes: music_box, beat: sample_rate / 4 },
  am_carrier: Oscillator = oscillator_at(37_000.0),
  fading: Oscillator = oscillator_at(0.2),
  morse_carrier: Oscillator = oscillator_at(52_000.0),
  key_level: F32 = 0.0,
  fm_tune: PlainTune = PlainTune { notes: interval_signal, beat: sample_rate / 2 },
  fm_phase: u32 = 0,
  hiss: random.Rng = random.new(0),
  time: Int = 0,
}

fn oscillator_at(hertz: F64) -> Oscillator { Oscillator.new(hertz / F64(sample_rate)) }

fn PlainAntenna.next(edit self) -> F32 {
  strength = 0.15 + 0.1 * @fading.next()
  am = strength * (1.0 + 0.8 * @am_tune.next()) * @am_carrier.next()

  // The key takes 5 ms to go down or up, or its clicks would be heard across the band.
  is_key_down = beacon[@time / morse_unit % beacon.size]
  @key_level = (@key_level + if is_key_down { 0.001 } else { -0.001 }).clamp(0.0, 1.0)
  morse = 0.1 * @key_level * @morse_carrier.next()

  swing = (fm_swing * @fm_tune.next()).to_int() else panic("a tune stays between -1 and 1")
  @fm_phase = @fm_phase +% fm_center +% u32.wrap(swing)
  fm = 0.2 * waves.cosine(@fm_phase)

  (first, second) = @hiss.float32_pair()
  @time += 1
  am + morse + fm + 0.01 * (first - second)
}

// Notes that are struck one beat apart, over and over, and die away.
type PlainTune {
  notes: List<Int>,
  beat: Int,  // in samples
  next_note: Size = 0,
  until_next: Int = 0,
  tone: Oscillator = oscillator_at(0.0),
  loudness: F32 = 0.0,
}

fn PlainTune.next(edit self) -> F32 {
  if @until_next == 0 { @strike() }
  @until_next -= 1
  @loudness *= 0.99998
  @loudness * @tone.next()
}

fn PlainTune.strike(edit self) {
  if @notes[@next_note] > 0 {
    // Starting a quarter turn in, where the cosine is 0, softens the click.
    @tone = Oscillator.new(F64(@notes[@next_note]) / F64(sample_rate), 0.25)
    @loudness = 1.0
  }

  @next_note = (@next_note + 1) % @notes.size
  @until_next = @beat
}

// Nine seconds have all of both tunes and of the beacon, and the start of each one's second time.
test "the antenna gives the plain one's samples" {
  set_time_limit(120s)
  var plain = PlainAntenna {}, antenna = Antenna.new(), samples = List.filled(10_007, F32(0))
  for _ in 0..9 * sample_rate / samples.size {
    antenna.fill(edit samples, Tape {})
    expect samples.all(sample => sample.bits() == plain.next().bits())
  }
}

test "a piece is the same whether or not those before it were made" {
  var steady = Band.new(), hasty = Band.new()
  var expected = List.filled(piece_size, F32(0)), found = List.filled(piece_size, F32(0))
  for number in 0..=5 { steady.fill(number, edit expected) }
  hasty.fill(5, edit found)
  expect found == expected
}
