// A made-up slice of a shortwave band, sampled 192,000 times a second. Under its hiss are:
//
//   37 kHz   a music box, in AM, fading in and out
//   52 kHz   a beacon, in Morse code
//   71 kHz   an interval signal, in narrow FM
import random
import ./waves { Oscillator }

const sample_rate = 192_000

// Each note is in Hz, and 0 lets the one before ring on.
const music_box: List<Int> = [
  523, 659, 784, 880, 784, 0, 659, 0, 587, 659, 784, 587, 523, 0, 440, 0,
  523, 659, 784, 880, 1047, 0, 880, 784, 659, 784, 587, 659, 523, 0, 0, 0,
]

const interval_signal: List<Int> = [392, 587, 494, 740, 587, 0, 0, 0]

// Whether the key is down in each unit of time. It sends "CQ DE STET".
const beacon: List<Bool> = keying("-.-. --.-  -.. .  ... - . -  ")
const morse_unit = sample_rate * 70 / 1000

fn keying(code: Str) -> List<Bool> {
  code.bytes.flat_map(symbol => match symbol {
    '.' => [true, false]
    '-' => [true, true, true, false]
    else => [false, false, false]
  })
}

pub type Antenna {
  am_tune: Tune = Tune { notes: music_box, beat: sample_rate / 4 },
  am_carrier: Oscillator = tuned_to(37_000.0),
  fading: Oscillator = tuned_to(0.2),
  morse_carrier: Oscillator = tuned_to(52_000.0),
  key_level: F32 = 0.0,
  fm_tune: Tune = Tune { notes: interval_signal, beat: sample_rate / 2 },
  fm_phase: u32 = 0,
  hiss: random.Rng = random.new(0),
  time: Int = 0,
}

pub fn Antenna.new() -> Antenna { Antenna {} }

fn tuned_to(hertz: F64) -> Oscillator { Oscillator.new(hertz / F64(sample_rate)) }

// The FM carrier's step of phase in each sample, and the most that its tune adds or takes away.
const fm_center = waves.phase_of(71_000.0 / F64(sample_rate))
const fm_swing = F32(waves.phase_of(2_500.0 / F64(sample_rate)))

pub inline fn Antenna.next(edit self) -> F32 {
  strength = 0.15 + 0.1 * @fading.next()
  am = strength * (1.0 + 0.8 * @am_tune.next()) * @am_carrier.next()

  // The key takes 5 ms to go down or up, or its clicks would be heard across the band.
  is_key_down = beacon[@time / morse_unit % beacon.size]
  @key_level = (@key_level + if is_key_down { 0.001 } else { -0.001 }).clamp(0.0, 1.0)
  morse = 0.1 * @key_level * @morse_carrier.next()

  swing = (fm_swing * @fm_tune.next()).to_int() else panic("a tune stays between -1 and 1")
  @fm_phase = @fm_phase +% fm_center +% u32.wrap(swing)
  fm = 0.2 * waves.cosine(@fm_phase)

  (first, second) = @hiss.float32_pair()
  @time += 1
  am + morse + fm + 0.01 * (first - second)
}

// Notes that are struck one beat apart, over and over, and die away.
type Tune {
  notes: List<Int>,
  beat: Int,  // in samples
  next_note: Size = 0,
  until_next: Int = 0,
  tone: Oscillator = tuned_to(0.0),
  loudness: F32 = 0.0,
}

inline fn Tune.next(edit self) -> F32 {
  if @until_next == 0 { @strike() }
  @until_next -= 1
  @loudness *= 0.99998
  @loudness * @tone.next()
}

fn Tune.strike(edit self) {
  if @notes[@next_note] > 0 {
    // Starting a quarter turn in, where the cosine is 0, softens the click.
    @tone = Oscillator.new(F64(@notes[@next_note]) / F64(sample_rate), 0.25)
    @loudness = 1.0
  }

  @next_note = (@next_note + 1) % @notes.size
  @until_next = @beat
}
