// The example receivers, tuned to the antenna's stations.
import math { tau }
import ./notation
import ./plan
import ./player
import ./session

const am_receiver: Str = embed "../examples/receiver.flow"
const morse_receiver: Str = embed "../examples/morse.flow"
const fm_receiver: Str = embed "../examples/fm.flow"

fn listen(receiver: Str, milliseconds: Int) -> List<F32> {
  graph = notation.parse(receiver)
  compiled = plan.compile(graph)
  periods = (milliseconds * 192).ceil_div(session.busiest_traffic(graph, compiled))
  var audio = List<F32>()
  player.play(graph, compiled.widened(graph, periods), (_, samples) => audio.extend(samples))
  audio
}

// Returns the share of the audio's energy that's in a steady tone.
fn share_at(audio: [F32], hertz: F64, rate: F64) -> F64 {
  var real = 0.0, imaginary = 0.0, energy = 0.0
  for at, sample in audio {
    angle = tau * hertz * F64(at) / rate
    real += F64(sample) * angle.cos()
    imaginary += F64(sample) * angle.sin()
    energy += F64(sample) * F64(sample)
  }

  2.0 * (real * real + imaginary * imaginary) / (F64(audio.size) * energy)
}

test "the AM receiver plays the music box's first two notes" {
  audio = listen(am_receiver, 400)
  expect share_at(audio[1100..2200], 523.0, 11025.0) > 0.95
  expect share_at(audio[3300..4400], 659.0, 11025.0) > 0.95
}

test "the FM receiver plays the interval signal's first note" {
  expect share_at(listen(fm_receiver, 150)[400..1200], 392.0, 8000.0) > 0.95
}

test "the Morse receiver plays a dash, and then only its echo" {
  audio = listen(morse_receiver, 280)
  expect share_at(audio[200..1000], 700.0, 8000.0) > 0.95
  expect audio[200..1000].any(sample => sample > 0.5)
  expect audio[1800..2200].all(sample => sample.abs() < 0.15)
}

test "each receiver matches its naive run" {
  graph = notation.parse(each(am_receiver, morse_receiver, fm_receiver))
  compiled = plan.compile(graph)
  periods = 15_000.ceil_div(session.busiest_traffic(graph, compiled))
  expect session.run(graph, compiled, periods, should_check: true, _ => {})[0].peak > 0.1
}
