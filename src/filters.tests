import random
import ./naive { Naive }
import ./notation

// Returns the first samples of a graph whose speaker is named `out`.
fn heard(lines: Str, count: Size) -> List<F32> {
  var naive = Naive.new(notation.parse("out = speaker\n{lines}")), all = List<F32>()
  naive.listen(0, count, Tape {}, samples => all.extend(samples))
  all
}

// Returns what a node with one input and one output makes of some samples.
fn response(kind: Str, samples: Str, count: Size) -> List<F32> {
  heard("rest = block out=1\nit = {kind}\nrest -> it initial {samples}\nit -> out", count)
}

test "an oscillator gives a cosine, from its phase" {
  samples = heard("tone = oscillator frequency=1/4 phase=1/4\ntone -> out", 5)
  for index, expected in [F32(0), -1.0, 0.0, 1.0, 0.0] {
    expect samples[index].is_near(expected, 0.00001)
  }
}

test "split copies, mixer multiplies, add sums and gain scales" {
  graph = """
    rest = block out=1
    fork = split
    square = mixer
    sum = add
    rest -> fork initial 1 2 -3
    fork -> square
    fork -> square -> sum
    fork -> sum -> out
    """
  expect heard(graph, 3) == [2.0, 6.0, 6.0]
  expect response("gain by=-1/2", "1 4", 2) == [-0.5, -2.0]
}

test "a block's output depends on the order of its inputs" {
  expect response("block in=2 out=1", "1 2", 1) != response("block in=2 out=1", "2 1", 1)
}

// Returns what a demodulator makes of a point that circles at radius 1, 1/16 of a turn at a time.
fn demodulated(kind: Str, q_phase: Str) -> List<F32> {
  graph = """
    i = oscillator frequency=1/16
    q = oscillator frequency=1/16 phase={q_phase}
    it = {kind}
    i -> it
    q -> it -> out
    """
  heard(graph, 40).split_off(1)
}

test "envelope gives the radius, and discriminator the frequency with its sign" {
  expect demodulated("envelope", "3/4").all(sample => sample.is_near(1.0, 0.0001))
  expect demodulated("discriminator", "3/4").all(sample => sample.is_near(0.0625, 0.0001))
  expect demodulated("discriminator", "1/4").all(sample => sample.is_near(-0.0625, 0.0001))
}

test "dc_block passes a step, and then lets it die away" {
  samples = response("dc_block cutoff=0.01", "200*3", 200)
  expect samples[0] == 3.0 and samples[16].is_near(3.0 / 2.718, 0.02) and samples[199] < 0.0001
}

test "a gain control loop brings a weak or a strong signal to its target" {
  graph = """
    carrier = oscillator frequency=0
    path = gain by={each("0.002", "-40")}
    volume = mixer
    fork = split
    control = agc window=4 target=0.5
    carrier -> path -> volume -> fork -> out
    fork -> control -> volume initial 4*1
    """
  expect heard(graph, 600)[599].abs().is_near(0.5, 0.001)
}

test "silence turns the gain up, but only so far" {
  expect response("agc window=1 target={each("0", "1")}", "99*0", 99)[98] == 1000.0
}

test "an agc with a long window leaves its gain alone if its input is on target" {
  window = 11_520_000
  var agc = Agc { window, target: 0.3 }, gains = List.filled(window, F32(0))
  agc.compute(List.filled(window, F32(0.3)), edit gains)
  expect gains[0].is_near(1.0, 0.000125)
}

// Returns an agc's gain after one window, which has to be the same in rows and a sample at a time.
fn gain_after(samples: [F32], target: F32) -> F32 {
  window = samples.size
  var in_rows = Agc { window, target }, gains = List.filled(window, F32(0))
  in_rows.compute(samples, edit gains)

  var singly = Agc { window, target }, memory = samples + List.filled(window, F32(0))
  var input = Cursor.new(0, window), output = Cursor.new(window, window)
  singly.fire(1, edit input, edit output, edit memory)
  expect memory[window..] == gains
  gains[0]
}

// The sizes are steady or noisy, and the first may be as large as all the rest together.
fn drawn_window(edit rng: random.Rng, window: Count) -> List<F32> {
  (size, spread) = (0.01 + 0.4 * rng.float(), if rng.chance(0.5) { 0.0 } else { rng.float() })
  var samples = List.filled_by(window, at => {
    F32(size * (1.0 - spread * rng.float()) * if at % 3 == 0 { -1.0 } else { 1.0 })
  })

  if rng.chance(0.3) { samples[0] *= F32(window) }
  samples
}

test "an agc measures its input's mean size to within 0.1%, whatever its window" (seed: u32) {
  set_time_limit(120s)
  var rng = random.new(seed)
  samples = drawn_window(edit rng, rng.between(1, 1 << rng.between(0, 20)))
  mean = math.sum_of(samples, sample => F64(sample.abs())) / F64(samples.size)

  // It makes an eighth of the correction.
  correction = (F64(gain_after(samples, F32(mean))) - 1.0) * 8.0
  expect correction.abs() <= 0.001
}

test "a window of up to 4,096 is added up in 32 bits, in order" (seed: u32) {
  var rng = random.new(seed), total = F32(0)
  samples = drawn_window(edit rng, each(4096, rng.between(1, 4096)))
  for sample in samples { total += sample.abs() }
  mean = total / F32(samples.size)
  expect gain_after(samples, 1.5 * mean) == 0.875 + 0.125 * (1.5 * mean / mean)
}

test "an echo dies away to silence" {
  graph = """
    tone = oscillator frequency=0
    zero = gain by=0
    sum = add
    fork = split
    fade = gain by=0.9
    tone -> zero -> sum -> fork -> out
    fork -> fade -> sum initial 1
    """
  expect heard(graph, 2000)[1999] == 0.0
}
