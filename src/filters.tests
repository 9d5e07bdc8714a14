import ./naive { Naive }
import ./notation

// Returns the first samples of a graph whose speaker is named `out`.
fn heard(lines: Str, count: Size) -> List<F32> {
  var naive = Naive.new(notation.parse("out = speaker\n{lines}")), all = List<F32>()
  naive.listen(0, count, Tape {}, samples => all.extend(samples))
  all
}

// Returns what a node with one input and one output makes of some samples.
fn response(kind: Str, samples: Str, count: Size) -> List<F32> {
  heard("rest = block out=1\nit = {kind}\nrest -> it initial {samples}\nit -> out", count)
}

test "an oscillator gives a cosine, from its phase" {
  samples = heard("tone = oscillator frequency=1/4 phase=1/4\ntone -> out", 5)
  for index, expected in [F32(0), -1.0, 0.0, 1.0, 0.0] {
    expect samples[index].is_near(expected, 0.00001)
  }
}

test "split copies, mixer multiplies, add sums and gain scales" {
  graph = """
    rest = block out=1
    fork = split
    square = mixer
    sum = add
    rest -> fork initial 1 2 -3
    fork -> square
    fork -> square -> sum
    fork -> sum -> out
    """
  expect heard(graph, 3) == [2.0, 6.0, 6.0]
  expect response("gain by=-1/2", "1 4", 2) == [-0.5, -2.0]
}

test "a block's output depends on the order of its inputs" {
  expect response("block in=2 out=1", "1 2", 1) != response("block in=2 out=1", "2 1", 1)
}

// Returns what a demodulator makes of a point that circles at radius 1, 1/16 of a turn at a time.
fn demodulated(kind: Str, q_phase: Str) -> List<F32> {
  graph = """
    i = oscillator frequency=1/16
    q = oscillator frequency=1/16 phase={q_phase}
    it = {kind}
    i -> it
    q -> it -> out
    """
  heard(graph, 40).split_off(1)
}

test "envelope gives the radius, and discriminator the frequency with its sign" {
  expect demodulated("envelope", "3/4").all(sample => sample.is_near(1.0, 0.0001))
  expect demodulated("discriminator", "3/4").all(sample => sample.is_near(0.0625, 0.0001))
  expect demodulated("discriminator", "1/4").all(sample => sample.is_near(-0.0625, 0.0001))
}

test "dc_block passes a step, and then lets it die away" {
  samples = response("dc_block cutoff=0.01", "200*3", 200)
  expect samples[0] == 3.0 and samples[16].is_near(3.0 / 2.718, 0.02) and samples[199] < 0.0001
}

test "a gain control loop brings a weak or a strong signal to its target" {
  graph = """
    carrier = oscillator frequency=0
    path = gain by={each("0.002", "-40")}
    volume = mixer
    fork = split
    control = agc window=4 target=0.5
    carrier -> path -> volume -> fork -> out
    fork -> control -> volume initial 4*1
    """
  expect heard(graph, 600)[599].abs().is_near(0.5, 0.001)
}

test "silence turns the gain up, but only so far" {
  expect response("agc window=1 target={each("0", "1")}", "99*0", 99)[98] == 1000.0
}

test "an agc with a long window leaves its gain alone if its input is on target" {
  window = 11_520_000
  var agc = Agc { window, target: 0.3 }, gains = List.filled(window, F32(0))
  agc.compute(List.filled(window, F32(0.3)), edit gains)
  expect gains[0].is_near(1.0, 0.000125)
}
