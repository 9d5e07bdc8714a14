import ./naive { Naive }
import ./notation

// Returns the first samples of a graph whose speaker is named `out`.
fn heard(lines: Str, count: Size) -> List<F32> {
  Naive.new(notation.parse("out = speaker\n{lines}")).listen(0, count)
}

// Returns what a node with one input and one output makes of some samples.
fn response(kind: Str, samples: Str, count: Size) -> List<F32> {
  heard("rest = block out=1\nit = {kind}\nrest -> it initial {samples}\nit -> out", count)
}

test "an oscillator gives a cosine, from its phase" {
  samples = heard("tone = oscillator frequency=1/4 phase=1/4\ntone -> out", 5)
  for index, expected in [F32(0), -1.0, 0.0, 1.0, 0.0] {
    expect samples[index].is_near(expected, 0.00001)
  }
}

test "split copies, mixer multiplies, add sums and gain scales" {
  graph = """
    rest = block out=1
    fork = split
    square = mixer
    sum = add
    rest -> fork initial 1 2 -3
    fork -> square
    fork -> square -> sum
    fork -> sum -> out
    """
  expect heard(graph, 3) == [2.0, 6.0, 6.0]
  expect response("gain by=-1/2", "1 4", 2) == [-0.5, -2.0]
}

test "a block's output depends on the order of its inputs" {
  expect response("block in=2 out=1", "1 2", 1) != response("block in=2 out=1", "2 1", 1)
}
