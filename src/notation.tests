const pair = "a = block out=2\nb = block in=3\n"

fn error_of(text: Str) -> Text {
  _ = parse(text) catch e { return "{e.line}: {e.message}" }
  "accepted"
}

test "ports take their queues in the order of the arrows" {
  graph = parse("""
    # Blank lines and comments are skipped.

    a = block in=7 out=2,3
    b = block in=4,5 out=6  # so is this
    a -> b -> a initial 2*0.5 -1/4
    a -> b
    """)
  expect graph.queues.map(queue => (queue.from, queue.produced, queue.to, queue.consumed))
    == [(0, 2, 1, 4), (1, 6, 0, 7), (0, 3, 1, 5)]
  expect graph.nodes[0].outputs == [0, 2] and graph.nodes[0].inputs == [1]
  expect graph.queues.map(queue => queue.line) == [5, 5, 6]

  // Initial samples go on the line's last arrow.
  expect graph.queues.map(queue => queue.initial) == [0, 3, 0]
  expect graph.queues[1].initial_values
    == [Run { count: 2, value: 0.5 }, Run { count: 1, value: -0.25 }]
}

test "a mistake in a node is reported with its line" {
  expect error_of("") == "1: the graph has no nodes"
  expect error_of("\na=block")
    == "2: expected `NAME = KIND` or `NAME -> NAME`, with spaces between the words"
  expect error_of("a = valve") == "1: `valve` isn't a kind of node"
  expect error_of("2a = speaker")
    == "1: a name is a letter and then letters, digits or _, but found `2a`"
  expect error_of(pair + "a = speaker") == "3: `a` is already declared on line 1"
  expect error_of("a = block") == "1: a block needs `in` or `out`"
  expect error_of("a = block in") == "1: expected NAME=VALUE, but found `in`"
  expect error_of("a = block in=1 in=2") == "1: `in` is set twice"
  expect error_of("a = speaker loud=1") == "1: `speaker` has no setting `loud`"
  expect error_of("a = speaker rate=2147483648") == "1: `rate` has to be below 2^31"
  expect error_of("a = gain") == "1: `by` has to be set"
  expect error_of("a = lowpass cutoff=0.1") == "1: `taps` has to be set"
  expect error_of("a = oscillator frequency=2/3") == "1: `frequency` has to be from 0 to 0.5"
  expect error_of("a = lowpass cutoff=0.1 taps=4294967296 up=4294967296")
    == "1: `taps` times `up` is more than 2^56"

  count = each("0", "-1", "", "1.5", "72057594037927937", "99999999999999999999")
  expect error_of("a = block in={count}") == "1: `{count}` isn't a whole number from 1 to 2^56"
}

test "any node may set its cycles and its state" {
  graph = parse("""
    a = antenna cycles=72057594037927936
    b = gain state=0 by=2 cycles=1
    c = split state=72057594037927936
    d = speaker
    a -> b -> c -> d
    """)
  expect graph.nodes.map(node => node.overrides) == [
    kinds.Overrides { cycles: 1 << 56 },
    kinds.Overrides { cycles: 1, state: 0 },
    kinds.Overrides { state: 1 << 56 },
    kinds.Overrides {},
  ]
}

test "cycles and state have to be in their ranges" {
  expect error_of("a = add cycles=0") == "1: `0` isn't a whole number from 1 to 2^56"
  expect error_of("a = add state=1 state=1") == "1: `state` is set twice"

  word = each("-1", "", "1.5", "72057594037927937", "99999999999999999999")
  expect error_of("a = add cycles={word}") == "1: `{word}` isn't a whole number from 1 to 2^56"
  expect error_of("a = add state={word}") == "1: `{word}` isn't a whole number from 0 to 2^56"
}

test "a mistake in a connection is reported with its line" {
  expect error_of(pair + "a -> c") == "3: `c` isn't declared above this line"
  expect error_of(pair) == "1: `a` needs 0 inputs and 1 output, but has 0 inputs and 0 outputs"
  expect error_of(pair + "a -> b -> b")
    == "2: `b` needs 1 input and 0 outputs, but has 2 inputs and 1 output"
  expect error_of(pair + "a -> b initial 72057594037927936*0 0")
    == "3: there are more than 2^56 initial samples"

  for tail in ["->", "initial", "c"] {
    expect error_of(pair + "a -> b {tail}")
      == "3: expected `-> NAME`, `at OFFSET` or `initial SAMPLES` after `b`"
  }

  for value in ["x", "1/0", "0/0", "1e39"] {
    expect error_of(pair + "a -> b initial {value}")
      == "3: `{value}` isn't a number that a sample can hold"
  }
}

test "`at` fixes a line's last queue, and is still a name for a node" {
  graph = parse("""
    at = block in=1,1 out=1,1,1
    initial = block in=1,1 out=1
    at -> initial -> at at 1000000000 initial 2*0
    at -> initial at 0  # at 5
    at -> at initial 7
    """)
  expect graph.queues.map(queue => queue.fixed_at) == [none, 1_000_000_000, 0, none]
  expect graph.queues.map(queue => queue.initial) == [0, 2, 0, 1]
}

test "a mistake in an `at` is reported with its line" {
  expect error_of(pair + "a -> b at") == "3: expected an offset after `at`"

  for word in ["1000000001", "99999999999999999999", "-1", "+1", "1,000", "1.5", "1e3", "at"] {
    expect error_of(pair + "a -> b at {word}")
      == "3: an offset is from 0 to 1,000,000,000, in digits alone, but found `{word}`"
  }

  for tail in ["at 8", "at 9", "9", "-> b", "initial"] {
    expect error_of(pair + "a -> b at 8 {tail}")
      == "3: expected the end of the line or `initial SAMPLES` after `8`"
  }

  for tail in ["initial 0 at 8", "initial at 8", "at 8 initial 0 at 8"] {
    expect error_of(pair + "a -> b {tail}")
      == "3: a line can only have one `at`, which goes before `initial`"
  }
}
