import ./kinds
import ./notation

test "a firing takes a cycle for each sample on each port, unless its node says otherwise" {
  graph = notation.parse("""
    aerial = antenna
    fork = split
    resample = lowpass taps=10 cutoff=0.1 up=3 down=2
    tuned = lowpass taps=10 cutoff=0.1 cycles=7
    join = block in=3,2,5 out=5
    aerial -> fork -> resample -> join
    fork -> tuned -> join -> join initial 5*0
    """)
  expect List.filled_by(5, node => cycles(graph, node)) == [1, 3, 35, 7, 15]
}

test "each kind of node has its state, unless the node says otherwise" {
  for (line, expected) in [
    ("lowpass taps=10 cutoff=0.1 up=3", 9),
    ("discriminator", 2),
    ("oscillator frequency=0.1", 1),
    ("dc_block cutoff=0.1", 1),
    ("agc window=80 target=0.5", 1),
    ("antenna", 0),
    ("mixer", 0),
    ("add", 0),
    ("gain by=2", 0),
    ("split", 0),
    ("envelope", 0),
    ("block in=4", 0),
    ("speaker", 0),
    ("discriminator state=0", 0),
    ("mixer state=7", 7),
  ] {
    words = line.words().list()
    (kind, overrides) = kinds.parse(words[0], words[1..])
    expect state(Node { name: "n", kind, overrides }) == expected
  }
}

test "lowpasses with equal taps, cutoff and up share their weights" {
  graph = notation.parse("""
    aerial = antenna
    first = lowpass taps=8 cutoff=1/16 up=2
    same = lowpass taps=8 cutoff=0.0625 up=2 down=3 cycles=5 state=0
    taps = lowpass taps=9 cutoff=1/16 up=2
    cutoff = lowpass taps=8 cutoff=1/15 up=2
    up = lowpass taps=8 cutoff=1/16
    product = lowpass taps=16 cutoff=1/16 up=1 state=0
    zero = lowpass taps=4 cutoff=0
    minus = lowpass taps=4 cutoff=-0
    out = speaker
    aerial -> minus -> zero -> product -> up -> cutoff -> taps -> same -> first -> out
    """)
  expect weights(graph) == [0, 16, 0, 18, 16, 8, 16, 4, 0, 0]
}
