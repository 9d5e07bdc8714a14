// Graphs and schedules for other modules' tests.
import random
import ./dataflow { Graph }
import ./notation
import ./schedule { Step }

pub const am_receiver: Str = embed "../examples/receiver.flow"
pub const morse_receiver: Str = embed "../examples/morse.flow"
pub const fm_receiver: Str = embed "../examples/fm.flow"

pub data Link { from: Int, to: Int, produced: Int, consumed: Int, initial: Int = 0 }

pub fn link(from: Int, produced: Int, to: Int, consumed: Int, initial: Int = 0) -> Link {
  Link { from, to, produced, consumed, initial }
}

// Returns a graph of blocks named n0, n1 and so on, leaving out any number that has no link.
pub fn graph_of(links: [Link]) -> Graph { notation.parse(text_of(links)) }

// With speakers, each block has one more output, which leads to a speaker of its own.
pub fn text_of(links: [Link], has_speakers: Bool = false) -> Text {
  var text = "", speakers = ""
  for node in Set.of(links.flat_map(each_link => [each_link.from, each_link.to])).keys().sorted() {
    inputs = links.filter(l => l.to == node).map(l => "{l.consumed}").join(",")
    var rates = links.filter(l => l.from == node).map(l => "{l.produced}")
    if has_speakers {
      rates.push("1")
      speakers.add("s{node} = speaker\nn{node} -> s{node}\n")
    }

    outputs = rates.join(",")
    text.add("n{node} = block")
    if not inputs.is_empty() { text.add(" in={inputs}") }
    if not outputs.is_empty() { text.add(" out={outputs}") }
    text.add("\n")
  }

  for index, l in links {
    text.add("n{l.from} -> n{l.to}")
    if l.initial > 0 { text.add(" initial {index + 1}/8") }
    if l.initial > 1 { text.add(" {l.initial - 1}*-{index + 1}/16") }
    text.add("\n")
  }

  text + speakers
}

// Returns links whose rates are consistent. There may be parallel links, loops from a node to
// itself and unconnected parts. With feedback, about half of these graphs deadlock.
pub fn random_links(seed: Int, has_feedback: Bool) -> List<Link> {
  var rng = random.new(seed)
  counts = [1, 1, 2, 3, 4, 5, 6, 8, 9, 12]
  firings = List.filled_by(rng.between(2, 7), _ => counts[rng.below(counts.size)])

  // The order in which the nodes are declared has nothing to do with the flow.
  var names = List.filled_by(firings.size, node => node)
  rng.shuffle(edit names)

  List.filled_by(rng.between(1, 2 * firings.size), _ => {
    first = rng.below(firings.size - 1)
    second = rng.between(first + 1, firings.size - 1)
    is_back = has_feedback and rng.chance(0.35)
    (from, to) = if not is_back {
      (first, second)
    } else if rng.chance(0.15) {
      (second, second)
    } else {
      (second, first)
    }

    samples = firings[from] * firings[to] / firings[from].gcd(firings[to]) * rng.between(1, 2)
    initial = if is_back or rng.chance(0.25) { rng.between(0, samples * 3 / 2) } else { 0 }
    link(names[from], samples / firings[from], names[to], samples / firings[to], initial)
  })
}

// Returns a graph's text with `at` on some of its lines. `offset_for` is given a line's last queue.
pub fn with_offsets(text: Str, offset_for: fn(Size) -> Int?) -> Text {
  var fixed = "", queues = 0
  for line in text.lines() {
    queues += line.count("->")
    (arrows, initial) = line.cut_text(" initial")
    fixed.add(arrows)
    if line.contains("->") and offset_for(queues - 1) is some(offset) { fixed.add(" at {offset}") }
    if initial is some(values) { fixed.add(" initial{values}") }
    fixed.add("\n")
  }

  fixed
}

// Fixes about a third of the lines' queues, close enough together that they may clash.
pub fn with_random_offsets(text: Str, seed: Int) -> Text {
  var rng = random.new(seed + 1)
  with_offsets(text, _ => if rng.chance(0.35) { some(rng.below(120)) } else { none })
}

// Returns nested loops over the nodes 0 to 3, which needn't be a valid schedule of any graph.
pub fn random_steps(seed: Int) -> List<Step> {
  var rng = random.new(seed)
  steps_to_depth(edit rng, 3)
}

fn steps_to_depth(edit rng: random.Rng, depth: Int) -> List<Step> {
  List.filled_by(rng.between(1, 3), _ => {
    count = rng.between(1, 3)
    if depth > 0 and rng.chance(0.4) {
      Step.repeat(count, steps_to_depth(edit rng, depth - 1))
    } else {
      Step.fire(count, rng.below(4))
    }
  })
}

// Returns a receiver with one speaker, made of random stages. They have every kind of node, and
// delays that make rings wrap around in the middle of a firing.
pub fn random_receiver(seed: Int) -> Text {
  var rng = random.new(seed)
  sources = ["antenna", "block out=3", "oscillator frequency={rng.float() / 2.0}"]
  var text = "n0 = {sources[rng.below(3)]}\n"
  stages = rng.between(1, 5)
  for n in 0..stages { text.add(random_stage(edit rng, "n{n}", "n{n + 1}")) }
  text + "out = speaker\nn{stages} -> out\n"
}

// Returns the lines that declare the node `to`, and lead to it from the node `from`.
fn random_stage(edit rng: random.Rng, from: Str, to: Str) -> Text {
  length = rng.between(1, 70)
  delay = if rng.chance(0.4) { " initial {length}*0.25" } else { "" }
  (a, b, c) = ("{to}a", "{to}b", "{to}c")
  match rng.below(8) {
    0 => "{to} = {["gain by=-1.5", "dc_block cutoff=0.02", "add"][rng.below(3)]}\n"
      + "{from} -> {to}{delay}\n"
    1 | 2 => "{to} = lowpass taps={rng.between(1, 100)} cutoff=0.2 "
      + "up={rng.between(1, 3)} down={rng.between(1, 4)}\n{from} -> {to}{delay}\n"
    3 => "{to} = mixer\n{a} = oscillator frequency={rng.float() / 2.0} phase={rng.float()}\n"
      + "{from} -> {to}{delay}\n{a} -> {to}\n"
    4 => "{to} = {["envelope", "discriminator"][rng.below(2)]}\n{a} = split\n"
      + "{from} -> {a} -> {to}\n{a} -> {to} initial {length}*0.5\n"
    5 => "{to} = add\n{a} = split\n{b} = antenna\n"
      + "{from} -> {a} -> {to}\n{a} -> {to}{delay}\n{b} -> {to}\n"
    6 => "{to} = split\n{a} = add\n{b} = gain by=0.5\n"
      + "{from} -> {a} -> {to}\n{to} -> {b} -> {a} initial {length}*0\n"
    else => "{to} = split\n{a} = mixer\n{c} = agc window={[1, 4, 20][rng.below(3)]} target=0.5\n"
      + "{from} -> {a} -> {to}\n{to} -> {c} -> {a} initial {19 + length}*1\n"
  }
}

// Receivers in which branches of different rates leave a split.
pub const meter = """
  aerial = antenna
  fork = split
  out = speaker rate=192000
  d1 = lowpass taps=8 cutoff=1/200 down=100
  d2 = lowpass taps=8 cutoff=1/200 down=100
  d3 = lowpass taps=8 cutoff=1/200 down=100
  d4 = lowpass taps=8 cutoff=1/200 down=100
  meter = speaker
  aerial -> fork -> out
  fork -> d1 -> d2 -> d3 -> d4 -> meter
  """

pub const three_rates = """
  aerial = antenna
  fork = split
  fast = lowpass taps=16 cutoff=0.1 down=4
  wide = speaker rate=48000
  mid = lowpass taps=32 cutoff=0.02 down=24
  voice = speaker rate=8000
  slow = lowpass taps=32 cutoff=0.002 down=192
  level = speaker rate=1000
  aerial -> fork
  fork -> fast -> wide
  fork -> mid -> voice
  fork -> slow -> level
  """

pub const rejoined = """
  aerial = antenna
  fork = split
  frames = block in=500 out=500
  coarse = lowpass taps=16 cutoff=0.02 down=20
  fine = lowpass taps=16 cutoff=0.1 down=4
  finer = lowpass taps=16 cutoff=0.1 down=5
  sum = add
  out = speaker rate=9600
  aerial -> fork
  fork -> frames -> coarse -> sum
  fork -> fine -> finer -> sum -> out
  """

// Returns a graph whose faint signal dies away within 4,000 samples, and then goes through a random
// node to the speaker.
pub fn fading_receiver(seed: Int) -> Text {
  var rng = random.new(seed)
  start = "initial {rng.between(1, 20)}*1e-15"
  faders = [
    "a = gain by=-0.7\nfork -> a -> sum {start}",
    "a = mixer\nb = oscillator frequency=0 phase=1/8\nb -> a\nfork -> a -> sum {start}",
    "a = gain by=0.7\nb = lowpass taps=3 cutoff=0.1\nfork -> a -> b -> sum {start}",
    "a = gain by=0.6\nb = envelope\nc = split\nfork -> a -> c -> b\nc -> b -> sum {start}",
    "a = discriminator\nb = oscillator frequency=0\nb -> a\nfork -> a -> sum {start}",
    "a = dc_block cutoff=0.02\nb = oscillator frequency=0\nc = gain by=0\nd = speaker\n"
      + "b -> c -> a {start}\na -> sum\nfork -> d",
  ]
  (two, one) = ("both = split\nfork -> both -> it\nboth -> it initial 0", "fork -> it")
  (kind, arrows) = [
    ("gain by=0.001", one),
    ("lowpass taps={rng.between(1, 70)} cutoff=0.25 down={rng.between(1, 3)}", one),
    ("dc_block cutoff=0.05", one),
    ("mixer", two),
    ("envelope", two),
  ][rng.below(5)]

  "out = speaker\ntone = oscillator frequency=0\nzero = gain by=0\nsum = add\nfork = split\n"
    + "it = {kind}\ntone -> zero -> sum -> fork\n{faders[rng.below(6)]}\n{arrows}\nit -> out\n"
}
