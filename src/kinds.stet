// The kinds of node that a graph can have, their settings and their rates.

// Counts of samples and firings stay within the size of a list, which keeps sums of them exact.
pub const max_count = 1 << 56

pub type Count = Int where 1 <= it <= max_count

// Frequencies are in cycles per sample.
pub type Kind =
  | antenna
  | oscillator(frequency: F64, phase: F64)
  | mixer
  | add
  | gain(F32)
  | split
  | lowpass(Lowpass)
  | envelope
  | discriminator
  | dc_block(cutoff: F64)
  | agc(window: Count, target: F32)
  | block(inputs: List<Count>, outputs: List<Count>)
  | speaker(rate: SampleRate)

// Each firing takes `down` samples and gives `up`. Each output is a weighted sum of `taps` inputs,
// and `cutoff` is in cycles per input sample.
pub data Lowpass { taps: Count, cutoff: F64, up: Count, down: Count }

// A WAV file's header has 32 bits for the bytes in a second, and a sample takes two.
pub type SampleRate = Int where 1 <= it < 1 << 31

// The samples that one firing takes from each input and gives to each output.
pub data Rates { inputs: List<Count>, outputs: List<Count> }

// The samples that a firing takes from a port, or gives to one. That's 0 if there's no such port.
pub spec fn Kind.takes(self, port: Size) -> Int {
  match self {
    :antenna | :oscillator(_, _) => 0
    :mixer | :envelope | :discriminator => Int(port < 2)
    :add => 1
    :gain(_) | :dc_block(_) | :split | :speaker(_) => Int(port == 0)
    :lowpass(lowpass) => if port == 0 { lowpass.down } else { 0 }
    :agc(window, _) => if port == 0 { window } else { 0 }
    :block(inputs, _) => inputs.get(port) else 0
  }
}

pub spec fn Kind.gives(self, port: Size) -> Int {
  match self {
    :speaker(_) => 0
    :split => 1
    :lowpass(lowpass) => if port == 0 { lowpass.up } else { 0 }
    :agc(window, _) => if port == 0 { window } else { 0 }
    :block(_, outputs) => outputs.get(port) else 0
    else => Int(port == 0)
  }
}

// `add` and `split` have a port for each arrow, so this is told how many lead in and out.
pub fn Kind.rates(self, arrows_in: Size, arrows_out: Size) -> Rates {
  claim every port, rate in result.inputs { rate == @takes(port) }
  claim every port, rate in result.outputs { rate == @gives(port) }
  claim if self is :add { result.outputs.size == 1 }

  match self {
    :antenna | :oscillator(_, _) => Rates { inputs: [], outputs: [1] }
    :mixer | :envelope | :discriminator => Rates { inputs: [1, 1], outputs: [1] }
    :add => Rates { inputs: List.filled(max(arrows_in, 1), 1), outputs: [1] }
    :gain(_) | :dc_block(_) => Rates { inputs: [1], outputs: [1] }
    :split => Rates { inputs: [1], outputs: List.filled(max(arrows_out, 1), 1) }
    :lowpass(lowpass) => Rates { inputs: [lowpass.down], outputs: [lowpass.up] }
    :agc(window, _) => Rates { inputs: [window], outputs: [window] }
    :block(inputs, outputs) => Rates { inputs, outputs }
    :speaker(_) => Rates { inputs: [1], outputs: [] }
  }
}

// Each of a node's weights is multiplied once in a firing.
pub fn Kind.weights(self) -> Int {
  if self is :lowpass(lowpass) { lowpass.taps * lowpass.up } else { 0 }
}

// A designer's own figures for a node: the cycles that a firing takes, and its state in samples.
pub data Overrides { cycles: Count? = none, state: Size? = none }

// What's wrong with a line of a graph's file, in words for its author.
pub data Mistake { message: Text }

pub fn mistake(take message: Text) -> Mistake { Mistake { message } }

// Reads a kind from its name and its settings, which are words such as "rate=8000".
pub fn parse(name: Str, words: [Str]) -> (Kind, Overrides) {
  var settings = Settings.parse(words)
  kind: Kind = match name {
    "antenna" => :antenna
    "oscillator" => :oscillator(
      settings.number_in("frequency", 0.0, 0.5),
      settings.number_in("phase", 0.0, 1.0, 0.0),
    )
    "mixer" => :mixer
    "add" => :add
    "gain" => :gain(F32(settings.number("by")))
    "split" => :split
    "lowpass" => :lowpass(parse_lowpass(edit settings))
    "envelope" => :envelope
    "discriminator" => :discriminator
    "dc_block" => :dc_block(settings.number_in("cutoff", 0.0, 0.5))
    "agc" => :agc(settings.count("window"), F32(settings.number_in("target", 0.0, 1.0)))
    "block" => parse_block(edit settings)
    "speaker" => {
      rate =
        SampleRate.of(settings.count("rate", 8000)) else fail mistake("`rate` has to be below 2^31")
      :speaker(rate)
    }
    else => fail mistake("`{name}` isn't a kind of node")
  }

  overrides = parse_overrides(edit settings)
  if settings.unread.keys() is [key, ..] { fail mistake("`{name}` has no setting `{key}`") }
  (kind, overrides)
}

fn parse_overrides(edit settings: Settings) -> Overrides {
  Overrides {
    cycles: settings.unread.swap_remove("cycles").map(word => parse_count(word)),
    state: settings.unread.swap_remove("state").map(word => parse_size(word)),
  }
}

fn parse_lowpass(edit settings: Settings) -> Lowpass {
  lowpass = Lowpass {
    taps: settings.count("taps"),
    cutoff: settings.number_in("cutoff", 0.0, 0.5),
    up: settings.count("up", 1),
    down: settings.count("down", 1),
  }

  if lowpass.taps > max_count / lowpass.up { fail mistake("`taps` times `up` is more than 2^56") }
  lowpass
}

fn parse_block(edit settings: Settings) -> Kind {
  inputs = settings.counts("in")
  outputs = settings.counts("out")
  if inputs.is_empty() and outputs.is_empty() { fail mistake("a block needs `in` or `out`") }
  :block(inputs, outputs)
}

pub fn parse_count(word: Str) -> Count {
  number = word.parse_digits(10) else 0
  Count.of(number) else fail mistake("`{word}` isn't a whole number from 1 to 2^56")
}

fn parse_size(word: Str) -> Size {
  if word.parse_digits(10) is some(number) and Size.of(number) is some(size) { return size }
  fail mistake("`{word}` isn't a whole number from 0 to 2^56")
}

// Reads a decimal, or a fraction such as 3000/24000.
pub fn parse_number(word: Str) -> F64 {
  (top, bottom) = word.cut('/')
  if top.to_float() is some(numerator) and (bottom else "1").to_float() is some(denominator) {
    number = numerator / denominator
    if F32(number).is_finite() { return number }
  }

  fail mistake("`{word}` isn't a number that a sample can hold")
}

// Reading a setting removes it, so those that are left at the end are unknown.
type Settings { unread: Map<Text, Text> }

fn Settings.parse(words: [Str]) -> Settings {
  var unread = Map<Text, Text>()
  for word in words {
    (key, some(value)) = word.cut('=') else fail mistake("expected NAME=VALUE, but found `{word}`")
    if unread.has(key) { fail mistake("`{key}` is set twice") }
    unread[key] = value
  }

  Settings { unread }
}

// A setting with no default is required.
fn Settings.count(edit self, key: Str, default: Count? = none) -> Count {
  if @unread.swap_remove(key) is some(value) { return parse_count(value) }
  default else fail mistake("`{key}` has to be set")
}

fn Settings.counts(edit self, key: Str) -> List<Count> {
  value = @unread.swap_remove(key) else return []
  value.split(',').map(word => parse_count(word))
}

fn Settings.number(edit self, key: Str, default: F64? = none) -> F64 {
  if @unread.swap_remove(key) is some(value) { return parse_number(value) }
  default else fail mistake("`{key}` has to be set")
}

fn Settings.number_in(edit self, key: Str, low: F64, high: F64, default: F64? = none) -> F64 {
  number = @number(key, default)
  if not low <= number <= high { fail mistake("`{key}` has to be from {low} to {high}") }
  number
}
