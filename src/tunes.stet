// Notes that are struck one beat apart, over and over, and die away. Any part of a tune can be
// played without playing what comes before it.
import ./rows { Row, width }
import ./waves { Wave }

pub const sample_rate = 192_000

// `beat` is in samples.
pub type Tune { beat: Size, beats: List<Beat>, tones: List<Wave> }

// The tone that's ringing as a beat begins, and how many samples ago it was struck.
data Beat { tone: Size, age: Size }

// Each note is in Hz, and 0 lets the one before ring on. The first can't be 0.
pub fn Tune.new(notes: [Int], beat: Size) -> Tune {
  pitches = Set.of(notes.filter(note => note > 0)).keys()
  var latest = Beat { tone: 0, age: 0 }
  beats = notes.map(note => {
    latest = if pitches.find(note) is some(tone) {
      Beat { tone, age: 0 }
    } else {
      Beat { ..latest, age: latest.age + beat }
    }

    latest
  })

  Tune { beat, beats, tones: pitches.map(hertz => tuned_to(F64(hertz))) }
}

pub fn tuned_to(hertz: F64) -> Wave { Wave.new(waves.phase_of(hertz / F64(sample_rate))) }

pub fn Tune.length(self) -> Size { @beat * @beats.size }

// A tone as it rings, from some moment until the end of that beat.
pub type Note { tone: read Wave, phase: u32 }

// Returns the note at `time`, and gives its loudness from then on. That's written in whole rows, so
// the last row of `loudness` is spare.
pub inline fn Tune.note_at(self, time: Size, edit loudness: [F32]) -> Note {
  beat = @beats[time / @beat % @beats.size]
  age = beat.age + time % @beat
  fill_loudness(age, edit loudness)

  // Starting a quarter turn in, where the cosine is 0, softens the click.
  Note { tone: @tones[beat.tone], phase: (1 << 30) +% @tones[beat.tone].phase_at(age) }
}

pub inline fn Note.row(self, at: Int, loudness: [F32]) -> Row {
  (levels, tone) = (rows.load(loudness, at), @tone.row(@phase +% @tone.phase_at(at)))
  var row = [F32(0); width]
  for k in 0..width { row[k] = levels[k] * tone[k] }
  row
}

// A note's loudness is multiplied by the same factor for each sample, and rounded. For a few
// hundred samples at a time, that takes the same number off its bits.
data Slope { start: Size, end: Size, bits: u32, drop: u32 }

const longest_note = 2 * sample_rate
const slopes: List<Slope> = all_slopes()

fn all_slopes() -> List<Slope> {
  var found = List<Slope>(), loudness = F32(0.99998)
  for age in 0..longest_note {
    next = loudness * 0.99998
    drop = loudness.bits() - next.bits()
    if edit found.last() is some(slope) and slope.drop == drop {
      slope.end = age + 1
    } else {
      found.push(Slope { start: age, end: age + 1, bits: loudness.bits(), drop })
    }

    loudness = next
  }

  found
}

simd fn fill_loudness(age: Size, edit loudness: [F32]) {
  end = age + loudness.size - width
  if end > longest_note { panic("no note rings for more than two seconds") }

  for slope in slopes[slopes.partition_point(earlier => earlier.end <= age)..] {
    if slope.start >= end { break }

    // A row may run past the end of its slope, and the next slope writes over that.
    start = max(slope.start, age)
    var bits = [u32(0); width]
    for k in 0..width {
      bits[k] = slope.bits -% u32.wrap(start - slope.start + k) *% slope.drop
    }

    for at in start - age..min(slope.end, end) - age by width {
      var row = [F32(0); width]
      for k in 0..width { row[k] = F32.from_bits(bits[k]) }
      for k in 0..width { bits[k] = bits[k] -% width *% slope.drop }
      rows.store(edit loudness, at, row)
    }
  }
}

test "the slopes give the loudness that multiplying does, for as long as a note can ring" {
  var loudness = F32(1), levels = [F32(0); 1000 + width]
  for age in 0..longest_note by 1000 {
    fill_loudness(age, edit levels)
    for level in levels[..1000] {
      loudness *= 0.99998
      expect level == loudness
    }
  }
}
