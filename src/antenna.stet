// A made-up slice of a shortwave band, sampled 192,000 times a second. Under its hiss are:
//
//   37 kHz   a music box, in AM, fading in and out
//   52 kHz   a beacon, in Morse code
//   71 kHz   an interval signal, in narrow FM
//
// It's made in frames, in each of which no note is struck and the beacon's key moves at most once.
import ./hiss { Hiss, frame_size }
import ./rows { width }
import ./tunes { Tune, sample_rate, tuned_to }
import ./waves

// Each note is in Hz, and 0 lets the one before ring on.
const music_box: List<Int> = [
  523, 659, 784, 880, 784, 0, 659, 0, 587, 659, 784, 587, 523, 0, 440, 0,
  523, 659, 784, 880, 1047, 0, 880, 784, 659, 784, 587, 659, 523, 0, 0, 0,
]

const interval_signal: List<Int> = [392, 587, 494, 740, 587, 0, 0, 0]

// Whether the key is down in each unit of time. It sends "CQ DE STET".
const beacon: List<Bool> = keying("-.-. --.-  -.. .  ... - . -  ")
const morse_unit = sample_rate * 70 / 1000

fn keying(code: Str) -> List<Bool> {
  code.bytes.flat_map(symbol => match symbol {
    '.' => [true, false]
    '-' => [true, true, true, false]
    else => [false, false, false]
  })
}

// The key takes 5 ms to go down or up, or its clicks would be heard across the band.
const pressed = key_levels(0.0, 0.001)
const held = key_levels(1.0, 0.001)
const released = key_levels(1.0, -0.001)

fn key_levels(start: F32, change: F32) -> [F32; frame_size] {
  var levels = [F32(0); frame_size], level = start
  for edit scaled in levels {
    level = (level + change).clamp(0.0, 1.0)
    scaled = 0.1 * level
  }

  levels
}

const am_tune = Tune.new(music_box, sample_rate / 4)
const fm_tune = Tune.new(interval_signal, sample_rate / 2)
const am_carrier = tuned_to(37_000.0)
const fading = tuned_to(0.2)
const morse_carrier = tuned_to(52_000.0)

// The FM carrier's step of phase in each sample, and the most that its tune adds or takes away.
const fm_center = waves.phase_of(71_000.0 / F64(sample_rate))
const fm_swing = F32(waves.phase_of(2_500.0 / F64(sample_rate)))

// The FM carrier's phase as each frame of its tune begins, and at the end.
const fm_phases: List<u32> = all_fm_phases()

fn all_fm_phases() -> List<u32> {
  var phases: List<u32> = [0], phase = u32(0), loudness = [F32(0); frame_size + width]
  for time in 0..fm_tune.length() by frame_size {
    note = fm_tune.note_at(time, edit loudness)
    for at in 0..frame_size by width {
      for sample in note.row(at, loudness) {
        swing = (fm_swing * sample).to_int(-max_swing, max_swing)
          else panic("a tune stays between -1 and 1")
        phase = phase +% fm_center +% u32.wrap(swing)
      }
    }

    phases.push(phase)
  }

  phases
}

// `all_fm_phases` checks every sample of the tune against this, as the program is built.
const max_swing = 1 << 26

pub const piece_size = hiss.lanes * frame_size

// Makes pieces of the signal, in rising order. It can skip any number of them.
pub type Band { hiss: Hiss }

pub fn Band.new() -> Band { Band { hiss: Hiss.new() } }

pub simd fn Band.fill(edit self, piece: Size, edit samples: [F32]) {
  require samples.size == piece_size

  @hiss.fill(piece * hiss.lanes, edit samples)

  var loudness = [F32(0); frame_size + width], stations = [F32(0); frame_size]
  var phases = [u32(0); frame_size], segments = [[F32(0); 2]; frame_size]
  for frame in 0..hiss.lanes {
    time = piece * piece_size + frame * frame_size
    fill_fm_phases(time, edit loudness, edit phases)

    // The lookups cost little beside the AM station's arithmetic, as they use no vector unit.
    note = am_tune.note_at(time, edit loudness)
    for at in 0..frame_size by width {
      rows.store(edit stations, at, am_row(time + at, note.row(at, loudness)))
      waves.look_up(phases[at..at + width], edit segments[at..at + width])
    }

    add_morse(time, edit stations)

    edit output = samples[frame * frame_size..][..frame_size]
    for at in 0..frame_size by width {
      fm = waves.cosines_in(segments[at..at + width], phases[at..at + width])
      var row = rows.load(output, at)
      for k in 0..width { row[k] = stations[at + k] + 0.2 * fm[k] + row[k] }
      rows.store(edit output, at, row)
    }
  }
}

inline fn am_row(time: Int, tune: rows.Row) -> rows.Row {
  fade = fading.row(fading.phase_at(time))
  var row = am_carrier.row(am_carrier.phase_at(time))
  for k in 0..width {
    row[k] = (0.15 + 0.1 * fade[k]) * (1.0 + 0.8 * tune[k]) * row[k]
  }

  row
}

inline fn add_morse(time: Int, edit stations: [F32; frame_size]) {
  is_down = beacon[time / morse_unit % beacon.size]
  was_down = time > 0 and beacon[(time - 1) / morse_unit % beacon.size]
  if not (is_down or was_down) { return }

  levels = if not was_down { pressed[..] } else if is_down { held[..] } else { released[..] }
  for at in 0..frame_size by width {
    var row = morse_carrier.row(morse_carrier.phase_at(time + at))
    for k in 0..width { row[k] = stations[at + k] + levels[at + k] * row[k] }
    rows.store(edit stations, at, row)
  }
}

inline fn fill_fm_phases(time: Int, edit loudness: [F32], edit phases: [u32; frame_size]) {
  whole_tunes = u32.wrap(time / fm_tune.length()) *% fm_phases[fm_phases.size - 1]
  var before = [whole_tunes +% fm_phases[time % fm_tune.length() / frame_size]; width]
  note = fm_tune.note_at(time, edit loudness)
  for at in 0..frame_size by width {
    tune = note.row(at, loudness)
    var sums = [u32(0); width]
    for k in 0..width {
      sums[k] = fm_center +% u32.wrap((fm_swing * tune[k]).to_int_clamped(-max_swing, max_swing))
    }

    sums = with_earlier(with_earlier(with_earlier(with_earlier(sums, 1), 2), 4), 8)
    for k in 0..width { sums[k] = sums[k] +% before[k] }
    for k in 0..width { phases[at + k] = sums[k] }
    before = [sums[width - 1]; width]
  }
}

// Adds to each number the one that's `distance` before it.
inline fn with_earlier(numbers: [u32; width], distance: Int) -> [u32; width] {
  var earlier = [u32(0); width], sums = [u32(0); width]
  for k in 0..width {
    earlier[k] = if k >= distance { numbers[k - distance] } else { 0 }
  }

  for k in 0..width { sums[k] = numbers[k] +% earlier[k] }
  sums
}

// Pieces that have been made ahead of time, from number `first` on.
pub data Tape { first: Size = 0, pieces: Deque<List<F32>> = Deque() }

// Returns the time just after its last sample.
pub fn Tape.end(self) -> Int { (@first + @pieces.size) * piece_size }

// How many samples `prefetch` asks for. The processor can only wait for a few lines at once.
pub const prefetch_size = 12 * width

// Starts fetching some samples from the core that made them.
pub inline fn Tape.prefetch(self, time: Int) {
  piece = @pieces.get(time / piece_size - @first) else return
  for at in 0..prefetch_size by width { piece.prefetch(time % piece_size + at) }
}

// Gives the signal from its start, in any amounts. It makes any piece that isn't on the tape.
pub type Antenna {
  pub readonly time: Int = 0,
  band: Band,
  piece: List<F32> = [],
  made: Size? = none,
}

pub fn Antenna.new() -> Antenna { Antenna { band: Band.new() } }

pub simd fn Antenna.fill(edit self, edit output: [F32], tape: Tape) {
  var done = 0
  while done < output.size {
    (number, start) = (@time / piece_size, @time % piece_size)
    count = min(piece_size - start, output.size - done)
    piece = tape.pieces.get(number - tape.first) else {
      @make(number)
      @piece
    }

    rows.copy_into(piece[start..][..count], edit output[done..][..count])
    done += count
    @time += count
  }
}

pub inline fn Antenna.next(edit self, tape: Tape) -> F32 {
  (number, at) = (@time / piece_size, @time % piece_size)
  @time += 1
  if tape.pieces.get(number - tape.first) is some(piece) { return piece[at] }
  @make(number)
  @piece[at]
}

fn Antenna.make(edit self, number: Size) {
  if @made == number { return }
  @piece.grow_to(piece_size, 0.0)
  @band.fill(number, edit @piece)
  @made = number
}
