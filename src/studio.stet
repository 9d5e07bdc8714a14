// Makes the antenna's signal on spare cores, a little ahead of the run that's reading it.
import ./antenna { Band, Tape, piece_size }

// How many pieces are made at once.
pub const batch_size = 6

pub type Studio {
  pieces_in_run: Int,
  makers: List<Maker>,
  busy: Size = 0,
  spare: List<List<F32>> = [],
}

type Maker { band: Band, number: Size = 0, samples: List<F32> = [] }

// No antenna of the run gives more than `length` samples.
pub fn Studio.new(length: Int) -> Studio {
  Studio {
    pieces_in_run: length.ceil_div(piece_size),
    makers: List.filled_by(batch_size, _ => Maker { band: Band.new() }),
  }
}

// Adds the pieces that were last made to the tape, and takes off those before the time `oldest`.
// Then it chooses the next, if the tape ends less than a batch after the time `wanted`.
pub fn Studio.wind(edit self, edit tape: Tape, oldest: Int, wanted: Int) {
  for edit maker in @makers[..@busy] { tape.pieces.push_back(maker.samples.take()) }
  while (tape.first + 1) * piece_size <= oldest and tape.pieces.pop_front() is some(piece) {
    @spare.push(piece)
    tape.first += 1
  }

  if tape.pieces.is_empty() { tape.first = max(tape.first, oldest / piece_size) }

  next = tape.first + tape.pieces.size
  is_short = tape.end() < wanted + batch_size * piece_size
  @busy = if is_short { min(batch_size, @pieces_in_run - next) } else { 0 }
  for index, edit maker in @makers[..@busy] {
    maker.number = next + index
    maker.samples = @spare.pop() else List.filled(piece_size, F32(0))
  }
}

pub fn Studio.make(edit self) {
  @makers[..@busy].parallel_each(
    (_, edit maker) => maker.band.fill(maker.number, edit maker.samples)
  )
}
