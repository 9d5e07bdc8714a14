// Helpers for the tests that play a plan or compare audio.
import ./antenna { Tape }
import ./dataflow { Graph }
import ./kinds { Count }
import ./plan { Plan }
import ./session { Summary }

// Samples have to be compared by their bits, since 0 equals -0 and a NaN equals nothing.
pub fn bits_of(samples: [F32]) -> List<u32> { samples.map(sample => sample.bits()) }

// It's empty and ends after any run, so a player never waits for it, and each antenna makes its own
// signal.
pub fn endless_tape() -> Tape { Tape { first: 1 << 40 } }

// Prepares a session and plays it to its end.
pub fn play_session(
  graph: Graph,
  compiled: Plan,
  periods: Count,
  should_check: Bool,
  hear: fn([F32]),
  as_printed: Bool = false,
) -> List<Summary> {
  session.prepare(graph, compiled, periods, should_check, as_printed).play(hear, () => {})
}
