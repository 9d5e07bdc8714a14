// Goes through a schedule's bursts of firings in order. Its loops are laid out in a line, so that a
// player can pause anywhere in them.
part lemmas/walk

import ./kinds { Count }
import ./schedule { Step }
import ./unrolling { firings, repeated }

// Some firings of one node in a row.
pub data Burst { count: Count, node: Size }

type Instruction = fire(Burst) | begin(count: Count) | end(start: Size)

pub type Walk {
  code: Code,
  next: Size = 0,
  iterations_left: List<Count> = [],  // of each loop that it's in
  pub readonly planned: ProofOnly<List<Size>>,
  pub readonly passed: ProofOnly<List<Size>> = proof_only([]),
}
  claim @next <= @code.instructions.size
    and @code.is_whole()
    and @code.notes[@next].depth == @iterations_left.size
  // The firings that it has passed, and those still to come, are just the schedule's.
  claim @planned
    == @passed
      + @code.notes[@next].rest
      + beyond(@code.notes, @code.notes[@next].start, @iterations_left)

// There's a note for each instruction, and one for what comes after the last.
type Code { instructions: List<Instruction> = [], notes: ProofOnly<List<Note>> }

pub fn Walk.new(steps: [Step]) -> Walk {
  claim result.planned == firings(steps) and result.passed == []

  var code = Code { notes: proof_only([Note { rest: firings(steps), start: 0, depth: 0 }]) }
  code.add(steps)
  Walk { code, planned: proof_only(firings(steps)) }
}

fn Code.add(edit self, steps: [Step]) {
  proved require @has_true_notes() and @last_note().rest == firings(steps)
  claim @has_true_notes() and @continues(old self, [])

  for done, step in steps {
    invariant @has_true_notes() and @continues(old self, firings(steps[done..]))

    spec here = @last_note()
    spec rest = firings(steps[done + 1..])
    proof first_step_splits(steps[done..])
    match step {
      :fire(count, node) => @push(:fire(Burst { count, node }), proof_only(Note { ..here, rest }))
      :repeat(count, body) => {
        start = @instructions.size + 1
        @push(
          :begin(count),
          proof_only(Note { rest: firings(body), start, depth: here.depth + 1, after: rest }),
        )
        @add(body)
        @push(:end(start), proof_only(Note { ..here, rest }))
      }
    }
  }
}

fn Code.push(edit self, instruction: Instruction, following: ProofOnly<Note>) {
  @instructions.push(instruction)
  @notes = proof_only(@notes + [following])
}

pub fn Walk.is_done(self) -> Bool {
  claim if result { @passed == @planned }

  @next == @code.instructions.size
}

// The walk has reached this burst.
pub spec fn Walk.is_at(self, burst: Burst) -> Bool { @code.instructions.get(@next) == :fire(burst) }

// Goes on to the next burst, or stays at the one that hasn't been passed yet, and returns it.
pub inline fn Walk.seek(edit self) -> Burst? {
  claim @planned == old @planned and @passed == old @passed
  claim if result is some(burst) {
    @is_at(burst) and (@passed + repeated([burst.node], burst.count)).is_prefix_of(@planned)
  } else {
    @passed == @planned
  }

  while @next < @code.instructions.size {
    match @code.instructions[@next] {
      :fire(burst) => return burst
      :begin(count) => {
        proof first_iteration_splits(@code.notes[@next + 1].rest, count)
        @iterations_left.push(count)
      }
      :end(start) => {
        edit left = @iterations_left[@iterations_left.size - 1]
        if left > 1 {
          left -= 1
          proof first_iteration_splits(@code.notes[start].rest, left)
          @next = start
          continue
        }

        @iterations_left.pop()
      }
    }

    @next += 1
  }

  none
}

pub inline fn Walk.pass(edit self, burst: ProofOnly<Burst>) {
  proved require @is_at(burst)
  claim @passed.is_prefix_of(@planned)
  claim @planned == old @planned and @passed == old @passed + repeated([burst.node], burst.count)

  @passed = proof_only(@passed + repeated([burst.node], burst.count))
  @next += 1
}
