// What's known at each instruction about the firings that are still to come.
part of walk

// An instruction is inside `depth` loops, and the innermost one's body begins at `start`. `rest` is
// the firings from here to the end of that body, and `after` those from the end of that loop to the
// end of the body around it.
spec data Note { rest: List<Size>, start: Int, depth: Int, after: List<Size> = [] }

spec fn Code.last_note(self) -> Note { @notes.last() else Note { rest: [], start: 0, depth: 0 } }

spec fn is_same_body(a: Note, b: Note) -> Bool { a.start == b.start and a.depth == b.depth }

spec fn Code.has_true_notes(self) -> Bool {
  @notes.size == @instructions.size + 1 and every at, instruction in @instructions {
    (here, next) = (@notes[at], @notes[at + 1])
    match instruction {
      :fire(burst) =>
        is_same_body(here, next) and here.rest == repeated([burst.node], burst.count) + next.rest
      :begin(count) => next.start == at + 1
        and next.depth == here.depth + 1
        and here.rest == repeated(next.rest, count) + next.after
      :end(start) => 1 <= start <= at
        and here.rest == []
        and here.start == start
        and is_same_body(here, @notes[start])
        and is_same_body(next, @notes[start - 1])
        and next.depth == here.depth - 1
        and next.rest == @notes[start].after
    }
  }
}

spec fn Code.is_whole(self) -> Bool {
  @has_true_notes() and @last_note().rest == [] and @last_note().depth == 0
}

// Instructions have only been added since, and it's back in the same body with `rest` to come.
spec fn Code.continues(self, earlier: Code, rest: [Size]) -> Bool {
  earlier.notes.is_prefix_of(@notes)
    and is_same_body(@last_note(), earlier.last_note())
    and @last_note().rest == rest
}

// The firings that follow this iteration of the body at `start`.
spec fn beyond(notes: [Note], start: Int, iterations_left: [Count]) -> [Size] {
  left = iterations_left.last() else return []
  if not 1 <= start < notes.size { return [] }
  repeated(notes[start].rest, left - 1)
    + notes[start].after
    + beyond(notes, notes[start - 1].start, iterations_left[..iterations_left.size - 1])
}

proof fn first_step_splits(steps: [Step]) {
  require steps.size > 0
  claim firings(steps) == unrolling.step_firings(steps[0]) + firings(steps[1..])
}

proof fn first_iteration_splits(body: [Size], count: Int) {
  require count >= 1
  claim repeated(body, count) == body + repeated(body, count - 1)
}
