// Runs a plan. It follows the schedule's loops, and never asks how full a queue is.
import ./antenna { Tape }
import ./dataflow { Graph }
import ./filters { Unit }
import ./kinds { Count }
import ./packing
import ./plan { Program }
import ./ring { Cursor, first_are_past }
import ./rows
import ./schedule { Step }
import ./studio
import ./walk { Burst, Walk }
import ./widening

// It pauses once its speakers have played this many samples, however long a period is.
const max_heard = 16_384

// An antenna makes its own signal for a burst that's longer than this, so the tape stays short.
const longest_taped = studio.batch_size * antenna.piece_size

pub type Player {
  block: List<F32>,
  parts: List<Part>,
  walk: Walk,
  pub readonly antenna_time: Int = 0,  // the most samples that any antenna has given
  pub readonly time_wanted: Int = 0,   // what that will be after the firing that it paused at
}

// A node, and what a firing takes from each input and gives to each output.
type Part {
  unit: Unit,
  takes: Count,
  gives: Count,
  row_firings: Int,  // a burst this long is fired in rows
  quick_limit: Int,  // a shorter one needs no rows and can't pause the player
}

pub fn Player.new(graph: Graph, program: Program) -> Player {
  var block = List.filled(packing.block_size(program.slots), F32(0))
  var readers = List<Cursor>(), writers = List<Cursor>()
  for index, queue in graph.queues {
    slot = program.slots[index]
    var writer = Cursor.new(slot.offset, slot.size)
    readers.push(writer)
    for run in queue.initial_values {
      for _ in 0..run.count { writer.put(edit block, run.value) }
    }

    writers.push(writer)
  }

  var parts = List.filled_by(graph.nodes.size, index => {
    node = graph.nodes[index]
    var unit = Unit.new(node.kind, index)
    unit.inputs = node.inputs.map(queue => readers[queue])
    unit.outputs = node.outputs.map(queue => writers[queue])
    (takes, gives) = graph.first_rates(index)
    row_firings = if filters.has_rows(graph, index) {
      rows.width.ceil_div(max(takes, gives))
    } else {
      Int.max_value()
    }

    may_pause = node.kind is :antenna | :speaker(_)
    Part { unit, takes, gives, row_firings, quick_limit: if may_pause { 0 } else { row_firings } }
  })

  // What an oscillator gives straight to a mixer stays in a register, and skips the block. A plan
  // that's played as it's printed keeps every queue in the block.
  var is_fired = List.filled(graph.nodes.size, true)
  for index, node in graph.nodes {
    for port, input in node.inputs {
      queue = graph.queues[input]
      if program.is_widened and queue.initial == 0 {
        parts.edit_two(index, queue.from, (mixer, source) => {
          if mixer.unit.absorb(port, source.unit) { is_fired[queue.from] = false }
        })
      }
    }
  }

  steps = schedule.only(program.steps, is_fired)
  var waves = filters.Waves()
  prepare(edit parts, steps, 1, edit waves)
  Player { block, parts, walk: Walk.new(steps) }
}

// `times` is how often the steps will run.
fn prepare(edit parts: [Part], steps: [Step], times: Int, edit waves: filters.Waves) {
  for step in steps {
    match step {
      :fire(count, node) => if count >= parts[node].row_firings {
        parts[node].unit.prepare(times * count, edit waves)
      }
      :repeat(count, body) => prepare(edit parts, body, times * count, edit waves)
    }
  }
}

pub fn Player.is_done(self) -> Bool { @walk.is_done() }

// Sets `samples` to what a speaker has played since this was last called, and reuses their room.
pub fn Player.hand_over(edit self, speaker: Size, edit samples: List<F32>) {
  samples.clear()
  swap(edit samples, edit @parts[speaker].unit.heard)
}

// Plays until an antenna would pass the end of the tape, or the speakers have a lot to hand on.
pub fn Player.play(edit self, tape: Tape) {
  var heard = 0, fetched = @antenna_time
  while @walk.seek() is some(burst) {
    part = @parts[burst.node]

    // Short bursts are the most frequent, so they skip the tests below.
    if burst.count < part.quick_limit {
      @fire(burst, in_rows: false, tape)
      continue
    }

    if part.unit.antenna_time() is some(time) and time + burst.count > @antenna_time {
      @time_wanted = time + burst.count
      if @time_wanted > tape.end() and burst.count <= longest_taped { return }
      @antenna_time = @time_wanted
    }

    // The antenna's next samples arrive bit by bit, while the other nodes work.
    in_rows = burst.count >= part.row_firings
    if in_rows {
      fetched = max(fetched, @antenna_time)
      if fetched < @antenna_time + widening.max_width {
        tape.prefetch(fetched)
        fetched += antenna.prefetch_size
      }
    }

    if part.unit.is_speaker() { heard += burst.count }
    @fire(burst, in_rows, tape)
    if heard >= max_heard { return }
  }
}

inline fn Player.fire(edit self, burst: Burst, in_rows: Bool, tape: Tape) {
  proved require @walk.is_at(burst)

  @walk.pass(proof_only(burst))
  edit part = @parts[burst.node]
  if in_rows {
    part.fire_in_rows(burst.count, edit @block, tape)
  } else {
    part.unit.fire(burst.count, edit @block, tape)
  }
}

// All its inputs take the same, all its outputs give the same, and only an `add`, which has one
// output, has more than two inputs.
spec fn Part.suits_rows(self) -> Bool {
  every port in 0..@unit.inputs.size { @unit.takes(port) == @takes }
    and every port in 0..@unit.outputs.size { @unit.gives(port) == @gives }
    and (@unit.inputs.size <= 2 or @unit.outputs.size == 1)
}

// Fires in stretches that end wherever one of the node's rings wraps around.
fn Part.fire_in_rows(edit self, count: Count, edit block: [F32], tape: Tape) {
  claim if (old self).suits_rows() { @unit.has_fired(old @unit, count, old block, block) }

  var left: Int = count
  while left > 0 {
    invariant left >= 0
      and if (old self).suits_rows() { @unit.has_fired(old @unit, count - left, old block, block) }

    now = @firings_before_wrap(left)
    spec (earlier, before) = (@unit, block)
    if now == 0 { @fire_across_wrap(edit block, tape) } else { @compute(now, edit block, tape) }
    proof if (old self).suits_rows() {
      filters.fired_in_turn(
        old @unit,
        count - left,
        earlier,
        max(now, 1),
        @unit,
        old block,
        before,
        block,
      )
    }

    left -= max(now, 1)
  }
}

inline fn Part.firings_before_wrap(self, most: Int) -> Int {
  claim if most >= 0 { 0 <= result <= most }

  var now = most
  for input in @unit.inputs {
    if input.room() < now * @takes { now = input.room() / @takes }
  }

  for output in @unit.outputs {
    if output.room() < now * @gives { now = output.room() / @gives }
  }

  now
}

// Being `simd` keeps this large and rare path from being inlined.
simd fn Part.fire_across_wrap(edit self, edit block: [F32], tape: Tape) {
  claim @unit.has_fired(old @unit, 1, old block, block)

  @unit.fire(1, edit block, tape)
}

fn Part.compute(edit self, count: Int, edit block: [F32], tape: Tape) {
  claim if (old self).suits_rows() { @unit.has_fired(old @unit, count, old block, block) }

  (taken, given) = (count * @takes, count * @gives)
  first = if edit @unit.inputs.get(0) is some(input) { some(input.skip(taken)) } else { none }
  second = if edit @unit.inputs.get(1) is some(input) { some(input.skip(taken)) } else { none }
  if @unit.outputs.is_empty() and first is some(at) { @unit.heard.extend(block[at..at + taken]) }

  for port in 0..@unit.outputs.size {
    invariant @unit.has_rates_of(old @unit)
      and ring.wrote_only(@unit.outputs, old @unit.outputs, old block, block)
    invariant first_are_past(@unit.inputs, old @unit.inputs, 2, taken, port * taken)
    invariant first_are_past(@unit.outputs, old @unit.outputs, port, given, 0)

    start = @unit.outputs[port].skip(given)
    block.edit_split(start, (below, rest) => {
      rest.edit_split(given, (output, above) => {
        others = Others { below, above, gap: given, size: taken }
        @unit.compute(others.at(first), others.at(second), edit output, tape)
        accumulate_rest(edit @unit.inputs, others, edit output)
      })
    })
  }
}

// Adds in the inputs after the first two.
inline fn accumulate_rest(edit inputs: [Cursor], others: Others, edit output: [F32]) {
  claim first_are_past(inputs, old inputs, 2, 0, others.size)

  for extra in 2..inputs.size {
    invariant every port, input in inputs {
      input.is_past((old inputs)[port], if 2 <= port < extra { others.size } else { 0 })
    }

    filters.accumulate(others.at(inputs[extra].skip(others.size)), edit output)
  }
}

// The block without the `gap` samples that are being written, for reading inputs of one size.
type Others { below: [F32], above: [F32], gap: Size, size: Size }

inline fn Others.at(self, address: Size?) -> [F32] {
  start = address else return []
  if start < @below.size { return @below[start..start + @size] }
  @above[start - @below.size - @gap..][..@size]
}
