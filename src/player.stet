// Runs a plan. It follows the schedule's loops, and never asks how full a queue is.
import ./dataflow { Graph }
import ./filters { Unit }
import ./kinds { Count }
import ./packing
import ./plan { Program }
import ./ring { Cursor }
import ./rows
import ./schedule { Step }

// A speaker's samples are handed on once there are this many, however long a period is.
const batch_size = 4096

type Player { block: List<F32>, parts: List<Part> }

// A node, and what a firing takes from each input and gives to each output. If it has to fire at
// least `row_firings` times, it does so in rows.
type Part { unit: Unit, takes: Count, gives: Count, row_firings: Int }

// Calls `hear` with a speaker's node and each batch of its samples.
pub fn play<E>(graph: Graph, program: Program, hear: fn(Size, [F32]) fails E) {
  var player = Player.new(graph, program)
  player.repeat(1, program.steps, hear)
  for node, part in player.parts {
    if not part.unit.heard.is_empty() { hear(node, part.unit.heard) }
  }
}

fn Player.new(graph: Graph, program: Program) -> Player {
  var block = List.filled(packing.block_size(program.slots), F32(0))
  var readers = List<Cursor>(), writers = List<Cursor>()
  for index, queue in graph.queues {
    slot = program.slots[index]
    var writer = Cursor.new(slot.offset, slot.size)
    readers.push(writer)
    for run in queue.initial_values {
      for _ in 0..run.count { writer.put(edit block, run.value) }
    }

    writers.push(writer)
  }

  var parts = List.filled_by(graph.nodes.size, index => {
    node = graph.nodes[index]
    var unit = Unit.new(node.kind, index)
    unit.inputs = node.inputs.map(queue => readers[queue])
    unit.outputs = node.outputs.map(queue => writers[queue])
    (takes, gives) = graph.first_rates(index)
    least = rows.width.ceil_div(max(takes, gives))
    Part {
      unit,
      takes,
      gives,
      row_firings: if filters.has_rows(graph, index) { least } else { Int.max_value() },
    }
  })

  var waves = filters.Waves()
  prepare(program.steps, 1, edit parts, edit waves)
  Player { block, parts }
}

fn prepare(steps: [Step], times: Int, edit parts: [Part], edit waves: filters.Waves) {
  for step in steps {
    match step {
      :fire(count, node) => if count >= parts[node].row_firings {
        parts[node].unit.prepare(times * count, edit waves)
      }
      :repeat(count, body) => prepare(body, times * count, edit parts, edit waves)
    }
  }
}

fn Player.repeat<E>(edit self, times: Count, steps: [Step], hear: fn(Size, [F32]) fails E) {
  for _ in 0..times {
    for step in steps {
      match step {
        :fire(count, node) => {
          edit part = @parts[node]
          if count < part.row_firings {
            part.unit.fire(count, edit @block)
          } else {
            part.fire_in_rows(count, edit @block)
          }

          if part.unit.heard.size >= batch_size {
            hear(node, part.unit.heard)
            part.unit.heard.clear()
          }
        }
        :repeat(count, body) => @repeat(count, body, hear)
      }
    }
  }
}

// Fires in stretches that end wherever one of the node's rings wraps around.
fn Part.fire_in_rows(edit self, count: Count, edit block: [F32]) {
  var left: Int = count
  while left > 0 {
    var now = left
    for input in @unit.inputs {
      if input.room() < now * @takes { now = input.room() / @takes }
    }

    for output in @unit.outputs {
      if output.room() < now * @gives { now = output.room() / @gives }
    }

    if now == 0 { @unit.fire(1, edit block) } else { @compute(now, edit block) }
    left -= max(now, 1)
  }
}

fn Part.compute(edit self, count: Int, edit block: [F32]) {
  (taken, given) = (count * @takes, count * @gives)
  first = if edit @unit.inputs.get(0) is some(input) { some(input.skip(taken)) } else { none }
  second = if edit @unit.inputs.get(1) is some(input) { some(input.skip(taken)) } else { none }
  if @unit.outputs.is_empty() and first is some(at) { @unit.heard.extend(block[at..at + taken]) }

  for port in 0..@unit.outputs.size {
    start = @unit.outputs[port].skip(given)
    block.edit_split(start, (below, rest) => {
      rest.edit_split(given, (output, above) => {
        others = Others { below, above, gap: given, size: taken }
        @unit.compute(others.at(first), others.at(second), edit output)
        for extra in 2..@unit.inputs.size {
          filters.accumulate(others.at(@unit.inputs[extra].skip(taken)), edit output)
        }
      })
    })
  }
}

// The block without the `gap` samples that are being written, for reading inputs of one size.
type Others { below: [F32], above: [F32], gap: Size, size: Size }

inline fn Others.at(self, address: Size?) -> [F32] {
  start = address else return []
  if start < @below.size { return @below[start..start + @size] }
  @above[start - @below.size - @gap..][..@size]
}
