// Runs a plan. It follows the schedule's loops, and never asks how full a queue is.
import ./dataflow { Graph }
import ./filters { Unit }
import ./kinds { Count }
import ./packing
import ./plan { Program }
import ./ring { Cursor }
import ./schedule { Step }

// A speaker's samples are handed on once there are this many, however long a period is.
const batch_size = 4096

type Player { block: List<F32>, units: List<Unit> }

// Calls `hear` with a speaker's node and each batch of its samples.
pub fn play<E>(graph: Graph, program: Program, hear: fn(Size, [F32]) fails E) {
  var player = Player.new(graph, program)
  player.repeat(1, program.steps, hear)
  for node, unit in player.units {
    if not unit.heard.is_empty() { hear(node, unit.heard) }
  }
}

fn Player.new(graph: Graph, program: Program) -> Player {
  var block = List.filled(packing.block_size(program.slots), F32(0))
  var readers = List<Cursor>(), writers = List<Cursor>()
  for index, queue in graph.queues {
    slot = program.slots[index]
    var writer = Cursor.new(slot.offset, slot.size)
    readers.push(writer)
    for run in queue.initial_values {
      for _ in 0..run.count { writer.put(edit block, run.value) }
    }

    writers.push(writer)
  }

  units = List.filled_by(graph.nodes.size, index => {
    node = graph.nodes[index]
    var unit = Unit.new(node.kind, index)
    unit.inputs = node.inputs.map(queue => readers[queue])
    unit.outputs = node.outputs.map(queue => writers[queue])
    unit
  })

  Player { block, units }
}

fn Player.repeat<E>(edit self, times: Count, steps: [Step], hear: fn(Size, [F32]) fails E) {
  for _ in 0..times {
    for step in steps {
      match step {
        :fire(count, node) => {
          edit unit = @units[node]
          unit.fire(count, edit @block)
          if unit.heard.size >= batch_size {
            hear(node, unit.heard)
            unit.heard.clear()
          }
        }
        :repeat(count, body) => @repeat(count, body, hear)
      }
    }
  }
}
