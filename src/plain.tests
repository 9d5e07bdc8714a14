// The plainest run of a graph, which fires one node at a time and moves one sample at a time. Both
// the player and the naive run have to match it.
import ./antenna { Tape }
import ./dataflow { Graph }
import ./faint
import ./filters { Unit }
import ./ring { Cursor }

pub type PlainRun {
  graph: Graph,
  units: List<Unit>,
  queues: List<Deque<F32>>,
  scratch: List<F32> = [],
}

// The graph mustn't deadlock.
pub fn PlainRun.new(take graph: Graph) -> PlainRun {
  var units = List.filled_by(graph.nodes.size, node => Unit.new(graph.nodes[node].kind, node))
  for node in faint.fading_nodes(graph) { units[node].allow_for_fading() }
  queues = graph.queues.map(queue => {
    Deque.of(queue.initial_values.flat_map(run => List.filled(run.count, run.value)))
  })

  PlainRun { graph, units, queues }
}

// Returns the next samples that a speaker plays.
pub fn PlainRun.listen(edit self, speaker: Size, count: Size) -> List<F32> {
  var waiting = List<Size>()
  for _ in 0..count {
    waiting.push(speaker)
    while waiting.last() is some(node) {
      if @awaited_by(node) is some(producer) {
        if waiting.size == @units.size { panic("a graph that deadlocks isn't run") }
        waiting.push(producer)
      } else {
        @fire(node)
        waiting.pop()
      }
    }
  }

  @units[speaker].heard.take()
}

// Returns a node that has to fire before this one can.
fn PlainRun.awaited_by(self, node: Size) -> Size? {
  for input in @graph.nodes[node].inputs {
    queue = @graph.queues[input]
    if @queues[input].size < queue.consumed { return queue.from }
  }

  none
}

// Lays the firing's samples out side by side in the scratch list, where the unit reads and writes.
fn PlainRun.fire(edit self, node: Size) {
  edit unit = @units[node]
  unit.inputs.clear()
  unit.outputs.clear()
  @scratch.clear()

  for input in @graph.nodes[node].inputs {
    count = @graph.queues[input].consumed
    unit.inputs.push(Cursor.new(@scratch.size, count))
    for _ in 0..count {
      @scratch.push(@queues[input].pop_front() else panic("a node fires once it has its inputs"))
    }
  }

  var next = @scratch.size
  for output in @graph.nodes[node].outputs {
    count = @graph.queues[output].produced
    unit.outputs.push(Cursor.new(@scratch.size, count))
    @scratch.grow_by(count, F32.nan())
  }

  unit.fire(1, edit @scratch, Tape {})

  for output in @graph.nodes[node].outputs {
    for _ in 0..@graph.queues[output].produced {
      @queues[output].push_back(@scratch[next])
      next += 1
    }
  }
}
