// The run that a plan has to match. Each queue is separate and grows as it needs to, and the next
// node to fire is found on demand. It uses nothing that the compiler works out.
//
// To keep up with the player, it can borrow the filters' row code and the antenna's tape. A slip in
// those would be in both runs, so some of each node's bursts are always plain: they're worked out a
// sample at a time, with no tape.
import ./antenna { Tape }
import ./dataflow { Graph }
import ./faint
import ./filters { Unit }
import ./kinds { Count }
import ./pace { Work }
import ./ring { Cursor }

// A node fires as often as it's wanted and able to, but moves about this many samples at most.
const max_burst = 1920

// A prime, so that plain bursts fall on every part of a piece of tape, and of a batch of pieces.
pub const spot_check_interval = 1021

pub type Naive {
  graph: Graph,
  plain_interval: Count,
  runners: List<Runner>,
  queues: List<Fifo>,
  waves: filters.Waves = Map(),
  scratch: List<F32> = [],
}

type Runner {
  unit: Unit,
  has_rows: Bool,
  work: Work,
  most_firings: Count,
  dead_ends: List<Size>,  // its outputs that lead to no speaker, and so are never read
  fired: Int = 0,
  bursts: Int = 0,
}

// A node that should fire, and how often. Its first `ready` inputs have enough for one firing, and
// only it can take that away.
data Want { node: Size, firings: Count, ready: Size = 0 }

// The graph mustn't deadlock. One burst in `plain_interval` is plain, starting with a node's first.
pub fn Naive.new(take graph: Graph, plain_interval: Count = spot_check_interval) -> Naive {
  heard = heard_nodes(graph)
  var runners = List.filled_by(graph.nodes.size, index => {
    node = graph.nodes[index]
    rates = node.kind.rates(node.inputs.size, node.outputs.size)
    most = (rates.inputs + rates.outputs).max() else panic("every node has a port")
    Runner {
      unit: Unit.new(node.kind, index),
      has_rows: filters.has_rows(graph, index),
      work: pace.firing_work(graph, index),
      most_firings: min(max(max_burst / most, 1), pace.longest_burst(graph, index)),
      dead_ends: node.outputs.filter(output => not heard.has(graph.queues[output].to)),
    }
  })

  for node in faint.fading_nodes(graph) { runners[node].unit.allow_for_fading() }

  queues = graph.queues.map(queue => Fifo {
    samples: queue.initial_values.flat_map(run => List.filled(run.count, run.value)),
    end: queue.initial,
  })

  Naive { graph, plain_interval, runners, queues }
}

// Returns the speakers, and every node that leads to one.
fn heard_nodes(graph: Graph) -> Set<Size> {
  var heard = Set<Size>(), left = graph.speakers()
  while left.pop() is some(node) {
    if heard.has(node) { continue }
    heard.add(node)
    for input in graph.nodes[node].inputs { left.push(graph.queues[input].from) }
  }

  heard
}

// Calls `hear` with the next `count` samples that a speaker plays, or as many as a slice's work
// gives.
pub fn Naive.listen<E>(edit self, speaker: Size, count: Size, tape: Tape, hear: fn([F32]) fails E) {
  @runners[speaker].unit.heard.clear()
  var waiting = List<Want>(), work = 0
  while work < pace.slice_work
      and Count.of(count - @runners[speaker].unit.heard.size) is some(missing) {
    waiting.push(@want(speaker, missing))
    while work < pace.slice_work and edit waiting.last() is some(want) {
      if @awaited_by(edit want) is some(producer) {
        if waiting.size == @runners.size { panic("a graph that deadlocks isn't run") }
        waiting.push(producer)
      } else {
        firings = @possible_firings(want)
        @fire(want.node, firings, tape)
        work += pace.burst_work + firings * @runners[want.node].work
        for output in @runners[want.node].dead_ends { @queues[output].clear() }
        waiting.pop()
      }
    }
  }

  hear(@runners[speaker].unit.heard)
}

fn Naive.want(self, node: Size, firings: Count) -> Want {
  Want { node, firings: min(firings, @runners[node].most_firings) }
}

// Returns a node that has to fire before this one can fire at all.
fn Naive.awaited_by(self, edit want: Want) -> Want? {
  for input in @graph.nodes[want.node].inputs[want.ready..] {
    queue = @graph.queues[input]
    held = @queues[input].size()
    if held < queue.consumed {
      return @want(queue.from, (want.firings * queue.consumed - held).ceil_div(queue.produced))
    }

    want.ready += 1
  }

  none
}

fn Naive.possible_firings(self, want: Want) -> Count {
  var firings = want.firings
  for input in @graph.nodes[want.node].inputs {
    (held, consumed) = (@queues[input].size(), @graph.queues[input].consumed)
    if held < firings * consumed { firings = held / consumed }
  }

  firings
}

fn Naive.fire(edit self, index: Size, firings: Count, tape: Tape) {
  is_plain = @runners[index].bursts % @plain_interval == 0
  @runners[index].bursts += 1
  if is_plain or not @runners[index].has_rows { return @fire_singly(index, firings) }

  node = @graph.nodes[index]
  (takes, gives) = @graph.first_rates(index)
  taken = firings * takes
  edit runner = @runners[index]
  runner.fired += firings
  runner.unit.prepare(runner.fired, edit @waves)
  if node.outputs.is_empty() {
    runner.unit.heard.extend(@queues[node.inputs[0]].front(taken))
  }

  for output in node.outputs {
    // It's taken out of the list while it's written, so that the others can be read.
    var queue = replace(edit @queues[output], Fifo {})
    edit given = queue.append(firings * gives)
    first = if node.inputs.get(0) is some(input) { @queues[input].front(taken) } else { [] }
    second = if node.inputs.get(1) is some(input) { @queues[input].front(taken) } else { [] }
    runner.unit.compute(first, second, edit given, tape)
    for port in 2..node.inputs.size {
      filters.accumulate(@queues[node.inputs[port]].front(taken), edit given)
    }

    @queues[output] = queue
  }

  for input in node.inputs { @queues[input].start += taken }
}

// Lays the firings' samples out side by side in the scratch list, where the unit reads and writes.
fn Naive.fire_singly(edit self, node: Size, firings: Count) {
  edit unit = @runners[node].unit
  unit.inputs.clear()
  unit.outputs.clear()
  @scratch.clear()

  for input in @graph.nodes[node].inputs {
    count = firings * @graph.queues[input].consumed
    unit.inputs.push(Cursor.new(@scratch.size, count))
    @scratch.extend(@queues[input].front(count))
    @queues[input].start += count
  }

  var next = @scratch.size
  for output in @graph.nodes[node].outputs {
    count = firings * @graph.queues[output].produced
    unit.outputs.push(Cursor.new(@scratch.size, count))
    @scratch.grow_by(count, F32.nan())
  }

  unit.fire(firings, edit @scratch, Tape {})

  for output in @graph.nodes[node].outputs {
    count = firings * @graph.queues[output].produced
    @queues[output].append(count).copy_from(@scratch[next..next + count])
    next += count
  }
}

// A queue that holds `samples[start..end]`.
type Fifo { samples: List<F32> = [], start: Size = 0, end: Size = 0 }

fn Fifo.size(self) -> Int { @end - @start }

fn Fifo.clear(edit self) { @start = @end }

fn Fifo.front(self, count: Int) -> [F32] { @samples[@start..@end][..count] }

// Adds `count` samples, and returns them to be set.
fn Fifo.append(edit self, count: Size) -> edit [F32] {
  // Moving the samples back costs no more than taking those before them did.
  if @start >= @size() {
    @samples.copy_items(@start, 0, @size())
    (@start, @end) = (0, @size())
  }

  @end += count
  @samples.grow_to(@end, F32.nan())
  @samples[@end - count..@end]
}
