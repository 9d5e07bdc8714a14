// Runs a plan. It follows the schedule's loops, and never asks how full a queue is.
part lemmas/player

import ./antenna { Tape }
import ./dataflow { Graph, Queue }
import ./faint
import ./filters { Unit }
import ./kinds { Count }
import ./pace { Work }
import ./packing { Slot }
import ./plan { Program }
import ./ring { Cursor, first_are_past }
import ./rows
import ./schedule { Step }
import ./studio
import ./unrolling { firings, growth, kept, reads, repeated, times_fired, writes }
import ./walk { Burst, Walk }
import ./widening

// It pauses once its speakers have played this many samples, however long a period is.
const max_heard = 16_384

// An antenna makes its own signal for a burst that's longer than this, so the tape stays short.
const longest_taped = studio.batch_size * antenna.piece_size

pub type Player {
  block: List<F32>,
  parts: List<Part>,
  pub readonly walk: Walk,
  pub readonly layout: ProofOnly<Layout>,
  pub readonly antenna_time: Int = 0,  // the most samples that any antenna has given
  pub readonly time_wanted: Int = 0,   // what that will be after the firing that it paused at
  heard: Int = 0,                      // the speakers' samples that haven't been handed over
}
  claim @layout.is_safe(@walk.planned)
  // Each node's cursors are in its queues' slots, at the samples that its firings so far have
  // reached.
  claim @layout.has_parts(@parts, @walk.passed)
  claim every method { @keeps_samples(old self) }

// The graph that's played, its queues' slots, and which of its nodes are fired.
pub spec data Layout { graph: Graph, slots: List<Slot>, is_fired: List<Bool> }

// How many samples have gone into a queue, counting its initial ones, and how many have come out.
pub spec fn Player.written(self, queue: Queue) -> Int {
  queue.initial + times_fired(@walk.passed, queue.from) * queue.produced
}

pub spec fn Player.read(self, queue: Queue) -> Int {
  times_fired(@walk.passed, queue.to) * queue.consumed
}

// What the block has in the place of a queue's sample with this number.
pub spec fn Player.sample(self, index: Int, number: Int) -> F32? {
  slot = try @layout.slots.get(index)
  @block.get(ring.address_in(slot.offset, slot.size, number))
}

// Each sample that was in a queue earlier, and hasn't been read since, is just as it was.
pub spec fn Player.keeps_samples(self, earlier: Player) -> Bool {
  identical(@layout, earlier.layout)
    and @walk.planned == earlier.walk.planned
    and earlier.walk.passed.is_prefix_of(@walk.passed)
    and every index, queue in @layout.graph.queues {
      if @layout.is_in_block(queue) {
        every number in @read(queue)..earlier.written(queue) {
          identical(@sample(index, number), earlier.sample(index, number))
        }
      }
    }
}

// A node, and what a firing takes from each input and gives to each output.
type Part {
  unit: Unit,
  sources: ProofOnly<List<Size>>,  // the queue that each of the unit's inputs reads
  takes: Count,
  gives: Count,
  work: Work,
  has_rows: Bool,
  row_firings: RowFirings,       // the fewest that fill a row
  shortest_watched: RowFirings,  // `play` does nothing for a shorter burst but fire it
}

type RowFirings = Int where 1 <= it <= rows.width

inline fn Part.uses_rows(self, count: Int) -> Bool { count >= @row_firings and @has_rows }

inline fn Part.work_of(self, count: Count) -> Int { pace.burst_work + count * @work }

pub fn Player.new(graph: Graph, program: Program) -> Player {
  proved require plan.is_safe(graph, firings(program.steps), program.slots)
  claim identical(result.layout.graph, graph) and identical(result.layout.slots, program.slots)

  // It will do the program's firings in their order, but for those of an absorbed oscillator.
  claim result.walk.passed == []
    and result.walk.planned == kept(firings(program.steps), result.layout.is_fired)
  claim result.layout.is_fired.size == graph.nodes.size
    and every node, is_fired in result.layout.is_fired {
      is_fired or (program.is_widened and feeds_mixer(graph, node))
    }

  var block = List.filled(packing.block_size(program.slots), F32(0))
  writers = load(graph, program.slots, edit block)
  is_fired =
    List.filled_by(graph.nodes.size, node => not (program.is_widened and is_absorbed(graph, node)))
  spec layout = Layout { graph, slots: program.slots, is_fired }
  var parts = List<Part>()
  for node in 0..graph.nodes.size {
    invariant parts.size == node
      and every earlier, part in parts { layout.places(part, earlier, 0) }

    parts.push(Part.new(graph, program.slots, is_fired, writers, node))
  }

  allow_for_fading(graph, edit parts)
  longest = List.filled_by(graph.nodes.size, node => pace.longest_burst(graph, node))
  steps = schedule.chopped(schedule.only(program.steps, is_fired), longest)
  proof kept_is_safe(layout, firings(program.steps))
  var waves = filters.Waves()
  prepare(edit parts, steps, 1, edit waves)
  Player { block, parts, walk: Walk.new(steps), layout: proof_only(layout) }
}

// Puts each queue's initial samples in the block, and returns the cursors that go on from there.
fn load(graph: Graph, slots: [Slot], edit block: [F32]) -> List<Cursor> {
  claim result.size == graph.queues.size and are_loaded(result, graph, slots)

  var writers = List<Cursor>()
  for index, queue in graph.queues {
    Slot { offset, size, .. } = slots[index]
    var writer = Cursor.new(offset, size)
    for done, run in queue.initial_values {
      invariant writer.is_at(
        offset,
        size,
        queue.initial_values[..done].sum(earlier => earlier.count),
      )

      filters.generate(run.count, edit writer, edit block, () => run.value)
    }

    writers.push(writer)
  }

  writers
}

pub spec fn feeds_mixer(graph: Graph, node: Int) -> Bool {
  graph.nodes.get(node) is some(source)
    and source.kind is :oscillator(_, _)
    and any queue in graph.queues {
      queue.from == node and queue.initial == 0 and graph.nodes[queue.to].kind is :mixer
    }
}

// What an oscillator gives straight to a mixer can stay in a register, and skip the block. A mixer
// absorbs one oscillator at most.
fn is_absorbed(graph: Graph, node: Size) -> Bool {
  claim if result { feeds_mixer(graph, node) }

  output = graph.nodes[node].outputs.first() else return false
  consumer = graph.nodes[graph.queues[output].to]
  consumer.kind is :mixer
    and output == consumer.inputs.first_where(input => {
      queue = graph.queues[input]
      queue.initial == 0 and graph.nodes[queue.from].kind is :oscillator(_, _)
    })
}

fn Part.new(graph: Graph, slots: [Slot], is_fired: [Bool], writers: [Cursor], index: Size) -> Part {
  proved require writers.size == graph.queues.size and are_loaded(writers, graph, slots)
  claim Layout { graph, slots, is_fired }.places(result, index, 0)

  node = graph.nodes[index]
  var (unit, sources) = unit_for(graph, is_fired, index)
  unit.inputs = sources.map(queue => Cursor.new(slots[queue].offset, slots[queue].size))
  unit.outputs = node.outputs.map(queue => writers[queue])

  (takes, gives) = graph.first_rates(index)
  row_firings = rows.width.ceil_div(max(takes, gives))
  Part {
    unit,
    sources: proof_only(sources),
    takes,
    gives,
    work: pace.firing_work(graph, index),
    has_rows: filters.has_rows(graph, index),
    row_firings,
    // Even one firing of an antenna or a speaker may end a round.
    shortest_watched: if node.kind is :antenna | :speaker(_) { 1 } else { row_firings },
  }
}

// Returns a node's unit, and the queues that it reads from the block.
fn unit_for(graph: Graph, is_fired: [Bool], index: Size) -> (Unit, List<Size>) {
  node = graph.nodes[index]
  if node.kind is :mixer and node.inputs is [first, second] {
    (own, other) = if is_fired[graph.queues[first].from] {
      (second, first)
    } else {
      (first, second)
    }

    source = graph.queues[own].from
    if not is_fired[source] and graph.nodes[source].kind is :oscillator(frequency, phase) {
      return (Unit.tuner(frequency, phase), [other])
    }
  }

  (Unit.new(node.kind, index), node.inputs)
}

fn allow_for_fading(graph: Graph, edit parts: [Part]) {
  claim are_wired_alike(parts, old parts)

  for node in faint.fading_nodes(graph) { parts[node].unit.allow_for_fading() }
}

// `times` is how often the steps will run.
fn prepare(edit parts: [Part], steps: [Step], times: Int, edit waves: filters.Waves) {
  claim are_wired_alike(parts, old parts)

  for step in steps {
    match step {
      :fire(count, node) => if parts[node].uses_rows(count) {
        parts[node].unit.prepare(times * count, edit waves)
      }
      :repeat(count, body) => prepare(edit parts, body, times * count, edit waves)
    }
  }
}

pub fn Player.is_done(self) -> Bool {
  claim if result { @walk.passed == @walk.planned }

  @walk.is_done()
}

// Sets `samples` to what a speaker has played since this was last called, and reuses their room.
pub fn Player.hand_over(edit self, speaker: Size, edit samples: List<F32>) {
  samples.clear()
  swap(edit samples, edit @parts[speaker].unit.heard)
  @heard -= samples.size
}

// Why the player has stopped for now.
pub type Pause =
  | end_of_slice  // it has done a slice of work, and can go straight on
  | end_of_round  // it needs more tape, has a lot to hand over, or has no firings left

pub fn Player.play(edit self, tape: Tape) -> ignorable Pause {
  if @heard >= max_heard { return :end_of_round }

  var work = 0, fetched = @antenna_time
  while @walk.seek() is some(burst) {
    invariant @keeps_samples(old self)

    if work >= pace.slice_work { return :end_of_slice }
    part = @parts[burst.node]

    // Short bursts are the most frequent, so they skip the tests below. Their work is added here,
    // where it needs no guard against overflow.
    if burst.count < part.shortest_watched {
      work += part.work_of(burst.count)
      @fire(burst, in_rows: false, tape)
      continue
    }

    work += part.work_of(burst.count)
    if part.unit.antenna_time() is some(time) and time + burst.count > @antenna_time {
      @time_wanted = time + burst.count
      if @time_wanted > tape.end() and burst.count <= longest_taped { return :end_of_round }
      @antenna_time = @time_wanted
    }

    // The antenna's next samples arrive bit by bit, while the other nodes work.
    in_rows = part.uses_rows(burst.count)
    if in_rows {
      fetched = max(fetched, @antenna_time)
      if fetched < @antenna_time + widening.max_width {
        tape.prefetch(fetched)
        fetched += antenna.prefetch_size
      }
    }

    if part.unit.is_speaker() { @heard += burst.count }
    @fire(burst, in_rows, tape)
    if @heard >= max_heard { return :end_of_round }
  }

  :end_of_round
}

// Every firing goes through here.
inline fn Player.fire(edit self, burst: Burst, in_rows: Bool, tape: Tape) {
  proved require @walk.is_at(burst) and burst.node < @parts.size
  proved require if in_rows { @parts[burst.node].uses_rows(burst.count) }
  claim @walk.passed == old @walk.passed + repeated([burst.node], burst.count)

  // What a burst reads from another node was written before it began, and isn't written over.
  claim every index, queue in @layout.graph.queues {
    if @layout.is_in_block(queue) and queue.from != queue.to {
      @read(queue) <= (old self).written(queue)
        and every number in (old self).read(queue)..@read(queue) {
          identical(@sample(index, number), (old self).sample(index, number))
        }
    }
  }

  @walk.pass(proof_only(burst))
  edit part = @parts[burst.node]
  if in_rows {
    part.fire_in_rows(burst.count, edit @block, tape)
  } else {
    part.unit.fire(burst.count, edit @block, tape)
  }

  proof burst_moves_cursors(
    @layout,
    old @walk.passed,
    burst,
    old @parts,
    @parts,
    old @block,
    @block,
  )
  proof burst_keeps_samples(
    @layout,
    old @walk.passed,
    @walk.planned,
    burst,
    (old @parts)[burst.node],
    @parts[burst.node].unit,
    old @block,
    @block,
  )
}

// All its inputs take the same, all its outputs give the same, and only an `add`, which has one
// output, has more than two inputs.
spec fn Part.suits_rows(self) -> Bool {
  every port in 0..@unit.inputs.size { @unit.takes(port) == @takes }
    and every port in 0..@unit.outputs.size { @unit.gives(port) == @gives }
    and (@unit.inputs.size <= 2 or @unit.outputs.size == 1)
}

// Fires in stretches that end wherever one of the node's rings wraps around.
fn Part.fire_in_rows(edit self, count: Count, edit block: [F32], tape: Tape) {
  claim if (old self).suits_rows() { @unit.has_fired(old @unit, count, old block, block) }

  var left: Int = count
  while left > 0 {
    invariant left >= 0
      and if (old self).suits_rows() { @unit.has_fired(old @unit, count - left, old block, block) }

    now = @firings_before_wrap(left)
    spec (earlier, before) = (@unit, block)
    if now == 0 { @fire_across_wrap(edit block, tape) } else { @compute(now, edit block, tape) }
    proof if (old self).suits_rows() {
      filters.fired_in_turn(
        old @unit,
        count - left,
        earlier,
        max(now, 1),
        @unit,
        old block,
        before,
        block,
      )
    }

    left -= max(now, 1)
  }
}

inline fn Part.firings_before_wrap(self, most: Int) -> Int {
  claim if most >= 0 { 0 <= result <= most }

  var now = most
  for input in @unit.inputs {
    if input.room() < now * @takes { now = input.room() / @takes }
  }

  for output in @unit.outputs {
    if output.room() < now * @gives { now = output.room() / @gives }
  }

  now
}

// Being `simd` keeps this large and rare path from being inlined.
simd fn Part.fire_across_wrap(edit self, edit block: [F32], tape: Tape) {
  claim @unit.has_fired(old @unit, 1, old block, block)

  @unit.fire(1, edit block, tape)
}

fn Part.compute(edit self, count: Int, edit block: [F32], tape: Tape) {
  claim if (old self).suits_rows() { @unit.has_fired(old @unit, count, old block, block) }

  (taken, given) = (count * @takes, count * @gives)
  first = if edit @unit.inputs.get(0) is some(input) { some(input.skip(taken)) } else { none }
  second = if edit @unit.inputs.get(1) is some(input) { some(input.skip(taken)) } else { none }
  if @unit.outputs.is_empty() and first is some(at) { @unit.heard.extend(block[at..at + taken]) }

  for port in 0..@unit.outputs.size {
    invariant @unit.has_rates_of(old @unit)
      and ring.wrote_only(@unit.outputs, old @unit.outputs, old block, block)
    invariant first_are_past(@unit.inputs, old @unit.inputs, 2, taken, port * taken)

    start = @unit.outputs[port].skip(given)
    block.edit_split(start, (below, rest) => {
      rest.edit_split(given, (output, above) => {
        others = Others { below, above, gap: given, size: taken }
        @unit.compute(others.at(first), others.at(second), edit output, tape)
        accumulate_rest(edit @unit.inputs, others, edit output)
      })
    })
  }
}

// Adds in the inputs after the first two.
inline fn accumulate_rest(edit inputs: [Cursor], others: Others, edit output: [F32]) {
  claim first_are_past(inputs, old inputs, 2, 0, others.size)

  for extra in 2..inputs.size {
    filters.accumulate(others.at(inputs[extra].skip(others.size)), edit output)
  }
}

// The block without the `gap` samples that are being written, for reading inputs of one size.
type Others { below: [F32], above: [F32], gap: Size, size: Size }

inline fn Others.at(self, address: Size?) -> [F32] {
  start = address else return []
  if start < @below.size { return @below[start..start + @size] }
  @above[start - @below.size - @gap..][..@size]
}
