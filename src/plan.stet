// Compiles a graph into a plan: a schedule for one period, and a place in the block for each queue.
part lemmas/plan

import parallel
import ./balance
import ./dataflow { Graph, Queue }
import ./feedback
import ./kinds { Count }
import ./lifetimes
import ./outline { Outline, outline_firings }
import ./packing { Offset, Slot }
import ./schedule { Step }
import ./scheduler
import ./unrolling { fires_each, firings, growth, is_cycle, reads, repeated, writes }
import ./widening

pub data Plan {
  repetitions: List<Count>,  // each node's firings in a period
  steps: List<Step>,
  slots: List<Slot>,  // one for each queue
}

// Two fixed queues that would share memory while both are live, and the room that each needs.
pub data Clash { first: Room, second: Room }
pub data Room { queue: Size, offset: Offset, size: Size }

// Fixed queues clash in each order of the nodes. There's no second if both orders are the same.
pub data NoLayout { depth_first: Clash, fastest_first: Clash? }

pub fn compile(graph: Graph) -> Plan {
  // The rates are solved exactly, and no shorter period would do.
  claim if succeeds {
    balance.is_balanced(graph, result.repetitions) and balance.is_fewest(graph, result.repetitions)
  }

  // The schedule fires each node as often as the rates say, and is safe in the printed layout.
  claim if succeeds { result.is_for(graph) }

  // Each fixed queue is just where the graph says.
  claim if succeeds { keeps_fixed_offsets(graph, result.slots) }

  // Another order only replaces the depth-first plan if its block is smaller. There's always such a
  // plan, unless fixed queues clash in it.
  claim if succeeds {
    steps = scheduler.build(graph, result.repetitions).depth_first
    if packing.can_be_packed(with_fixed_offsets(graph, slots_for(graph, steps))) {
      usual = laid_out(graph, result.repetitions, steps)
      identical(result, usual) or packing.block_size(result.slots) < packing.block_size(usual.slots)
    }
  }

  // A graph is only refused if it really is at fault.
  claim if fails balance.Inconsistent(problem) { balance.is_to_blame(graph, problem) }
  claim if fails balance.TooLarge(_) {
    balance.is_consistent(graph) and balance.is_too_large(graph)
  }

  claim if fails feedback.Deadlock(problem) { feedback.is_to_blame(graph, problem) }
  claim if fails NoLayout(problem) {
    built = scheduler.build(graph, balance.solve(graph))
    problem.depth_first.is_real(graph, slots_for(graph, built.depth_first))
      and if built.fastest_first is some(steps) {
        problem.fastest_first is some(clash) and clash.is_real(graph, slots_for(graph, steps))
      }
  }

  repetitions = balance.solve(graph)
  schedules = scheduler.build(graph, repetitions)
  fastest_first = take schedules.fastest_first
  first = laid_out(graph, repetitions, take schedules.depth_first) catch clash {
    steps = fastest_first else fail NoLayout { depth_first: clash, fastest_first: none }
    return laid_out(graph, repetitions, steps) catch other {
      fail NoLayout { depth_first: clash, fastest_first: other }
    }
  }

  steps = fastest_first else return first
  second = laid_out(graph, repetitions, steps) catch _ { return first }
  if packing.block_size(second.slots) < packing.block_size(first.slots) { second } else { first }
}

// Gives each queue the room that a period's steps need, in one block.
pub fn laid_out(graph: Graph, repetitions: [Count], take steps: List<Step>) -> Plan {
  proved require scheduler.is_period(graph, repetitions, steps)
  claim if succeeds { result.is_for(graph) and result.repetitions == repetitions }
  claim if succeeds { keeps_fixed_offsets(graph, result.slots) }
  claim succeeds == packing.can_be_packed(with_fixed_offsets(graph, slots_for(graph, old steps)))
  claim if fails Clash(clash) { clash.is_real(graph, slots_for(graph, old steps)) }

  needed = with_fixed_offsets(graph, slots_for(graph, steps))
  if packing.find_clash(needed) is some((first, second)) {
    fail Clash { first: room_of(needed, first), second: room_of(needed, second) }
  }

  slots = packing.pack(needed)
  proof layout_is_safe(graph, firings(steps), needed, slots)
  Plan { repetitions, steps, slots }
}

fn with_fixed_offsets(graph: Graph, take slots: List<Slot>) -> List<Slot> {
  proved require slots.size == graph.queues.size and every slot in slots { not slot.is_fixed }
  claim packing.only_offsets_differ(result, old slots) and keeps_fixed_offsets(graph, result)
  claim every index, queue in graph.queues {
    result[index].is_fixed == (queue.fixed_at is not none)
  }

  for index, queue in graph.queues {
    offset = queue.fixed_at else continue
    slots[index].offset = offset
    slots[index].is_fixed = true
  }

  slots
}

fn room_of(slots: [Slot], queue: Size) -> Room {
  Room { queue, offset: slots[queue].offset, size: slots[queue].size }
}

pub spec fn keeps_fixed_offsets(graph: Graph, slots: [Slot]) -> Bool {
  slots.size == graph.queues.size and every index, queue in graph.queues {
    if queue.fixed_at is some(offset) { slots[index].offset == offset }
  }
}

// The two rooms overlap, and there's a node during whose firings both their queues are live.
pub spec fn Clash.is_real(self, graph: Graph, needed: [Slot]) -> Bool {
  @first.queue != @second.queue
    and @first.is_needed(graph, needed)
    and @second.is_needed(graph, needed)
    and @first.offset < @second.offset + @second.size
    and @second.offset < @first.offset + @first.size
    and any node: Int {
      needed[@first.queue].lifetime.has(node) and needed[@second.queue].lifetime.has(node)
    }
}

pub spec fn Room.is_needed(self, graph: Graph, needed: [Slot]) -> Bool {
  graph.queues.get(@queue) is some(queue)
    and queue.fixed_at is some(offset)
    and offset == @offset
    and needed.get(@queue) is some(slot)
    and slot.size == @size
}

pub spec fn Plan.is_for(self, graph: Graph) -> Bool {
  fires_each(firings(@steps), @repetitions, 1) and is_safe(graph, firings(@steps), @slots)
}

// Some periods of a plan, as they're played.
pub data Program { steps: List<Step>, slots: List<Slot>, is_widened: Bool }

// The program is safe, and fires each node just as often as this many periods of the plan do.
pub spec fn Program.is_run_of(self, graph: Graph, plan: Plan, periods: Count) -> Bool {
  fires_each(firings(@steps), plan.repetitions, periods) and is_safe(graph, firings(@steps), @slots)
}

// Returns the plan's periods just as they're printed.
pub fn Plan.unwidened(self, graph: Graph, periods: Count) -> Program {
  proved require @is_for(graph)
  claim result.is_run_of(graph, self, periods)
  claim firings(result.steps) == repeated(firings(@steps), periods)
    and identical(result.slots, @slots)

  proof unrolling.times_fired_of_repeated(firings(@steps), periods)
  proof periods_are_safe(graph, firings(@steps), @slots, periods)
  Program { steps: [:repeat(periods, @steps)], slots: @slots, is_widened: false }
}

// Returns the plan's periods with their inner loops vectorized, and its block stretched to suit.
// That may move a fixed queue too.
pub fn Plan.widened(self, graph: Graph, periods: Count) -> Program {
  proved require @is_for(graph)
  claim result.is_run_of(graph, self, periods)

  printed = @unwidened(graph, periods)
  proof safe_is_cycle(graph, firings(printed.steps), printed.slots)
  steps = widening.widen(graph, printed.steps)
  needed = slots_for(graph, steps)
  slots = packing.refit(printed.slots, needed)
  proof layout_is_safe(graph, firings(steps), needed, slots)
  Program { steps, slots, is_widened: true }
}

// No queue runs dry or overflows, and two that are live during the same firing have no memory in
// common.
pub spec fn is_safe(graph: Graph, period: [Size], slots: [Slot]) -> Bool {
  opaque
  slots.size == graph.queues.size
    and every index, queue in graph.queues { fits(queue, period, slots[index].size) }
    and every a in 0..graph.queues.size {
      every b in 0..a {
        every at in 0..period.size {
          if is_live(graph.queues[a], period, at) and is_live(graph.queues[b], period, at) {
            packing.are_apart(slots[a], slots[b])
          }
        }
      }
    }
}

// Each firing finds all that it reads, and has room for all that it writes, even before it has read
// anything. The queue ends the period as full as it began, so the same goes for every later period.
pub spec fn fits(queue: Queue, period: [Size], size: Int) -> Bool {
  growth(queue, period) == 0 and queue.initial <= size and every at in 0..period.size {
    reads(queue, period[at])
      <= queue.initial + growth(queue, period[..at])
      <= size - writes(queue, period[at])
  }
}

// The queue holds samples as this firing begins, or the firing reads or writes it.
pub spec fn is_live(queue: Queue, period: [Size], at: Int) -> Bool {
  0 <= at < period.size
    and (queue.initial + growth(queue, period[..at]) > 0
      or reads(queue, period[at]) > 0
      or writes(queue, period[at]) > 0)
}

// Returns each queue's size and lifetime.
fn slots_for(graph: Graph, steps: [Step]) -> List<Slot> {
  proved require every queue in graph.queues { is_cycle(queue, firings(steps)) }
  claim are_enough(result, graph, firings(steps)) and every slot in result { not slot.is_fixed }

  outline = Outline.new(steps)
  parallel.map(graph.queues, queue => slot_for(outline, queue))
}

fn slot_for(outline: Outline, queue: Queue) -> Slot {
  proved require is_cycle(queue, outline_firings(outline))
  claim fits(queue, outline_firings(outline), result.size) and not result.is_fixed
  claim lifetimes.covers(result.lifetime, queue, queue.initial, outline_firings(outline))

  Slot { size: queue.initial + outline.swing(queue).highest, lifetime: outline.lifetime(queue) }
}
