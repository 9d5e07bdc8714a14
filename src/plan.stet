// Compiles a graph into a plan: a schedule for one period, and a place in the block for each queue.
import ./balance
import ./dataflow { Graph, Queue }
import ./feedback
import ./kinds { Count }
import ./lifetimes
import ./outline { Outline, outline_firings }
import ./packing { Slot }
import ./schedule { Step }
import ./scheduler
import ./unrolling { fires_each, firings, growth, reads, writes }
import ./widening

pub data Plan {
  repetitions: List<Count>,  // each node's firings in a period
  steps: List<Step>,
  slots: List<Slot>,  // one for each queue
}

pub fn compile(graph: Graph) -> Plan {
  claim if succeeds { result.slots.size == graph.queues.size }
  claim if succeeds {
    every index, queue in graph.queues {
      fits(queue, firings(result.steps), result.slots[index].size)
    }
  }

  // Two queues that are live during the same firing have no memory in common.
  claim if succeeds {
    every a in 0..graph.queues.size {
      every b in 0..a {
        every at in 0..firings(result.steps).size {
          if is_live(graph.queues[a], firings(result.steps), at)
              and is_live(graph.queues[b], firings(result.steps), at) {
            packing.are_apart(result.slots[a], result.slots[b])
          }
        }
      }
    }
  }

  // The rates are solved exactly, and no shorter period would do.
  claim if succeeds {
    balance.is_balanced(graph, result.repetitions) and balance.is_fewest(graph, result.repetitions)
  }

  // The schedule fires each node as often as the rates say.
  claim if succeeds { fires_each(firings(result.steps), result.repetitions, 1) }

  // A graph is only refused if it really is at fault.
  claim if fails balance.Inconsistent(problem) { balance.is_to_blame(graph, problem) }
  claim if fails balance.TooLarge(_) { balance.is_too_large(graph) }
  claim if fails feedback.Deadlock(problem) { feedback.is_to_blame(graph, problem) }

  repetitions = balance.solve(graph)
  steps = scheduler.build(graph, repetitions)
  outline = Outline.new(steps)
  Plan {
    repetitions,
    steps,
    slots: packing.pack(graph.queues.map(queue => slot_for(outline, queue))),
  }
}

// Some periods of a plan, as they're played.
pub data Program { steps: List<Step>, slots: List<Slot>, is_widened: Bool }

// Returns the plan's periods just as they're printed.
pub fn Plan.unwidened(self, periods: Count) -> Program {
  Program { steps: [:repeat(periods, @steps)], slots: @slots, is_widened: false }
}

// Returns the plan's periods with their inner loops vectorized, and its block stretched to suit.
pub fn Plan.widened(self, graph: Graph, periods: Count) -> Program {
  require @slots.size == graph.queues.size
  claim result.slots.size == graph.queues.size
  claim every index, queue in graph.queues {
    fits(queue, firings(result.steps), result.slots[index].size)
  }

  // Two queues that are live during the same firing still have no memory in common.
  claim every a in 0..graph.queues.size {
    every b in 0..a {
      every at in 0..firings(result.steps).size {
        if is_live(graph.queues[a], firings(result.steps), at)
            and is_live(graph.queues[b], firings(result.steps), at) {
          packing.are_apart(result.slots[a], result.slots[b])
        }
      }
    }
  }

  steps = widening.widen(graph, [:repeat(periods, @steps)])
  outline = Outline.new(steps)
  slots = graph.queues.map(queue => slot_for(outline, queue))
  Program { steps, slots: packing.stretch(@slots, slots), is_widened: true }
}

// Each firing finds all that it reads, and has room for all that it writes, even before it has read
// anything. The queue ends the period as full as it began, so the same goes for every later period.
pub spec fn fits(queue: Queue, period: [Size], size: Int) -> Bool {
  growth(queue, period) == 0 and queue.initial <= size and every at in 0..period.size {
    reads(queue, period[at])
      <= queue.initial + growth(queue, period[..at])
      <= size - writes(queue, period[at])
  }
}

// The queue holds samples as this firing begins, or the firing reads or writes it.
pub spec fn is_live(queue: Queue, period: [Size], at: Int) -> Bool {
  0 <= at < period.size
    and (queue.initial + growth(queue, period[..at]) > 0
      or reads(queue, period[at]) > 0
      or writes(queue, period[at]) > 0)
}

fn slot_for(outline: Outline, queue: Queue) -> Slot {
  claim fits(queue, outline_firings(outline), result.size)
  claim lifetimes.covers(result.lifetime, queue, queue.initial, outline_firings(outline))

  swing = outline.swing(queue)

  // The scheduler only proposes an order. This is what makes it safe to run, and to repeat.
  if queue.initial + swing.lowest < 0 or swing.net != 0 {
    panic("the schedule starves or unbalances a queue")
  }

  Slot { size: queue.initial + swing.highest, lifetime: outline.lifetime(queue) }
}
