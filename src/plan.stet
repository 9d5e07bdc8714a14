// Compiles a graph into a plan: a schedule for one period, and a place in the block for each queue.
import ./balance
import ./dataflow { Graph }
import ./kinds { Count }
import ./levels
import ./lifetimes
import ./packing { Slot }
import ./schedule { Step }
import ./scheduler

pub data Plan {
  repetitions: List<Count>,  // each node's firings in a period
  steps: List<Step>,
  slots: List<Slot>,  // one for each queue
}

pub fn compile(graph: Graph) -> Plan {
  repetitions = balance.solve(graph)
  steps = scheduler.build(graph, repetitions)
  slots = graph.queues.map(queue => {
    swing = levels.swing(steps, queue)

    // The scheduler only proposes an order. This is what makes it safe to run, and to repeat.
    if queue.initial + swing.lowest < 0 or swing.net != 0 {
      panic("the schedule starves or unbalances a queue")
    }

    Slot { size: queue.initial + swing.highest, lifetime: lifetimes.lifetime(steps, queue) }
  })

  Plan { repetitions, steps, slots: packing.pack(slots) }
}
