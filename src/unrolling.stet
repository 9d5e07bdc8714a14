// What a schedule means, one firing at a time. The compiler's claims are stated in these terms, and
// none of this is built into the program.
import ./dataflow { Queue }
import ./schedule { Step }

// The node of each firing, in order.
pub spec fn firings(steps: [Step]) -> [Size] {
  last = steps.last() else return []
  firings(steps[..steps.size - 1]) + match last {
    :fire(count, node) => repeated([node], count)
    :repeat(count, body) => repeated(firings(body), count)
  }
}

pub spec fn step_firings(step: Step) -> [Size] {
  match step {
    :fire(count, node) => repeated([node], count)
    :repeat(count, body) => repeated(firings(body), count)
  }
}

pub spec fn repeated(nodes: [Size], count: Int) -> [Size] {
  if count <= 0 { [] } else { repeated(nodes, count - 1) + nodes }
}

// The samples that one firing of a node reads from a queue, and writes to it.
pub spec fn reads(queue: Queue, node: Int) -> Int {
  if node == queue.to { queue.consumed } else { 0 }
}

pub spec fn writes(queue: Queue, node: Int) -> Int {
  if node == queue.from { queue.produced } else { 0 }
}

// How many more samples a queue holds after these firings than before them.
pub spec fn growth(queue: Queue, nodes: [Size]) -> Int {
  nodes.sum(node => writes(queue, node) - reads(queue, node))
}

pub proof fn growth_of_repeated(queue: Queue, nodes: [Size], count: Int) {
  require count >= 0
  claim growth(queue, repeated(nodes, count)) == count * growth(queue, nodes)

  if count > 0 { growth_of_repeated(queue, nodes, count - 1) }
}
