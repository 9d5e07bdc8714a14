// What a schedule means, one firing at a time. The compiler's claims are stated in these terms, and
// none of this is built into the program.
part lemmas/unrolling

import ./dataflow { Queue }
import ./kinds { Count }
import ./schedule { Step }

// The node of each firing, in order.
pub spec fn firings(steps: [Step]) -> [Size] {
  last = steps.last() else return []
  firings(steps[..steps.size - 1]) + match last {
    :fire(count, node) => repeated([node], count)
    :repeat(count, body) => repeated(firings(body), count)
  }
}

pub spec fn step_firings(step: Step) -> [Size] {
  match step {
    :fire(count, node) => repeated([node], count)
    :repeat(count, body) => repeated(firings(body), count)
  }
}

pub spec fn repeated(nodes: [Size], count: Int) -> [Size] {
  if count <= 0 { [] } else { repeated(nodes, count - 1) + nodes }
}

pub spec fn kept(nodes: [Size], is_kept: [Bool]) -> [Size] {
  nodes.filter(node => is_kept.get(node) == true)
}

// The samples that one firing of a node reads from a queue, and writes to it.
pub spec fn reads(queue: Queue, node: Int) -> Int {
  if node == queue.to { queue.consumed } else { 0 }
}

pub spec fn writes(queue: Queue, node: Int) -> Int {
  if node == queue.from { queue.produced } else { 0 }
}

// How many more samples a queue holds after these firings than before them.
pub spec fn growth(queue: Queue, nodes: [Size]) -> Int {
  nodes.sum(node => writes(queue, node) - reads(queue, node))
}

pub spec fn times_fired(nodes: [Size], node: Int) -> Int { nodes.count(fired => fired == node) }

pub spec fn have_same_counts(a: [Size], b: [Size]) -> Bool {
  every node: Size { times_fired(a, node) == times_fired(b, node) }
}

// Each firing of the queue's consumer finds all that it reads, if the queue begins with `start`
// samples.
pub spec fn never_dry(queue: Queue, start: Int, nodes: [Size]) -> Bool {
  every at in 0..nodes.size {
    if nodes[at] == queue.to { queue.consumed <= start + growth(queue, nodes[..at]) }
  }
}

// The firings never leave the queue short, and end with it as full as it began, so they can repeat.
pub spec fn is_cycle(queue: Queue, nodes: [Size]) -> Bool {
  never_dry(queue, queue.initial, nodes) and growth(queue, nodes) == 0
}

// Each node fires just as often as it should in this many periods, and nothing else does.
pub spec fn fires_each(nodes: [Size], repetitions: [Count], periods: Int) -> Bool {
  every node: Size {
    times_fired(nodes, node) == periods * (repetitions.get(node) else 0)
  }
}

// Any firings at all, of any length.
pub spec data Order { nodes: List<Size> }
