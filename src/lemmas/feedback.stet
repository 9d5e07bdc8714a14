// Why a circle of waits is a deadlock in every order.
part of feedback

// The queue is short of samples when each node has fired as often as `fired` says.
spec fn is_starved(wait: Wait, fired: [Size]) -> Bool {
  queue = wait.queue
  queue.from < fired.size
    and fired.get(queue.to) == wait.fired
    and queue.initial + fired[queue.from] * queue.produced < (wait.fired + 1) * queue.consumed
}

// The first node of the circle to get any further would need its producer to have done so already.
proof fn circle_stays_stuck(waits: [Wait], fired: [Size], nodes: [Size]) {
  require waits.size > 0, waits[waits.size - 1].queue.from == waits[0].queue.to
  require every at in 1..waits.size { waits[at - 1].queue.from == waits[at].queue.to }
  require every wait in waits {
    is_starved(wait, fired) and never_dry(wait.queue, wait.queue.initial, nodes)
  }

  claim every wait in waits { times_fired(nodes, wait.queue.to) <= wait.fired }

  if nodes.size > 0 {
    spec earlier = nodes[..nodes.size - 1]
    circle_stays_stuck(waits, fired, earlier)
    prove every at, wait in waits { times_fired(nodes, wait.queue.to) <= wait.fired } by {
      spec next = waits[if at + 1 < waits.size { at + 1 } else { 0 }]
      prove times_fired(earlier, wait.queue.from) <= next.fired
      unrolling.growth_by_counts(wait.queue, earlier)
    }
  }
}
