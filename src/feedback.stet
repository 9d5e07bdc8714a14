// Schedules a tight feedback loop, whose initial samples are too few to let any node do all its
// firings at once. It tries the firings out, and folds those that repeat into loops.
//
// A firing never takes samples that another node could use. So if this order gets stuck, every
// order does, and the graph has a deadlock.
part lemmas/feedback

import ./dataflow { Graph, Queue }
import ./kinds { Count }
import ./levels
import ./schedule { Step }
import ./unrolling { Order, never_dry, times_fired }

// Each queue's consumer is waiting for its producer, which is the consumer of the next queue. The
// last one's producer is the first one's consumer.
pub data Deadlock { waits: List<Wait> }

// A queue that has too few samples for its consumer to fire, once that has fired `fired` times.
pub data Wait { queue: Queue, level: Int, fired: Int }

// The blamed queues are the graph's. However the nodes are fired, and for however long, their
// consumers get no further than they did here unless one of those queues runs dry.
pub spec fn is_to_blame(graph: Graph, problem: Deadlock) -> Bool {
  opaque
  problem.waits.size > 0
    and every wait in problem.waits { graph.has_queue(wait.queue) }
    and every order: Order {
      if every wait in problem.waits { never_dry(wait.queue, wait.queue.initial, order.nodes) } {
        every wait in problem.waits { times_fired(order.nodes, wait.queue.to) <= wait.fired }
      }
    }
}

// A node of the loop, and the queues that it may have to wait for.
pub data Member { node: Size, firings: Count, inputs: List<Queue> }

pub spec fn are_members_of(graph: Graph, members: [Member]) -> Bool {
  every member in members {
    member.node < graph.nodes.size
      and every queue in member.inputs { graph.has_queue(queue) and queue.to == member.node }
  }
}

// Returns steps that fire each member `firings` times.
pub fn untangle(graph: Graph, members: [Member]) -> List<Step> {
  proved require are_members_of(graph, members)
  claim if fails Deadlock(problem) { is_to_blame(graph, problem) }

  var trial = Trial { graph, members, fired: List.filled(graph.nodes.size, 0) }
  while members.any(member => trial.firings_left(member) > 0) {
    var is_stuck = true
    for member in members {
      count = Count.of(trial.firings_ready(member)) else continue
      trial.fire(count, member.node)
      is_stuck = false
    }

    if is_stuck { fail trial.deadlock() }
  }

  trial.steps
}

type Trial { graph: read Graph, members: [Member], fired: List<Size>, steps: List<Step> = [] }
  claim are_members_of(@graph, @members)

fn Trial.level(self, queue: Queue) -> Int {
  queue.initial + @fired[queue.from] * queue.produced - @fired[queue.to] * queue.consumed
}

fn Trial.firings_left(self, member: Member) -> Int { member.firings - @fired[member.node] }

fn Trial.firings_ready(self, member: Member) -> Int {
  var ready = @firings_left(member)
  for queue in member.inputs { ready = min(ready, @level(queue) / queue.consumed) }
  ready
}

fn Trial.fire(edit self, count: Count, node: Size) {
  claim identical(@graph, old @graph)

  @fired[node] += count
  @steps.push(:fire(count, node))

  // Once some steps have run twice in a row, run them as many more times as they can, all at once.
  while @repeated_length() is some(length) {
    body = @steps.split_off(@steps.size - length)
    @steps.truncate(@steps.size - length)

    var firings = List.filled(@fired.size, 0)
    count_firings(body, 1, edit firings)
    more = @possible_runs(body, firings)
    for member in @members { @fired[member.node] += more * firings[member.node] }
    @steps.append(schedule.looped(2 + more, body))
  }
}

// Returns the length of a run of steps that the schedule ends with twice. Looking back only a few
// rounds keeps this quick, and missing a longer run only makes the schedule longer to write down.
fn Trial.repeated_length(self) -> Int? {
  end = @steps.size
  for length in 1..=min(end / 2, 16 * @members.size) {
    if @steps[end - length..] == @steps[end - 2 * length..end - length] { return length }
  }

  none
}

// Returns how many times in a row `body` could run now, given its firings of each node.
fn Trial.possible_runs(self, body: [Step], firings: [Int]) -> Int {
  var runs = Int.max_value()
  for member in @members {
    if firings[member.node] == 0 { continue }
    runs = min(runs, @firings_left(member) / firings[member.node])
    for queue in member.inputs {
      swing = levels.swing(body, queue)
      spare = @level(queue) + swing.lowest
      if spare < 0 { return 0 }
      if swing.net < 0 { runs = min(runs, 1 + spare / -swing.net) }
    }
  }

  runs
}

fn count_firings(steps: [Step], times: Int, edit firings: [Int]) {
  for step in steps {
    match step {
      :fire(count, node) => firings[node] += times * count
      :repeat(count, body) => count_firings(body, times * count, edit firings)
    }
  }
}

// A stuck node waits for a producer that's stuck too, since one that had finished would have given
// it enough. So following the waits leads into a circle.
fn Trial.deadlock(self) -> Deadlock {
  claim is_to_blame(@graph, result)

  var waits = List<Wait>()
  var stuck = @members.find_where(member => @firings_left(member) > 0)
  while stuck is some(index) {
    invariant every wait in waits { @graph.has_queue(wait.queue) and is_starved(wait, @fired) }
    invariant every at in 1..waits.size { waits[at - 1].queue.from == waits[at].queue.to }
    invariant if stuck is some(next) {
      next < @members.size
        and (waits.size == 0 or waits[waits.size - 1].queue.from == @members[next].node)
    }

    member = @members[index]
    if waits.find_where(wait => wait.queue.to == member.node) is some(start) {
      prove every order: Order {
        if every wait in waits[start..] { never_dry(wait.queue, wait.queue.initial, order.nodes) } {
          every wait in waits[start..] { times_fired(order.nodes, wait.queue.to) <= wait.fired }
        }
      } by {
        circle_stays_stuck(waits[start..], @fired, order.nodes)
      }

      return Deadlock { waits: waits.split_off(start) }
    }

    queue = member.inputs.first_where(input => @level(input) < input.consumed) else break
    waits.push(Wait { queue, level: @level(queue), fired: @fired[queue.to] })
    stuck = @members.find_where(other => other.node == queue.from)
  }

  panic("a stuck node waits for another")
}
