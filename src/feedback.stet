// Schedules a tight feedback loop, whose initial samples are too few to let any node do all its
// firings at once. It tries the firings out, and folds those that repeat into loops.
//
// A firing never takes samples that another node could use. So if this order gets stuck, every
// order does, and the graph has a deadlock.
part lemmas/feedback

import ./dataflow { Graph, Queue }
import ./echoes { Echoes, ends_twice }
import ./kinds { Count }
import ./levels
import ./schedule { Step }
import ./unrolling { Order, firings, never_dry, repeated, times_fired }

// Each queue's consumer is waiting for its producer, which is the consumer of the next queue. The
// last one's producer is the first one's consumer.
pub data Deadlock { waits: List<Wait> }

// A queue that has too few samples for its consumer to fire, once that has fired `fired` times.
pub data Wait { queue: Queue, level: Int, fired: Int }

// The blamed queues are the graph's. However the nodes are fired, and for however long, their
// consumers get no further than they did here unless one of those queues runs dry.
pub spec fn is_to_blame(graph: Graph, problem: Deadlock) -> Bool {
  opaque
  problem.waits.size > 0
    and every wait in problem.waits { graph.has_queue(wait.queue) }
    and every order: Order {
      if every wait in problem.waits { never_dry(wait.queue, wait.queue.initial, order.nodes) } {
        every wait in problem.waits { times_fired(order.nodes, wait.queue.to) <= wait.fired }
      }
    }
}

// A node of the loop, and the queues that it may have to wait for.
pub data Member { node: Size, firings: Count, inputs: List<Queue> }

pub spec fn are_members_of(graph: Graph, members: [Member]) -> Bool {
  every member in members {
    member.node < graph.nodes.size
      and every queue in member.inputs { graph.has_queue(queue) and queue.to == member.node }
      and every other in members { other.node != member.node or identical(other, member) }
  }
}

// Only the members fire, and none finds too few samples in the queues that it may wait for.
pub spec fn is_safe_for(members: [Member], nodes: [Size]) -> Bool {
  every node: Size {
    times_fired(nodes, node) == 0 or any member in members { member.node == node }
  }
    and every member in members {
      every queue in member.inputs { never_dry(queue, queue.initial, nodes) }
    }
}

// Returns steps that fire each member `firings` times.
pub fn untangle(graph: Graph, members: [Member]) -> List<Step> {
  proved require are_members_of(graph, members)
  claim if succeeds {
    is_safe_for(members, firings(result))
      and every member in members { times_fired(firings(result), member.node) == member.firings }
  }

  claim if fails Deadlock(problem) { is_to_blame(graph, problem) }

  // Missing a run that's longer than a few rounds only makes the schedule longer to write down.
  var trial = Trial {
    graph,
    members,
    fired: List.filled(graph.nodes.size, 0),
    echoes: Echoes.new(graph.nodes.size, 16 * members.size),
  }

  while members.any(member => trial.firings_left(member) > 0) {
    var is_stuck = true
    for member in members {
      count = Count.of(trial.firings_ready(member)) else continue
      trial.fire(count, member)

      // Once some steps have run twice in a row, run them as many more times as they can, all at
      // once.
      while trial.echoes.shortest(trial.steps) is some(length) { trial.fold(length) }
      is_stuck = false
    }

    if is_stuck { fail trial.deadlock() }
  }

  trial.steps
}

type Trial {
  graph: read Graph,
  members: [Member],
  fired: List<Size>,
  steps: List<Step> = [],
  echoes: Echoes,  // follows `steps`
}
  claim are_members_of(@graph, @members) and @fired.size == @graph.nodes.size
  claim is_safe_for(@members, firings(@steps)) and are_counts_of(@fired, firings(@steps))
  claim every member in @members { @fired[member.node] <= member.firings }
  claim every method {
    identical(@graph, old @graph) and identical(@members, old @members)
  }

fn Trial.level(self, queue: Queue) -> Int {
  claim result == queue.initial + unrolling.growth(queue, firings(@steps))

  proof unrolling.growth_by_counts(queue, firings(@steps))
  queue.initial + @fired[queue.from] * queue.produced - @fired[queue.to] * queue.consumed
}

fn Trial.firings_left(self, member: Member) -> Int { member.firings - @fired[member.node] }

fn Trial.firings_ready(self, member: Member) -> Int {
  claim result <= 0 or @can_fire(result, member)

  var ready = @firings_left(member)
  for done, queue in member.inputs {
    invariant ready <= 0 or @can_fire(ready, Member { ..member, inputs: member.inputs[..done] })

    ready = min(ready, @level(queue) / queue.consumed)
  }

  ready
}

fn Trial.fire(edit self, count: Count, member: Member) {
  proved require any own in @members { identical(own, member) } and @can_fire(count, member)

  proof firing_is_safe(self, count, member)
  @fired[member.node] += count
  @steps.push(:fire(count, member.node))
  @echoes.push(:fire(count, member.node))
}

// Makes a loop of the last `length` steps and the same ones before them.
fn Trial.fold(edit self, length: Size) {
  proved require ends_twice(@steps, length)

  body = copy @steps[@steps.size - length..]
  var counts = List<Size>.filled(@fired.size, 0)
  count_firings(body, 1, edit counts)
  more = @possible_runs(body, counts)

  proof fold_adds_runs(@steps, length, more)
  proof runs_are_safe(self, body, more)
  count_firings(body, more, edit @fired)
  @steps.truncate(@steps.size - 2 * length)
  @echoes.truncate(@steps.size)
  added = schedule.looped(2 + more, body)
  for step in added { @echoes.push(step) }
  proof unrolling.firings_of_both(@steps, added)
  @steps.append(added)
}

// Returns how many times in a row `body` could run now, given its firings of each node.
fn Trial.possible_runs(self, body: [Step], counts: [Size]) -> Int {
  proved require counts.size == @fired.size and are_counts_of(counts, firings(body))
  claim result >= 0 and every member in @members { @can_run(result, body, member) }

  var runs = Int.max_value()
  for done, member in @members {
    invariant runs >= 0 and every earlier in @members[..done] { @can_run(runs, body, earlier) }

    if counts[member.node] == 0 { continue }
    runs = min(runs, @firings_left(member) / counts[member.node])
    for index, queue in member.inputs {
      invariant runs >= 0 and every earlier in @members[..done] { @can_run(runs, body, earlier) }
      invariant runs * counts[member.node] <= member.firings - @fired[member.node]
      invariant every earlier in member.inputs[..index] { @lasts(earlier, runs, body) }

      swing = levels.swing(body, queue)
      spare = @level(queue) + swing.lowest
      if spare < 0 { return 0 }
      if swing.net < 0 { runs = min(runs, 1 + spare / -swing.net) }
    }
  }

  runs
}

fn count_firings(steps: [Step], times: Int, edit counts: [Size]) {
  claim counts.size == (old counts).size
  claim every node, count in counts {
    count == (old counts)[node] + times * times_fired(firings(steps), node)
  }

  for done, step in steps {
    invariant every node, count in counts {
      count == (old counts)[node] + times * times_fired(firings(steps[..done]), node)
    }

    match step {
      :fire(count, node) => {
        proof unrolling.times_fired_of_repeated([node], count)
        counts[node] += times * count
      }
      :repeat(count, body) => {
        proof unrolling.times_fired_of_repeated(firings(body), count)
        count_firings(body, times * count, edit counts)
      }
    }
  }
}

// A stuck node waits for a producer that's stuck too, since one that had finished would have given
// it enough. So following the waits leads into a circle.
fn Trial.deadlock(self) -> Deadlock {
  claim is_to_blame(@graph, result)

  var waits = List<Wait>()
  var stuck = @members.find_where(member => @firings_left(member) > 0)
  while stuck is some(index) {
    invariant every wait in waits { @graph.has_queue(wait.queue) and is_starved(wait, @fired) }
    invariant every at in 1..waits.size { waits[at - 1].queue.from == waits[at].queue.to }
    invariant if stuck is some(next) {
      next < @members.size
        and (waits.size == 0 or waits[waits.size - 1].queue.from == @members[next].node)
    }

    member = @members[index]
    if waits.find_where(wait => wait.queue.to == member.node) is some(start) {
      prove every order: Order {
        if every wait in waits[start..] { never_dry(wait.queue, wait.queue.initial, order.nodes) } {
          every wait in waits[start..] { times_fired(order.nodes, wait.queue.to) <= wait.fired }
        }
      } by {
        circle_stays_stuck(waits[start..], @fired, order.nodes)
      }

      return Deadlock { waits: waits.split_off(start) }
    }

    queue = member.inputs.first_where(input => @level(input) < input.consumed) else break
    waits.push(Wait { queue, level: @level(queue), fired: @fired[queue.to] })
    stuck = @members.find_where(other => other.node == queue.from)
  }

  panic("a stuck node waits for another")
}
