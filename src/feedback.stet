// Schedules a tight feedback loop, whose initial samples are too few to let any node do all its
// firings at once. It tries the firings out, and folds those that repeat into loops.
//
// A firing never takes samples that another node could use. So if this order gets stuck, every
// order does, and the graph has a deadlock.
part lemmas/feedback

import bitset { BitSet }
import ./budget { Allowance, Bill }
import ./dataflow { Graph, Queue }
import ./echoes { Echoes, ends_twice }
import ./kinds { Count }
import ./levels
import ./schedule { Step }
import ./unrolling { Order, firings, never_dry, repeated, times_fired }

// Each queue's consumer is waiting for its producer, which is the consumer of the next queue. The
// last one's producer is the first one's consumer.
pub data Deadlock { waits: List<Wait> }

// A queue that has too few samples for its consumer to fire, once that has fired `fired` times.
pub data Wait { queue: Queue, level: Int, fired: Int }

// The blamed queues are the graph's. However the nodes are fired, and for however long, their
// consumers get no further than they did here unless one of those queues runs dry.
pub spec fn is_to_blame(graph: Graph, problem: Deadlock) -> Bool {
  opaque
  problem.waits.size > 0
    and every wait in problem.waits { graph.has_queue(wait.queue) }
    and every order: Order {
      if every wait in problem.waits { never_dry(wait.queue, wait.queue.initial, order.nodes) } {
        every wait in problem.waits { times_fired(order.nodes, wait.queue.to) <= wait.fired }
      }
    }
}

// A loop whose schedule is too long to print or to find, and its queues that have initial samples.
pub data TooTight { queues: List<Queue> }

// A node of the loop, and the queues that it may have to wait for.
pub data Member { node: Size, firings: Count, inputs: List<Queue> }

pub spec fn are_members_of(graph: Graph, members: [Member]) -> Bool {
  every member in members {
    member.node < graph.nodes.size
      and every queue in member.inputs { graph.has_queue(queue) and queue.to == member.node }
      and every other in members { other.node != member.node or identical(other, member) }
  }
}

// Only the members fire, and none finds too few samples in the queues that it may wait for.
pub spec fn is_safe_for(members: [Member], nodes: [Size]) -> Bool {
  every node: Size {
    times_fired(nodes, node) == 0 or any member in members { member.node == node }
  }
    and every member in members {
      every queue in member.inputs { never_dry(queue, queue.initial, nodes) }
    }
}

// The steps are safe, and fire each member `firings` times.
pub spec fn are_period_of(members: [Member], steps: [Step]) -> Bool {
  is_safe_for(members, firings(steps))
    and every member in members { times_fired(firings(steps), member.node) == member.firings }
}

// Returns one period of a loop, and takes what that costs from the allowance.
pub fn untangle(graph: Graph, members: [Member], edit allowance: Allowance) -> List<Step> {
  proved require are_members_of(graph, members)
  claim if succeeds { are_period_of(members, result) }
  claim if fails Deadlock(problem) { is_to_blame(graph, problem) }

  var bill = allowance.open_bill()
  found = find_period(graph, members, edit bill)
  allowance.pay(bill)

  steps = found else fail too_tight(graph, members)
  if not allowance.spend_bytes(schedule.text_size(graph, steps)) { fail too_tight(graph, members) }
  steps
}

// Returns none if the bill goes over its limit first.
fn find_period(graph: Graph, members: [Member], edit bill: Bill) -> List<Step>? {
  proved require are_members_of(graph, members)
  claim if succeeds and result is some(steps) { are_period_of(members, steps) }
  claim if fails Deadlock(problem) { is_to_blame(graph, problem) }

  // Missing a run that's longer than a few rounds only makes the schedule longer to write down.
  var trial = Trial {
    graph,
    members,
    fired: List.filled(graph.nodes.size, 0),
    echoes: Echoes.new(16 * members.size),
    consumers: consumers_of(members),
    unchecked: BitSet.new().complement(members.size),
  }

  if not trial.search(edit bill) { return none }
  if members.any(member => trial.firings_left(member) > 0) { fail trial.deadlock() }
  trial.steps
}

fn too_tight(graph: Graph, members: [Member]) -> TooTight {
  inside = Set.of(members.map(member => member.node))
  TooTight {
    queues: graph.queues.filter(queue => {
      queue.initial > 0 and inside.has(queue.from) and inside.has(queue.to)
    }),
  }
}

// Returns, for each member, the positions of those that may wait for it.
fn consumers_of(members: [Member]) -> List<List<Size>> {
  var by_node = Map<Size, List<Size>>()
  for index, member in members {
    for queue in member.inputs { by_node.get_or_insert(queue.from, []).push(index) }
  }

  members.map(member => by_node.get(member.node) else [])
}

type Trial {
  graph: read Graph,
  members: [Member],
  fired: List<Size>,
  steps: List<Step> = [],
  echoes: Echoes,  // follows `steps`
  consumers: List<List<Size>>,
  unchecked: BitSet,  // the positions of the members that may be able to fire
}
  claim are_members_of(@graph, @members) and @fired.size == @graph.nodes.size
  claim is_safe_for(@members, firings(@steps)) and are_counts_of(@fired, firings(@steps))
  claim every member in @members { @fired[member.node] <= member.firings }
  claim every method {
    identical(@graph, old @graph) and identical(@members, old @members)
  }

// Gives the members turns, round and round, until none can fire. Returns false if it gives up
// first.
fn Trial.search(edit self, edit bill: Bill) -> Bool {
  var next = 0
  while (@unchecked.first_from(next) else @unchecked.first_from(0)) is some(index) {
    @unchecked.remove(index)
    next = index + 1
    member = @members[index]
    bill.charge(:check_member)
    bill.charge(:check_input, member.inputs.size)
    count = Count.of(@firings_ready(member)) else continue
    if bill.is_over_limit() { return false }

    @fire(count, member, edit bill)
    @wake_consumers(index, edit bill)

    // Once some steps have run twice in a row, run them as many more times as they can, all at
    // once.
    while @echoes.shortest(@steps, edit bill) is some(length) { @fold(length, edit bill) }
  }

  true
}

fn Trial.wake_consumers(edit self, index: Size, edit bill: Bill) {
  for consumer in @consumers[index] { @unchecked.add(consumer) }
  bill.charge(:wake_consumer, @consumers[index].size)
}

fn Trial.level(self, queue: Queue) -> Int {
  claim result == queue.initial + unrolling.growth(queue, firings(@steps))

  proof unrolling.growth_by_counts(queue, firings(@steps))
  queue.initial + @fired[queue.from] * queue.produced - @fired[queue.to] * queue.consumed
}

fn Trial.firings_left(self, member: Member) -> Int { member.firings - @fired[member.node] }

fn Trial.firings_ready(self, member: Member) -> Int {
  claim result <= 0 or @can_fire(result, member)

  var ready = @firings_left(member)
  for done, queue in member.inputs {
    invariant ready <= 0 or @can_fire(ready, Member { ..member, inputs: member.inputs[..done] })

    ready = min(ready, @level(queue) / queue.consumed)
  }

  ready
}

fn Trial.fire(edit self, count: Count, member: Member, edit bill: Bill) {
  proved require any own in @members { identical(own, member) } and @can_fire(count, member)

  proof firing_is_safe(self, count, member)
  @fired[member.node] += count
  @steps.push(:fire(count, member.node))
  @echoes.push(:fire(count, member.node))
  bill.charge(:fire)
  bill.charge(:keep_step)
}

// Makes a loop of the last `length` steps and the same ones before them.
fn Trial.fold(edit self, length: Size, edit bill: Bill) {
  proved require ends_twice(@steps, length)

  body = copy @steps[@steps.size - length..]
  var counts = List<Size>.filled(@fired.size, 0)
  count_firings(body, 1, edit counts)
  size = schedule.step_count(body)
  proof last_steps_have_run(self, length)
  more = @possible_runs(body, size, counts, edit bill)

  proof fold_adds_runs(@steps, length, more)
  proof runs_are_safe(self, body, more)
  count_firings(body, more, edit @fired)
  @steps.truncate(@steps.size - 2 * length)
  @echoes.truncate(@steps.size)
  added = schedule.looped(2 + more, body)
  for step in added { @echoes.push(step) }
  proof unrolling.firings_of_both(@steps, added)
  bill.charge(:fold)
  bill.charge(:count_node, counts.size)
  bill.refund(:keep_step, 2 * size - schedule.step_count(added))
  @steps.append(added)
  for index, member in @members {
    if more > 0 and counts[member.node] > 0 { @wake_consumers(index, edit bill) }
  }
}

// Returns how many more times `body` could run. It has `size` steps in all, and `counts` has its
// firings of each node.
fn Trial.possible_runs(self, body: [Step], size: Int, counts: [Size], edit bill: Bill) -> Int {
  proved require counts.size == @fired.size and are_counts_of(counts, firings(body))
  proved require @has_just_run(body)
  claim result >= 0 and every member in @members { @can_run(result, body, member) }

  var runs = Int.max_value()
  for done, member in @members {
    invariant runs >= 0 and every earlier in @members[..done] { @can_run(runs, body, earlier) }

    if counts[member.node] == 0 { continue }
    runs = min(runs, @firings_left(member) / counts[member.node])
    for index, queue in member.inputs {
      invariant runs >= 0 and every earlier in @members[..done] { @can_run(runs, body, earlier) }
      invariant runs * counts[member.node] <= member.firings - @fired[member.node]
      invariant every earlier in member.inputs[..index] { @lasts(earlier, runs, body) }

      // The body has just run, so it can go on doing that unless it drains the queue.
      proof unrolling.growth_by_counts(queue, firings(body))
      if counts[queue.from] * queue.produced >= counts[queue.to] * queue.consumed {
        proof undrained_lasts(self, queue, runs, body)
        continue
      }

      swing = levels.swing(body, queue)
      bill.charge(:replay_step, size)
      spare = @level(queue) + swing.lowest
      if spare < 0 { return 0 }
      runs = min(runs, 1 + spare / -swing.net)
    }
  }

  runs
}

fn count_firings(steps: [Step], times: Int, edit counts: [Size]) {
  claim counts.size == (old counts).size
  claim every node, count in counts {
    count == (old counts)[node] + times * times_fired(firings(steps), node)
  }

  for done, step in steps {
    invariant every node, count in counts {
      count == (old counts)[node] + times * times_fired(firings(steps[..done]), node)
    }

    match step {
      :fire(count, node) => {
        proof unrolling.times_fired_of_repeated([node], count)
        counts[node] += times * count
      }
      :repeat(count, body) => {
        proof unrolling.times_fired_of_repeated(firings(body), count)
        count_firings(body, times * count, edit counts)
      }
    }
  }
}

// A stuck node waits for a producer that's stuck too, since one that had finished would have given
// it enough. So following the waits leads into a circle.
fn Trial.deadlock(self) -> Deadlock {
  claim is_to_blame(@graph, result)

  var waits = List<Wait>()
  var stuck = @members.find_where(member => @firings_left(member) > 0)
  while stuck is some(index) {
    invariant every wait in waits { @graph.has_queue(wait.queue) and is_starved(wait, @fired) }
    invariant every at in 1..waits.size { waits[at - 1].queue.from == waits[at].queue.to }
    invariant if stuck is some(next) {
      next < @members.size
        and (waits.size == 0 or waits[waits.size - 1].queue.from == @members[next].node)
    }

    member = @members[index]
    if waits.find_where(wait => wait.queue.to == member.node) is some(start) {
      prove every order: Order {
        if every wait in waits[start..] { never_dry(wait.queue, wait.queue.initial, order.nodes) } {
          every wait in waits[start..] { times_fired(order.nodes, wait.queue.to) <= wait.fired }
        }
      } by {
        circle_stays_stuck(waits[start..], @fired, order.nodes)
      }

      return Deadlock { waits: waits.split_off(start) }
    }

    queue = member.inputs.first_where(input => @level(input) < input.consumed) else break
    waits.push(Wait { queue, level: @level(queue), fired: @fired[queue.to] })
    stuck = @members.find_where(other => other.node == queue.from)
  }

  panic("a stuck node waits for another")
}
