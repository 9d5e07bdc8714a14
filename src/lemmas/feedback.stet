// Why a trial's steps are always safe, and a circle of waits is a deadlock in every order.
part of feedback

spec fn are_counts_of(counts: [Size], nodes: [Size]) -> Bool {
  every node, count in counts { count == times_fired(nodes, node) }
}

spec fn Trial.holds(self, queue: Queue) -> Int {
  queue.initial + unrolling.growth(queue, firings(@steps))
}

spec fn Trial.can_fire(self, count: Int, member: Member) -> Bool {
  times_fired(firings(@steps), member.node) + count <= member.firings
    and every queue in member.inputs { count * queue.consumed <= @holds(queue) }
}

// The queue has enough for each of this many runs of `body`.
spec fn Trial.lasts(self, queue: Queue, runs: Int, body: [Step]) -> Bool {
  every run in 0..runs {
    never_dry(queue, @holds(queue) + run * unrolling.growth(queue, firings(body)), firings(body))
  }
}

spec fn Trial.can_run(self, runs: Int, body: [Step], member: Member) -> Bool {
  times_fired(firings(@steps), member.node) + runs * times_fired(firings(body), member.node)
      <= member.firings
    and (times_fired(firings(body), member.node) == 0
      or every queue in member.inputs { @lasts(queue, runs, body) })
}

// `body` found enough in each queue, if it's what brought the queue to its present level.
spec fn Trial.has_just_run(self, body: [Step]) -> Bool {
  every member in @members {
    every queue in member.inputs {
      never_dry(queue, @holds(queue) - unrolling.growth(queue, firings(body)), firings(body))
    }
  }
}

proof fn last_steps_have_run(trial: Trial, length: Size) {
  require length <= trial.steps.size

  spec start = trial.steps[..trial.steps.size - length]
  spec body = trial.steps[trial.steps.size - length..]
  claim trial.has_just_run(body)

  unrolling.firings_of_both(start, body)
  prove every member in trial.members {
    every queue in member.inputs {
      never_dry(queue, trial.holds(queue) - unrolling.growth(queue, firings(body)), firings(body))
    }
  } by {
    unrolling.never_dry_in_turn(queue, queue.initial, firings(start), firings(body))
  }
}

proof fn undrained_lasts(trial: Trial, queue: Queue, runs: Int, body: [Step]) {
  require unrolling.growth(queue, firings(body)) >= 0
  require never_dry(
    queue,
    trial.holds(queue) - unrolling.growth(queue, firings(body)),
    firings(body),
  )
  claim trial.lasts(queue, runs, body)
}

proof fn firing_is_safe(trial: Trial, count: Count, member: Member) {
  require any own in trial.members { identical(own, member) }, trial.can_fire(count, member)

  spec added = repeated([member.node], count)
  claim is_safe_for(trial.members, firings(trial.steps) + added)
  claim every node: Size {
    times_fired(added, node) == if node == member.node { count } else { 0 }
  }

  unrolling.times_fired_of_repeated([member.node], count)
  prove every other in trial.members {
    every queue in other.inputs {
      never_dry(queue, queue.initial, firings(trial.steps) + added)
    }
  } by {
    unrolling.never_dry_if_stocked(queue, trial.holds(queue), added)
    unrolling.never_dry_in_turn(queue, queue.initial, firings(trial.steps), added)
  }
}

proof fn fold_adds_runs(steps: [Step], length: Size, more: Int) {
  require ends_twice(steps, length), more >= 0

  spec start = steps[..steps.size - 2 * length]
  spec body = steps[steps.size - length..]
  claim firings(start) + repeated(firings(body), 2 + more)
    == firings(steps) + repeated(firings(body), more)
  claim every node: Size {
    times_fired(firings(body), node) <= times_fired(firings(steps), node)
  }

  unrolling.firings_of_both(start + body, body)
}

proof fn runs_are_safe(trial: Trial, body: [Step], runs: Int) {
  require runs >= 0, every member in trial.members { trial.can_run(runs, body, member) }
  require every node: Size {
    times_fired(firings(body), node) <= times_fired(firings(trial.steps), node)
  }

  spec added = repeated(firings(body), runs)
  claim is_safe_for(trial.members, firings(trial.steps) + added)
  claim every node: Size {
    times_fired(added, node) == runs * times_fired(firings(body), node)
  }

  unrolling.times_fired_of_repeated(firings(body), runs)
  prove every member in trial.members {
    every queue in member.inputs {
      never_dry(queue, queue.initial, firings(trial.steps) + added)
    }
  } by {
    if times_fired(added, queue.to) == 0 {
      unrolling.never_dry_if_stocked(queue, trial.holds(queue), added)
    } else {
      unrolling.never_dry_repeated(queue, trial.holds(queue), firings(body), runs)
    }
  }
}

// The queue is short of samples when each node has fired as often as `fired` says.
spec fn is_starved(wait: Wait, fired: [Size]) -> Bool {
  queue = wait.queue
  queue.from < fired.size
    and fired.get(queue.to) == wait.fired
    and queue.initial + fired[queue.from] * queue.produced < (wait.fired + 1) * queue.consumed
}

// The first node of the circle to get any further would need its producer to have done so already.
proof fn circle_stays_stuck(waits: [Wait], fired: [Size], nodes: [Size]) {
  require waits.size > 0, waits[waits.size - 1].queue.from == waits[0].queue.to
  require every at in 1..waits.size { waits[at - 1].queue.from == waits[at].queue.to }
  require every wait in waits {
    is_starved(wait, fired) and never_dry(wait.queue, wait.queue.initial, nodes)
  }

  claim every wait in waits { times_fired(nodes, wait.queue.to) <= wait.fired }

  if nodes.size > 0 {
    spec earlier = nodes[..nodes.size - 1]
    circle_stays_stuck(waits, fired, earlier)

    // Each queue's producer is the next one's consumer, which hasn't passed its limit so far.
    prove every at, wait in waits { times_fired(nodes, wait.queue.to) <= wait.fired } by {
      unrolling.growth_by_counts(wait.queue, earlier)
    }
  }
}
