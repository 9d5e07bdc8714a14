// Why a loop around two clusters fires what they do, and starves no queue that flows forward.
part of nesting

spec fn is_join_of(whole: Cluster, early: Cluster, late: Cluster) -> Bool {
  whole.repetitions == early.repetitions.gcd(late.repetitions)
    and every node: Size {
      whole.total(node) == early.total(node) + late.total(node)
        and whole.fires(node) == (early.fires(node) or late.fires(node))
    }
    and every queue: Queue {
      if can_join(queue, early, late) { whole.feeds(queue) }
    }
}

// The queue is balanced, and lies inside one cluster or leads from the first to the second.
spec fn can_join(queue: Queue, early: Cluster, late: Cluster) -> Bool {
  (from, to) = (queue.from, queue.to)
  (early.total(from) + late.total(from)) * queue.produced
      == (early.total(to) + late.total(to)) * queue.consumed
    and ((not late.fires(from) and not late.fires(to) and early.feeds(queue))
      or (not early.fires(from) and not early.fires(to) and late.feeds(queue))
      or (not late.fires(from) and not early.fires(to)))
}

proof fn loops_join(early: Cluster, late: Cluster, whole: Cluster) {
  require whole.repetitions == early.repetitions.gcd(late.repetitions)

  spec early_runs = early.repetitions / whole.repetitions
  spec late_runs = late.repetitions / whole.repetitions
  spec before = repeated(firings(early.steps), early_runs)
  spec after = repeated(firings(late.steps), late_runs)

  require firings(whole.steps) == before + after

  claim is_join_of(whole, early, late)

  prove early_runs >= 1 and early_runs * whole.repetitions == early.repetitions
  prove late_runs >= 1 and late_runs * whole.repetitions == late.repetitions
  unrolling.times_fired_of_repeated(firings(early.steps), early_runs)
  unrolling.times_fired_of_repeated(firings(late.steps), late_runs)
  prove every node: Size {
    whole.total(node) == early.total(node) + late.total(node)
      and whole.fires(node) == (early.fires(node) or late.fires(node))
  }

  prove every queue: Queue {
    if can_join(queue, early, late) and whole.fires(queue.from) and whole.fires(queue.to) {
      never_dry(queue, queue.initial, before + after)
    }
  } by {
    balanced_in_each_run(queue, whole)
    loops_feed(queue, firings(early.steps), early_runs, firings(late.steps), late_runs)
  }
}

pub proof fn balanced_in_each_run(queue: Queue, cluster: Cluster) {
  require cluster.total(queue.from) * queue.produced == cluster.total(queue.to) * queue.consumed
  claim unrolling.growth(queue, firings(cluster.steps)) == 0

  unrolling.growth_by_counts(queue, firings(cluster.steps))
}

proof fn loops_feed(queue: Queue, early: [Size], early_runs: Int, late: [Size], late_runs: Int) {
  spec before = repeated(early, early_runs)
  spec after = repeated(late, late_runs)
  spec is_early = times_fired(late, queue.from) == 0
    and times_fired(late, queue.to) == 0
    and never_dry(queue, queue.initial, early)
  spec is_late = times_fired(early, queue.from) == 0
    and times_fired(early, queue.to) == 0
    and never_dry(queue, queue.initial, late)

  require early_runs >= 1, late_runs >= 1, unrolling.growth(queue, before + after) == 0
  require is_early
    or is_late
    or (times_fired(late, queue.from) == 0 and times_fired(early, queue.to) == 0)

  claim never_dry(queue, queue.initial, before + after)

  unrolling.times_fired_of_repeated(early, early_runs)
  unrolling.times_fired_of_repeated(late, late_runs)
  unrolling.growth_by_counts(queue, before)
  unrolling.growth_by_counts(queue, after)
  unrolling.never_dry_in_turn(queue, queue.initial, before, after)
  if is_early {
    unrolling.growth_of_repeated(queue, early, early_runs)
    unrolling.never_dry_repeated(queue, queue.initial, early, early_runs)
  } else {
    unrolling.never_dry_if_stocked(queue, queue.initial, before)
  }

  if is_late and not is_early {
    unrolling.growth_of_repeated(queue, late, late_runs)
    unrolling.never_dry_repeated(queue, queue.initial, late, late_runs)
  } else {
    unrolling.never_dry_if_stocked(queue, queue.initial + unrolling.growth(queue, before), after)
  }
}

proof fn nestings_join(
  clusters: [Cluster],
  split: Int,
  early: Cluster,
  late: Cluster,
  whole: Cluster,
) {
  require 0 < split < clusters.size, share_no_node(clusters), is_join_of(whole, early, late)
  require is_nesting_of(early, clusters[..split]), is_nesting_of(late, clusters[split..])
  claim is_nesting_of(whole, clusters)

  prove every node: Size {
    whole.fires(node) == any part in clusters { part.fires(node) }
  }

  prove every node: Size {
    every at, part in clusters {
      if part.fires(node) {
        whole.total(node) == part.total(node) and early.fires(node) == (at < split)
      }
    }
  }
}
