// Why swings can be combined as `then` and `times` combine them.
part of levels

proof fn within_both(
  queue: Queue,
  first: [Size],
  low: Int,
  high: Int,
  second: [Size],
  next_low: Int,
  next_high: Int,
) {
  require stays_within(queue, first, low, high), stays_within(queue, second, next_low, next_high)
  claim stays_within(
    queue,
    first + second,
    min(low, growth(queue, first) + next_low),
    max(high, growth(queue, first) + next_high),
  )

  prove every at in 0..first.size { (first + second)[..at] == first[..at] }
  prove every at in first.size..first.size + second.size {
    growth(queue, (first + second)[..at])
      == growth(queue, first) + growth(queue, second[..at - first.size])
  } by {
    prove (first + second)[..at] == first + second[..at - first.size]
  }
}

proof fn within_repeated(queue: Queue, nodes: [Size], low: Int, high: Int, count: Int) {
  require count >= 1, stays_within(queue, nodes, low, high)
  claim growth(queue, repeated(nodes, count)) == count * growth(queue, nodes)
  claim stays_within(
    queue,
    repeated(nodes, count),
    low + min((count - 1) * growth(queue, nodes), 0),
    high + max((count - 1) * growth(queue, nodes), 0),
  )

  unrolling.growth_of_repeated(queue, nodes, count)
  if count > 1 {
    spec shift = (count - 2) * growth(queue, nodes)
    within_repeated(queue, nodes, low, high, count - 1)
    within_both(
      queue,
      repeated(nodes, count - 1),
      low + min(shift, 0),
      high + max(shift, 0),
      nodes,
      low,
      high,
    )
  }
}
