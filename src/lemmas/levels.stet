// Why swings can be combined as `then` and `times` combine them.
part of levels

pub proof fn within_both(
  queue: Queue,
  first: [Size],
  low: Int,
  high: Int,
  second: [Size],
  next_low: Int,
  next_high: Int,
) {
  require stays_within(queue, first, low, high), stays_within(queue, second, next_low, next_high)
  claim stays_within(
    queue,
    first + second,
    min(low, growth(queue, first) + next_low),
    max(high, growth(queue, first) + next_high),
  )
}

pub proof fn within_repeated(queue: Queue, nodes: [Size], low: Int, high: Int, count: Int) {
  require count >= 1, stays_within(queue, nodes, low, high)
  claim growth(queue, repeated(nodes, count)) == count * growth(queue, nodes)
  claim stays_within(
    queue,
    repeated(nodes, count),
    low + min((count - 1) * growth(queue, nodes), 0),
    high + max((count - 1) * growth(queue, nodes), 0),
  )

  if count > 1 {
    spec shift = (count - 2) * growth(queue, nodes)
    within_repeated(queue, nodes, low, high, count - 1)
    within_both(
      queue,
      repeated(nodes, count - 1),
      low + min(shift, 0),
      high + max(shift, 0),
      nodes,
      low,
      high,
    )
  }
}
