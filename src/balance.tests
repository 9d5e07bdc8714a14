import ./graphs { Link, graph_of, link, random_links }

fn chain(length: Int, produced: Int, consumed: Int) -> List<Link> {
  List.filled_by(length, node => link(node, produced, node + 1, consumed))
}

test "the textbook conversion from 44.1 to 48 kHz" {
  links = [link(0, 1, 1, 1), link(1, 2, 2, 3), link(2, 2, 3, 7), link(3, 8, 4, 7), link(4, 5, 5, 1)]
  expect solve(graph_of(links)) == [147, 147, 98, 28, 32, 160]
}

test "each unconnected part has its own smallest solution" {
  expect solve(graph_of([link(0, 4, 1, 6), link(2, 5, 3, 5)])) == [3, 2, 1, 1]
}

test "a period may move 2^56 samples, and no more" {
  expect solve(graph_of([link(0, 1, 1, 1 << 56)])) == [1 << 56, 1]
  expect solve(graph_of([link(0, 1, 1, 1 << 56, initial: 1)])) fails TooLarge {}
  expect solve(graph_of(chain(300, 1, 2))) fails TooLarge {}
}

test "rates that differ by one part in 2^112 are inconsistent" {
  big = 1 << 56
  links = [link(0, big - 1, 1, big), link(1, big - 1, 2, big - 2), link(0, 1, 2, 1)]
  expect solve(graph_of(links)) fails Inconsistent { .. }
}

test "inconsistent rates are reported even if the counts are too large as well" {
  expect solve(graph_of(chain(100, 1, 2) + [link(200, 1, 200, 2)])) fails Inconsistent { .. }
}

test "consistent rates are balanced by firings with no common factor" (seed: u32) {
  graph = graph_of(random_links(seed, has_feedback: true))
  repetitions = solve(graph)

  var factors = repetitions.map(count => Int(count))
  for queue in graph.queues {
    expect repetitions[queue.from] * queue.produced == repetitions[queue.to] * queue.consumed
  }

  for _ in graph.nodes {
    for queue in graph.queues {
      common = factors[queue.from].gcd(factors[queue.to])
      factors[queue.from] = common
      factors[queue.to] = common
    }
  }

  expect factors.all(factor => factor == 1)
}

// A refusal is checked by following the queues that it blames, so no second solver is needed.
test "any rates are either balanced or refused with a loop that disagrees" (seed: u32, which: u8) {
  var links = random_links(seed, has_feedback: true)
  links[Int(which) % links.size].produced += 1
  graph = graph_of(links)
  repetitions = solve(graph) catch Inconsistent(problem) {
    blamed = graph.queues[problem.queue]
    var node = blamed.from, top = 1, bottom = 1
    for other in problem.others {
      queue = graph.queues[other]
      expect node == queue.from or node == queue.to
      (node, top, bottom) = if node == queue.from {
        (queue.to, top * queue.produced, bottom * queue.consumed)
      } else {
        (queue.from, top * queue.consumed, bottom * queue.produced)
      }
    }

    expect node == blamed.to and top * blamed.consumed != bottom * blamed.produced
    expect problem.by_others == Ratio(nat(top), nat(bottom))
    return
  }

  for queue in graph.queues {
    expect repetitions[queue.from] * queue.produced == repetitions[queue.to] * queue.consumed
  }
}
