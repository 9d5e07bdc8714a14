import random
import ./graphs { random_receiver }
import ./notation

// Returns the least clock that a refusal gives.
fn needed_clock(graph: Graph, compiled: Plan, clock: Hertz) -> i128? {
  _ = judge(graph, compiled, clock) catch Refusal(refusal) {
    :too_slow(least) = refusal else panic("only the clock can be at fault")
    return least
  }

  none
}

test "any receiver is accepted from its least clock to the fastest" (seed: u32) {
  var rng = random.new(seed)
  cycles = 1 + rng.below(1 << rng.below(22))
  text = random_receiver(seed).replace("out = speaker", "out = block in=1 cycles={cycles}")
    + "north = antenna\nfork = split\nline = speaker rate=192000\nnorth -> fork -> line\n"
    + "meter = block in=1\nfork -> meter\n"
  graph = notation.parse(text)
  compiled = plan.compile(graph)
  fastest = judge(graph, compiled, 1_000_000_000_000) catch Refusal(refusal) {
    expect refusal is :uneven_antennas(_, _) | :too_slow(_)
    return
  }

  least = fastest.least_clock
  expect needed_clock(graph, compiled, least - 1) == least
  slowest = judge(graph, compiled, least)
  expect slowest.load == 1000 and slowest.least_clock == least

  // A faster clock never makes an antenna's samples wait longer, or a speaker start later.
  for node, needs in fastest.needs {
    slow = slowest.needs[node].buffer
    expect needs.buffer.start <= slow.start
    if graph.nodes[node].kind is :antenna { expect needs.buffer.size <= slow.size }
  }
}
