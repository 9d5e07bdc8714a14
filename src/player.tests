import ./feedback
import ./graphs { Link, link, random_links, random_receiver, text_of }
import ./notation
import ./plain { PlainRun }
import ./plan { Plan }
import ./playback { bits_of, endless_tape }
import ./session

fn play(graph: Graph, program: Program, hear: fn(Size, [F32])) {
  var player = Player.new(graph, program)
  while not player.is_done() {
    player.play(endless_tape())
    for speaker in graph.speakers() {
      var samples = List<F32>()
      player.hand_over(speaker, edit samples)
      hear(speaker, samples)
    }
  }
}

// Whether the plan matches the plain run both as it's printed and when it's widened.
fn matches_plain_run(graph: Graph, compiled: Plan, periods: Count) -> Bool {
  plays_as_plain_run(graph, compiled, periods, compiled.unwidened(graph, periods))
    and plays_as_plain_run(graph, compiled, periods, compiled.widened(graph, periods))
}

// Whether every speaker plays the plain run's samples, and as many as the plan says.
fn plays_as_plain_run(graph: Graph, compiled: Plan, periods: Count, program: Program) -> Bool {
  var heard = List.filled(graph.nodes.size, List<F32>())
  play(graph, program, (speaker, samples) => heard[speaker].extend(samples))

  var reference = PlainRun.new(graph)
  for index, node in graph.nodes {
    if node.kind is not :speaker(_) { continue }
    expected = reference.listen(index, periods * compiled.repetitions[index])
    if bits_of(heard[index]) != bits_of(expected) { return false }
  }

  true
}

test "initial samples come out first, in their order" {
  graph = notation.parse("a = block out=2\nb = speaker\na -> b initial 2*0.5 -1")
  var heard = List<F32>()
  play(graph, plan.compile(graph).widened(graph, 3), (_, samples) => heard.extend(samples))
  expect heard.size == 6 and heard[..3] == [0.5, 0.5, -1.0]
  expect PlainRun.new(graph).listen(1, 6) == heard
}

test "any graph plays what the plain run does" (seed: u32) {
  links = random_links(seed, has_feedback: each(false, true))
  graph = notation.parse(text_of(links, has_speakers: true))
  compiled = plan.compile(graph) catch feedback.Deadlock(_) { return }
  expect matches_plain_run(graph, compiled, 4)
}

test "a run of several batches loses nothing between them" {
  graph = notation.parse(text_of([link(0, 7, 1, 3, initial: 2)], has_speakers: true))
  expect matches_plain_run(graph, plan.compile(graph), 6000)
}

test "the comparison notices a queue that's too small, and two that overlap" {
  graph = notation.parse(text_of([link(0, 2, 1, 3), link(0, 2, 1, 3)], has_speakers: true))
  var small = plan.compile(graph)
  small.slots[0].size -= 1
  expect not matches_plain_run(graph, small, 4)

  var overlapping = plan.compile(graph)
  overlapping.slots[0].offset = overlapping.slots[1].offset
  expect not matches_plain_run(graph, overlapping, 4)
}

// A lowpass writes between its reads, which is the hard case for a queue that it shares with
// itself.
test "real filters in feedback loops play what the plain run does" {
  graph = notation.parse("""
    noise = block out=5
    sum = add
    slow = lowpass taps=9 cutoff=0.2 up=2 down=3
    fast = lowpass taps=9 cutoff=0.4 up=3 down=2
    fork = split
    fade = gain by=0.7
    alone = lowpass taps=3 cutoff=0.3 up=2 down=2
    out = speaker
    noise -> sum -> slow -> fast -> fork -> out
    fork -> fade -> sum initial {each(3, 4, 14, 15, 100)}*0.25
    alone -> alone initial 1 2 3
    """)
  expect matches_plain_run(graph, plan.compile(graph), 50)
}

// This follows a deadlock's advice a sample at a time, which leaves the loops as tight as they can
// be.
test "a graph that only just avoids deadlock plays what the plain run does" (seed: u32) {
  var links = random_links(seed, has_feedback: true).map(loose => Link { ..loose, initial: 0 })
  loop {
    graph = notation.parse(text_of(links, has_speakers: true))
    compiled = plan.compile(graph) catch feedback.Deadlock(problem) {
      blamed = graph.queues.find(problem.waits[0].queue) else panic("a wait names a queue")
      links[blamed].initial += 1
      continue
    }

    expect matches_plain_run(graph, compiled, 3)
    return
  }
}

test "any receiver plays what the plain run does" (seed: u32) {
  graph = notation.parse(random_receiver(seed))
  compiled = plan.compile(graph)
  traffic = graph.queues.map(queue => compiled.repetitions[queue.from] * queue.produced).max()
  expect matches_plain_run(graph, compiled, each(100, 2500).ceil_div(traffic else 1))
}

test "a receiver that's driven to infinities and NaNs plays what the plain run does" (seed: u32) {
  text = random_receiver(seed)
    .replace("*0.25", "*3e38")
    .replace("by=0.5", "by=-1e30")
    .replace("by=-1.5", "by=3e38")
  graph = notation.parse(text)
  compiled = plan.compile(graph)
  expect matches_plain_run(graph, compiled, 300.ceil_div(session.busiest_traffic(graph, compiled)))
}

test "a fixed queue's nth sample is at its offset plus n mod its size, in every period" {
  offset = each(0, 40)
  graph = notation.parse("""
    a = antenna
    l = lowpass taps=8 cutoff=0.1 down=8
    o = speaker rate=24000
    a -> l at {offset} initial 3*0
    l -> o
    """)
  compiled = plan.compile(graph)
  expect compiled.slots[0].offset == offset and compiled.slots[0].size == 11

  periods = each(1..=12)
  var player = Player.new(graph, compiled.unwidened(graph, periods)), aerial = antenna.Antenna.new()
  player.play(endless_tape())
  given = List.filled(3, F32(0)) + List.filled_by(8 * periods, _ => aerial.next(Tape {}))
  for n in given.size - 11..given.size { expect player.block[offset + n % 11] == given[n] }
}

test "any signal that fades in feedback ends in silence, and is never subnormal" (seed: u32) {
  set_time_limit(120s)
  graph = notation.parse(graphs.fading_receiver(seed))
  heard = PlainRun.new(graph).listen(0, 4000)
  expect heard.all(sample => sample == 0.0 or sample.abs() >= F32.smallest_normal())
  expect heard[3999] == 0.0

  compiled = plan.compile(graph)
  expect matches_plain_run(graph, compiled, 2000.ceil_div(session.busiest_traffic(graph, compiled)))
}
