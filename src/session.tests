import bitset { BitSet }
import random
import ./feedback
import ./graphs { random_links, text_of }
import ./model
import ./notation
import ./pace
import ./plain { PlainRun }
import ./playback { bits_of, play_session }

test "a summary covers every batch" {
  var summary = Summary { speaker: 0 }
  summary.add([0.5, -2.0])
  summary.add([1.0])
  expect summary == Summary { speaker: 0, samples: 3, peak: 2.0, energy: 5.25 }
}

test "a check reports the first sample that a broken plan gets wrong" {
  graph = notation.parse("a = block out=3\nb = speaker\na -> b initial 1 2")
  var broken = plan.compile(graph)
  expect play_session(graph, broken, 2, should_check: true, _ => {})[0].samples == 6

  // The first firing's third sample now lands on the first initial one.
  broken.slots[0].size -= 1
  program = broken.unwidened(graph, 2)
  ready = Session.new(graph, broken, 2, program, should_check: true)
  expect ready.play(_ => {}, () => {}) fails Mismatch { speaker: 1, position: 0, .. }
}

test "a meter adds up the same batches, however the samples arrive" (cut: u8) {
  samples = List.filled_by(256, at => F32(F64(at).sin() * 1.1.powi(at)))
  var expected = Summary { speaker: 0 }
  for batch in samples.chunks(50) { expected.add(batch) }

  var meter = Meter { summary: Summary { speaker: 0 }, batch: 50 }
  meter.add(samples[..cut])
  meter.add(samples[cut..])
  expect meter.total() == expected
}

// The slow antenna soon falls off the tape, and the naive run is behind by the long delay.
test "a run of many rounds plays what single firings do, with antennas at different times" {
  set_time_limit(120s)
  graph = notation.parse("""
    fast = antenna
    slow = antenna
    half = lowpass taps=2 cutoff=0.25 down=2
    sum = add
    out = speaker
    fast -> half initial {each(1, 130_000)}*0
    half -> sum
    slow -> sum -> out
    """)
  var audio = List<F32>()
  summaries = play_session(graph, plan.compile(graph), 140_000, should_check: true, samples => {
    audio.extend(samples)
  })

  expect summaries[0].samples == 140_000 and audio == PlainRun.new(graph).listen(4, 140_000)
}

test "an antenna's firing may be about as long as, or longer than, a round's worth of tape" {
  burst = each(90_000, 200_000)
  graph = notation.parse("a = antenna\nb = block in={burst} out=1\nc = speaker\na -> b -> c")
  expect play_session(graph, plan.compile(graph), 2, should_check: true, _ => {})[0].samples == 2
}

test "a run as printed uses the plan's own offsets, even for what an oscillator gives a mixer" {
  graph = notation.parse("""
    aerial = antenna
    tone = oscillator frequency=0.1
    mix = mixer
    out = speaker
    aerial -> mix
    tone -> mix -> out
    """)
  var broken = plan.compile(graph)
  expect play_session(graph, broken, 40, should_check: true, _ => {}, as_printed: true)[0].samples
    == 40

  // Widening gives the queues new places, so it hides the clash.
  broken.slots[1].offset = broken.slots[0].offset
  expect play_session(graph, broken, 40, should_check: true, _ => {})[0].samples == 40
  expect play_session(
    graph,
    broken,
    40,
    should_check: true,
    _ => {},
    as_printed: true,
  ) fails Mismatch { .. }
}

test "a speaker that a plan names twice has one summary" {
  graph = notation.parse("a = block out=1,1\nc = block in=2\nb = speaker\na -> b\na -> c")
  var compiled = plan.compile(graph)
  expect schedule.text(graph, compiled.steps) == "2(a b) c"

  compiled.steps = [:fire(1, 0), :fire(1, 2), :fire(1, 0), :fire(1, 2), :fire(1, 1)]
  expect play_session(graph, compiled, 3, should_check: true, _ => {})
      .map(summary => summary.samples)
    == [6]
}

// Returns a plan that fires any node that can, in a random order, and shares no memory.
fn shuffled_plan(graph: Graph, repetitions: [Count], seed: u32) -> Plan {
  var rng = random.new(seed), levels = model.initial_levels(graph), steps = List<Step>()
  var left = repetitions.map(count => Int(count))
  nodes = List<Size>.filled_by(left.size, node => node)
  loop {
    ready = nodes.filter(node => left[node] > 0 and model.can_fire(graph, levels, node))
    node = rng.choice(ready) else break
    model.fire(graph, edit levels, node)
    left[node] -= 1
    steps.push(:fire(1, node))
  }

  var offset = 0
  slots = graph.queues.map(queue => {
    size = queue.initial + repetitions[queue.from] * queue.produced
    offset += size
    packing.Slot { size, offset: offset - size, lifetime: BitSet.of(nodes.map(node => Int(node))) }
  })

  Plan { repetitions, steps, slots }
}

test "any safe plan gives each speaker one summary, of the plain run's samples" (seed: u32) {
  graph = notation.parse(text_of(random_links(seed, has_feedback: true), has_speakers: true))
  repetitions = (plan.compile(graph) catch feedback.Deadlock(_) { return }).repetitions
  shuffled = shuffled_plan(graph, repetitions, seed)

  var reference = PlainRun.new(graph)
  expected = graph.speakers().map(speaker => {
    var summary = Summary { speaker }
    summary.add(reference.listen(speaker, 3 * repetitions[speaker]))
    summary
  })

  expect play_session(graph, shuffled, 3, should_check: true, _ => {}, each(false, true))
    == expected
}

// Returns the bits of what the graph's one speaker plays.
fn heard(graph: Graph, compiled: Plan, as_printed: Bool) -> List<u32> {
  var bits = List<u32>()
  periods = 300.ceil_div(busiest_traffic(graph, compiled))
  _ = play_session(graph, compiled, periods, should_check: true, audio => {
    bits.append(bits_of(audio))
  }, as_printed)

  bits
}

test "fixing queues doesn't change what's heard" (seed: u32) {
  text = graphs.random_receiver(seed)
  (free, fixed) = (notation.parse(text), notation.parse(graphs.with_random_offsets(text, seed)))
  compiled = plan.compile(fixed) catch plan.NoLayout(_) { return }
  expected = heard(free, plan.compile(free), as_printed: false)
  expect heard(fixed, compiled, as_printed: each(false, true)) == expected
}

// The sample needs 30 million of the source's, which is several slices' work for each run.
test "a sample that takes several slices to play and to check is heard once, with a pause after each" {
  set_time_limit(120s)
  graph = notation.parse("""
    tone = oscillator frequency=0
    slow = lowpass taps=1 cutoff=0 down=3000
    slower = lowpass taps=1 cutoff=0 down=10000
    out = speaker
    tone -> slow -> slower -> out
    """)
  ready = prepare(graph, plan.compile(graph), 2, should_check: true, as_printed: each(false, true))
  var played = 0, slices = 0
  summaries = ready.play(samples => { played += samples.size }, () => { slices += 1 })

  expect summaries == [Summary { speaker: 3, samples: 2, peak: 1.0, energy: 2.0 }]
  expect played == 2 and slices >= 2 * 120_000_000 / pace.slice_work - 2
}

test "a mismatch is found at its place, though the naive run takes several slices to get there" {
  set_time_limit(120s)
  graph = notation.parse("""
    tone = oscillator frequency=0
    slow = lowpass taps=1 cutoff=0 down=10000000
    out = speaker
    tone -> slow -> out
    """)
  var listener = Listener.new(graph, plan.compile(graph), Naive.new(graph))
  listener.meters[0].latest = [1.0, 1.0, 0.5]
  listener.listen(Tape {})
  expect not listener.is_done()
  expect listener.finish() fails Mismatch { position: 2, .. }
}

fn Listener.finish(edit self) {
  while not @is_done() { @listen(Tape {}) }
}
