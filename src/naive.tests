import random
import ./feedback
import ./graphs { link, random_links, random_receiver, text_of }
import ./notation
import ./plain { PlainRun }
import ./plan
import ./playback { bits_of }

fn expect_plain_samples(graph: Graph, counts: [Size]) {
  var naive = Naive.new(graph, each(1, 3, spot_check_interval)), reference = PlainRun.new(graph)
  for count in counts {
    for speaker in graph.speakers() {
      var heard = List<F32>()
      naive.listen(speaker, count, Tape {}, samples => heard.extend(samples))
      expect bits_of(heard) == bits_of(reference.listen(speaker, count))
    }
  }
}

test "any graph gives the samples of single firings" (seed: u32) {
  graph = notation.parse(text_of(random_links(seed, has_feedback: true), has_speakers: true))
  _ = plan.compile(graph) catch feedback.Deadlock(_) { return }
  expect_plain_samples(graph, [1, 0, 30, 7])
}

test "any receiver gives the samples of single firings" (seed: u32) {
  expect_plain_samples(notation.parse(random_receiver(seed)), [1, 200, 0, 37])
}

test "a long run gives them too, past the longest burst and once an oscillator has its wave" {
  graph = notation.parse("""
    tone = oscillator frequency=0.1234
    slow = lowpass taps=40 cutoff=0.1 down=3
    out = speaker
    tone -> slow -> out initial 2500*0.5
    """)
  expect_plain_samples(graph, [4000, 3000])
}

test "a plain burst doesn't trust the tape" {
  graph = notation.parse("aerial = antenna\nout = speaker\naerial -> out")
  silence = Tape { pieces: Deque.of([List.filled(antenna.piece_size, F32(0))]) }
  interval = each(1, 3)
  var naive = Naive.new(graph, interval), reference = PlainRun.new(graph)
  for burst in 0..7 {
    signal = reference.listen(1, 100)
    naive.listen(1, 100, silence, samples => {
      expect samples == if burst % interval == 0 { signal } else { List.filled(100, F32(0)) }
    })
  }
}

fn Naive.held(self) -> Int { @queues.sum(queue => queue.size()) }

test "samples that lead to no speaker don't pile up" {
  graph = notation.parse("""
    out = speaker
    tone = oscillator frequency=0.1
    fork = split
    meter = block in=4
    tone -> fork -> out
    fork -> meter
    """)
  var naive = Naive.new(graph)
  naive.listen(0, 10_000, Tape {}, _ => {})
  expect naive.held() <= 4
}

// Once the initial samples have passed through, each period leaves the queues as the last one did.
test "the queues stop growing, whichever nodes have speakers" (seed: u32) {
  var rng = random.new(seed), links = random_links(seed, has_feedback: true)
  taps = List.filled_by(rng.between(1, 2), _ => links[rng.below(links.size)].to)
  for index, node in taps { links.push(link(node, 1, 10 + index, 1)) }

  var text = text_of(links)
  for node in 10..10 + taps.size {
    text = text.replace("n{node} = block in=1", "n{node} = speaker")
  }

  graph = notation.parse(text)
  compiled = plan.compile(graph) catch feedback.Deadlock(_) { return }
  var naive = Naive.new(graph, each(1, spot_check_interval))
  totals = List.filled_by(2, _ => {
    for speaker in graph.speakers() {
      naive.listen(speaker, 20 * compiled.repetitions[speaker], Tape {}, _ => {})
    }

    naive.held()
  })

  expect graph.speakers().size == taps.size and totals[0] == totals[1]
}
