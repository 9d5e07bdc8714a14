import ./feedback
import ./notation
import ./plain { PlainRun }
import ./plan
import ./samples { random_links, random_receiver, text_of }

fn expect_plain_samples(graph: Graph, counts: [Size]) {
  var naive = Naive.new(graph), reference = PlainRun.new(graph)
  for count in counts {
    for speaker in graph.speakers() {
      var heard = List<F32>()
      naive.listen(speaker, count, Tape {}, samples => heard.extend(samples))
      expect heard.map(sample => sample.bits())
        == reference.listen(speaker, count).map(sample => sample.bits())
    }
  }
}

test "any graph gives the samples of single firings" (seed: u32) {
  graph = notation.parse(text_of(random_links(seed, has_feedback: true), has_speakers: true))
  _ = plan.compile(graph) catch feedback.Deadlock(_) { return }
  expect_plain_samples(graph, [1, 0, 30, 7])
}

test "any receiver gives the samples of single firings" (seed: u32) {
  expect_plain_samples(notation.parse(random_receiver(seed)), [1, 200, 0, 37])
}

test "a long run gives them too, past the longest burst and once an oscillator has its wave" {
  graph = notation.parse("""
    tone = oscillator frequency=0.1234
    slow = lowpass taps=40 cutoff=0.1 down=3
    out = speaker
    tone -> slow -> out initial 2500*0.5
    """)
  expect_plain_samples(graph, [4000, 3000])
}
