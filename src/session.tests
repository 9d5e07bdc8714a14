import ./notation

test "a summary covers every batch" {
  var summary = Summary { speaker: 0 }
  summary.add([0.5, -2.0])
  summary.add([1.0])
  expect summary == Summary { speaker: 0, samples: 3, peak: 2.0, energy: 5.25 }
}

test "a check reports the first sample that a broken plan gets wrong" {
  graph = notation.parse("a = block out=3\nb = speaker\na -> b initial 1 2")
  var broken = plan.compile(graph)
  expect run(graph, broken, 2, should_check: true, _ => {})[0].samples == 6

  // The first firing's third sample now lands on the first initial one.
  broken.slots[0].size -= 1
  program = Program { steps: [:repeat(2, broken.steps)], slots: broken.slots }
  expect follow(graph, broken, program, should_check: true, _ => {}) fails Mismatch {
    speaker: 1,
    position: 0,
    ..,
  }
}

test "a meter adds up the same batches, however the samples arrive" (cut: u8) {
  samples = List.filled_by(256, at => F32(F64(at).sin() * 1.1.powi(at)))
  var expected = Summary { speaker: 0 }
  for batch in samples.chunks(50) { expected.add(batch) }

  var meter = Meter { summary: Summary { speaker: 0 }, batch: 50 }
  meter.add(samples[..cut])
  meter.add(samples[cut..])
  expect meter.total() == expected
}
