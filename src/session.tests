import ./notation

test "a summary covers every batch" {
  var summary = Summary { speaker: 0 }
  summary.add([0.5, -2.0])
  summary.add([1.0])
  expect summary == Summary { speaker: 0, samples: 3, peak: 2.0, energy: 5.25 }
}

test "a check reports the first sample that a broken plan gets wrong" {
  graph = notation.parse("a = block out=3\nb = speaker\na -> b initial 1 2")
  var broken = plan.compile(graph)
  expect run(graph, broken, 2, should_check: true, _ => {})[0].samples == 6

  // The first firing's third sample now lands on the first initial one.
  broken.slots[0].size -= 1
  expect run(graph, broken, 2, should_check: true, _ => {}) fails Mismatch {
    speaker: 1,
    position: 0,
    ..,
  }
}
