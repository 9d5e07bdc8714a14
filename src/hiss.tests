fn noise_at(edit hiss: Hiss, frame: Size) -> List<F32> {
  var samples = List.filled(lanes * frame_size, F32(0))
  hiss.fill(frame, edit samples)
  samples
}

test "the lanes give the library's numbers, with or without a jump" {
  var rng = random.new(0), hiss = Hiss.new()
  expected = List.filled_by(50 * frame_size, _ => {
    (first, second) = rng.float32_pair()
    0.01 * (first - second)
  })

  for frame in [0, 1, 8, 42] {
    expect noise_at(edit hiss, frame) == expected[frame * frame_size..][..lanes * frame_size]
  }
}

test "a long jump ends where two shorter ones do" {
  far = radix.pow(each(1..12))
  var direct = Hiss.new(), broken = Hiss.new()
  _ = noise_at(edit broken, far - 3)
  expect noise_at(edit broken, far) == noise_at(edit direct, far)
}
