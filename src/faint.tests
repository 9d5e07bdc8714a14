import ./notation

test "only a sample below 1e-30 is cut, and a zero or a NaN keeps its bits" {
  kept = each(F32(1e-30), F32(-1e-30), F32(0), F32(-0.0), F32(1), F32.infinity(), F32.nan())
  expect cut(true, kept).bits() == kept.bits()
  expect cut(true, 0.999e-30) == 0.0 and cut(true, -1e-45) == 0.0 and cut(false, 1e-40) == 1e-40
  expect Sums.boosted.sample(1e-30 * boost) == 1e-30
  expect Sums.boosted.sample(0.999e-30 * boost) == 0.0
  expect Sums.cut.sample(kept).bits() == kept.bits() and Sums.cut.sample(0.999e-30) == 0.0
  expect Sums.kept.sample(1e-40) == 1e-40
}

test "a square is only cut if it would be subnormal" {
  expect square(true, least_to_square) == F32.smallest_normal()
  expect square(true, 0.999 * least_to_square) == 0.0
}

test "the nodes in or after a feedback loop or a dc_block may fade, and no others" {
  graph = notation.parse("""
    aerial = antenna
    fork = split
    delayed = speaker
    level = dc_block cutoff=0.1
    leveled = speaker
    sum = add
    tap = split
    echoed = speaker
    aerial -> fork -> delayed initial 0
    fork -> level -> leveled
    fork -> sum -> tap -> echoed
    tap -> sum initial 0
    """)
  expect fading_nodes(graph) == [3, 4, 5, 6, 7]
}
