#!/bin/sh
# Compiles and plays the band monitor, which has 421 nodes with 32 channels and 1,669 with 128.
set -eu
. "$(dirname "$0")/helpers/checks.sh"
. "$(dirname "$0")/helpers/graphs.sh"
time_limit=50

expect_block_within() {
  block=$(awk '/one shared block/ { gsub(",", "", $4); print $4 }' out)
  [ "$block" -le "$1" ] || fail "the block has $block samples, which is over $1"
}

# `expect_monitor CHANNELS BLOCK CHECKSUM` checks a monitor's summary and audio, which no plan may
# change, and the most that its block may be, with its nodes declared in either direction.
expect_monitor() {
  monitor "$1" > monitor.flow
  expect_exit 0 run monitor.flow --samples 200000 --out audio.wav
  tail -n 3 out > summary
  expect_checksum "$3" summary audio.wav
  expect_block_within "$2"

  { grep -v -e '->' monitor.flow | tac; grep -e '->' monitor.flow; } > reversed.flow
  expect_exit 0 compile reversed.flow
  expect_block_within "$2"
}

expect_monitor 2 900 304106989
expect_monitor 4 1100 1279857653
expect_monitor 32 11000 1440073431
expect_monitor 128 43000 448767724

# Its whole report is pinned too, since a plan may only change if its block gets smaller.
monitor 128 > monitor.flow
expect_exit 0 compile monitor.flow
expect_checksum 2849022830 out
expect_match monitor.flow 100000

monitor 32 > monitor.flow
expect_exit 0 run monitor.flow --samples 200000 --out audio.wav
expect_checksum 1381706020 out audio.wav
expect_match monitor.flow 1000000

# The 32-channel monitor sounds the same with the last queue of each of its lines fixed. They're a
# million samples apart, and the highest is at the highest offset.
monitor 32 | awk '/->/ { sub(/( initial|$)/, sprintf(" at %d&", 1000000000 - n++ * 1000000)) } 1' \
  > fixed.flow
expect_match fixed.flow 200000
tail -n 4 out | head -n 3 > summary
expect_checksum 1440073431 summary audio.wav
grep -q '^  aerial -> fork  .* 1,000,000,000  ' out || fail "aerial -> fork has moved"
