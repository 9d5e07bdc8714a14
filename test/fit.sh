#!/bin/sh
# Runs `fit` on the longest periods that it allows. slow/day.sh holds it to the real limits of time.
set -eu
. "$(dirname "$0")/helpers/checks.sh"
. "$(dirname "$0")/helpers/graphs.sh"
time_limit=40

# `expect_fit CLOCK LINE...` judges graph.flow, and looks for those lines, however they're spaced.
expect_fit() {
  expect_exit 0 fit graph.flow --clock "$1"
  shift
  for line in "$@"; do
    tr -s ' ' < out | grep -qxF -- " $line" || fail "expected '$line' in: $(cat out)"
  done
}

# A cycle is half the time between samples. The meter ends just as the 50,000,000th one arrives.
printf '%s\n' 'aerial = antenna' 'meter = block in=99999999' 'aerial -> meter' > graph.flow
expect_fit 384000 'aerial 99,999,999 0 0 50,000,000'

# A sample takes 6 cycles to arrive. After the meter, the next one has waited 33,333,332 cycles, and
# reaches the speaker in 5 more.
longest 1 > graph.flow
expect_fit 1152000 'aerial 33,333,333 0 0 5,555,556' 'out1 33,333,333 0 0 5,555,556' \
  'out1 192,000 28,935,189'

# The fastest clock has the largest times. Here the meter takes 500 of the period's 521 seconds.
printf '%s\n' 'aerial = antenna' 'meter = block in=99999999 cycles=500000000000000' \
  'aerial -> meter' > graph.flow
expect_fit 1000000000000 'aerial 99,999,999 0 0 96,000,000'

monitor 128 > graph.flow
expect_fit 1000000000 'one shared block 41,755 samples 167,020 bytes' 'in all 81,788 samples 327,152 bytes'
