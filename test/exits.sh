#!/bin/sh
# Checks how the built program ends when it refuses a graph, has no file or runs out of memory.
set -eu
. "$(dirname "$0")/helpers/checks.sh"
examples=$(dirname "$0")/../examples
time_limit=50

expect_refusal 'the rates are inconsistent' compile "$examples/inconsistent.flow"
expect_refusal 'the graph deadlocks' run "$examples/deadlock.flow"
expect_exit 2 compile missing
expect_text err 'no such file or folder'

# A plan that takes all 2^56 samples runs out of memory, and doesn't overflow.
cat > huge.flow <<END
aerial = antenna
fork = split
sum = add
out = speaker
aerial -> fork -> sum -> out
fork -> sum initial 72057594037927932*0
END
expect_exit 102 run huge.flow

# So does one whose fixed queue ends beyond that.
sed 's/initial/at 1000000000 initial/' huge.flow > higher.flow
expect_exit 102 run higher.flow
