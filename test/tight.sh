#!/bin/sh
# Compiles tight feedback loops, on both sides of their limits.
set -eu
. "$(dirname "$0")/helpers/checks.sh"
. "$(dirname "$0")/helpers/graphs.sh"
time_limit=20

resamplers 110420 > resamplers.flow
expect_refusal 'too tight' compile resamplers.flow
expect_refusal 'too tight' run resamplers.flow
diff - err <<END
radioflow: a feedback loop is too tight, so the schedule would be too long
    line 19: g -> m has 110,420 initial samples
  Give those queues more initial samples, or give the loop's nodes rates and windows
  that have more factors in common.
END

# The rates' own faults come first.
{ cat resamplers.flow; printf '%s\n' 'z = block in=1 out=2' 'z -> z initial 0'; } > graph.flow
expect_refusal 'the rates are inconsistent' compile graph.flow
{ cat resamplers.flow; ring z 1 4000000001 4000000002; } > graph.flow
expect_refusal 'more than 2^56' compile graph.flow

looped_monitor 80 90 100 110 130 140 170 190 > monitor.flow
expect_refusal 'raise -> front' fit monitor.flow --clock 300000000

looped_monitor 80 80 80 80 80 80 80 80 > even.flow
expect_exit 0 compile even.flow

printf '%s\n' 'a = antenna' 'm = mixer' 'f = split' 'o = speaker rate=192000' \
  'l0 = lowpass taps=8 cutoff=0.1 up=147 down=160' 'l1 = lowpass taps=8 cutoff=0.1 up=160 down=147' \
  'g = agc window=1001 target=0.3' 'a -> m -> f -> o' 'f -> l0 -> l1 -> g -> m initial 1400*1' > short.flow
expect_exit 0 compile short.flow
expect_checksum 3608034004 out

resamplers 1000 > stuck.flow
expect_refusal 'the graph deadlocks' compile stuck.flow

# This deadlock is seven million steps in, which is more than could be printed.
{
  printf '%s\n' 'tap = block in=1,1 out=1,1' 'slow = block in=500000000 out=500000000'
  ring n 710 67 75 66 82 70 64 | sed 's/-> n1 initial/-> tap &/'
  echo 'tap -> slow -> tap initial 499999999*0'
} > late.flow
expect_refusal 'tap needs 1 sample, but slow -> tap has 0' compile late.flow

# A small loop's deadlock comes first, though an earlier loop is too tight.
printf '%s\n' 'a = block in=24157817 out=24157817' 'b = block in=39088169 out=39088169,1' \
  'c = block in=1,2 out=2' 'd = block in=3 out=3' \
  'a -> b -> a initial 63245985*0' 'b -> c' 'c -> d -> c initial 3*0' > graph.flow
expect_refusal 'c needs 2 samples, but d -> c has 1' compile graph.flow

# These reports are 8 to 10 MB, and the last two take many times their length in tries to find.
ring n 3293 1262+1 1078+1 953+1 > three.flow
ring n 92393430 53279378 39114053 > two.flow
ring n 390049 114243+150 275807+150 | backward > long.flow
for graph in three two long; do
  expect_exit 0 compile $graph.flow
  cat out >> reports
done
expect_checksum 2327623443 reports

# Two loops are over the limit together, though either would be compiled alone.
{ cat three.flow; sed 's/n\([0-9]\)/m\1/g' three.flow; } > both.flow
expect_refusal 'too tight' compile both.flow
