#!/bin/sh
# Runs the built program, $PROGRAM, at the sizes that the spec speaks of. It starts in an empty folder.
set -eu
examples=$(dirname "$0")/../examples
. "$(dirname "$0")/helpers/checks.sh"
. "$(dirname "$0")/helpers/graphs.sh"
time_limit=50

# Plays a graph beside the naive run, first as its plan is printed and then widened. The two have to
# print and save the same.
expect_match() {
  expect_exit 0 run "$1" --samples "$2" --check --as-printed --out printed.wav
  mv out printed
  expect_exit 0 run "$1" --samples "$2" --check --out audio.wav
  expect_text out "Every sample matches the naive run's."
  cmp printed out
  cmp printed.wav audio.wav
}

# Millions of samples go through each receiver.
for name in fm morse receiver; do expect_match "$examples/$name.flow" 3000000; done

# The AM receiver plays 391 periods of 441 samples, at two bytes each.
expect_text out 'Ran 391 periods, with 3,002,880 samples'
[ "$(wc -c < audio.wav)" -eq $((44 + 391 * 441 * 2)) ]
expect_checksum 3642875229 out audio.wav

# A bank of 60 channels has 544 nodes, with a change of rate and a feedback loop in each channel.
{
  echo 'aerial = antenna'
  echo 'fork = split'
  echo 'sum = add'
  echo 'out = speaker'
  echo 'aerial -> fork'
  echo 'sum -> out'
  for n in $(seq 60); do
    ratio=$((n % 5 + 2))
    window=$((n % 4 + 1))
    cat <<END
tone$n = oscillator frequency=$n/128
mix$n = mixer
down$n = lowpass taps=32 cutoff=0.01 down=$((ratio * 4))
volume$n = mixer
tap$n = split
control$n = agc window=$window target=0.01
audio$n = dc_block cutoff=0.001
up$n = lowpass taps=8 cutoff=0.4 up=$ratio
trim$n = gain by=0.5
fork -> mix$n
tone$n -> mix$n -> down$n -> volume$n -> tap$n -> audio$n -> up$n -> trim$n -> sum
tap$n -> control$n -> volume$n initial $window*1
END
  done
} > bank.flow
expect_match bank.flow 50000

# The band monitor has 421 nodes, and 1,669 with four times the channels.
monitor 128 > monitor.flow
expect_exit 0 compile monitor.flow
expect_checksum 2849022830 out
expect_match monitor.flow 100000
monitor 32 > monitor.flow
expect_exit 0 run monitor.flow --samples 200000 --out audio.wav
expect_checksum 1381706020 out audio.wav
expect_match monitor.flow 1000000

expect_block_within() {
  block=$(awk '/one shared block/ { gsub(",", "", $4); print $4 }' out)
  [ "$block" -le "$1" ] || fail "the block has $block samples, which is over $1"
}

# `expect_monitor CHANNELS BLOCK CHECKSUM` checks a monitor's summary and audio, which no plan may
# change, and the most that its block may be, with its nodes declared in either direction.
expect_monitor() {
  monitor "$1" > monitor.flow
  expect_exit 0 run monitor.flow --samples 200000 --out audio.wav
  tail -n 3 out > summary
  expect_checksum "$3" summary audio.wav
  expect_block_within "$2"

  { grep -v -e '->' monitor.flow | tac; grep -e '->' monitor.flow; } > reversed.flow
  expect_exit 0 compile reversed.flow
  expect_block_within "$2"
}

expect_monitor 2 900 304106989
expect_monitor 4 1100 1279857653
expect_monitor 32 11000 1440073431
expect_monitor 128 43000 448767724

# The 32-channel monitor sounds the same with the last queue of each of its lines fixed. They're a
# million samples apart, and the highest is at the highest offset.
monitor 32 | awk '/->/ { sub(/( initial|$)/, sprintf(" at %d&", 1000000000 - n++ * 1000000)) } 1' \
  > fixed.flow
expect_match fixed.flow 200000
tail -n 4 out | head -n 3 > summary
expect_checksum 1440073431 summary audio.wav
grep -q '^  aerial -> fork  .* 1,000,000,000  ' out || fail "aerial -> fork has moved"

# A fixed queue keeps its plan, though a firing's samples wrap around in it.
printf '%s\n' 'a = antenna' 'l = lowpass taps=8 cutoff=0.1 down=8' 'o = speaker rate=24000' \
  'a -> l at 0 initial 3*0' 'l -> o' > ring.flow
expect_exit 0 compile ring.flow
expect_checksum 1351668822 out

# An agc with a window of a minute, or of five, keeps a gain of 1 for a signal that's on target.
for window in 11520000 57600000; do
  printf '%s\n' 'steady = oscillator frequency=0' 'level = gain by=0.3' \
    "control = agc window=$window target=0.3" 'scale = gain by=0.01' 'out = speaker' \
    'steady -> level -> control -> scale -> out' > steady.flow
  expect_exit 0 run steady.flow --samples 115200000 --check
  expect_text out '115,200,000  0.0100  0.0100'
done

slow_log > log.flow
expect_match log.flow 9600000
expect_text out '100  0.0001  0.0000'

# An echo dies away through ten lowpasses. That would take most of a minute if it stayed subnormal.
{
  printf '%s\n' 'z = oscillator frequency=0' 'zero = gain by=0' 'sum = add' 'fork = split' \
    'fade = gain by=0.9' 'out = speaker'
  seq -f 'l%g = lowpass taps=64 cutoff=0.1' 0 9
  echo "z -> zero -> sum -> fork -> $(seq -f 'l%g ->' -s ' ' 0 9) out"
  echo 'fork -> fade -> sum initial 100*1'
} > echo.flow
(time_limit=15 && expect_exit 0 run echo.flow --samples 20000000)
expect_text out '20,000,000  1.0858  0.0051'
expect_match echo.flow 200000

# A plan that takes all 2^56 samples runs out of memory, and doesn't overflow.
cat > huge.flow <<END
aerial = antenna
fork = split
sum = add
out = speaker
aerial -> fork -> sum -> out
fork -> sum initial 72057594037927932*0
END
expect_exit 102 run huge.flow

# So does one whose fixed queue ends beyond that.
sed 's/initial/at 1000000000 initial/' huge.flow > higher.flow
expect_exit 102 run higher.flow

expect_refusal 'the rates are inconsistent' compile "$examples/inconsistent.flow"
expect_refusal 'the graph deadlocks' run "$examples/deadlock.flow"
expect_exit 2 compile missing
expect_text err 'no such file or folder'
