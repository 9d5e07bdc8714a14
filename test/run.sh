#!/bin/sh
# Plays graphs for long runs, at the sizes that the spec speaks of.
set -eu
. "$(dirname "$0")/helpers/checks.sh"
. "$(dirname "$0")/helpers/graphs.sh"
examples=$(dirname "$0")/../examples
time_limit=50

# Millions of samples go through each receiver.
for name in fm morse receiver; do expect_match "$examples/$name.flow" 3000000; done

# The AM receiver plays 391 periods of 441 samples, at two bytes each.
expect_text out 'Ran 391 periods, with 3,002,880 samples'
[ "$(wc -c < audio.wav)" -eq $((44 + 391 * 441 * 2)) ]
expect_checksum 3642875229 out audio.wav

bank 60 > bank.flow
expect_match bank.flow 50000

slow_log > log.flow
expect_match log.flow 9600000
expect_text out '100  0.0001  0.0000'

# An agc with a window of a minute, or of five, keeps a gain of 1 for a signal that's on target.
for window in 11520000 57600000; do
  printf '%s\n' 'steady = oscillator frequency=0' 'level = gain by=0.3' \
    "control = agc window=$window target=0.3" 'scale = gain by=0.01' 'out = speaker' \
    'steady -> level -> control -> scale -> out' > steady.flow
  expect_exit 0 run steady.flow --samples 115200000 --check
  expect_text out '115,200,000  0.0100  0.0100'
done

fading_echo > echo.flow
expect_match echo.flow 200000

# The echo would take most of a minute if it stayed subnormal.
time_limit=15
expect_exit 0 run echo.flow --samples 20000000
expect_text out '20,000,000  1.0858  0.0051'
