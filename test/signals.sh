#!/bin/sh
# Stops recordings of the built program, $PROGRAM. It should take a fraction of a second, and the
# limit of two leaves room for a slower machine.
set -eu
. "$(dirname "$0")/helpers/checks.sh"
. "$(dirname "$0")/helpers/graphs.sh"
mkdir stopped

# `expect_stop SIGNAL OPTION...` records graph.flow, and sends the signal a second in. The program has
# to end by that signal, say nothing, and leave its folder as it was.
expect_stop() {
  signal=$1 code=0
  shift
  echo earlier > stopped/log.wav
  timeout --preserve-status -k 2 -s $signal 1 \
    "$PROGRAM" run graph.flow --out stopped/log.wav "$@" > out 2> err || code=$?
  [ "$(kill -l $code)" = $signal ] && [ ! -s err ] && [ "$(ls -A stopped)" = log.wav ] &&
    [ "$(cat stopped/log.wav)" = earlier ] && return
  fail "SIG$signal with $* gave exit code $code and left $(ls -A stopped): $(cat err graph.flow)"
}

cp "$(dirname "$0")/../examples/receiver.flow" graph.flow
for signal in INT TERM HUP; do expect_stop $signal --samples 30000000000; done

slow_log > graph.flow
for signal in INT TERM HUP; do expect_stop $signal --samples 16588800000; done

# However the time goes, and in whichever run, no one firing of these takes long.
expect_stops() {
  cat > graph.flow
  expect_stop INT --samples 2000000000
  expect_stop TERM --samples 2000000000 --check
  expect_stop HUP --samples 2000000000 --check --as-printed
}

heavy='lowpass taps=2000000 cutoff=0.1'

# Each sample takes long, and they're fired in short bursts or in one long one.
chain "$heavy" | expect_stops
chain 'block in=50000 out=50000' "$heavy" 'block in=1 out=1' | expect_stops

# The antenna and the speaker seldom fire.
chain 'block in=1 out=40000' 'block in=1 out=40000' 'block in=40000 out=1' 'block in=40000 out=1' |
  expect_stops

# The antenna has nothing to do with the speaker, and its firings come last.
{
  chain "$heavy" 'block in=100000 out=1' | sed 's/antenna/oscillator frequency=0.1/'
  printf '%s\n' 'aerial = antenna' 'meter = block in=1' 'aerial -> meter'
} | expect_stops

# The naive run takes far longer over the speaker's first sample than the player did.
{
  printf '%s\n' 'aerial = antenna' 'sum = add' 'fork = split' 'slow = block in=1000000 out=1'
  printf '%s\n' 'out = speaker' 'aerial -> sum -> fork -> slow -> out'
  seq -f 'fade%g = gain by=0.999' 100
  echo "fork -> $(seq -f 'fade%g ->' -s ' ' 100) sum initial 0"
} | expect_stops

# The filters take seconds to design, before anything fires.
long='lowpass taps=10000000 cutoff=0.1'
chain "$long" "$long" "$long" "$long" "$long" "$long" "$long" "$long" | expect_stops
