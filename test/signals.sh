#!/bin/sh
# Stops recordings of the built program, $PROGRAM. It should take a fraction of a second, and the
# limit of two leaves room for a slower machine.
set -eu
mkdir stopped

# `expect_stop SIGNAL OPTION...` records graph.flow, and sends the signal a second in. The program has
# to end by that signal, say nothing, and leave its folder as it was.
expect_stop() {
  signal=$1 code=0
  shift
  echo earlier > stopped/log.wav
  timeout --preserve-status -k 2 -s $signal 1 \
    "$PROGRAM" run graph.flow --out stopped/log.wav "$@" > out 2> err || code=$?
  [ "$(kill -l $code)" = $signal ] && [ ! -s err ] && [ "$(ls -A stopped)" = log.wav ] &&
    [ "$(cat stopped/log.wav)" = earlier ] && return
  echo "SIG$signal with $* gave exit code $code and left $(ls -A stopped): $(cat err graph.flow)"
  exit 1
}

printf '%s\n' 'aerial = antenna' 'slow = lowpass taps=96000 cutoff=0 down=96000' \
  'out = speaker rate=2' 'aerial -> slow -> out' > graph.flow
for signal in INT TERM HUP; do expect_stop $signal --samples 16588800000; done
