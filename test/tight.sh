#!/bin/sh
# Gives the built program, $PROGRAM, tight feedback loops. Each takes about two seconds at most, so
# the time limit leaves room for a much slower machine.
set -eu
. "$(dirname "$0")/monitor.sh"
. "$(dirname "$0")/loops.sh"

# `expect_refusal TEXT COMMAND...` expects no report, and a message with that text.
expect_refusal() {
  text=$1
  shift
  code=0
  timeout 15 "$PROGRAM" "$@" > out 2> err || code=$?
  [ $code = 1 ] && [ ! -s out ] || { echo "$*: exit code $code: $(cat err)"; exit 1; }
  grep -qF -- "$text" err || { echo "$*: expected '$text' in: $(cat err)"; exit 1; }
}

resamplers 110420 > resamplers.flow
expect_refusal 'too tight' compile resamplers.flow
expect_refusal 'g -> m' run resamplers.flow

looped_monitor 80 90 100 110 130 140 170 190 > monitor.flow
expect_refusal 'raise -> front' fit monitor.flow --clock 300000000

looped_monitor 80 80 80 80 80 80 80 80 > even.flow
"$PROGRAM" compile even.flow > out

resamplers 1000 > stuck.flow
expect_refusal 'the graph deadlocks' compile stuck.flow
