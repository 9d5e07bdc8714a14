#!/bin/sh
# Graphs of a few hundred nodes have to take seconds, whatever their shape. Each run of $PROGRAM here
# takes a few at most, so the time limit leaves room for a much slower machine.
set -eu

expect_quick() {
  timeout 30 "$PROGRAM" "$@" > out || { echo "$*: failed, or took more than 30 seconds"; exit 1; }
}

# `circle GAINS FIRST SECOND` prints a feedback loop of two blocks with those coprime rates, and a
# chain of gains between them. It has the fewest initial samples that avoid a deadlock.
circle() {
  echo "first = block in=$2 out=$2"
  echo "second = block in=$3 out=$3"
  for n in $(seq "$1"); do echo "gain$n = gain by=1"; done
  printf 'first -> '
  for n in $(seq "$1"); do printf 'gain%d -> ' "$n"; done
  echo "second -> first initial $(($2 + $3 - 1))*0"
}

circle 300 44101 48000 > circle.flow
expect_quick compile circle.flow
