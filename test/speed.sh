#!/bin/sh
# Graphs of a few hundred nodes have to take seconds, whatever their shape.
set -eu
. "$(dirname "$0")/helpers/checks.sh"
. "$(dirname "$0")/helpers/graphs.sh"
time_limit=30

# `circle GAINS FIRST SECOND` prints a feedback loop of two blocks with those coprime rates, and a
# chain of gains between them. It has the fewest initial samples that avoid a deadlock.
circle() {
  echo "first = block in=$2 out=$2"
  echo "second = block in=$3 out=$3"
  for n in $(seq "$1"); do echo "gain$n = gain by=1"; done
  printf 'first -> '
  for n in $(seq "$1"); do printf 'gain%d -> ' "$n"; done
  echo "second -> first initial $(($2 + $3 - 1))*0"
}

# `mixed_circle BLOCKS` prints a feedback loop of blocks whose rates go from 1 to 16.
mixed_circle() {
  total=0
  for n in $(seq "$1"); do
    rate=$((n * 7 % 16 + 1))
    total=$((total + rate))
    echo "block$n = block in=$rate out=$rate"
  done
  for n in $(seq "$1"); do printf 'block%d -> ' "$n"; done
  echo "block1 initial $total*0"
}

for size in 3 30 300; do
  for rates in '147 160' '987 1597' '44101 48000' '1000000 1000001'; do
    circle $size $rates > "circle $size $rates.flow"
    expect_exit 0 compile "circle $size $rates.flow"
    cat out >> plans
  done

  mixed_circle $size > "mixed $size.flow"
  expect_exit 0 compile "mixed $size.flow"
  cat out >> plans
done

# Speed mustn't come from looking less hard for loops, so this is what a plain search gives.
expect_checksum 1379765888 plans

# `expect_branches FRAME STEPS` compiles a tight loop that feeds a speaker and a block of that rate,
# so it's laid out in both orders, and looks for those steps in its schedule.
expect_branches() {
  {
    circle 300 44101 48000 | sed '/^second = /s/$/,48000/'
    printf '%s\n' 'fork = split' 'out = speaker' "slow = block in=$1"
    printf '%s\n' 'second -> fork -> out' 'fork -> slow'
  } > branches.flow
  expect_exit 0 compile branches.flow
  tr -s ' \n' ' ' < out > unwrapped
  expect_text unwrapped "$2"
}

# A short frame fits in the room that the loop's queues leave, so fastest first saves nothing.
expect_branches 7 '7(fork) slow 7(out)'
expect_branches $((44101 * 48000)) '(fork out) slow'

# These leave the naive run only one sample at a time, however wide or deep the loop is.
comb 700 add > sum.flow
comb 700 "block in=$(seq 701 | sed 's/.*/1/' | paste -s -d , -) out=1" > block.flow
deep_echo 700 > deep.flow
for graph in sum block deep; do expect_exit 0 run $graph.flow --samples 100000 --check; done
