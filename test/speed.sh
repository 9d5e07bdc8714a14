#!/bin/sh
# Graphs of a few hundred nodes have to take seconds, whatever their shape.
set -eu
. "$(dirname "$0")/helpers/checks.sh"
. "$(dirname "$0")/helpers/graphs.sh"
time_limit=30

expect_plan() {
  expect_exit 0 compile "$1"
  cat out >> plans
}

for size in 3 30 300; do
  # Two blocks with coprime rates have the fewest initial samples that avoid a deadlock.
  for rates in 147,160 987,1597 44101,48000 1000000,1000001; do
    first=${rates%,*} second=${rates#*,}
    ring n $((first + second - 1)) $first+$size $second > "pair $size $rates.flow"
    expect_plan "pair $size $rates.flow"
  done

  # Many blocks have rates from 1 to 16, and a firing's worth of initial samples for each.
  rates=$(for n in $(seq $size); do echo $((n * 7 % 16 + 1)); done)
  ring block $(($(echo $rates | tr ' ' +))) $rates > "mixed $size.flow"
  expect_plan "mixed $size.flow"
done

# Speed mustn't come from looking less hard for loops, so this is what a plain search gives.
expect_checksum 3385882831 plans

# `expect_branches FRAME STEPS` compiles a tight loop that feeds a speaker and a block of that rate,
# so it's laid out in both orders, and looks for those steps in its schedule.
expect_branches() {
  {
    ring n 92100 44101+300 48000 | sed '/^n302 = /s/$/,48000/'
    printf '%s\n' 'fork = split' 'out = speaker' "slow = block in=$1"
    printf '%s\n' 'n302 -> fork -> out' 'fork -> slow'
  } > branches.flow
  expect_exit 0 compile branches.flow
  tr -s ' \n' ' ' < out > unwrapped
  expect_text unwrapped "$2"
}

# A short frame fits in the room that the loop's queues leave, so fastest first saves nothing.
expect_branches 7 '7(fork) slow 7(out)'
expect_branches $((44101 * 48000)) '(fork out) slow'

# These leave the naive run only one sample at a time, however wide or deep the loop is.
comb 700 add > sum.flow
comb 700 "block in=$(seq 701 | sed 's/.*/1/' | paste -s -d , -) out=1" > block.flow
deep_echo 700 > deep.flow
for graph in sum block deep; do expect_exit 0 run $graph.flow --samples 100000 --check; done
