#!/bin/sh
# Times signals that fade in feedback with the built program, $PROGRAM. Each may take about twice as
# long as silence does in the same graph.
set -eu
folder=$(mktemp -d)
trap 'rm -r "$folder"' EXIT
cd "$folder"

# `graph LOOP KIND START` leads a loop that begins with that sample to ten nodes of a kind.
graph() {
  printf '%s\n' 'tone = oscillator frequency=0' 'zero = gain by=0' 'sum = add' 'fork = split' \
    'all = add' 'out = speaker' 'tone -> zero -> sum -> fork' 'all -> out'
  echo "$1" | tr ';' '\n' | sed "s/START/$3/"
  for n in $(seq 10); do
    printf '%s\n' "it$n = $2" "fork -> it$n -> all"
    case $2 in mixer | envelope | discriminator) echo "fork -> it$n initial 0" ;; esac
  done
}

# Prints the best of five runs, in milliseconds.
best() {
  for _ in 1 2 3 4 5; do
    start=$(date +%s%N)
    "$PROGRAM" run "$1" --samples 4000000 > out
    echo $((($(date +%s%N) - start) / 1000000))
  done | sort -n | head -n 1
}

for loop in \
  'a = gain by=0.9;fork -> a -> sum initial 100*START' \
  'a = gain by=0.9;fork -> a -> sum initial 5000*START' \
  'a = mixer;b = oscillator frequency=0 phase=0.1;b -> a;fork -> a -> sum initial 100*START' \
  'a = gain by=0.6;b = envelope;c = split;fork -> a -> c -> b;c -> b -> sum initial 100*START' \
  'a = gain by=0.5;b = dc_block cutoff=0.001;fork -> a -> b -> sum initial 100*START' \
  'a = gain by=1.8;b = gain by=-0.95;fork -> a -> sum initial 100*START;fork -> b -> sum initial 200*0'
do
  for kind in 'lowpass taps=64 cutoff=0.1' 'lowpass taps=63 cutoff=0.25' 'dc_block cutoff=0.01' \
    'gain by=0.001' 'agc window=4 target=0.5' mixer envelope discriminator; do
    graph "$loop" "$kind" 0 > silent.flow
    graph "$loop" "$kind" 1 > fading.flow
    silent=$(best silent.flow) fading=$(best fading.flow)
    printf '%5d ms %5d ms  %-28s %s\n' "$silent" "$fading" "$kind" "$loop"
    [ $((2 * fading)) -le $((5 * silent)) ] || { echo "that's too slow"; exit 1; }
  done
done
