#!/bin/sh
# Times a designer's day of listening with the built program, $PROGRAM. Each line has the best time
# of $TRIES runs, the peak memory, and a checksum of all that the run printed and saved. Tuning
# mustn't change that.
set -eu
top=$(cd "$(dirname "$0")/.." && pwd)
. "$top/test/helpers/graphs.sh"
folder=$(mktemp -d)
trap 'rm -r "$folder"' EXIT
cp "$top"/examples/*.flow "$folder"
for channels in 32 64 128; do monitor $channels > "$folder/monitor$channels.flow"; done
for speakers in 1 1000; do longest $speakers > "$folder/longest$speakers.flow"; done

total=0
measure() {
  expected=$1
  shift
  best=
  for _ in $(seq "${TRIES:-3}"); do
    : > "$folder/audio.wav"
    start=$(date +%s%N)
    (cd "$folder" && /usr/bin/time -f %M -o memory "$PROGRAM" "$@" > out)
    ms=$((($(date +%s%N) - start) / 1000000))
    if [ -z "$best" ] || [ $ms -lt $best ]; then best=$ms; fi
  done
  total=$((total + best))
  sum=$(cat "$folder/out" "$folder/audio.wav" | cksum | cut -d ' ' -f 1)
  printf '%6d ms %7d KB %11s  %s\n' $best "$(cat "$folder/memory")" "$sum" "$*"
  [ "$sum" = "$expected" ] || { echo "expected the checksum $expected"; exit 1; }
}

expect_within() { [ $best -le "$1" ] || { echo "that should take $1 ms at most"; exit 1; }; }

measure 4067828671 run receiver.flow -n 100000000 -o audio.wav
measure 4018109489 run receiver.flow -n 20000000 -o audio.wav --check
measure 487086716 run fm.flow -n 100000000 -o audio.wav
measure 3125291806 run fm.flow -n 20000000 -o audio.wav --check
measure 1013070868 run morse.flow -n 100000000 -o audio.wav
measure 190144953 run morse.flow -n 20000000 -o audio.wav --check
measure 2212487668 run monitor32.flow -n 4000000 -o audio.wav
measure 3013205680 compile monitor32.flow
expect_within 500
measure 3945760858 compile monitor64.flow
measure 2849022830 compile monitor128.flow
expect_within 3000
compile_ms=$best
measure 2052115000 fit monitor128.flow --clock 1000000000
expect_within $((compile_ms + 1000))
measure 3814850569 fit longest1.flow --clock 1152000
expect_within 10000
measure 3461695291 fit longest1000.flow --clock 1000000000000
expect_within 10000
printf '%6d ms in all\n' $total
