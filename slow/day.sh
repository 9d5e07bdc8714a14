#!/bin/sh
# Times a designer's day of listening with the built program, $PROGRAM. Each line has the best time
# of $TRIES runs, the peak memory, and a checksum of all that the run printed and saved.
set -eu
top=$(cd "$(dirname "$0")/.." && pwd)
. "$top/test/monitor.sh"
folder=$(mktemp -d)
trap 'rm -r "$folder"' EXIT
cp "$top"/examples/*.flow "$folder"
for channels in 32 64 128; do monitor $channels > "$folder/monitor$channels.flow"; done

total=0
measure() {
  best=
  for _ in $(seq "${TRIES:-3}"); do
    : > "$folder/audio.wav"
    start=$(date +%s%N)
    (cd "$folder" && /usr/bin/time -f %M -o memory "$PROGRAM" "$@" > out)
    ms=$((($(date +%s%N) - start) / 1000000))
    if [ -z "$best" ] || [ $ms -lt $best ]; then best=$ms; fi
  done
  total=$((total + best))
  sum=$(cat "$folder/out" "$folder/audio.wav" | cksum | cut -d ' ' -f 1)
  printf '%6d ms %7d KB %11s  %s\n' $best "$(cat "$folder/memory")" "$sum" "$*"
}

for name in receiver fm morse; do
  measure run $name.flow -n 100000000 -o audio.wav
  measure run $name.flow -n 20000000 -o audio.wav --check
done
measure run monitor32.flow -n 4000000 -o audio.wav
for channels in 32 64 128; do measure compile monitor$channels.flow; done
printf '%6d ms in all\n' $total
