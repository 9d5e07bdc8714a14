#!/bin/sh
# Compiles $GRAPHS drawn tight loops of up to 400 nodes with the built program, $PROGRAM. Every one of
# them could run, so each has to get a report or be called too tight, in about ten seconds and 1 GB.
set -eu
top=$(cd "$(dirname "$0")/.." && pwd)
. "$top/test/helpers/graphs.sh"
folder=$(mktemp -d)
trap 'rm -r "$folder"' EXIT
cd "$folder"

# `draw LOW HIGH` sets $drawn.
seed=${SEED:-1}
draw() {
  seed=$(((seed * 1103515245 + 12345) % 2147483648))
  drawn=$(($1 + seed / 256 % ($2 - $1 + 1)))
}

# `drawn_ring NAME NODES [BITS]` has about that many nodes at most, and rates whose product has about
# that many bits at most.
drawn_ring() {
  draw 2 4 && blocks=$drawn
  draw 21 ${3:-42} && bits=$((drawn / blocks))
  rates= total=0
  for _ in $(seq $blocks); do
    draw $((1 << bits)) $((2 << bits))
    rates="$rates $drawn" total=$((total + drawn))
  done
  draw 0 3
  gains=$((($2 / blocks) >> (2 * drawn)))
  ring "$1" $total $(printf "%s+$gains " $rates)
}

for graph in $(seq "${GRAPHS:-80}"); do
  case $((graph % 8)) in
    0) drawn_ring n 400 > graph.flow ;;
    1) drawn_ring n 400 > ring.flow && backward < ring.flow > graph.flow ;;
    2) drawn_ring n 200 > ring.flow && draw 1 200 && branched n1 $drawn < ring.flow > graph.flow ;;
    3) drawn_ring "$(printf 'name%0100d' 0)" 8 > graph.flow ;;
    4) for loop in $(seq 50); do drawn_ring "loop${loop}_" 4; done > graph.flow ;;
    5)
      draw 15 45 && nested $drawn > nested.flow
      if [ $((drawn % 2)) = 0 ]; then cat; else backward; fi < nested.flow > graph.flow
      ;;
    6)
      # Two loops share a node, and most of the nodes seldom fire.
      drawn_ring n 4 30 > ring.flow
      {
        echo 'tap = block in=1,1 out=1,1'
        sed 's/-> n1 initial/-> tap &/' ring.flow
        ring slow 10007 $(yes 10007 | head -n 390) | sed 's/^slow1 ->/tap -> &/; s/slow1 init/tap init/'
      } > graph.flow
      ;;
    7)
      draw 3 30
      windows=
      for _ in $(seq $drawn); do draw 8 19 && windows="$windows ${drawn}0"; done
      looped_monitor $windows > graph.flow
      ;;
  esac

  code=0
  /usr/bin/time -f '%e %M' -o used timeout 15 "$PROGRAM" compile graph.flow > out 2> err || code=$?
  set -- $(tail -n 1 used)
  printf '%3d %6s s %8d KB %9d bytes  %s\n' $graph $1 $2 "$(wc -c < out)" "$(head -c 60 err | head -n 1)"
  [ $code = 0 ] || grep -q 'too tight' err || { echo "the exit code was $code"; exit 1; }
  [ $2 -le 1000000 ] || { echo "that's more than 1 GB"; exit 1; }
done
