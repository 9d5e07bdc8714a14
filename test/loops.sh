# Defines functions that print graphs with tight feedback loops. They need monitor.sh.

# `resamplers INITIAL` has 17 nodes, with that many initial samples in its loop.
resamplers() {
  printf '%s\n' 'a = antenna' 'm = mixer' 'f = split' 'o = speaker rate=192000'
  n=0
  for ratio in 160/147 80/441 80/441 80/441 147/160 9/8 147/160 8/9 160/147 441/80 441/80 441/80; do
    echo "l$n = lowpass taps=8 cutoff=0.1 up=${ratio%/*} down=${ratio#*/}"
    n=$((n + 1))
  done
  printf '%s\n' 'g = agc window=1000 target=0.3' 'a -> m -> f -> o'
  echo "f -> $(seq -f 'l%g ->' -s ' ' 0 11) g -> m initial $1*1"
}

# `looped_monitor WINDOW...` is the band monitor inside one gain loop, with a channel for each window.
looped_monitor() {
  printf '%s\n' 'front = mixer' 'back = split' 'over = agc window=80 target=0.2'
  echo 'raise = lowpass taps=8 cutoff=0.1 up=24'
  monitor $# | awk -v windows="$*" '
    BEGIN { split(windows, window) }
    /= agc/ { sub(/window=[0-9]+/, "window=" window[++channel]) }
    { sub(/initial [0-9]+/, "initial " window[channel]) }
    { sub(/^aerial ->/, "& front ->"); sub(/^sum ->/, "& back ->"); print }'
  echo 'back -> over -> raise -> front initial 9600*1'
}

# `ring NAME GAINS INITIAL RATE...` is a loop of blocks with those rates, and that many gains after
# each. The nodes are NAME1, NAME2 and so on.
ring() {
  name=$1 gains=$2 initial=$3 n=0
  shift 3
  for rate in "$@"; do
    echo "$name$((n += 1)) = block in=$rate out=$rate"
    for _ in $(seq "$gains"); do echo "$name$((n += 1)) = gain by=1"; done
  done
  echo "$(seq -f "$name%g ->" -s ' ' $n) ${name}1 initial $initial*0"
}

# `nested DEPTH` is a loop around a loop, and so on. Each level doubles the time that its schedule takes
# to find, though that's only a few kilobytes if the nodes are declared `backward`.
nested() {
  echo 'top = block in=3 out=3'
  echo 'n0 = block in=2,2 out=2,2'
  echo 'top -> n0 -> top initial 4*0'
  for n in $(seq "$1"); do
    echo "n$n = block in=1,2 out=1,2"
    echo "n$((n - 1)) -> n$n -> n$((n - 1)) initial 2*0"
  done
  echo "n$1 -> n$1 initial 2*0"
}

# These change a graph that they read. `backward` declares its nodes in the opposite order.
backward() {
  awk '/->/ { arrows = arrows $0 "\n"; next } { nodes = $0 "\n" nodes } END { print nodes arrows }'
}

# `branched NODE COUNT` leads that many speakers from a block, and a slow branch that gives the graph
# a second order.
branched() {
  sed "/^$1 = /s/\$/$(seq "$(($2 + 1))" | sed 's/.*/,1/' | tr -d '\n')/"
  for n in $(seq "$2"); do printf '%s\n' "out$n = speaker" "$1 -> out$n"; done
  printf '%s\n' 'slow = block in=7' "$1 -> slow"
}
