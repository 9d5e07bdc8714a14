# Functions that print graphs, for the scripts in test/ and slow/.

# `chain KIND...` is an antenna, nodes of those kinds and a speaker, each feeding the next.
chain() {
  echo 'n0 = antenna'
  n=0
  for kind in "$@" speaker; do
    echo "n$((n + 1)) = $kind"
    echo "n$n -> n$((n + 1))"
    n=$((n + 1))
  done
}

# This logs the band twice a second, in bursts that are too long for the antenna's tape.
slow_log() {
  printf '%s\n' 'aerial = antenna' 'slow = lowpass taps=96000 cutoff=0 down=96000' \
    'out = speaker rate=2' 'aerial -> slow -> out'
}

# `longest SPEAKERS` has that many speakers at the antenna's rate, and a meter that makes its period
# as long as `fit` allows.
longest() {
  echo 'aerial = antenna'
  echo 'fork = split'
  echo "meter = block in=$((99999999 / ($1 + 2)))"
  echo 'aerial -> fork -> meter'
  for n in $(seq "$1"); do
    echo "out$n = speaker rate=192000"
    echo "fork -> out$n"
  done
}

# `monitor CHANNELS` is a band monitor. One antenna is split among channels tuned from 30 to 80 kHz,
# and they're all heard at once. 32 channels take 421 nodes.
monitor() {
  echo 'aerial = antenna'
  echo 'fork = split'
  echo 'sum = add'
  echo 'aerial -> fork'
  for n in $(seq 0 $(($1 - 1))); do
    hertz=$((30000 + 50000 * n / ($1 - 1)))
    case $((n % 3)) in 0) down=8 ;; 1) down=6 ;; 2) down=12 ;; esac
    window=$((40 << (n / 3 % 3)))
    if [ $((n % 4)) = 3 ]; then echo "detector$n = discriminator"; else echo "detector$n = envelope"; fi
    for arm in i q; do
      if [ $arm = i ]; then phase=0; else phase=1/4; fi
      echo "tone_$arm$n = oscillator frequency=$hertz/192000 phase=$phase"
      echo "mix_$arm$n = mixer"
      echo "wide_$arm$n = lowpass taps=64 cutoff=7000/192000 down=$down"
      echo "narrow_$arm$n = lowpass taps=48 cutoff=3000/$((192000 / down)) down=$((24 / down))"
      echo "fork -> mix_$arm$n"
      echo "tone_$arm$n -> mix_$arm$n -> wide_$arm$n -> narrow_$arm$n -> detector$n"
    done
    echo "volume$n = mixer"
    echo "tap$n = split"
    echo "control$n = agc window=$window target=0.02"
    echo "audio$n = dc_block cutoff=50/8000"
    echo "detector$n -> volume$n -> tap$n -> audio$n -> sum"
    echo "tap$n -> control$n -> volume$n initial $window*1"
  done
  echo 'resample = lowpass taps=24 cutoff=3400/8000 up=441 down=320'
  echo 'out = speaker rate=11025'
  echo 'sum -> resample -> out'
}

# `bank CHANNELS` has a change of rate and a feedback loop in each channel. 60 take 544 nodes.
bank() {
  echo 'aerial = antenna'
  echo 'fork = split'
  echo 'sum = add'
  echo 'out = speaker'
  echo 'aerial -> fork'
  echo 'sum -> out'
  for n in $(seq "$1"); do
    ratio=$((n % 5 + 2))
    window=$((n % 4 + 1))
    cat <<END
tone$n = oscillator frequency=$n/128
mix$n = mixer
down$n = lowpass taps=32 cutoff=0.01 down=$((ratio * 4))
volume$n = mixer
tap$n = split
control$n = agc window=$window target=0.01
audio$n = dc_block cutoff=0.001
up$n = lowpass taps=8 cutoff=0.4 up=$ratio
trim$n = gain by=0.5
fork -> mix$n
tone$n -> mix$n -> down$n -> volume$n -> tap$n -> audio$n -> up$n -> trim$n -> sum
tap$n -> control$n -> volume$n initial $window*1
END
  done
}

# `comb TEETH KIND` feeds each sample back along that many paths, to a node of that kind.
comb() {
  printf '%s\n' 'aerial = antenna' "join = $2" 'fork = split' 'out = speaker'
  echo 'aerial -> join -> fork -> out'
  for n in $(seq "$1"); do
    echo "fade$n = gain by=0.001"
    echo "fork -> fade$n -> join initial 0"
  done
}

# `deep_echo GAINS` feeds each sample back along one path, through that many gains.
deep_echo() {
  printf '%s\n' 'aerial = antenna' 'sum = add' 'fork = split' 'out = speaker'
  seq -f 'fade%g = gain by=0.999' "$1"
  echo "aerial -> sum -> fork -> $(seq -f 'fade%g ->' -s ' ' "$1") sum initial 0"
  echo 'fork -> out'
}

# An echo dies away through ten lowpasses.
fading_echo() {
  printf '%s\n' 'z = oscillator frequency=0' 'zero = gain by=0' 'sum = add' 'fork = split' \
    'fade = gain by=0.9' 'out = speaker'
  seq -f 'l%g = lowpass taps=64 cutoff=0.1' 0 9
  echo "z -> zero -> sum -> fork -> $(seq -f 'l%g ->' -s ' ' 0 9) out"
  echo 'fork -> fade -> sum initial 100*1'
}

# The rest have tight feedback loops.

# `resamplers INITIAL` has 17 nodes, with that many initial samples in its loop.
resamplers() {
  printf '%s\n' 'a = antenna' 'm = mixer' 'f = split' 'o = speaker rate=192000'
  n=0
  for ratio in 160/147 80/441 80/441 80/441 147/160 9/8 147/160 8/9 160/147 441/80 441/80 441/80; do
    echo "l$n = lowpass taps=8 cutoff=0.1 up=${ratio%/*} down=${ratio#*/}"
    n=$((n + 1))
  done
  printf '%s\n' 'g = agc window=1000 target=0.3' 'a -> m -> f -> o'
  echo "f -> $(seq -f 'l%g ->' -s ' ' 0 11) g -> m initial $1*1"
}

# `looped_monitor WINDOW...` is the band monitor inside one gain loop, with a channel for each window.
looped_monitor() {
  printf '%s\n' 'front = mixer' 'back = split' 'over = agc window=80 target=0.2'
  echo 'raise = lowpass taps=8 cutoff=0.1 up=24'
  monitor $# | awk -v windows="$*" '
    BEGIN { split(windows, window) }
    /= agc/ { sub(/window=[0-9]+/, "window=" window[++channel]) }
    { sub(/initial [0-9]+/, "initial " window[channel]) }
    { sub(/^aerial ->/, "& front ->"); sub(/^sum ->/, "& back ->"); print }'
  echo 'back -> over -> raise -> front initial 9600*1'
}

# `ring NAME INITIAL BLOCK...` is a loop of blocks, with that many initial samples. Each is given as
# its rate, or as RATE+GAINS to follow it with that many gains. The nodes are NAME1, NAME2 and so on.
ring() {
  name=$1 initial=$2 n=0
  shift 2
  for block in "$@"; do
    rate=${block%+*}
    echo "$name$((n += 1)) = block in=$rate out=$rate"
    case $block in *+*) for _ in $(seq "${block#*+}"); do echo "$name$((n += 1)) = gain by=1"; done ;; esac
  done
  echo "$(seq -f "$name%g ->" -s ' ' $n) ${name}1 initial $initial*0"
}

# `nested DEPTH` is a loop around a loop, and so on. Each level doubles the time that its schedule takes
# to find, though that's only a few kilobytes if the nodes are declared `backward`.
nested() {
  echo 'top = block in=3 out=3'
  echo 'n0 = block in=2,2 out=2,2'
  echo 'top -> n0 -> top initial 4*0'
  for n in $(seq "$1"); do
    echo "n$n = block in=1,2 out=1,2"
    echo "n$((n - 1)) -> n$n -> n$((n - 1)) initial 2*0"
  done
  echo "n$1 -> n$1 initial 2*0"
}

# These change a graph that they read. `backward` declares its nodes in the opposite order.
backward() {
  awk '/->/ { arrows = arrows $0 "\n"; next } { nodes = $0 "\n" nodes } END { print nodes arrows }'
}

# `branched NODE COUNT` leads that many speakers from a block, and a slow branch that gives the graph
# a second order.
branched() {
  sed "/^$1 = /s/\$/$(seq "$(($2 + 1))" | sed 's/.*/,1/' | tr -d '\n')/"
  for n in $(seq "$2"); do printf '%s\n' "out$n = speaker" "$1 -> out$n"; done
  printf '%s\n' 'slow = block in=7' "$1 -> slow"
}
