# Defines functions that print graphs with tight feedback loops. They need monitor.sh.

# `resamplers INITIAL` has 17 nodes, with that many initial samples in its loop.
resamplers() {
  printf '%s\n' 'a = antenna' 'm = mixer' 'f = split' 'o = speaker rate=192000'
  n=0
  for ratio in 160/147 80/441 80/441 80/441 147/160 9/8 147/160 8/9 160/147 441/80 441/80 441/80; do
    echo "l$n = lowpass taps=8 cutoff=0.1 up=${ratio%/*} down=${ratio#*/}"
    n=$((n + 1))
  done
  printf '%s\n' 'g = agc window=1000 target=0.3' 'a -> m -> f -> o'
  echo "f -> $(seq -f 'l%g ->' -s ' ' 0 11) g -> m initial $1*1"
}

# `looped_monitor WINDOW...` is the band monitor inside one gain loop, with a channel for each window.
looped_monitor() {
  printf '%s\n' 'front = mixer' 'back = split' 'over = agc window=80 target=0.2'
  echo 'raise = lowpass taps=8 cutoff=0.1 up=24'
  monitor $# | awk -v windows="$*" '
    BEGIN { split(windows, window) }
    /= agc/ { sub(/window=[0-9]+/, "window=" window[++channel]) }
    { sub(/initial [0-9]+/, "initial " window[channel]) }
    { sub(/^aerial ->/, "& front ->"); sub(/^sum ->/, "& back ->"); print }'
  echo 'back -> over -> raise -> front initial 9600*1'
}
