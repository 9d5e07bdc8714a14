# Defines `monitor CHANNELS`, which prints the graph of a band monitor. One antenna is split among
# channels tuned from 30 to 80 kHz, and they're all heard at once. 32 channels take 421 nodes.
monitor() {
  echo 'aerial = antenna'
  echo 'fork = split'
  echo 'sum = add'
  echo 'aerial -> fork'
  for n in $(seq 0 $(($1 - 1))); do
    hertz=$((30000 + 50000 * n / ($1 - 1)))
    case $((n % 3)) in 0) down=8 ;; 1) down=6 ;; 2) down=12 ;; esac
    window=$((40 << (n / 3 % 3)))
    if [ $((n % 4)) = 3 ]; then echo "detector$n = discriminator"; else echo "detector$n = envelope"; fi
    for arm in i q; do
      if [ $arm = i ]; then phase=0; else phase=1/4; fi
      echo "tone_$arm$n = oscillator frequency=$hertz/192000 phase=$phase"
      echo "mix_$arm$n = mixer"
      echo "wide_$arm$n = lowpass taps=64 cutoff=7000/192000 down=$down"
      echo "narrow_$arm$n = lowpass taps=48 cutoff=3000/$((192000 / down)) down=$((24 / down))"
      echo "fork -> mix_$arm$n"
      echo "tone_$arm$n -> mix_$arm$n -> wide_$arm$n -> narrow_$arm$n -> detector$n"
    done
    echo "volume$n = mixer"
    echo "tap$n = split"
    echo "control$n = agc window=$window target=0.02"
    echo "audio$n = dc_block cutoff=50/8000"
    echo "detector$n -> volume$n -> tap$n -> audio$n -> sum"
    echo "tap$n -> control$n -> volume$n initial $window*1"
  done
  echo 'resample = lowpass taps=24 cutoff=3400/8000 up=441 down=320'
  echo 'out = speaker rate=11025'
  echo 'sum -> resample -> out'
}
