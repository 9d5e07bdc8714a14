# Hears the beacon at 52 kHz as a tone of 700 Hz, with the echo of a long path around the world.
aerial = antenna
beat   = oscillator frequency=51300/192000
mix    = mixer
wide   = lowpass taps=64 cutoff=8000/192000 down=8
narrow = lowpass taps=96 cutoff=1100/24000 down=3
louder = gain by=12
aerial -> mix
beat -> mix -> wide -> narrow -> louder

sum  = add
fork = split
fade = gain by=0.15
out  = speaker rate=8000
louder -> sum -> fork -> out
fork -> fade -> sum initial 1100*0
