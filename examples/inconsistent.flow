# This is refused: one branch is decimated and the other isn't, so they can't be added.
aerial = antenna
fork   = split
half   = lowpass taps=16 cutoff=0.2 down=2
sum    = add
out    = speaker
aerial -> fork -> half -> sum -> out
fork -> sum
