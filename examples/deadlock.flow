# This is refused: the gain control needs a window of 80 samples, but only 64 can get to it.
aerial  = antenna
volume  = mixer
tap     = split
control = agc window=80 target=0.5
out     = speaker
aerial -> volume -> tap -> out
tap -> control -> volume initial 64*1
