aerial = antenna
wide   = lowpass taps=16 cutoff=0.1 down=4
narrow = lowpass taps=16 cutoff=0.05 down=6
out    = speaker rate=8000
aerial -> wide -> narrow -> out
