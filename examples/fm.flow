# A narrow FM receiver, tuned to the interval signal at 71 kHz.
aerial = antenna
fork   = split
cosine = oscillator frequency=71000/192000
sine   = oscillator frequency=71000/192000 phase=1/4
mix_i  = mixer
mix_q  = mixer
aerial -> fork
fork -> mix_i
fork -> mix_q
cosine -> mix_i
sine -> mix_q

low_i    = lowpass taps=96 cutoff=7000/192000 down=8
low_q    = lowpass taps=96 cutoff=7000/192000 down=8
detector = discriminator
audio    = lowpass taps=48 cutoff=2500/24000 down=3
louder   = gain by=6
out      = speaker rate=8000
mix_i -> low_i -> detector
mix_q -> low_q -> detector
detector -> audio -> louder -> out
