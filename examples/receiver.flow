# An AM receiver, tuned to the music box at 37 kHz. Frequencies are written as Hz over the sample
# rate at that point.

# Shift the station down to 0 Hz, as an in-phase and a quadrature signal.
aerial = antenna
fork   = split
cosine = oscillator frequency=37000/192000
sine   = oscillator frequency=37000/192000 phase=1/4
mix_i  = mixer
mix_q  = mixer
aerial -> fork
fork -> mix_i
fork -> mix_q
cosine -> mix_i
sine -> mix_q

# Cut away the other stations, going from 192 kHz to 24 kHz and then to 8 kHz.
wide_i   = lowpass taps=64 cutoff=10000/192000 down=8
wide_q   = lowpass taps=64 cutoff=10000/192000 down=8
narrow_i = lowpass taps=48 cutoff=3000/24000 down=3
narrow_q = lowpass taps=48 cutoff=3000/24000 down=3
detector = envelope
mix_i -> wide_i -> narrow_i -> detector
mix_q -> wide_q -> narrow_q -> detector

# Even out the fading. This is a feedback path, so it starts with one window of gains.
volume  = mixer
tap     = split
control = agc window=80 target=0.5
detector -> volume -> tap
tap -> control -> volume initial 80*1

# Take out the carrier, and go from 8 kHz to 11,025 Hz by 7/5, 7/8 and 9/8.
audio    = dc_block cutoff=50/8000
to_11200 = lowpass taps=24 cutoff=3400/8000 up=7 down=5
to_9800  = lowpass taps=16 cutoff=4400/11200 up=7 down=8
to_11025 = lowpass taps=16 cutoff=4400/9800 up=9 down=8
out      = speaker rate=11025
tap -> audio -> to_11200 -> to_9800 -> to_11025 -> out
