# Reviews

## 2027-01-07, at f31e0be
**No bug found.**

### What I tried
- About 7,500 generated graphs, with every kind of node, feedback, initial samples, and gains that
  overflow. A separate model replayed each printed schedule, and agreed on the sizes, lifetimes, lowest
  offsets and deadlocks. Each graph ran with `--check`, both widened and as printed, and gave the same
  summary and WAV. So it did with random `at`s added, unless those were refused as clashing.
- About 1,000 more, with periods of up to 30 million firings or several antennas, run both ways.
- About 9,000 `fit` reports against a simulation in exact time, from the least clock upward. The
  largest period, speaker rate, `cycles` and `state` work too, in under 4 seconds.
- 1,860 WAV files against filters written afresh in 64-bit floats. All but 11 agreed to 1%. Those each
  have an `agc`, and a huge signal or a target of 0. I put that down to the floats' width, but didn't
  trace them.
- CR LF, a byte order mark, nodes named `at` and `initial`, bad offsets and numbers, and a graph from a
  pipe. `--out` to a link, the graph, a folder, a pipe and past a size limit. Two recordings to one
  name, signals during one, and a run on one core.

### For the owner to decide
None of these breaks a stated rule, but each could hurt a user. The worst is first.

1. **A fixed queue is a ring, so its next sample needn't be at N.** The ticket's accelerator "reads its
   input from one fixed place". With `l = lowpass taps=8 cutoff=0.1 down=8`, the line
   `a -> l at 0 initial 3*0` gets 11 samples at 0. So `l` reads from 0, then from 8 and around the end,
   then from 5. Hardware that always reads 8 samples from N would get the wrong ones, and README.md's
   part on `at` doesn't warn of it. Can the hardware follow a ring?
2. **A tight loop with small rates can take gigabytes to compile.** README.md warns of rates near a
   hundred million, but resamplers' rates multiply. Take `a -> m -> f -> o` (antenna, mixer, split and
   speaker), and lead `f` through some lowpasses and an `agc window=1000` back to `m`.
   - With `up`/`down` of 147/160, 125/128, 441/320, 441/320, 320/441, 320/441, 128/125 and 160/147, and
     2,830 initial samples, those 13 nodes take 18 seconds and 1.4 GB, and print 94 MB.
   - With 160/147, 80/441 three times, 147/160, 9/8, 147/160, 8/9, 160/147 and 441/80 three times, and
     110,420 initial samples, it had 9 GB after 24 seconds, when I stopped it.

   NOTES.md says that such a loop is never refused. Should it be, before it fills the machine?
3. **The queues into and out of a tight loop hold the loop's whole period.** The same graph with just
   147/160 and 160/147, `window=1001` and 1,400 initial samples gets a block of 325,919 samples.
   `a -> m` and `f -> o` take 160,160 each, where one each would do if `a` and `o` fired beside `m` and
   `f`. That could decide whether a receiver fits its chip.
4. **Fixed queues are refused though another schedule would suit them,** as NOTES.md asks about. It
   takes only an antenna, a lowpass `l` with `up=3`, a lowpass `m` with `down=2` and a speaker. The
   lines `a -> l`, `l -> m at 0` and `m -> o at 4` are refused, since `l -> m` "needs 6 samples". With
   the schedule `a l m o a l m o m o` it needs 4.
5. **A high `at` can bring back the depth-first order.** The two blocks then tie, whatever else they
   cost. In the 32-channel monitor, `aerial -> fork at 250000` takes `fork -> mix_q31` from 6 samples to
   3,840, and `fit`'s buffers at 300 MHz from 479 to 2,550.
6. **An echo that dies away in silence plays 60 times more slowly.** Feed zeros to an echo that starts
   with `100*1`, and follow it with ten 64-tap lowpasses. Two million samples take 5.9 seconds if the
   echo's gain is 0.9, and 0.1 if it's 0.

## 2027-01-07, a second look, at 3e92419
**One small bug.** It gives no wrong sample, and loses no saved file.

### The bug: a recording with an antenna can miss Ctrl-C, and leave its unfinished file
This graph logs the band twice a second:

    aerial = antenna
    slow = lowpass taps=96000 cutoff=0 down=96000
    out = speaker rate=2
    aerial -> slow -> out

Record a day of it with `run g.flow --samples 16588800000 --out log.wav`, which takes 85 seconds, and
press Ctrl-C a second in.
- **The right answer:** it stops at once, and leaves no file. NOTES.md says that Ctrl-C, SIGTERM or
  SIGHUP "removes the unfinished file", and that the run notices between rounds, "which are short if it
  has an antenna".
- **What it did:** it ran on for 5.3 seconds, was killed with "stopped: the grace period after a signal
  ran out", and left a hidden `.log.wav.….saving~`. The next recording to that name removed it.

SIGTERM and SIGHUP do the same, and so do `--check` and `--as-printed`. With `taps` and `down` at 92,160
it stops at once and leaves nothing, and at 92,161 it fails.

### What I tried
- 1,812 generated graphs, with up to 2,500 taps, windows of 4,096 and delays of 20,000, in runs of up
  to a million samples. Each passed `--check`, and printed the same with `--as-printed`. Another 188
  compiled, but I didn't play them, as their periods were too long.
- 906 of those against a separate model in 32-bit floats. Every WAV matched it exactly, including 220
  with an `agc` whose target is 0. That backs the last review's guess about its 11 files, though I
  didn't have those. The model has no antenna, and these graphs had no discriminator.
- Graphs of 300 to 425 nodes in other shapes: the monitor inside one feedback loop, with its
  declarations shuffled too, 400 speakers, 200 antennas, 130 unconnected parts, and filters written out
  as gains and delays. The slowest had 80 one-sample loops, and took 7 seconds, or 42 with `--check`.
- The AM receiver with `--check` for 5,000 million samples. The longest WAV, whose header is right and
  whose last seconds still have all three stations, and one sample more, which is refused.
- Two-node loops with rates near a million, with just enough initial samples and with one too few.
- A hangup under `nohup`, a full or closed standard output, `--out` to the graph by a hard link or as
  standard input, the longest file name, and malformed options.

I didn't try a plan that's only a little larger than the machine's memory.

### For the owner to decide
1. **Ordinary `agc` windows can make a tight loop fill the machine,** as resamplers did in the last
   review's item 2. Take `monitor 8` from test/monitor.sh, with windows and initial gains of 80, 90,
   100, 110, 130, 140, 170 and 190. Put a mixer before `fork`, and feed it from a split after `sum`,
   through `agc window=80` and a lowpass with `up=24`, with `initial 9600*1`. Those 113 nodes had 6 GB
   after 12 seconds, when I stopped them. With the first four channels they take 0.03 seconds.
2. **An `agc` with a window of many millions misses its target, with no warning.** Given a steady 0.3 and
   `target=0.3`, its gain should stay at 1. After ten windows it's 1.16 with `window=11520000`, a minute
   at the antenna's rate, and 3.25 with `window=57600000`. `--check` shares that arithmetic. I don't
   count it as a bug, since no small receiver could hold such a window. Should one be refused?
3. **Two receivers in one file don't play for the same time.** With receiver.flow and fm.flow together,
   their names made distinct, the AM one plays ten seconds and the FM one 261 samples. `fit` refuses the
   pair. Both follow from NOTES.md's rules for unconnected parts.
4. **A recording that runs out of memory leaves its `.saving~` file too,** as with `taps=1000000000000`.
   It exits with 102, as NOTES.md says, but that only mentions the file for a kill.
