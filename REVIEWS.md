# Reviews

## 2027-01-07, at f31e0be
**No bug found.**

### What I tried
- About 7,500 generated graphs, with every kind of node, feedback, initial samples, and gains that
  overflow. A separate model replayed each printed schedule, and agreed on the sizes, lifetimes, lowest
  offsets and deadlocks. Each graph ran with `--check`, both widened and as printed, and gave the same
  summary and WAV. So it did with random `at`s added, unless those were refused as clashing.
- About 1,000 more, with periods of up to 30 million firings or several antennas, run both ways.
- About 9,000 `fit` reports against a simulation in exact time, from the least clock upward. The
  largest period, speaker rate, `cycles` and `state` work too, in under 4 seconds.
- 1,860 WAV files against filters written afresh in 64-bit floats. All but 11 agreed to 1%. Those each
  have an `agc`, and a huge signal or a target of 0. I put that down to the floats' width, but didn't
  trace them.
- CR LF, a byte order mark, nodes named `at` and `initial`, bad offsets and numbers, and a graph from a
  pipe. `--out` to a link, the graph, a folder, a pipe and past a size limit. Two recordings to one
  name, signals during one, and a run on one core.

### For the owner to decide
None of these breaks a stated rule, but each could hurt a user. The worst is first.

1. **A fixed queue is a ring, so its next sample needn't be at N.** The ticket's accelerator "reads its
   input from one fixed place". With `l = lowpass taps=8 cutoff=0.1 down=8`, the line
   `a -> l at 0 initial 3*0` gets 11 samples at 0. So `l` reads from 0, then from 8 and around the end,
   then from 5. Hardware that always reads 8 samples from N would get the wrong ones, and README.md's
   part on `at` doesn't warn of it. Can the hardware follow a ring?
2. **A tight loop with small rates can take gigabytes to compile.** README.md warns of rates near a
   hundred million, but resamplers' rates multiply. Take `a -> m -> f -> o` (antenna, mixer, split and
   speaker), and lead `f` through some lowpasses and an `agc window=1000` back to `m`.
   - With `up`/`down` of 147/160, 125/128, 441/320, 441/320, 320/441, 320/441, 128/125 and 160/147, and
     2,830 initial samples, those 13 nodes take 18 seconds and 1.4 GB, and print 94 MB.
   - With 160/147, 80/441 three times, 147/160, 9/8, 147/160, 8/9, 160/147 and 441/80 three times, and
     110,420 initial samples, it had 9 GB after 24 seconds, when I stopped it.

   NOTES.md says that such a loop is never refused. Should it be, before it fills the machine?
3. **The queues into and out of a tight loop hold the loop's whole period.** The same graph with just
   147/160 and 160/147, `window=1001` and 1,400 initial samples gets a block of 325,919 samples.
   `a -> m` and `f -> o` take 160,160 each, where one each would do if `a` and `o` fired beside `m` and
   `f`. That could decide whether a receiver fits its chip.
4. **Fixed queues are refused though another schedule would suit them,** as NOTES.md asks about. It
   takes only an antenna, a lowpass `l` with `up=3`, a lowpass `m` with `down=2` and a speaker. The
   lines `a -> l`, `l -> m at 0` and `m -> o at 4` are refused, since `l -> m` "needs 6 samples". With
   the schedule `a l m o a l m o m o` it needs 4.
5. **A high `at` can bring back the depth-first order.** The two blocks then tie, whatever else they
   cost. In the 32-channel monitor, `aerial -> fork at 250000` takes `fork -> mix_q31` from 6 samples to
   3,840, and `fit`'s buffers at 300 MHz from 479 to 2,550.
6. **An echo that dies away in silence plays 60 times more slowly.** Feed zeros to an echo that starts
   with `100*1`, and follow it with ten 64-tap lowpasses. Two million samples take 5.9 seconds if the
   echo's gain is 0.9, and 0.1 if it's 0.
