# Notes

## Rules that must always hold
1. What I hear is, sample for sample, what a naive run with separate growing queues gives, whichever
   order the nodes are put in and whichever queues I fix.
2. No node reads a sample that isn't there yet, and no queue holds more than it has room for.
3. Two queues that are live together never share memory, even if I fixed them both.
4. The rates are solved exactly: a period leaves every queue as full as it found it, so the plan can
   loop forever, and no shorter period would do.
5. A graph with inconsistent rates or a deadlock is refused, and I'm told which queues are to blame.
   A graph that could run is never refused for either, however tight its loops. A loop that the search
   of tight loops gives up on is refused as too tight, whether it would run or deadlock later.
6. No graph's block is larger than the depth-first order gives, and that order's plan is only replaced
   by one with a smaller block. If my fixed queues clash in that order, it gives no plan to compare with.
7. With the starts and buffers that `fit` tells me, no buffer overflows and no speaker runs dry,
   however long the receiver plays. No start, buffer or least clock could be smaller by one.
8. In every plan that's printed, a queue with `at N` begins at just that offset.

## Other rules
- If several tight loops pass the limit together, the one that's blamed is the one that goes past it.
- Inconsistent rates are reported first, then a period that's too large, then a deadlock, then a
  loop that's too tight, and then fixed queues that clash.
- A gap below a fixed queue doesn't count toward the 2^56 samples, so a block may be larger than that.
- A queue counts as live during every firing of a node if it's live during any one of them.
- A sample is a 32-bit float, so it takes 4 bytes. Filters add up in 32 bits too, except that an `agc`
  uses 64 for a window of more than 4,096.
- A `lowpass` whose signal may fade works out its subnormal products in full, so a sample near 10^-30
  can differ in its last bit from what other lowpasses give.
- The antenna's signal is the same in every run, and so is a `block`'s noise.
- The same file always gives the same plan. The summary's rows are in the order of declarations.
- What a run prints and saves is the same on any number of cores.
- `run` needs a speaker, and `--out` needs exactly one. `compile` and `fit` need none.
- The WAV file has 16-bit samples, clipped to -1 and 1, with silence for a NaN. It's written whole or
  not at all, never over the graph's file, and a run too long for its 4 GiB is refused at the start.
- A recording that hasn't stopped 5 seconds after a signal is killed. Any kill leaves the same
  `.saving~` file as running out of memory does.
- A plan may be compiled for more memory than this machine has. Running it then exits with 102.
- Two cutoffs are equal if they're the same 64-bit float, which is what the filters are built from. So
  1/16 and 0.0625 share weights, but 0.3/3 rounds differently from 0.1, and is charged again.
- `fit` counts each unconnected part's firings as they are in the plan's one period. So antennas in
  different parts have to fire equally often, and a speaker in a part with none is timed by them too.
- A least clock above 10^12 Hz is still given exactly, though `--clock` can't be that high.
