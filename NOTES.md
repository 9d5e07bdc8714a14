# Notes

## Open questions about the spec
- No one limit both keeps every report of 10 MB or less and ends every compile in about ten seconds.
  `nested 30 | backward` from test/loops.sh has a schedule of a few kilobytes that takes minutes to
  find, and each level doubles that. So the limit is on the schedule's size, but the search also stops
  after about ten seconds' work, and such a loop is called too tight. Should it go on for longer?

## Rules that must always hold
1. What I hear is, sample for sample, what a naive run with separate growing queues gives, whichever
   order the nodes are put in.
2. No node reads a sample that isn't there yet, and no queue holds more than it has room for.
3. Two queues that are live together never share memory, even if I fixed them both.
4. The rates are solved exactly: a period leaves every queue as full as it found it, so the plan can
   loop forever, and no shorter period would do.
5. A graph with inconsistent rates or a deadlock is refused, and I'm told which queues are to blame.
   A graph that could run is never refused for either, however tight its loops. A deadlock that's
   beyond where the search of tight loops stops is refused as too tight.
6. No graph's block is larger than the depth-first order gives, and that order's plan is only replaced
   by one with a smaller block. If my fixed queues clash in that order, it gives no plan to compare with.
7. With the starts and buffers that `fit` tells me, no buffer overflows and no speaker runs dry,
   however long the receiver plays.
8. No start, buffer or least clock that `fit` tells me could be smaller by one.
9. In every plan that's printed, a queue with `at N` begins at just that offset.
10. Fixing a queue never changes what I hear.
11. A graph with no `at` gets the plan and the report that it got before there was `at`, as quickly,
    unless a loop is too tight.

## Other rules
- Every port has exactly one queue. To send a signal to two places, use `split`.
- A graph may have unconnected parts. Each has its own shortest period within the plan's one period.
- A consistent graph is refused as too large if a period's samples and the initial ones come to more
  than 2^56.
- If several tight loops pass the limit together, the one that's blamed is the one that goes past it.
- Inconsistent rates are reported first, then a period that's too large, then a deadlock, then a
  loop that's too tight, and then fixed queues that clash.
- If fixed queues clash in just one of the two orders, the other is used, whatever its block.
- A gap below a fixed queue doesn't count toward the 2^56 samples, so a block may be larger than that.
- A queue counts as live during every firing of a node if it's live during any one of them.
- A filter's own state, such as a lowpass filter's past inputs, is kept outside the block. The memory
  figures of `compile` and `run` count queues only, and `fit` adds state, weights and buffers.
- A sample is a 32-bit float, so it takes 4 bytes.
- An `agc` adds up a window of 4,096 or fewer in 32-bit floats, and a longer one in 64-bit floats.
- A `lowpass` and a `dc_block` work in 32-bit floats, however many taps or however low a cutoff.
- A `lowpass` whose signal may fade works out its subnormal products in full, so a sample near 10^-30
  can differ in its last bit from what other lowpasses give.
- The antenna's signal is the same in every run, and so is a `block`'s noise.
- The same file always gives the same plan. The summary's rows are in the order of declarations.
- What a run prints and saves is the same on any number of cores.
- `run` plays the plan widened. `--as-printed` is only an option, since it gives the same samples far
  more slowly.
- `--check` takes its quick way, which shares row code with the player. `--check --as-printed` is the
  plain one.
- `run` needs a speaker, and `--out` needs exactly one. `compile` and `fit` need none.
- The WAV file has 16-bit samples, clipped to -1 and 1, with silence for a NaN. It's written whole or
  not at all, never over the graph's file, and a run too long for its 4 GiB is refused at the start.
- Ctrl-C, SIGTERM or SIGHUP ends a recording within a second, unless one firing takes longer, and
  removes the unfinished file. After 5 seconds it's killed anyway, and like any kill, that leaves a
  hidden `.saving~` file, which the next recording to that name removes.
- A plan may be compiled for more memory than this machine has. Running it then exits with 102.
- `cycles=` and `state=` only change what `fit` says. A lowpass keeps its weights whatever they are.
- Two cutoffs are equal if they're the same 64-bit float, which is what the filters are built from. So
  1/16 and 0.0625 share weights, but 0.3/3 rounds differently from 0.1, and is charged again.
- `fit` counts each unconnected part's firings as they are in the plan's one period. So antennas in
  different parts have to fire equally often, and a speaker in a part with none is timed by them too.
- A least clock above 10^12 Hz is still given exactly, though `--clock` can't be that high.
