// What `run` prints and saves.
import server/scenarios { CommandResult, read_file, read_file_bytes, run_command }
import /src/main { expect_report, printed, refused, with_graph }
import /src/wav

const two_samples = "a = block out=1\nb = speaker rate=100\na -> b initial 0.5 -2"

test "run prints the plan, and then plays whole periods" with scenarios {
  with_graph("a = block out=2\nb = speaker\na -> b initial 0.5 3*-0.5", () => {
    plan_text = run_command("compile g").stdout
    summary = """
      Ran 2 periods, with 4 samples in the busiest queue
        speaker  samples    peak     rms
        b              4  0.5000  0.5000
      """
    expect run_command("run g -n 3") == printed("{plan_text}\n{summary}")
    expect run_command("run g --samples 4 --check").stdout
      == "{plan_text}\n{summary}\nEvery sample matches the naive run's.\n"
    expect run_command("run g -n 3 --as-printed") == run_command("run g -n 3")
    expect run_command("run g -n 0").exit_code == 2
  })
}

test "a graph with no speaker compiles, but isn't run" with scenarios {
  with_graph("a = block out=2\nb = block in=3\na -> b", () => {
    expect run_command("compile g").exit_code == 0
    expect run_command("run g") == refused("the graph has no speaker, so there's nothing to hear")
  })
}

test "a run as printed gives a circle's radius and its frequency" with scenarios {
  graph = """
    i = oscillator frequency=1/16
    q = oscillator frequency=1/16 phase=3/4
    fork_i = split
    fork_q = split
    am = envelope
    fm = discriminator
    size = speaker
    turn = speaker
    i -> fork_i -> am
    q -> fork_q -> am -> size
    fork_i -> fm
    fork_q -> fm -> turn
    """
  expected = """
    Schedule of one period, with 8 firings
      i fork_i q fork_q fm turn am size

    Nodes, in the order that they first fire
      node    firings
      i             1
      fork_i        1
      q             1
      fork_q        1
      fm            1
      turn          1
      am            1
      size          1

    Queues, in samples
      queue         gives  takes  initial  size  offset  live
      i -> fork_i       1      1        0     1       0  i..fork_i
      fork_i -> am      1      1        0     1       1  fork_i..am
      q -> fork_q       1      1        0     1       0  q..fork_q
      fork_q -> am      1      1        0     1       2  fork_q..am
      am -> size        1      1        0     1       0  am..size
      fork_i -> fm      1      1        0     1       3  fork_i..fm
      fork_q -> fm      1      1        0     1       4  fork_q..fm
      fm -> turn        1      1        0     1       0  fm..turn

    Queue memory
      separate queues, each holding a whole period  8 samples  32 bytes
      separate queues, with this schedule           8 samples  32 bytes
      one shared block                              5 samples  20 bytes
      saved by nesting the loops                    0 samples   0 bytes   0.0%
      saved by sharing the block                    3 samples  12 bytes  37.5%

    Ran 100 periods, with 100 samples in the busiest queue
      speaker  samples    peak     rms
      size         100  1.0000  1.0000
      turn         100  0.0625  0.0622
    Every sample matches the naive run's.
    """
  expect_report(graph, "run g --samples 100 --check --as-printed", expected)
}

test "unconnected parts each play their own shortest period, so one may last longer"
    with scenarios {
  graph = """
    one = oscillator frequency=0
    slow = lowpass taps=1 cutoff=0 down=10
    long = speaker
    other = oscillator frequency=1/2
    short = speaker
    one -> slow -> long
    other -> short
    """
  expected = """
    Schedule of one period, with 14 firings
      other short 10(one) slow long

    Nodes, in the order that they first fire
      node   firings
      other        1
      short        1
      one         10
      slow         1
      long         1

    Queues, in samples
      queue           gives  takes  initial  size  offset  live
      one -> slow         1     10        0    10       0  one..slow
      slow -> long        1      1        0     1      10  slow..long
      other -> short      1      1        0     1       0  other..short

    Queue memory
      separate queues, each holding a whole period  12 samples  48 bytes
      separate queues, with this schedule           12 samples  48 bytes
      one shared block                              11 samples  44 bytes
      saved by nesting the loops                     0 samples   0 bytes  0.0%
      saved by sharing the block                      1 sample   4 bytes  8.3%

    Ran 10 periods, with 100 samples in the busiest queue
      speaker  samples    peak     rms
      long          10  1.0000  1.0000
      short         10  1.0000  1.0000
    Every sample matches the naive run's.
    """
  expect_report(graph, "run g --samples 100 --check", expected)
}

test "a sample below 1e-30 is cut after feedback, but not ahead of it" with scenarios {
  graph = """
    one = oscillator frequency=0
    fork = split
    down0 = gain by=1e-31
    up0 = gain by=5e30
    ahead = speaker
    sum = add
    tap = split
    mute = gain by=0
    down1 = gain by=1e-31
    up1 = gain by=5e30
    cut = speaker
    down2 = gain by=2e-30
    up2 = gain by=2.5e29
    kept = speaker
    one -> fork -> down0 -> up0 -> ahead
    fork -> sum -> tap -> down1 -> up1 -> cut
    tap -> down2 -> up2 -> kept
    tap -> mute -> sum initial 100*0
    """
  expected = """
    Schedule of one period, with 14 firings
      one fork sum tap down2 up2 kept down1 up1 cut mute down0 up0 ahead

    Nodes, in the order that they first fire
      node   firings
      one          1
      fork         1
      sum          1
      tap          1
      down2        1
      up2          1
      kept         1
      down1        1
      up1          1
      cut          1
      mute         1
      down0        1
      up0          1
      ahead        1

    Queues, in samples
      queue          gives  takes  initial  size  offset  live
      one -> fork        1      1        0     1     100  one..fork
      fork -> down0      1      1        0     1     101  fork..down0
      down0 -> up0       1      1        0     1     100  down0..up0
      up0 -> ahead       1      1        0     1     101  up0..ahead
      fork -> sum        1      1        0     1     102  fork..sum
      sum -> tap         1      1        0     1     100  sum..tap
      tap -> down1       1      1        0     1     102  tap..down1
      down1 -> up1       1      1        0     1     100  down1..up1
      up1 -> cut         1      1        0     1     102  up1..cut
      tap -> down2       1      1        0     1     103  tap..down2
      down2 -> up2       1      1        0     1     100  down2..up2
      up2 -> kept        1      1        0     1     103  up2..kept
      tap -> mute        1      1        0     1     104  tap..mute
      mute -> sum        1      1      100   100       0  always

    Queue memory
      separate queues, each holding a whole period  114 samples  456 bytes
      separate queues, with this schedule           113 samples  452 bytes
      one shared block                              105 samples  420 bytes
      saved by nesting the loops                       1 sample    4 bytes  0.8%
      saved by sharing the block                      8 samples   32 bytes  7.0%

    Ran 1,000 periods, with 1,000 samples in the busiest queue
      speaker  samples    peak     rms
      ahead      1,000  0.5000  0.5000
      cut        1,000  0.0000  0.0000
      kept       1,000  0.5000  0.5000
    Every sample matches the naive run's.
    """
  expect_report(graph, "run g --samples 1000 --check", expected)
}

test "a lowpass after feedback passes a signal that's too loud to boost" with scenarios {
  graph = """
    one = oscillator frequency=0
    loud = gain by=1e25
    sum = add
    tap = split
    mute = gain by=0
    smooth = lowpass taps=2 cutoff=0.25
    quiet = gain by=1e-25
    out = speaker
    one -> loud -> sum -> tap -> smooth -> quiet -> out
    tap -> mute -> sum initial 100*0
    """
  expected = """
    Schedule of one period, with 8 firings
      one loud sum tap smooth quiet out mute

    Nodes, in the order that they first fire
      node    firings
      one           1
      loud          1
      sum           1
      tap           1
      smooth        1
      quiet         1
      out           1
      mute          1

    Queues, in samples
      queue            gives  takes  initial  size  offset  live
      one -> loud          1      1        0     1     100  one..loud
      loud -> sum          1      1        0     1     101  loud..sum
      sum -> tap           1      1        0     1     100  sum..tap
      tap -> smooth        1      1        0     1     101  tap..smooth
      smooth -> quiet      1      1        0     1     100  smooth..quiet
      quiet -> out         1      1        0     1     101  quiet..out
      tap -> mute          1      1        0     1     102  tap..mute
      mute -> sum          1      1      100   100       0  always

    Queue memory
      separate queues, each holding a whole period  108 samples  432 bytes
      separate queues, with this schedule           107 samples  428 bytes
      one shared block                              103 samples  412 bytes
      saved by nesting the loops                       1 sample    4 bytes  0.9%
      saved by sharing the block                      4 samples   16 bytes  3.7%

    Ran 100 periods, with 100 samples in the busiest queue
      speaker  samples    peak     rms
      out          100  1.0000  0.9962
    Every sample matches the naive run's.
    """
  expect_report(graph, "run g --samples 100 --check", expected)
}

test "--out saves the speaker's samples" with scenarios {
  with_graph(two_samples, () => {
    expect run_command("run g -n 2 --out a.wav").exit_code == 0
    expect read_file_bytes("a.wav") == concat([wav.header(100, 2), [0, 0x40, 1, 0x80]])
  })
}

test "--out never overwrites the graph" with scenarios {
  graph = each(two_samples, "a = antenna\nout = speaker\na -> out\n")
  with_graph(graph, () => {
    expect run_command("run g {each("-o", "--out")} ./g")
      == CommandResult { exit_code: 2, stderr: "radioflow: --out would overwrite the graph\n" }
    expect read_file("g") == graph
  })
}

test "--out is refused before the run if it can't work" with scenarios {
  with_graph(two_samples, () => {
    expect run_command("run g -n 2147483630 -o a.wav")
      == refused("that much audio won't fit in a WAV file, which holds 4 GiB")
    expect run_command("run g -n 2 -o nowhere/a.wav").exit_code == 2
  })
}

test "--out needs just one speaker" with scenarios {
  with_graph("a = block out=1,1\nb = speaker\nc = speaker\na -> b\na -> c", () => {
    expect run_command("run g -o a.wav")
      == refused("--out records one speaker, but the graph has 2")
  })
}
