// These tests run the real main on a simulated machine.
import server/scenarios { CommandResult, read_file, read_file_bytes, run_command, write_file }
import ./graphs

// Runs a test's commands on a machine that has the graph in a file named g.
fn with_graph(graph: Str, scene: fn()) {
  scenarios.run(main, autostart: false, files: [("g", graph)], scene)
}

// How a command ends if it succeeds with this report.
fn printed(text: Str) -> CommandResult { CommandResult { stdout: "{text}\n" } }

fn expect_report(graph: Str, command: Str, expected: Str) {
  with_graph(graph, () => { expect run_command(command) == printed(expected) })
}

fn refused(message: Str) -> CommandResult {
  CommandResult { exit_code: 1, stderr: "radioflow: {message}\n" }
}

test "compile prints the schedule, the layout and the memory saved" with scenarios {
  graph = """
    a = block out=1
    b = block in=4 out=1
    c = block in=3 out=5
    d = speaker
    a -> b -> c -> d
    """
  expected = """
    Schedule of one period, with 21 firings
      3(4(a) b) c 5(d)

    Nodes, in the order that they first fire
      node  firings
      a          12
      b           3
      c           1
      d           5

    Queues, in samples
      queue   gives  takes  initial  size  offset  live
      a -> b      1      4        0     4       0  a..b
      b -> c      1      3        0     3       5  a..c
      c -> d      5      1        0     5       0  c..d

    Queue memory
      separate queues, each holding a whole period  20 samples  80 bytes
      separate queues, with this schedule           12 samples  48 bytes
      one shared block                               8 samples  32 bytes
      saved by nesting the loops                     8 samples  32 bytes  40.0%
      saved by sharing the block                     4 samples  16 bytes  33.3%
    """
  expect_report(graph, "compile g", expected)
}

test "a mistake in the graph exits with 1, and a missing file with 2" with scenarios {
  with_graph("a = valve", () => {
    expect run_command("compile g") == refused("line 1: `valve` isn't a kind of node")
    expect run_command("compile x")
      == CommandResult { exit_code: 2, stderr: "radioflow: \"x\": no such file or folder\n" }
    expect run_command("--help").stdout.contains("usage")
  })
}

test "inconsistent rates are explained" with scenarios {
  graph = """
    fork = block out=1,1
    half = block in=2 out=1
    join = block in=1,1
    fork -> half -> join
    fork -> join
    """
  with_graph(graph, () => {
    expect run_command("compile g") == refused("""
      the rates are inconsistent, so a queue would run dry or grow forever
        half and join fire in the ratio 1:1, going by
          line 4: half -> join gives 1 and takes 1
        but half and join fire in the ratio 1:2, going by
          line 4: fork -> half gives 1 and takes 2
          line 5: fork -> join gives 1 and takes 1
      """)
  })
}

test "a node that unbalances its own queue is explained" with scenarios {
  with_graph("a = block in=1 out=2\na -> a initial 0", () => {
    expect run_command("compile g") == refused("""
      the rates are inconsistent, so a queue would run dry or grow forever
        a has to take from its own queue as many samples as it gives:
          line 2: a -> a gives 2 and takes 1
      """)
  })
}

const too_large =
  "the rates are consistent, but a period's samples and the initial ones come to more than 2^56"

test "a period that's too long to count is refused" with scenarios {
  with_graph("a = block out=1000000007\nb = block in=1000000009\na -> b", () => {
    expect run_command("compile g") == refused(too_large)
  })
}

test "a graph that's too large for its initial samples is told about those" with scenarios {
  with_graph("a = antenna\nb = speaker\na -> b initial 72057594037927936*0", () => {
    result = run_command("compile g")
    expect result.exit_code == 1 and result.stderr.contains("initial")
  })
}

// It's refused for the sum, so neither part has to be over the limit by itself.
test "a graph that's too large is told nothing false about its size" (part: u32) with scenarios {
  moved = each(1 + Int(part), (1 << 56) - Int(part))
  initial = (1 << 56) + 1 - moved
  with_graph("a = block out=1\nb = block in={moved}\na -> b initial {initial}*0", () => {
    expect run_command("compile g") == refused(too_large)
  })
}

test "a deadlock is explained by its circle, without the nodes that only wait for it"
    with scenarios {
  graph = """
    out = speaker
    a = block in=2 out=2,1
    b = block in=3 out=3
    a -> b -> a initial 3*0
    a -> out
    """
  with_graph(graph, () => {
    expect run_command("compile g") == refused("""
      the graph deadlocks, with these nodes waiting in a circle
          line 4: a needs 2 samples, but b -> a has 1
          line 4: b needs 3 samples, but a -> b has 2
        Give one of those queues more initial samples.
      """)
  })
}

test "run prints the plan, and then plays whole periods" with scenarios {
  with_graph("a = block out=2\nb = speaker\na -> b initial 0.5 3*-0.5", () => {
    plan_text = run_command("compile g").stdout
    summary = """
      Ran 2 periods, with 4 samples in the busiest queue
        speaker  samples    peak     rms
        b              4  0.5000  0.5000
      """
    expect run_command("run g -n 3") == printed("{plan_text}\n{summary}")
    expect run_command("run g --samples 4 --check").stdout
      == "{plan_text}\n{summary}\nEvery sample matches the naive run's.\n"
    expect run_command("run g -n 3 --as-printed") == run_command("run g -n 3")
    expect run_command("run g -n 0").exit_code == 2
  })
}

test "a graph with no speaker compiles, but isn't run" with scenarios {
  with_graph("a = block out=2\nb = block in=3\na -> b", () => {
    expect run_command("compile g").exit_code == 0
    expect run_command("run g") == refused("the graph has no speaker, so there's nothing to hear")
  })
}

const two_samples = "a = block out=1\nb = speaker rate=100\na -> b initial 0.5 -2"

test "--out saves the speaker's samples" with scenarios {
  with_graph(two_samples, () => {
    expect run_command("run g -n 2 --out a.wav").exit_code == 0
    expect read_file_bytes("a.wav") == concat([wav.header(100, 2), [0, 0x40, 1, 0x80]])
  })
}

test "--out never overwrites the graph" with scenarios {
  graph = each(two_samples, "a = antenna\nout = speaker\na -> out\n")
  with_graph(graph, () => {
    expect run_command("run g {each("-o", "--out")} ./g")
      == CommandResult { exit_code: 2, stderr: "radioflow: --out would overwrite the graph\n" }
    expect read_file("g") == graph
  })
}

test "--out is refused before the run if it can't work" with scenarios {
  with_graph(two_samples, () => {
    expect run_command("run g -n 2147483630 -o a.wav")
      == refused("that much audio won't fit in a WAV file, which holds 4 GiB")
    expect run_command("run g -n 2 -o nowhere/a.wav").exit_code == 2
  })
}

test "--out needs just one speaker" with scenarios {
  with_graph("a = block out=1,1\nb = speaker\nc = speaker\na -> b\na -> c", () => {
    expect run_command("run g -o a.wav")
      == refused("--out records one speaker, but the graph has 2")
  })
}

test "the largest period compiles and is reported" with scenarios {
  with_graph("a = block out=1\nb = block in=72057594037927936\na -> b", () => {
    result = run_command("compile g")
    expect result.exit_code == 0 and result.stdout.contains("  72057594037927936(a) b\n")
    expect result.stdout.contains("288,230,376,151,711,744 bytes")
  })
}

test "a damaged graph is compiled or refused, and never panics" (position: u16, digit: u8) {
  var text = copy graphs.am_receiver.bytes
  replacements = "0123456789 \n#=/*-.,ea"
  text[Int(position) * 7 % text.size] = replacements[Int(digit) % replacements.size]
  graph = notation.parse(text.utf8_lossy()) catch _ { return }
  compiled = compile(graph) catch _ { return }
  expect report.describe(graph, compiled).contains("one shared block")
}

test "a split's plan stays depth first if no other order would save memory" with scenarios {
  graph = """
    aerial = antenna
    fork = split
    right = speaker rate=48000
    down1 = lowpass taps=8 cutoff=0.005 down=120
    up1 = lowpass taps=8 cutoff=0.4 up=30
    left = speaker rate=96000
    down0 = lowpass taps=8 cutoff=0.005 down=80
    up0 = lowpass taps=8 cutoff=0.4 up=40
    aerial -> fork
    fork -> up0 -> down0 -> left
    fork -> up1 -> down1 -> right
    """
  expected = """
    Schedule of one period, with 22 firings
      2(2(aerial fork up0) down0 left) 4(up1) down1 right

    Nodes, in the order that they first fire
      node    firings
      aerial        4
      fork          4
      up0           4
      down0         2
      left          2
      up1           4
      down1         1
      right         1

    Queues, in samples
      queue           gives  takes  initial  size  offset  live
      aerial -> fork      1      1        0     1      80  aerial..fork
      fork -> up0         1      1        0     1      81  fork..up0
      up0 -> down0       40     80        0    80       0  aerial..down0
      down0 -> left       1      1        0     1      80  down0..left
      fork -> up1         1      1        0     4     120  aerial..up1
      up1 -> down1       30    120        0   120       0  up1..down1
      down1 -> right      1      1        0     1     120  down1..right

    Queue memory
      separate queues, each holding a whole period  295 samples  1,180 bytes
      separate queues, with this schedule           208 samples    832 bytes
      one shared block                              124 samples    496 bytes
      saved by nesting the loops                     87 samples    348 bytes  29.4%
      saved by sharing the block                     84 samples    336 bytes  40.3%
    """
  expect_report(graph, "compile g", expected)
}

test "a deadlock in one branch of a split is explained" with scenarios {
  graph = """
    aerial = antenna
    fork = split
    out = speaker rate=192000
    slow = lowpass taps=16 cutoff=0.02 down=24
    volume = mixer
    tap = split
    control = agc window=80 target=0.5
    voice = speaker
    aerial -> fork -> out
    fork -> slow -> volume -> tap -> voice
    tap -> control -> volume initial 79*1
    """
  with_graph(graph, () => {
    expect run_command("compile g") == refused("""
      the graph deadlocks, with these nodes waiting in a circle
          line 11: volume needs 1 sample, but control -> volume has 0
          line 11: control needs 80 samples, but tap -> control has 79
          line 10: tap needs 1 sample, but volume -> tap has 0
        Give one of those queues more initial samples.
      """)
  })
}

test "a speaker beside a chain of decimators plays in the innermost loop" with scenarios {
  expected = """
    Schedule of one period, with 301,010,102 firings
      100(100(100(100(aerial fork out) d1) d2) d3) d4 meter

    Nodes, in the order that they first fire
      node        firings
      aerial  100,000,000
      fork    100,000,000
      out     100,000,000
      d1        1,000,000
      d2           10,000
      d3              100
      d4                1
      meter             1

    Queues, in samples
      queue           gives  takes  initial  size  offset  live
      aerial -> fork      1      1        0     1     400  aerial..fork
      fork -> out         1      1        0     1     401  fork..out
      fork -> d1          1    100        0   100       0  aerial..d1
      d1 -> d2            1    100        0   100     100  aerial..d2
      d2 -> d3            1    100        0   100     200  aerial..d3
      d3 -> d4            1    100        0   100     300  aerial..d4
      d4 -> meter         1      1        0     1       0  d4..meter

    Queue memory
      separate queues, each holding a whole period  301,010,101 samples  1,204,040,404 bytes
      separate queues, with this schedule                   403 samples          1,612 bytes
      one shared block                                      402 samples          1,608 bytes
      saved by nesting the loops                    301,009,698 samples  1,204,038,792 bytes  99.9%
      saved by sharing the block                               1 sample              4 bytes   0.2%
    """
  expect_report(graphs.meter, "compile g", expected)
}

test "branches of three rates are nested from the fastest out" with scenarios {
  expected = """
    Schedule of one period, with 498 firings
      8(6(4(aerial fork) fast wide) mid voice) slow level

    Nodes, in the order that they first fire
      node    firings
      aerial      192
      fork        192
      fast         48
      wide         48
      mid           8
      voice         8
      slow          1
      level         1

    Queues, in samples
      queue           gives  takes  initial  size  offset  live
      aerial -> fork      1      1        0     1     220  aerial..fork
      fork -> fast        1      4        0     4     216  aerial..fast
      fast -> wide        1      1        0     1     220  fast..wide
      fork -> mid         1     24        0    24     192  aerial..mid
      mid -> voice        1      1        0     1     216  mid..voice
      fork -> slow        1    192        0   192       0  aerial..slow
      slow -> level       1      1        0     1     192  slow..level

    Queue memory
      separate queues, each holding a whole period  825 samples  3,300 bytes
      separate queues, with this schedule           224 samples    896 bytes
      one shared block                              221 samples    884 bytes
      saved by nesting the loops                    601 samples  2,404 bytes  72.8%
      saved by sharing the block                      3 samples     12 bytes   1.3%
    """
  summary = """
    Ran 500 periods, with 96,000 samples in the busiest queue
      speaker  samples    peak     rms
      wide      24,000  0.0226  0.0081
      voice      4,000  0.0037  0.0010
      level        500  0.0032  0.0010
    Every sample matches the naive run's.
    """
  with_graph(graphs.three_rates, () => {
    expect run_command("compile g") == printed(expected)
    expect run_command("run g -n 96000 --check") == printed("{expected}\n\n{summary}")
  })
}

test "a branch that decimates goes ahead of one that waits for a whole frame" with scenarios {
  expected = """
    Schedule of one period, with 1,226 firings
      25(5(4(aerial fork) fine) finer) frames 25(coarse sum out)

    Nodes, in the order that they first fire
      node    firings
      aerial      500
      fork        500
      fine        125
      finer        25
      frames        1
      coarse       25
      sum          25
      out          25

    Queues, in samples
      queue             gives  takes  initial  size  offset  live
      aerial -> fork        1      1        0     1     509  aerial..fork
      fork -> frames        1    500        0   500       0  aerial..frames
      frames -> coarse    500     20        0   500     500  frames..out
      coarse -> sum         1      1        0     1       0  coarse..sum
      fork -> fine          1      4        0     4     505  aerial..fine
      fine -> finer         1      5        0     5     500  aerial..finer
      finer -> sum          1      1        0    25   1,000  always
      sum -> out            1      1        0     1       1  sum..out

    Queue memory
      separate queues, each holding a whole period  2,200 samples  8,800 bytes
      separate queues, with this schedule           1,037 samples  4,148 bytes
      one shared block                              1,025 samples  4,100 bytes
      saved by nesting the loops                    1,163 samples  4,652 bytes  52.8%
      saved by sharing the block                       12 samples     48 bytes   1.1%
    """
  summary = """
    Ran 192 periods, with 96,000 samples in the busiest queue
      speaker  samples    peak     rms
      out        4,800  0.6268  0.1848
    Every sample matches the naive run's.
    """
  with_graph(graphs.rejoined, () => {
    expect run_command("compile g") == printed(expected)
    expect run_command("run g -n 96000 --check --as-printed") == printed("{expected}\n\n{summary}")
  })
}

// The settings go on the lowpass.
fn small_receiver(settings: Str = "") -> Text {
  """
    aerial = antenna
    slow = lowpass taps=15 cutoff=0.1 down=4 {settings}
    out = speaker rate=48000
    aerial -> slow -> out
    """
}

test "a node's cycles and state don't change what compile and run give" with scenarios {
  expected = """
    Schedule of one period, with 6 firings
      4(aerial) slow out

    Nodes, in the order that they first fire
      node    firings
      aerial        4
      slow          1
      out           1

    Queues, in samples
      queue           gives  takes  initial  size  offset  live
      aerial -> slow      1      4        0     4       0  aerial..slow
      slow -> out         1      1        0     1       4  slow..out

    Queue memory
      separate queues, each holding a whole period  5 samples  20 bytes
      separate queues, with this schedule           5 samples  20 bytes
      one shared block                              5 samples  20 bytes
      saved by nesting the loops                    0 samples   0 bytes  0.0%
      saved by sharing the block                    0 samples   0 bytes  0.0%
    """
  with_graph(small_receiver("cycles=500 state=0"), () => {
    expect run_command("compile g") == printed(expected)

    write_file("plain", small_receiver())
    expect run_command("run g -n 400 -o a.wav") == run_command("run plain -n 400 -o b.wav")
    expect read_file_bytes("a.wav") is some(audio) and read_file_bytes("b.wav") == audio
  })
}

fn first_line(result: CommandResult) -> Text { result.stdout.cut('\n').0 }

test "the load is rounded up, and the least clock just keeps up" with scenarios {
  with_graph(small_receiver(), () => {
    for (clock, load) in [
      (1_200_000, "100.0"),
      (1_200_001, "100.0"),
      (2_399_999, "50.1"),
      (2_400_000, "50.0"),
      (1_000_000_000_000, "0.1"),
    ] {
      expect first_line(run_command("fit g --clock {clock}"))
        == "At {clock.with_commas()} Hz the load is {load}%, and the least clock is 1,200,000 Hz"
    }

    expect run_command("fit g --clock 1199999") == too_slow("1,200,000")
  })
}

fn too_slow(least_clock: Str) -> CommandResult {
  refused("the clock is too slow, and the least clock is {least_clock} Hz")
}

test "the least clock is rounded up, however large it is" with scenarios {
  (graph, least_clock) = each(
    ("a = antenna\nb = block in=7 cycles=1\na -> b", "219,429"),
    (
      "a = antenna\nb = block in=1 out=99999998\nc = block in=1 cycles={1 << 56}\na -> b -> c",
      "1,383,505,777,858,100,279,835,672,576,000",
    ),
  )
  with_graph(graph, () => {
    expect run_command("fit g --clock 1") == too_slow(least_clock)
  })
}

test "a bad clock exits with 2" with scenarios {
  options = each("", "--clock", "--clock 0", "--clock -1", "--clock 1.5", "--clock 1000000000001")
  with_graph(small_receiver(), () => {
    result = run_command("fit g {options}")
    expect result.exit_code == 2 and result.stdout == ""
  })
}

test "fit gives the first refusal that applies" with scenarios {
  // Each graph has the faults of those below it too.
  long = "m = block out=1\nn = block in=100000000\nm -> n\n"
  speakers = "p = block out=1,1,1\nq = speaker rate=192000\nr = speaker\ns = speaker rate=9\n"
    + "p -> s\np -> r\np -> q\n"
  antennas = "a = antenna\nb = antenna\nc = antenna\nd = antenna\ne = block in=1,1,3,2\n"
    + "a -> e\nb -> e\nc -> e\nd -> e\n"
  antenna = "a = antenna\nb = block in=1\na -> b\n"
  (graph, message) = each(
    (speakers + long, "the graph has no antenna, so nothing sets its pace"),
    (
      speakers + long + antennas,
      "the antennas have to fire equally often, but in a period a fires 1 time and c fires 3 times",
    ),
    (speakers + long + antenna, "r has rate=8000, but the graph gives it 192000 samples a second"),
    (long + antenna, "a period has 100,000,003 firings, and the limit is 100,000,000"),
    (antenna, "the clock is too slow, and the least clock is 384,000 Hz"),
  )
  with_graph(graph, () => { expect run_command("fit g --clock 1") == refused(message) })
}

test "fit refuses what compile does, in the same words" with scenarios {
  graph = each(
    "a = valve",
    "a = block in=1 out=2\na -> a initial 0",
    "a = block out=1000000007\nb = block in=1000000009\na -> b",
    "a = block in=1 out=1\na -> a",
  )
  with_graph(graph, () => {
    result = run_command("fit g --clock 1")
    expect result.exit_code == 1 and result == run_command("compile g")
  })
}

test "a speaker's true rate is given in its lowest terms" with scenarios {
  (filter, actual) = each(
    ("lowpass taps=32 cutoff=0.05 down=7", "192000/7"),
    ("block in=2560 out=147", "11025"),
    ("block in=7 out={1 << 55}", "6917529027641081856000/7"),
  )
  graph = "aerial = antenna\nslow = {filter}\nout = speaker rate=27429\naerial -> slow -> out"
  with_graph(graph, () => {
    expect run_command("fit g --clock 1")
      == refused("out has rate=27429, but the graph gives it {actual} samples a second")
  })
}

test "a period may have 100,000,000 firings, and no more" with scenarios {
  (taken, expected) = each(
    (99_999_999, too_slow("384,000")),
    (100_000_000, refused("a period has 100,000,001 firings, and the limit is 100,000,000")),
  )
  with_graph("aerial = antenna\nmeter = block in={taken}\naerial -> meter", () => {
    expect run_command("fit g --clock 1") == expected
  })
}

test "a bad amount of RAM exits with 2" with scenarios {
  ram = each("", "0", "-1", "8K", "72057594037927937")
  with_graph(small_receiver(), () => {
    result = run_command("fit g --clock 1200000 --ram {ram}")
    expect result.exit_code == 2 and result.stdout == ""
  })
}

fn over_ram(text: Str, excess: Str) -> CommandResult {
  stderr = "radioflow: the memory in all is {excess} over --ram\n"
  CommandResult { ..printed(text), exit_code: 1, stderr }
}

test "fit reports a receiver that keeps the processor busy all the time" with scenarios {
  expected = """
    At 1,200,000 Hz the load is 100.0%, and the least clock is 1,200,000 Hz

    Nodes, with cycles in a period and memory in samples
      node    cycles  state  weights  buffer
      aerial       4      0        0       3
      slow        20     14       15       0
      out          1      0        0       1

    Speakers, with starts in microseconds
      speaker    rate  start
      out      48,000     34

    Memory
      one shared block   5 samples   20 bytes
      state             14 samples   56 bytes
      weights           15 samples   60 bytes
      buffers            4 samples   16 bytes
      in all            38 samples  152 bytes
    """
  expect_report(small_receiver(), "fit g --clock 1200000", expected)
}

test "the AM receiver doesn't fit in 8 KiB at 16 MHz" with scenarios {
  expected = """
    At 16,000,000 Hz the load is 46.4%, and the least clock is 7,418,050 Hz

    Nodes, with cycles in a period and memory in samples
      node      cycles  state  weights  buffer
      aerial     7,680      0        0     171
      fork      23,040      0        0       0
      cosine     7,680      1        0       0
      sine       7,680      1        0       0
      mix_i     23,040      0        0       0
      mix_q     23,040      0        0       0
      wide_i    70,080     63       64       0
      wide_q    70,080     63        0       0
      narrow_i  16,640     47       48       0
      narrow_q  16,640     47        0       0
      detector     960      0        0       0
      volume       960      0        0       0
      tap          960      0        0       0
      control      640      1        0       0
      audio        640      1        0       0
      to_11200  11,520     23      168       0
      to_9800    7,112     15      112       0
      to_11025   7,889     15      144       0
      out          441      0        0     435

    Speakers, with starts in microseconds
      speaker    rate   start
      out      11,025  40,378

    Memory
      one shared block    713 samples  2,852 bytes
      state               277 samples  1,108 bytes
      weights             536 samples  2,144 bytes
      buffers             606 samples  2,424 bytes
      in all            2,132 samples  8,528 bytes
    """
  with_graph(graphs.am_receiver, () => {
    expect run_command("fit g --clock 16000000 --ram 8192") == over_ram(expected, "336 bytes")
  })
}

test "a receiver with two antennas and its own costs just fits its RAM" with scenarios {
  graph = """
    north = antenna
    south = antenna cycles=5
    low_n = lowpass taps=16 cutoff=1/16 down=4
    low_s = lowpass taps=16 cutoff=0.0625 down=4 state=20
    sum = add
    fork = split
    line = speaker rate=48000
    voice = lowpass taps=16 cutoff=0.05 down=6 cycles=300
    level = agc window=10 target=0.5 state=0
    phones = speaker
    lamp = block out=3 cycles=900 state=4
    panel = block in=2
    north -> low_n -> sum
    south -> low_s -> sum
    sum -> fork -> line
    fork -> voice -> level -> phones
    lamp -> panel
    """
  expected = """
    At 12,000,000 Hz the load is 61.5%, and the least clock is 7,372,800 Hz

    Nodes, with cycles in a period and memory in samples
      node    cycles  state  weights  buffer
      north      240      0        0      35
      south    1,200      0        0      35
      low_n    1,260     15       16       0
      low_s    1,260     20        0       0
      sum        180      0        0       0
      fork       180      0        0       0
      line        60      0        0      10
      voice    3,000     15       16       0
      level       20      0        0       0
      phones      10      0        0      10
      lamp     1,800      4        0       0
      panel        6      0        0       0

    Speakers, with starts in microseconds
      speaker    rate  start
      line     48,000    216
      phones    8,000  1,280

    Memory
      one shared block   25 samples  100 bytes
      state              54 samples  216 bytes
      weights            32 samples  128 bytes
      buffers            90 samples  360 bytes
      in all            201 samples  804 bytes
    """
  with_graph(graph, () => {
    expect run_command("fit g --clock 12000000 --ram 804") == printed(expected)
    expect run_command("fit g --clock 12000000 --ram 803") == over_ram(expected, "1 byte")
  })
}

test "a speaker that runs ahead after the first period gets room for that" with scenarios {
  graph = """
    aerial = antenna
    smooth = lowpass taps=27 cutoff=0.1
    out = speaker rate=192000
    aerial -> smooth initial 0
    smooth -> out
    """
  expected = """
    At 12,000,000 Hz the load is 49.6%, and the least clock is 5,952,000 Hz

    Nodes, with cycles in a period and memory in samples
      node    cycles  state  weights  buffer
      aerial       1      0        0       1
      smooth      29     26       27       0
      out          1      0        0       2

    Speakers, with starts in microseconds
      speaker     rate  start
      out      192,000      3

    Memory
      one shared block   2 samples    8 bytes
      state             26 samples  104 bytes
      weights           27 samples  108 bytes
      buffers            3 samples   12 bytes
      in all            58 samples  232 bytes
    """
  expect_report(graph, "fit g --clock 12000000", expected)
}

test "a report with no speaker leaves that section out" with scenarios {
  expected = """
    At 384,000 Hz the load is 100.0%, and the least clock is 384,000 Hz

    Nodes, with cycles in a period and memory in samples
      node    cycles  state  weights  buffer
      meter        1      0        0       0
      aerial       1      0        0       1

    Memory
      one shared block   1 sample  4 bytes
      state             0 samples  0 bytes
      weights           0 samples  0 bytes
      buffers            1 sample  4 bytes
      in all            2 samples  8 bytes
    """
  expect_report(
    "meter = block in=1\naerial = antenna\naerial -> meter",
    "fit g --clock 384000",
    expected,
  )
}

test "memory is added up exactly, even past 2^64" with scenarios {
  var graph = "n0 = antenna\nmeter = block in=1\n"
  for n in 1..=300 {
    graph.add("n{n} = lowpass taps={1 << 56} cutoff={n}/1000 cycles=1\nn{n - 1} -> n{n}\n")
  }

  with_graph(graph + "n300 -> meter", () => {
    result = run_command("fit g --clock 1000000000000 --ram {1 << 56}")
    expect result.exit_code == 1
      and result.stderr.contains(" 172,866,168,096,989,117,276 bytes over")
    expect result.stdout.contains(
      " 43,234,556,422,756,761,303 samples  172,938,225,691,027,045,212 bytes"
    )
  })
}

test "the gap below a fixed queue counts, and the saving is never less than nothing"
    with scenarios {
  graph = """
    a = block out=2
    b = block in=3
    a -> b at 1000000000
    """
  expected = """
    Schedule of one period, with 5 firings
      3(a) 2(b)

    Nodes, in the order that they first fire
      node  firings
      a           3
      b           2

    Queues, in samples
      queue   gives  takes  initial  size         offset  live
      a -> b      2      3        0     6  1,000,000,000  always

    Queue memory
      separate queues, each holding a whole period              6 samples             24 bytes
      separate queues, with this schedule                       6 samples             24 bytes
      one shared block                              1,000,000,006 samples  4,000,000,024 bytes
      saved by nesting the loops                                0 samples              0 bytes  0.0%
      saved by sharing the block                                0 samples              0 bytes  0.0%
    """
  expect_report(graph, "compile g", expected)
}

test "a queue goes below a fixed one if there's room, and a node may be named `at`" with scenarios {
  graph = """
    a = antenna
    slow = lowpass taps=8 cutoff=0.1 down=4
    at = speaker rate=48000
    a -> slow -> at at 6
    """
  expected = """
    Schedule of one period, with 6 firings
      4(a) slow at

    Nodes, in the order that they first fire
      node  firings
      a           4
      slow        1
      at          1

    Queues, in samples
      queue       gives  takes  initial  size  offset  live
      a -> slow       1      4        0     4       0  a..slow
      slow -> at      1      1        0     1       6  slow..at

    Queue memory
      separate queues, each holding a whole period  5 samples  20 bytes
      separate queues, with this schedule           5 samples  20 bytes
      one shared block                              7 samples  28 bytes
      saved by nesting the loops                    0 samples   0 bytes  0.0%
      saved by sharing the block                    0 samples   0 bytes  0.0%
    """
  expect_report(graph, "compile g", expected)
}

test "a queue goes above a fixed one if there's no room below it" with scenarios {
  graph = """
    a = antenna
    slow = lowpass taps=8 cutoff=0.1 down=4
    out = speaker rate=48000
    a -> slow
    slow -> out at 2
    """
  expected = """
    Schedule of one period, with 6 firings
      4(a) slow out

    Nodes, in the order that they first fire
      node  firings
      a           4
      slow        1
      out         1

    Queues, in samples
      queue        gives  takes  initial  size  offset  live
      a -> slow        1      4        0     4       3  a..slow
      slow -> out      1      1        0     1       2  slow..out

    Queue memory
      separate queues, each holding a whole period  5 samples  20 bytes
      separate queues, with this schedule           5 samples  20 bytes
      one shared block                              7 samples  28 bytes
      saved by nesting the loops                    0 samples   0 bytes  0.0%
      saved by sharing the block                    0 samples   0 bytes  0.0%
    """
  expect_report(graph, "compile g", expected)
}

test "fixed queues may share memory if they're never live together" with scenarios {
  graph = """
    a = antenna
    wide = lowpass taps=64 cutoff=0.05 down=8
    louder = gain by=2
    fine = lowpass taps=16 cutoff=0.4 up=3
    out = speaker rate=72000
    a -> wide at 0
    wide -> louder at 9
    louder -> fine at 8
    fine -> out at 0
    """
  expected = """
    Schedule of one period, with 14 firings
      8(a) wide louder fine 3(out)

    Nodes, in the order that they first fire
      node    firings
      a             8
      wide          1
      louder        1
      fine          1
      out           3

    Queues, in samples
      queue           gives  takes  initial  size  offset  live
      a -> wide           1      8        0     8       0  a..wide
      wide -> louder      1      1        0     1       9  wide..louder
      louder -> fine      1      1        0     1       8  louder..fine
      fine -> out         3      1        0     3       0  fine..out

    Queue memory
      separate queues, each holding a whole period  13 samples  52 bytes
      separate queues, with this schedule           13 samples  52 bytes
      one shared block                              10 samples  40 bytes
      saved by nesting the loops                     0 samples   0 bytes   0.0%
      saved by sharing the block                     3 samples  12 bytes  23.0%
    """
  expect_report(graph, "compile g", expected)
}

test "a fixed queue keeps its plan, though a firing's samples wrap around in it" with scenarios {
  graph = """
    a = antenna
    l = lowpass taps=8 cutoff=0.1 down=8
    o = speaker rate=24000
    a -> l at 0 initial 3*0
    l -> o
    """
  expected = """
    Schedule of one period, with 10 firings
      8(a) l o

    Nodes, in the order that they first fire
      node  firings
      a           8
      l           1
      o           1

    Queues, in samples
      queue   gives  takes  initial  size  offset  live
      a -> l      1      8        3    11       0  always
      l -> o      1      1        0     1      11  l..o

    Queue memory
      separate queues, each holding a whole period  12 samples  48 bytes
      separate queues, with this schedule           12 samples  48 bytes
      one shared block                              12 samples  48 bytes
      saved by nesting the loops                     0 samples   0 bytes  0.0%
      saved by sharing the block                     0 samples   0 bytes  0.0%
    """
  expect_report(graph, "compile g", expected)
}

test "a run as printed plays in a block of fixed queues" with scenarios {
  graph = """
    tone = oscillator frequency=1/40
    quiet = gain by=1/4
    sum = add
    fork = split
    fade = gain by=1/2
    out = speaker
    tone -> quiet at 0
    quiet -> sum at 1
    sum -> fork at 2
    fork -> out at 3
    fork -> fade at 4
    fade -> sum at 64 initial 9*0 0.25
    """
  expected = """
    Schedule of one period, with 6 firings
      tone quiet sum fork out fade

    Nodes, in the order that they first fire
      node   firings
      tone         1
      quiet        1
      sum          1
      fork         1
      out          1
      fade         1

    Queues, in samples
      queue          gives  takes  initial  size  offset  live
      tone -> quiet      1      1        0     1       0  tone..quiet
      quiet -> sum       1      1        0     1       1  quiet..sum
      sum -> fork        1      1        0     1       2  sum..fork
      fork -> out        1      1        0     1       3  fork..out
      fork -> fade       1      1        0     1       4  fork..fade
      fade -> sum        1      1       10    10      64  always

    Queue memory
      separate queues, each holding a whole period  16 samples   64 bytes
      separate queues, with this schedule           15 samples   60 bytes
      one shared block                              74 samples  296 bytes
      saved by nesting the loops                      1 sample    4 bytes  6.2%
      saved by sharing the block                     0 samples    0 bytes  0.0%

    Ran 1,000 periods, with 1,000 samples in the busiest queue
      speaker  samples    peak     rms
      out        1,000  0.2891  0.1583
    Every sample matches the naive run's.
    """
  expect_report(graph, "run g --samples 1000 --check --as-printed", expected)
}

test "fit counts the gap below a fixed queue" with scenarios {
  graph = """
    a = antenna
    slow = lowpass taps=8 cutoff=0.1 down=4
    out = speaker rate=48000
    a -> slow at 1000
    slow -> out
    """
  expected = """
    At 4,000,000 Hz the load is 21.6%, and the least clock is 864,000 Hz

    Nodes, with cycles in a period and memory in samples
      node  cycles  state  weights  buffer
      a          4      0        0       1
      slow      13      7        8       0
      out        1      0        0       1

    Speakers, with starts in microseconds
      speaker    rate  start
      out      48,000     20

    Memory
      one shared block  1,004 samples  4,016 bytes
      state                 7 samples     28 bytes
      weights               8 samples     32 bytes
      buffers               2 samples      8 bytes
      in all            1,021 samples  4,084 bytes
    """
  with_graph(graph, () => {
    expect run_command("fit g --clock 4000000 --ram 4000") == over_ram(expected, "84 bytes")
  })
}

test "an offset that's too high, or that comes after `initial`, is refused" with scenarios {
  pair = "a = block out=2\nb = block in=3\n"
  with_graph(pair + "a -> b at 1000000001\n", () => {
    expect run_command("compile g") == refused(
      "line 3: an offset is from 0 to 1,000,000,000, in digits alone, but found `1000000001`"
    )

    write_file("g", pair + "\na -> b initial 0 at 8\n")
    expect run_command("compile g")
      == refused("line 4: a line can only have one `at`, which goes before `initial`")
  })
}

test "fixed queues that clash are refused by each command, with both lines" with scenarios {
  graph = """
    a = antenna
    slow = lowpass taps=8 cutoff=0.1 down=4
    out = speaker rate=48000
    a -> slow at 1000
    slow -> out at 1003
    """
  with_graph(graph, () => {
    for command in ["compile g", "run g", "run g --as-printed", "fit g --clock 4000000"] {
      expect run_command(command) == refused("""
        two fixed queues would share memory while both are live
            line 4: a -> slow needs 4 samples at 1,000
            line 5: slow -> out needs 1 sample at 1,003
          Move one of those queues, or take away its `at`.
        """)
    }
  })
}

// The queue to `fast` needs 6 samples depth first, and 1 fastest first.
fn three_branches(last_offset: Int) -> Text {
  """
    a = block out=1,1,1
    fast = block in=1
    slow = block in=6
    mid = block in=2
    a -> fast at 0
    a -> slow at 1
    a -> mid at {last_offset}
    """
}

test "fixed queues that clash depth first get the other order, or are told of both" with scenarios {
  with_graph(three_branches(7), () => {
    result = run_command("compile g")
    expect result.exit_code == 0 and result.stdout.contains("  3(2(a fast) mid) slow\n")

    write_file("g", three_branches(6))
    expect run_command("compile g") == refused("""
      two fixed queues would share memory while both are live
          line 5: a -> fast needs 6 samples at 0
          line 6: a -> slow needs 6 samples at 1
        and so would these, with the nodes in the compiler's other order
          line 6: a -> slow needs 6 samples at 1
          line 7: a -> mid needs 2 samples at 6
        Move one of those queues, or take away its `at`.
      """)
  })
}

test "gaps that are too small to use can put a queue beyond 2^56" with scenarios {
  graph = """
    a = block in=1,1,1,1 out=1,1,1,1
    a -> a at 1000000000 initial {(1 << 56) - 700_000_000}*0
    a -> a at 300000000 initial 0
    a -> a at 600000000 initial 0
    a -> a initial 500000000*0
    """
  with_graph(graph, () => {
    result = run_command("compile g")
    expect result.exit_code == 0 and result.stdout.contains("  72,057,594,337,927,937  always\n")
    expect result.stdout.contains("  72,057,594,837,927,938 samples")
  })
}

test "a sample below 1e-30 is cut after feedback, but not ahead of it" with scenarios {
  graph = """
    one = oscillator frequency=0
    fork = split
    down0 = gain by=1e-31
    up0 = gain by=5e30
    ahead = speaker
    sum = add
    tap = split
    mute = gain by=0
    down1 = gain by=1e-31
    up1 = gain by=5e30
    cut = speaker
    down2 = gain by=2e-30
    up2 = gain by=2.5e29
    kept = speaker
    one -> fork -> down0 -> up0 -> ahead
    fork -> sum -> tap -> down1 -> up1 -> cut
    tap -> down2 -> up2 -> kept
    tap -> mute -> sum initial 100*0
    """
  expected = """
    Schedule of one period, with 14 firings
      one fork sum tap down2 up2 kept down1 up1 cut mute down0 up0 ahead

    Nodes, in the order that they first fire
      node   firings
      one          1
      fork         1
      sum          1
      tap          1
      down2        1
      up2          1
      kept         1
      down1        1
      up1          1
      cut          1
      mute         1
      down0        1
      up0          1
      ahead        1

    Queues, in samples
      queue          gives  takes  initial  size  offset  live
      one -> fork        1      1        0     1     100  one..fork
      fork -> down0      1      1        0     1     101  fork..down0
      down0 -> up0       1      1        0     1     100  down0..up0
      up0 -> ahead       1      1        0     1     101  up0..ahead
      fork -> sum        1      1        0     1     102  fork..sum
      sum -> tap         1      1        0     1     100  sum..tap
      tap -> down1       1      1        0     1     102  tap..down1
      down1 -> up1       1      1        0     1     100  down1..up1
      up1 -> cut         1      1        0     1     102  up1..cut
      tap -> down2       1      1        0     1     103  tap..down2
      down2 -> up2       1      1        0     1     100  down2..up2
      up2 -> kept        1      1        0     1     103  up2..kept
      tap -> mute        1      1        0     1     104  tap..mute
      mute -> sum        1      1      100   100       0  always

    Queue memory
      separate queues, each holding a whole period  114 samples  456 bytes
      separate queues, with this schedule           113 samples  452 bytes
      one shared block                              105 samples  420 bytes
      saved by nesting the loops                       1 sample    4 bytes  0.8%
      saved by sharing the block                      8 samples   32 bytes  7.0%

    Ran 1,000 periods, with 1,000 samples in the busiest queue
      speaker  samples    peak     rms
      ahead      1,000  0.5000  0.5000
      cut        1,000  0.0000  0.0000
      kept       1,000  0.5000  0.5000
    Every sample matches the naive run's.
    """
  expect_report(graph, "run g --samples 1000 --check", expected)
}

test "a lowpass after feedback passes a signal that's too loud to boost" with scenarios {
  graph = """
    one = oscillator frequency=0
    loud = gain by=1e25
    sum = add
    tap = split
    mute = gain by=0
    smooth = lowpass taps=2 cutoff=0.25
    quiet = gain by=1e-25
    out = speaker
    one -> loud -> sum -> tap -> smooth -> quiet -> out
    tap -> mute -> sum initial 100*0
    """
  expected = """
    Schedule of one period, with 8 firings
      one loud sum tap smooth quiet out mute

    Nodes, in the order that they first fire
      node    firings
      one           1
      loud          1
      sum           1
      tap           1
      smooth        1
      quiet         1
      out           1
      mute          1

    Queues, in samples
      queue            gives  takes  initial  size  offset  live
      one -> loud          1      1        0     1     100  one..loud
      loud -> sum          1      1        0     1     101  loud..sum
      sum -> tap           1      1        0     1     100  sum..tap
      tap -> smooth        1      1        0     1     101  tap..smooth
      smooth -> quiet      1      1        0     1     100  smooth..quiet
      quiet -> out         1      1        0     1     101  quiet..out
      tap -> mute          1      1        0     1     102  tap..mute
      mute -> sum          1      1      100   100       0  always

    Queue memory
      separate queues, each holding a whole period  108 samples  432 bytes
      separate queues, with this schedule           107 samples  428 bytes
      one shared block                              103 samples  412 bytes
      saved by nesting the loops                       1 sample    4 bytes  0.9%
      saved by sharing the block                      4 samples   16 bytes  3.7%

    Ran 100 periods, with 100 samples in the busiest queue
      speaker  samples    peak     rms
      out          100  1.0000  0.9962
    Every sample matches the naive run's.
    """
  expect_report(graph, "run g --samples 100 --check", expected)
}

test "a run as printed gives a circle's radius and its frequency" with scenarios {
  graph = """
    i = oscillator frequency=1/16
    q = oscillator frequency=1/16 phase=3/4
    fork_i = split
    fork_q = split
    am = envelope
    fm = discriminator
    size = speaker
    turn = speaker
    i -> fork_i -> am
    q -> fork_q -> am -> size
    fork_i -> fm
    fork_q -> fm -> turn
    """
  expected = """
    Schedule of one period, with 8 firings
      i fork_i q fork_q fm turn am size

    Nodes, in the order that they first fire
      node    firings
      i             1
      fork_i        1
      q             1
      fork_q        1
      fm            1
      turn          1
      am            1
      size          1

    Queues, in samples
      queue         gives  takes  initial  size  offset  live
      i -> fork_i       1      1        0     1       0  i..fork_i
      fork_i -> am      1      1        0     1       1  fork_i..am
      q -> fork_q       1      1        0     1       0  q..fork_q
      fork_q -> am      1      1        0     1       2  fork_q..am
      am -> size        1      1        0     1       0  am..size
      fork_i -> fm      1      1        0     1       3  fork_i..fm
      fork_q -> fm      1      1        0     1       4  fork_q..fm
      fm -> turn        1      1        0     1       0  fm..turn

    Queue memory
      separate queues, each holding a whole period  8 samples  32 bytes
      separate queues, with this schedule           8 samples  32 bytes
      one shared block                              5 samples  20 bytes
      saved by nesting the loops                    0 samples   0 bytes   0.0%
      saved by sharing the block                    3 samples  12 bytes  37.5%

    Ran 100 periods, with 100 samples in the busiest queue
      speaker  samples    peak     rms
      size         100  1.0000  1.0000
      turn         100  0.0625  0.0622
    Every sample matches the naive run's.
    """
  expect_report(graph, "run g --samples 100 --check --as-printed", expected)
}

test "unconnected parts each play their own shortest period, so one may last longer"
    with scenarios {
  graph = """
    one = oscillator frequency=0
    slow = lowpass taps=1 cutoff=0 down=10
    long = speaker
    other = oscillator frequency=1/2
    short = speaker
    one -> slow -> long
    other -> short
    """
  expected = """
    Schedule of one period, with 14 firings
      other short 10(one) slow long

    Nodes, in the order that they first fire
      node   firings
      other        1
      short        1
      one         10
      slow         1
      long         1

    Queues, in samples
      queue           gives  takes  initial  size  offset  live
      one -> slow         1     10        0    10       0  one..slow
      slow -> long        1      1        0     1      10  slow..long
      other -> short      1      1        0     1       0  other..short

    Queue memory
      separate queues, each holding a whole period  12 samples  48 bytes
      separate queues, with this schedule           12 samples  48 bytes
      one shared block                              11 samples  44 bytes
      saved by nesting the loops                     0 samples   0 bytes  0.0%
      saved by sharing the block                      1 sample   4 bytes  8.3%

    Ran 10 periods, with 100 samples in the busiest queue
      speaker  samples    peak     rms
      long          10  1.0000  1.0000
      short         10  1.0000  1.0000
    Every sample matches the naive run's.
    """
  expect_report(graph, "run g --samples 100 --check", expected)
}

test "a decimated branch can't be added to one that isn't" with scenarios {
  graph = """
    aerial = antenna
    fork = split
    half = lowpass taps=8 cutoff=0.2 down=2
    sum = add
    out = speaker
    aerial -> fork -> half -> sum -> out
    fork -> sum
    """
  with_graph(graph, () => {
    expect run_command("compile g") == refused("""
      the rates are inconsistent, so a queue would run dry or grow forever
        half and sum fire in the ratio 1:1, going by
          line 6: half -> sum gives 1 and takes 1
        but half and sum fire in the ratio 1:2, going by
          line 6: fork -> half gives 1 and takes 2
          line 7: fork -> sum gives 1 and takes 1
      """)
  })
}

test "fit refuses a queue that's fixed on another's last sample" with scenarios {
  graph = """
    a = antenna
    slow = lowpass taps=8 cutoff=0.1 down=8
    out = speaker rate=24000
    a -> slow at 16
    slow -> out at 23
    """
  with_graph(graph, () => {
    expect run_command("fit g --clock 4000000") == refused("""
      two fixed queues would share memory while both are live
          line 4: a -> slow needs 8 samples at 16
          line 5: slow -> out needs 1 sample at 23
        Move one of those queues, or take away its `at`.
      """)
  })
}
