// What `fit` reports, and then what it refuses.
import server/scenarios { CommandResult, read_file_bytes, run_command, write_file }
import /src/graphs
import /src/main { expect_report, over_ram, printed, refused, with_graph }

// The settings go on the lowpass.
fn small_receiver(settings: Str = "") -> Text {
  """
    aerial = antenna
    slow = lowpass taps=15 cutoff=0.1 down=4 {settings}
    out = speaker rate=48000
    aerial -> slow -> out
    """
}

fn first_line(result: CommandResult) -> Text { result.stdout.cut('\n').0 }

fn too_slow(least_clock: Str) -> CommandResult {
  refused("the clock is too slow, and the least clock is {least_clock} Hz")
}

test "fit reports a receiver that keeps the processor busy all the time" with scenarios {
  expected = """
    At 1,200,000 Hz the load is 100.0%, and the least clock is 1,200,000 Hz

    Nodes, with cycles in a period and memory in samples
      node    cycles  state  weights  buffer
      aerial       4      0        0       3
      slow        20     14       15       0
      out          1      0        0       1

    Speakers, with starts in microseconds
      speaker    rate  start
      out      48,000     34

    Memory
      one shared block   5 samples   20 bytes
      state             14 samples   56 bytes
      weights           15 samples   60 bytes
      buffers            4 samples   16 bytes
      in all            38 samples  152 bytes
    """
  expect_report(small_receiver(), "fit g --clock 1200000", expected)
}

test "the AM receiver doesn't fit in 8 KiB at 16 MHz" with scenarios {
  expected = """
    At 16,000,000 Hz the load is 46.4%, and the least clock is 7,418,050 Hz

    Nodes, with cycles in a period and memory in samples
      node      cycles  state  weights  buffer
      aerial     7,680      0        0     171
      fork      23,040      0        0       0
      cosine     7,680      1        0       0
      sine       7,680      1        0       0
      mix_i     23,040      0        0       0
      mix_q     23,040      0        0       0
      wide_i    70,080     63       64       0
      wide_q    70,080     63        0       0
      narrow_i  16,640     47       48       0
      narrow_q  16,640     47        0       0
      detector     960      0        0       0
      volume       960      0        0       0
      tap          960      0        0       0
      control      640      1        0       0
      audio        640      1        0       0
      to_11200  11,520     23      168       0
      to_9800    7,112     15      112       0
      to_11025   7,889     15      144       0
      out          441      0        0     435

    Speakers, with starts in microseconds
      speaker    rate   start
      out      11,025  40,378

    Memory
      one shared block    713 samples  2,852 bytes
      state               277 samples  1,108 bytes
      weights             536 samples  2,144 bytes
      buffers             606 samples  2,424 bytes
      in all            2,132 samples  8,528 bytes
    """
  with_graph(graphs.am_receiver, () => {
    expect run_command("fit g --clock 16000000 --ram 8192") == over_ram(expected, "336 bytes")
  })
}

test "a receiver with two antennas and its own costs just fits its RAM" with scenarios {
  graph = """
    north = antenna
    south = antenna cycles=5
    low_n = lowpass taps=16 cutoff=1/16 down=4
    low_s = lowpass taps=16 cutoff=0.0625 down=4 state=20
    sum = add
    fork = split
    line = speaker rate=48000
    voice = lowpass taps=16 cutoff=0.05 down=6 cycles=300
    level = agc window=10 target=0.5 state=0
    phones = speaker
    lamp = block out=3 cycles=900 state=4
    panel = block in=2
    north -> low_n -> sum
    south -> low_s -> sum
    sum -> fork -> line
    fork -> voice -> level -> phones
    lamp -> panel
    """
  expected = """
    At 12,000,000 Hz the load is 61.5%, and the least clock is 7,372,800 Hz

    Nodes, with cycles in a period and memory in samples
      node    cycles  state  weights  buffer
      north      240      0        0      35
      south    1,200      0        0      35
      low_n    1,260     15       16       0
      low_s    1,260     20        0       0
      sum        180      0        0       0
      fork       180      0        0       0
      line        60      0        0      10
      voice    3,000     15       16       0
      level       20      0        0       0
      phones      10      0        0      10
      lamp     1,800      4        0       0
      panel        6      0        0       0

    Speakers, with starts in microseconds
      speaker    rate  start
      line     48,000    216
      phones    8,000  1,280

    Memory
      one shared block   25 samples  100 bytes
      state              54 samples  216 bytes
      weights            32 samples  128 bytes
      buffers            90 samples  360 bytes
      in all            201 samples  804 bytes
    """
  with_graph(graph, () => {
    expect run_command("fit g --clock 12000000 --ram 804") == printed(expected)
    expect run_command("fit g --clock 12000000 --ram 803") == over_ram(expected, "1 byte")
  })
}

test "a speaker that runs ahead after the first period gets room for that" with scenarios {
  graph = """
    aerial = antenna
    smooth = lowpass taps=27 cutoff=0.1
    out = speaker rate=192000
    aerial -> smooth initial 0
    smooth -> out
    """
  expected = """
    At 12,000,000 Hz the load is 49.6%, and the least clock is 5,952,000 Hz

    Nodes, with cycles in a period and memory in samples
      node    cycles  state  weights  buffer
      aerial       1      0        0       1
      smooth      29     26       27       0
      out          1      0        0       2

    Speakers, with starts in microseconds
      speaker     rate  start
      out      192,000      3

    Memory
      one shared block   2 samples    8 bytes
      state             26 samples  104 bytes
      weights           27 samples  108 bytes
      buffers            3 samples   12 bytes
      in all            58 samples  232 bytes
    """
  expect_report(graph, "fit g --clock 12000000", expected)
}

test "a report with no speaker leaves that section out" with scenarios {
  expected = """
    At 384,000 Hz the load is 100.0%, and the least clock is 384,000 Hz

    Nodes, with cycles in a period and memory in samples
      node    cycles  state  weights  buffer
      meter        1      0        0       0
      aerial       1      0        0       1

    Memory
      one shared block   1 sample  4 bytes
      state             0 samples  0 bytes
      weights           0 samples  0 bytes
      buffers            1 sample  4 bytes
      in all            2 samples  8 bytes
    """
  expect_report(
    "meter = block in=1\naerial = antenna\naerial -> meter",
    "fit g --clock 384000",
    expected,
  )
}

test "memory is added up exactly, even past 2^64" with scenarios {
  var graph = "n0 = antenna\nmeter = block in=1\n"
  for n in 1..=300 {
    graph.add("n{n} = lowpass taps={1 << 56} cutoff={n}/1000 cycles=1\nn{n - 1} -> n{n}\n")
  }

  with_graph(graph + "n300 -> meter", () => {
    result = run_command("fit g --clock 1000000000000 --ram {1 << 56}")
    expect result.exit_code == 1
      and result.stderr.contains(" 172,866,168,096,989,117,276 bytes over")
    expect result.stdout.contains(
      " 43,234,556,422,756,761,303 samples  172,938,225,691,027,045,212 bytes"
    )
  })
}

test "the load is rounded up, and the least clock just keeps up" with scenarios {
  with_graph(small_receiver(), () => {
    for (clock, load) in [
      (1_200_000, "100.0"),
      (1_200_001, "100.0"),
      (2_399_999, "50.1"),
      (2_400_000, "50.0"),
      (1_000_000_000_000, "0.1"),
    ] {
      expect first_line(run_command("fit g --clock {clock}"))
        == "At {clock.with_commas()} Hz the load is {load}%, and the least clock is 1,200,000 Hz"
    }

    expect run_command("fit g --clock 1199999") == too_slow("1,200,000")
  })
}

test "a node's cycles and state don't change what compile and run give" with scenarios {
  expected = """
    Schedule of one period, with 6 firings
      4(aerial) slow out

    Nodes, in the order that they first fire
      node    firings
      aerial        4
      slow          1
      out           1

    Queues, in samples
      queue           gives  takes  initial  size  offset  live
      aerial -> slow      1      4        0     4       0  aerial..slow
      slow -> out         1      1        0     1       4  slow..out

    Queue memory
      separate queues, each holding a whole period  5 samples  20 bytes
      separate queues, with this schedule           5 samples  20 bytes
      one shared block                              5 samples  20 bytes
      saved by nesting the loops                    0 samples   0 bytes  0.0%
      saved by sharing the block                    0 samples   0 bytes  0.0%
    """
  with_graph(small_receiver("cycles=500 state=0"), () => {
    expect run_command("compile g") == printed(expected)

    write_file("plain", small_receiver())
    expect run_command("run g -n 400 -o a.wav") == run_command("run plain -n 400 -o b.wav")
    expect read_file_bytes("a.wav") is some(audio) and read_file_bytes("b.wav") == audio
  })
}

test "a bad clock exits with 2" with scenarios {
  options = each("", "--clock", "--clock 0", "--clock -1", "--clock 1.5", "--clock 1000000000001")
  with_graph(small_receiver(), () => {
    result = run_command("fit g {options}")
    expect result.exit_code == 2 and result.stdout == ""
  })
}

test "a bad amount of RAM exits with 2" with scenarios {
  ram = each("", "0", "-1", "8K", "72057594037927937")
  with_graph(small_receiver(), () => {
    result = run_command("fit g --clock 1200000 --ram {ram}")
    expect result.exit_code == 2 and result.stdout == ""
  })
}

test "fit gives the first refusal that applies" with scenarios {
  // Each graph has the faults of those below it too.
  long = "m = block out=1\nn = block in=100000000\nm -> n\n"
  speakers = "p = block out=1,1,1\nq = speaker rate=192000\nr = speaker\ns = speaker rate=9\n"
    + "p -> s\np -> r\np -> q\n"
  antennas = "a = antenna\nb = antenna\nc = antenna\nd = antenna\ne = block in=1,1,3,2\n"
    + "a -> e\nb -> e\nc -> e\nd -> e\n"
  antenna = "a = antenna\nb = block in=1\na -> b\n"
  (graph, message) = each(
    (speakers + long, "the graph has no antenna, so nothing sets its pace"),
    (
      speakers + long + antennas,
      "the antennas have to fire equally often, but in a period a fires 1 time and c fires 3 times",
    ),
    (speakers + long + antenna, "r has rate=8000, but the graph gives it 192000 samples a second"),
    (long + antenna, "a period has 100,000,003 firings, and the limit is 100,000,000"),
    (antenna, "the clock is too slow, and the least clock is 384,000 Hz"),
  )
  with_graph(graph, () => { expect run_command("fit g --clock 1") == refused(message) })
}

test "fit refuses what compile does, in the same words" with scenarios {
  graph = each(
    "a = valve",
    "a = block in=1 out=2\na -> a initial 0",
    "a = block out=1000000007\nb = block in=1000000009\na -> b",
    "a = block in=1 out=1\na -> a",
  )
  with_graph(graph, () => {
    result = run_command("fit g --clock 1")
    expect result.exit_code == 1 and result == run_command("compile g")
  })
}

test "a speaker's true rate is given in its lowest terms" with scenarios {
  (filter, actual) = each(
    ("lowpass taps=32 cutoff=0.05 down=7", "192000/7"),
    ("block in=2560 out=147", "11025"),
    ("block in=7 out={1 << 55}", "6917529027641081856000/7"),
  )
  graph = "aerial = antenna\nslow = {filter}\nout = speaker rate=27429\naerial -> slow -> out"
  with_graph(graph, () => {
    expect run_command("fit g --clock 1")
      == refused("out has rate=27429, but the graph gives it {actual} samples a second")
  })
}

test "a period may have 100,000,000 firings, and no more" with scenarios {
  (taken, expected) = each(
    (99_999_999, too_slow("384,000")),
    (100_000_000, refused("a period has 100,000,001 firings, and the limit is 100,000,000")),
  )
  with_graph("aerial = antenna\nmeter = block in={taken}\naerial -> meter", () => {
    expect run_command("fit g --clock 1") == expected
  })
}

test "the least clock is rounded up, however large it is" with scenarios {
  (graph, least_clock) = each(
    ("a = antenna\nb = block in=7 cycles=1\na -> b", "219,429"),
    (
      "a = antenna\nb = block in=1 out=99999998\nc = block in=1 cycles={1 << 56}\na -> b -> c",
      "1,383,505,777,858,100,279,835,672,576,000",
    ),
  )
  with_graph(graph, () => {
    expect run_command("fit g --clock 1") == too_slow(least_clock)
  })
}
