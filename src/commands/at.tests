// How each command treats queues that are fixed by `at`, and then those that it refuses.
import server/scenarios { run_command, write_file }
import /src/main { expect_report, over_ram, printed, refused, with_graph }

// The queue to `fast` needs 6 samples depth first, and 1 fastest first.
fn three_branches(last_offset: Int) -> Text {
  """
    a = block out=1,1,1
    fast = block in=1
    slow = block in=6
    mid = block in=2
    a -> fast at 0
    a -> slow at 1
    a -> mid at {last_offset}
    """
}

test "the gap below a fixed queue counts, and the saving is never less than nothing"
    with scenarios {
  graph = """
    a = block out=2
    b = block in=3
    a -> b at 1000000000
    """
  expected = """
    Schedule of one period, with 5 firings
      3(a) 2(b)

    Nodes, in the order that they first fire
      node  firings
      a           3
      b           2

    Queues, in samples
      queue   gives  takes  initial  size         offset  live
      a -> b      2      3        0     6  1,000,000,000  always

    Queue memory
      separate queues, each holding a whole period              6 samples             24 bytes
      separate queues, with this schedule                       6 samples             24 bytes
      one shared block                              1,000,000,006 samples  4,000,000,024 bytes
      saved by nesting the loops                                0 samples              0 bytes  0.0%
      saved by sharing the block                                0 samples              0 bytes  0.0%
    """
  expect_report(graph, "compile g", expected)
}

test "a queue goes below a fixed one if there's room, and a node may be named `at`" with scenarios {
  graph = """
    a = antenna
    slow = lowpass taps=8 cutoff=0.1 down=4
    at = speaker rate=48000
    a -> slow -> at at 6
    """
  expected = """
    Schedule of one period, with 6 firings
      4(a) slow at

    Nodes, in the order that they first fire
      node  firings
      a           4
      slow        1
      at          1

    Queues, in samples
      queue       gives  takes  initial  size  offset  live
      a -> slow       1      4        0     4       0  a..slow
      slow -> at      1      1        0     1       6  slow..at

    Queue memory
      separate queues, each holding a whole period  5 samples  20 bytes
      separate queues, with this schedule           5 samples  20 bytes
      one shared block                              7 samples  28 bytes
      saved by nesting the loops                    0 samples   0 bytes  0.0%
      saved by sharing the block                    0 samples   0 bytes  0.0%
    """
  expect_report(graph, "compile g", expected)
}

test "a queue goes above a fixed one if there's no room below it" with scenarios {
  graph = """
    a = antenna
    slow = lowpass taps=8 cutoff=0.1 down=4
    out = speaker rate=48000
    a -> slow
    slow -> out at 2
    """
  expected = """
    Schedule of one period, with 6 firings
      4(a) slow out

    Nodes, in the order that they first fire
      node  firings
      a           4
      slow        1
      out         1

    Queues, in samples
      queue        gives  takes  initial  size  offset  live
      a -> slow        1      4        0     4       3  a..slow
      slow -> out      1      1        0     1       2  slow..out

    Queue memory
      separate queues, each holding a whole period  5 samples  20 bytes
      separate queues, with this schedule           5 samples  20 bytes
      one shared block                              7 samples  28 bytes
      saved by nesting the loops                    0 samples   0 bytes  0.0%
      saved by sharing the block                    0 samples   0 bytes  0.0%
    """
  expect_report(graph, "compile g", expected)
}

test "fixed queues may share memory if they're never live together" with scenarios {
  graph = """
    a = antenna
    wide = lowpass taps=64 cutoff=0.05 down=8
    louder = gain by=2
    fine = lowpass taps=16 cutoff=0.4 up=3
    out = speaker rate=72000
    a -> wide at 0
    wide -> louder at 9
    louder -> fine at 8
    fine -> out at 0
    """
  expected = """
    Schedule of one period, with 14 firings
      8(a) wide louder fine 3(out)

    Nodes, in the order that they first fire
      node    firings
      a             8
      wide          1
      louder        1
      fine          1
      out           3

    Queues, in samples
      queue           gives  takes  initial  size  offset  live
      a -> wide           1      8        0     8       0  a..wide
      wide -> louder      1      1        0     1       9  wide..louder
      louder -> fine      1      1        0     1       8  louder..fine
      fine -> out         3      1        0     3       0  fine..out

    Queue memory
      separate queues, each holding a whole period  13 samples  52 bytes
      separate queues, with this schedule           13 samples  52 bytes
      one shared block                              10 samples  40 bytes
      saved by nesting the loops                     0 samples   0 bytes   0.0%
      saved by sharing the block                     3 samples  12 bytes  23.0%
    """
  expect_report(graph, "compile g", expected)
}

test "a fixed queue keeps its plan, though a firing's samples wrap around in it" with scenarios {
  graph = """
    a = antenna
    l = lowpass taps=8 cutoff=0.1 down=8
    o = speaker rate=24000
    a -> l at 0 initial 3*0
    l -> o
    """
  expected = """
    Schedule of one period, with 10 firings
      8(a) l o

    Nodes, in the order that they first fire
      node  firings
      a           8
      l           1
      o           1

    Queues, in samples
      queue   gives  takes  initial  size  offset  live
      a -> l      1      8        3    11       0  always
      l -> o      1      1        0     1      11  l..o

    Queue memory
      separate queues, each holding a whole period  12 samples  48 bytes
      separate queues, with this schedule           12 samples  48 bytes
      one shared block                              12 samples  48 bytes
      saved by nesting the loops                     0 samples   0 bytes  0.0%
      saved by sharing the block                     0 samples   0 bytes  0.0%
    """
  expect_report(graph, "compile g", expected)
}

test "gaps that are too small to use can put a queue beyond 2^56" with scenarios {
  graph = """
    a = block in=1,1,1,1 out=1,1,1,1
    a -> a at 1000000000 initial {(1 << 56) - 700_000_000}*0
    a -> a at 300000000 initial 0
    a -> a at 600000000 initial 0
    a -> a initial 500000000*0
    """
  with_graph(graph, () => {
    result = run_command("compile g")
    expect result.exit_code == 0 and result.stdout.contains("  72,057,594,337,927,937  always\n")
    expect result.stdout.contains("  72,057,594,837,927,938 samples")
  })
}

test "a run as printed plays in a block of fixed queues" with scenarios {
  graph = """
    tone = oscillator frequency=1/40
    quiet = gain by=1/4
    sum = add
    fork = split
    fade = gain by=1/2
    out = speaker
    tone -> quiet at 0
    quiet -> sum at 1
    sum -> fork at 2
    fork -> out at 3
    fork -> fade at 4
    fade -> sum at 64 initial 9*0 0.25
    """
  expected = """
    Schedule of one period, with 6 firings
      tone quiet sum fork out fade

    Nodes, in the order that they first fire
      node   firings
      tone         1
      quiet        1
      sum          1
      fork         1
      out          1
      fade         1

    Queues, in samples
      queue          gives  takes  initial  size  offset  live
      tone -> quiet      1      1        0     1       0  tone..quiet
      quiet -> sum       1      1        0     1       1  quiet..sum
      sum -> fork        1      1        0     1       2  sum..fork
      fork -> out        1      1        0     1       3  fork..out
      fork -> fade       1      1        0     1       4  fork..fade
      fade -> sum        1      1       10    10      64  always

    Queue memory
      separate queues, each holding a whole period  16 samples   64 bytes
      separate queues, with this schedule           15 samples   60 bytes
      one shared block                              74 samples  296 bytes
      saved by nesting the loops                      1 sample    4 bytes  6.2%
      saved by sharing the block                     0 samples    0 bytes  0.0%

    Ran 1,000 periods, with 1,000 samples in the busiest queue
      speaker  samples    peak     rms
      out        1,000  0.2891  0.1583
    Every sample matches the naive run's.
    """
  expect_report(graph, "run g --samples 1000 --check --as-printed", expected)
}

test "fit counts the gap below a fixed queue" with scenarios {
  graph = """
    a = antenna
    slow = lowpass taps=8 cutoff=0.1 down=4
    out = speaker rate=48000
    a -> slow at 1000
    slow -> out
    """
  expected = """
    At 4,000,000 Hz the load is 21.6%, and the least clock is 864,000 Hz

    Nodes, with cycles in a period and memory in samples
      node  cycles  state  weights  buffer
      a          4      0        0       1
      slow      13      7        8       0
      out        1      0        0       1

    Speakers, with starts in microseconds
      speaker    rate  start
      out      48,000     20

    Memory
      one shared block  1,004 samples  4,016 bytes
      state                 7 samples     28 bytes
      weights               8 samples     32 bytes
      buffers               2 samples      8 bytes
      in all            1,021 samples  4,084 bytes
    """
  with_graph(graph, () => {
    expect run_command("fit g --clock 4000000 --ram 4000") == over_ram(expected, "84 bytes")
  })
}

test "an offset that's too high, or that comes after `initial`, is refused" with scenarios {
  pair = "a = block out=2\nb = block in=3\n"
  with_graph(pair + "a -> b at 1000000001\n", () => {
    expect run_command("compile g") == refused(
      "line 3: an offset is from 0 to 1,000,000,000, in digits alone, but found `1000000001`"
    )

    write_file("g", pair + "\na -> b initial 0 at 8\n")
    expect run_command("compile g")
      == refused("line 4: a line can only have one `at`, which goes before `initial`")
  })
}

test "fixed queues that clash are refused by each command, with both lines" with scenarios {
  graph = """
    a = antenna
    slow = lowpass taps=8 cutoff=0.1 down=4
    out = speaker rate=48000
    a -> slow at 1000
    slow -> out at 1003
    """
  with_graph(graph, () => {
    for command in ["compile g", "run g", "run g --as-printed", "fit g --clock 4000000"] {
      expect run_command(command) == refused("""
        two fixed queues would share memory while both are live
            line 4: a -> slow needs 4 samples at 1,000
            line 5: slow -> out needs 1 sample at 1,003
          Move one of those queues, or take away its `at`.
        """)
    }
  })
}

test "fit refuses a queue that's fixed on another's last sample" with scenarios {
  graph = """
    a = antenna
    slow = lowpass taps=8 cutoff=0.1 down=8
    out = speaker rate=24000
    a -> slow at 16
    slow -> out at 23
    """
  with_graph(graph, () => {
    expect run_command("fit g --clock 4000000") == refused("""
      two fixed queues would share memory while both are live
          line 4: a -> slow needs 8 samples at 16
          line 5: slow -> out needs 1 sample at 23
        Move one of those queues, or take away its `at`.
      """)
  })
}

test "fixed queues that clash depth first get the other order, or are told of both" with scenarios {
  with_graph(three_branches(7), () => {
    result = run_command("compile g")
    expect result.exit_code == 0 and result.stdout.contains("  3(2(a fast) mid) slow\n")

    write_file("g", three_branches(6))
    expect run_command("compile g") == refused("""
      two fixed queues would share memory while both are live
          line 5: a -> fast needs 6 samples at 0
          line 6: a -> slow needs 6 samples at 1
        and so would these, with the nodes in the compiler's other order
          line 6: a -> slow needs 6 samples at 1
          line 7: a -> mid needs 2 samples at 6
        Move one of those queues, or take away its `at`.
      """)
  })
}
