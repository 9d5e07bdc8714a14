// What `compile` prints for a graph that gets a plan.
import server/scenarios { run_command }
import /src/graphs
import /src/main { expect_report, printed, with_graph }

const readme: Str = embed "../../README.md"
const first_example: Str = embed "../../examples/decimator.flow"

// Returns the text as README.md would quote it.
fn indented(text: Str) -> Text {
  text.lines().map(line => if line.is_empty() { "\n" } else { "    {line}\n" }).join("")
}

test "README.md shows its first example's file and report as they are" with scenarios {
  with_graph(first_example, () => {
    result = run_command("compile g")
    expect result.exit_code == 0 and readme.contains("\n\n{indented(result.stdout)}\n")
    expect readme.contains("\n\n{indented(first_example)}\n")
  })
}

test "compile prints the schedule, the layout and the memory saved" with scenarios {
  graph = """
    a = block out=1
    b = block in=4 out=1
    c = block in=3 out=5
    d = speaker
    a -> b -> c -> d
    """
  expected = """
    Schedule of one period, with 21 firings
      3(4(a) b) c 5(d)

    Nodes, in the order that they first fire
      node  firings
      a          12
      b           3
      c           1
      d           5

    Queues, in samples
      queue   gives  takes  initial  size  offset  live
      a -> b      1      4        0     4       0  a..b
      b -> c      1      3        0     3       5  a..c
      c -> d      5      1        0     5       0  c..d

    Queue memory
      separate queues, each holding a whole period  20 samples  80 bytes
      separate queues, with this schedule           12 samples  48 bytes
      one shared block                               8 samples  32 bytes
      saved by nesting the loops                     8 samples  32 bytes  40.0%
      saved by sharing the block                     4 samples  16 bytes  33.3%
    """
  expect_report(graph, "compile g", expected)
}

test "a split's plan stays depth first if no other order would save memory" with scenarios {
  graph = """
    aerial = antenna
    fork = split
    right = speaker rate=48000
    down1 = lowpass taps=8 cutoff=0.005 down=120
    up1 = lowpass taps=8 cutoff=0.4 up=30
    left = speaker rate=96000
    down0 = lowpass taps=8 cutoff=0.005 down=80
    up0 = lowpass taps=8 cutoff=0.4 up=40
    aerial -> fork
    fork -> up0 -> down0 -> left
    fork -> up1 -> down1 -> right
    """
  expected = """
    Schedule of one period, with 22 firings
      2(2(aerial fork up0) down0 left) 4(up1) down1 right

    Nodes, in the order that they first fire
      node    firings
      aerial        4
      fork          4
      up0           4
      down0         2
      left          2
      up1           4
      down1         1
      right         1

    Queues, in samples
      queue           gives  takes  initial  size  offset  live
      aerial -> fork      1      1        0     1      80  aerial..fork
      fork -> up0         1      1        0     1      81  fork..up0
      up0 -> down0       40     80        0    80       0  aerial..down0
      down0 -> left       1      1        0     1      80  down0..left
      fork -> up1         1      1        0     4     120  aerial..up1
      up1 -> down1       30    120        0   120       0  up1..down1
      down1 -> right      1      1        0     1     120  down1..right

    Queue memory
      separate queues, each holding a whole period  295 samples  1,180 bytes
      separate queues, with this schedule           208 samples    832 bytes
      one shared block                              124 samples    496 bytes
      saved by nesting the loops                     87 samples    348 bytes  29.4%
      saved by sharing the block                     84 samples    336 bytes  40.3%
    """
  expect_report(graph, "compile g", expected)
}

test "a speaker beside a chain of decimators plays in the innermost loop" with scenarios {
  expected = """
    Schedule of one period, with 301,010,102 firings
      100(100(100(100(aerial fork out) d1) d2) d3) d4 meter

    Nodes, in the order that they first fire
      node        firings
      aerial  100,000,000
      fork    100,000,000
      out     100,000,000
      d1        1,000,000
      d2           10,000
      d3              100
      d4                1
      meter             1

    Queues, in samples
      queue           gives  takes  initial  size  offset  live
      aerial -> fork      1      1        0     1     400  aerial..fork
      fork -> out         1      1        0     1     401  fork..out
      fork -> d1          1    100        0   100       0  aerial..d1
      d1 -> d2            1    100        0   100     100  aerial..d2
      d2 -> d3            1    100        0   100     200  aerial..d3
      d3 -> d4            1    100        0   100     300  aerial..d4
      d4 -> meter         1      1        0     1       0  d4..meter

    Queue memory
      separate queues, each holding a whole period  301,010,101 samples  1,204,040,404 bytes
      separate queues, with this schedule                   403 samples          1,612 bytes
      one shared block                                      402 samples          1,608 bytes
      saved by nesting the loops                    301,009,698 samples  1,204,038,792 bytes  99.9%
      saved by sharing the block                               1 sample              4 bytes   0.2%
    """
  expect_report(graphs.meter, "compile g", expected)
}

test "branches of three rates are nested from the fastest out" with scenarios {
  expected = """
    Schedule of one period, with 498 firings
      8(6(4(aerial fork) fast wide) mid voice) slow level

    Nodes, in the order that they first fire
      node    firings
      aerial      192
      fork        192
      fast         48
      wide         48
      mid           8
      voice         8
      slow          1
      level         1

    Queues, in samples
      queue           gives  takes  initial  size  offset  live
      aerial -> fork      1      1        0     1     220  aerial..fork
      fork -> fast        1      4        0     4     216  aerial..fast
      fast -> wide        1      1        0     1     220  fast..wide
      fork -> mid         1     24        0    24     192  aerial..mid
      mid -> voice        1      1        0     1     216  mid..voice
      fork -> slow        1    192        0   192       0  aerial..slow
      slow -> level       1      1        0     1     192  slow..level

    Queue memory
      separate queues, each holding a whole period  825 samples  3,300 bytes
      separate queues, with this schedule           224 samples    896 bytes
      one shared block                              221 samples    884 bytes
      saved by nesting the loops                    601 samples  2,404 bytes  72.8%
      saved by sharing the block                      3 samples     12 bytes   1.3%
    """
  summary = """
    Ran 500 periods, with 96,000 samples in the busiest queue
      speaker  samples    peak     rms
      wide      24,000  0.0226  0.0081
      voice      4,000  0.0037  0.0010
      level        500  0.0032  0.0010
    Every sample matches the naive run's.
    """
  with_graph(graphs.three_rates, () => {
    expect run_command("compile g") == printed(expected)
    expect run_command("run g -n 96000 --check") == printed("{expected}\n\n{summary}")
  })
}

test "a branch that decimates goes ahead of one that waits for a whole frame" with scenarios {
  expected = """
    Schedule of one period, with 1,226 firings
      25(5(4(aerial fork) fine) finer) frames 25(coarse sum out)

    Nodes, in the order that they first fire
      node    firings
      aerial      500
      fork        500
      fine        125
      finer        25
      frames        1
      coarse       25
      sum          25
      out          25

    Queues, in samples
      queue             gives  takes  initial  size  offset  live
      aerial -> fork        1      1        0     1     509  aerial..fork
      fork -> frames        1    500        0   500       0  aerial..frames
      frames -> coarse    500     20        0   500     500  frames..out
      coarse -> sum         1      1        0     1       0  coarse..sum
      fork -> fine          1      4        0     4     505  aerial..fine
      fine -> finer         1      5        0     5     500  aerial..finer
      finer -> sum          1      1        0    25   1,000  always
      sum -> out            1      1        0     1       1  sum..out

    Queue memory
      separate queues, each holding a whole period  2,200 samples  8,800 bytes
      separate queues, with this schedule           1,037 samples  4,148 bytes
      one shared block                              1,025 samples  4,100 bytes
      saved by nesting the loops                    1,163 samples  4,652 bytes  52.8%
      saved by sharing the block                       12 samples     48 bytes   1.1%
    """
  summary = """
    Ran 192 periods, with 96,000 samples in the busiest queue
      speaker  samples    peak     rms
      out        4,800  0.6268  0.1848
    Every sample matches the naive run's.
    """
  with_graph(graphs.rejoined, () => {
    expect run_command("compile g") == printed(expected)
    expect run_command("run g -n 96000 --check --as-printed") == printed("{expected}\n\n{summary}")
  })
}

test "the largest period compiles and is reported" with scenarios {
  with_graph("a = block out=1\nb = block in=72057594037927936\na -> b", () => {
    result = run_command("compile g")
    expect result.exit_code == 0 and result.stdout.contains("  72057594037927936(a) b\n")
    expect result.stdout.contains("288,230,376,151,711,744 bytes")
  })
}
