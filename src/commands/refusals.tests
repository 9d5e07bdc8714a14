// How `compile` explains inconsistent rates, a period that's too large, and a deadlock.
import server/scenarios { run_command }
import /src/main { refused, with_graph }

const too_large =
  "the rates are consistent, but a period's samples and the initial ones come to more than 2^56"

test "inconsistent rates are explained" with scenarios {
  graph = """
    fork = block out=1,1
    half = block in=2 out=1
    join = block in=1,1
    fork -> half -> join
    fork -> join
    """
  with_graph(graph, () => {
    expect run_command("compile g") == refused("""
      the rates are inconsistent, so a queue would run dry or grow forever
        half and join fire in the ratio 1:1, going by
          line 4: half -> join gives 1 and takes 1
        but half and join fire in the ratio 1:2, going by
          line 4: fork -> half gives 1 and takes 2
          line 5: fork -> join gives 1 and takes 1
      """)
  })
}

test "a decimated branch can't be added to one that isn't" with scenarios {
  graph = """
    aerial = antenna
    fork = split
    half = lowpass taps=8 cutoff=0.2 down=2
    sum = add
    out = speaker
    aerial -> fork -> half -> sum -> out
    fork -> sum
    """
  with_graph(graph, () => {
    expect run_command("compile g") == refused("""
      the rates are inconsistent, so a queue would run dry or grow forever
        half and sum fire in the ratio 1:1, going by
          line 6: half -> sum gives 1 and takes 1
        but half and sum fire in the ratio 1:2, going by
          line 6: fork -> half gives 1 and takes 2
          line 7: fork -> sum gives 1 and takes 1
      """)
  })
}

test "a node that unbalances its own queue is explained" with scenarios {
  with_graph("a = block in=1 out=2\na -> a initial 0", () => {
    expect run_command("compile g") == refused("""
      the rates are inconsistent, so a queue would run dry or grow forever
        a has to take from its own queue as many samples as it gives:
          line 2: a -> a gives 2 and takes 1
      """)
  })
}

test "a period that's too long to count is refused" with scenarios {
  with_graph("a = block out=1000000007\nb = block in=1000000009\na -> b", () => {
    expect run_command("compile g") == refused(too_large)
  })
}

test "a graph that's too large for its initial samples is told about those" with scenarios {
  with_graph("a = antenna\nb = speaker\na -> b initial 72057594037927936*0", () => {
    result = run_command("compile g")
    expect result.exit_code == 1 and result.stderr.contains("initial")
  })
}

// It's refused for the sum, so neither part has to be over the limit by itself.
test "a graph that's too large is told nothing false about its size" (part: u32) with scenarios {
  moved = each(1 + Int(part), (1 << 56) - Int(part))
  initial = (1 << 56) + 1 - moved
  with_graph("a = block out=1\nb = block in={moved}\na -> b initial {initial}*0", () => {
    expect run_command("compile g") == refused(too_large)
  })
}

test "a deadlock is explained by its circle, without the nodes that only wait for it"
    with scenarios {
  graph = """
    out = speaker
    a = block in=2 out=2,1
    b = block in=3 out=3
    a -> b -> a initial 3*0
    a -> out
    """
  with_graph(graph, () => {
    expect run_command("compile g") == refused("""
      the graph deadlocks, with these nodes waiting in a circle
          line 4: a needs 2 samples, but b -> a has 1
          line 4: b needs 3 samples, but a -> b has 2
        Give one of those queues more initial samples.
      """)
  })
}

test "a deadlock in one branch of a split is explained" with scenarios {
  graph = """
    aerial = antenna
    fork = split
    out = speaker rate=192000
    slow = lowpass taps=16 cutoff=0.02 down=24
    volume = mixer
    tap = split
    control = agc window=80 target=0.5
    voice = speaker
    aerial -> fork -> out
    fork -> slow -> volume -> tap -> voice
    tap -> control -> volume initial 79*1
    """
  with_graph(graph, () => {
    expect run_command("compile g") == refused("""
      the graph deadlocks, with these nodes waiting in a circle
          line 11: volume needs 1 sample, but control -> volume has 0
          line 11: control needs 80 samples, but tap -> control has 79
          line 10: tap needs 1 sample, but volume -> tap has 0
        Give one of those queues more initial samples.
      """)
  })
}
