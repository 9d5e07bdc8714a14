// These tests run the real main on a simulated machine.
import server/scenarios { CommandResult, run_command }

// Runs a test's commands on a machine that has the graph in a file named g.
fn with_graph(graph: Str, scene: fn()) {
  scenarios.run(main, autostart: false, files: [("g", graph)], scene)
}

fn refusal(message: Str) -> CommandResult {
  CommandResult { exit_code: 1, stderr: "radioflow: {message}\n" }
}

test "compile prints the plan" with scenarios {
  with_graph("a = block out=2\nb = speaker\na -> b", () => {
    expect run_command("compile g") == CommandResult { stdout: "a 2(b)\n" }
  })
}

test "a mistake in the graph exits with 1, and a missing file with 2" with scenarios {
  with_graph("a = valve", () => {
    expect run_command("compile g") == refusal("line 1: `valve` isn't a kind of node")
    expect run_command("compile x")
      == CommandResult { exit_code: 2, stderr: "radioflow: \"x\": no such file or folder\n" }
    expect run_command("--help").stdout.contains("usage")
  })
}

test "inconsistent rates are explained" with scenarios {
  graph = """
    fork = block out=1,1
    half = block in=2 out=1
    join = block in=1,1
    fork -> half -> join
    fork -> join
    """
  with_graph(graph, () => {
    expect run_command("compile g") == refusal("""
      the rates are inconsistent, so a queue would run dry or grow forever
        half and join fire in the ratio 1:1, going by
          line 4: half -> join gives 1 and takes 1
        but half and join fire in the ratio 1:2, going by
          line 4: fork -> half gives 1 and takes 2
          line 5: fork -> join gives 1 and takes 1
      """)
  })
}

test "a node that unbalances its own queue is explained" with scenarios {
  with_graph("a = block in=1 out=2\na -> a initial 0", () => {
    expect run_command("compile g") == refusal("""
      the rates are inconsistent, so a queue would run dry or grow forever
        a has to take from its own queue as many samples as it gives:
          line 2: a -> a gives 2 and takes 1
      """)
  })
}

test "a period that's too long to count is refused" with scenarios {
  with_graph("a = block out=1000000007\nb = block in=1000000009\na -> b", () => {
    expect run_command("compile g")
      == refusal("the rates are consistent, but one period would move more than 2^56 samples")
  })
}

test "a deadlock is explained by its circle, without the nodes that only wait for it"
    with scenarios {
  graph = """
    out = speaker
    a = block in=2 out=2,1
    b = block in=3 out=3
    a -> b -> a initial 3*0
    a -> out
    """
  with_graph(graph, () => {
    expect run_command("compile g") == refusal("""
      the graph deadlocks, with these nodes waiting in a circle
          line 4: a needs 2 samples, but b -> a has 1
          line 4: b needs 3 samples, but a -> b has 2
        Give one of those queues more initial samples.
      """)
  })
}
