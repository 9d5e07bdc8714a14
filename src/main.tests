// These tests run the real main on a simulated machine.
import server/scenarios { CommandResult, run_command }

// Runs a test's commands on a machine that has the graph in a file named g.
fn with_graph(graph: Str, scene: fn()) {
  scenarios.run(main, autostart: false, files: [("g", graph)], scene)
}

fn refusal(message: Str) -> CommandResult {
  CommandResult { exit_code: 1, stderr: "radioflow: {message}\n" }
}

test "compile prints the plan" with scenarios {
  with_graph("a = block out=2\nb = speaker\na -> b", () => {
    expect run_command("compile g") == CommandResult { stdout: "2 nodes, 1 queue\n" }
  })
}

test "a mistake in the graph exits with 1, and a missing file with 2" with scenarios {
  with_graph("a = valve", () => {
    expect run_command("compile g") == refusal("line 1: `valve` isn't a kind of node")
    expect run_command("compile x")
      == CommandResult { exit_code: 2, stderr: "radioflow: \"x\": no such file or folder\n" }
    expect run_command("--help").stdout.contains("usage")
  })
}
