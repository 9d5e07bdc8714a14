// These tests run the real main on a simulated machine. So do those in commands/, which have a file
// for each subject and share these helpers.
import server/scenarios { CommandResult, run_command }
import ./graphs

// Runs a test's commands on a machine that has the graph in a file named g.
pub fn with_graph(graph: Str, scene: fn()) {
  scenarios.run(main, autostart: false, files: [("g", graph)], scene)
}

// How a command ends if it succeeds with this report.
pub fn printed(text: Str) -> CommandResult { CommandResult { stdout: "{text}\n" } }

pub fn refused(message: Str) -> CommandResult {
  CommandResult { exit_code: 1, stderr: "radioflow: {message}\n" }
}

pub fn over_ram(text: Str, excess: Str) -> CommandResult {
  stderr = "radioflow: the memory in all is {excess} over --ram\n"
  CommandResult { ..printed(text), exit_code: 1, stderr }
}

pub fn expect_report(graph: Str, command: Str, expected: Str) {
  with_graph(graph, () => { expect run_command(command) == printed(expected) })
}

test "a mistake in the graph exits with 1, and a missing file with 2" with scenarios {
  with_graph("a = valve", () => {
    expect run_command("compile g") == refused("line 1: `valve` isn't a kind of node")
    expect run_command("compile x")
      == CommandResult { exit_code: 2, stderr: "radioflow: \"x\": no such file or folder\n" }
    expect run_command("--help").stdout.contains("usage")
  })
}

test "a damaged graph is compiled or refused, and never panics" (position: u16, digit: u8) {
  var text = copy graphs.am_receiver.bytes
  replacements = "0123456789 \n#=/*-.,ea"
  text[Int(position) * 7 % text.size] = replacements[Int(digit) % replacements.size]
  graph = notation.parse(text.utf8_lossy()) catch _ { return }
  compiled = compile(graph) catch _ { return }
  expect report.describe(graph, compiled).contains("one shared block")
}
