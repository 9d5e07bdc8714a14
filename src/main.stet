// The command line. Only this module reads or writes anything.
import cli
import io
import ./balance
import ./dataflow { Graph }
import ./explain
import ./feedback
import ./notation
import ./plan { Plan }
import ./report

// Compiles a multirate filter graph into a looped schedule and one block of queue memory.
type Command =
  | compile(graph: cli.File)  // print a graph's plan

Command is cli.Cli

// Ends the program with this exit code and message.
type Stop { code: u8, message: Text }

const refused_code = 1
const file_code = 2

fn load(file: cli.File) -> Graph {
  text = io.read_text(file.path()) catch e { fail Stop { code: file_code, message: "{e}" } }
  notation.parse(text) catch e {
    fail Stop { code: refused_code, message: "line {e.line}: {e.message}" }
  }
}

fn compile(graph: Graph) -> Plan {
  plan.compile(graph) catch e {
    message = match e {
      balance.Inconsistent(problem) => explain.inconsistent(graph, problem)
      balance.TooLarge(_) => explain.too_large
      feedback.Deadlock(problem) => explain.deadlock(graph, problem)
    }

    fail Stop { code: refused_code, message }
  }
}

fn perform(command: Command) {
  match command {
    :compile(file) => {
      graph = load(file)
      Console.print(report.describe(graph, compile(graph)))
    }
  }
}

fn main() -> u8 {
  command = cli.read<Command>("radioflow") catch e { return cli.report(e) }
  perform(command) catch stop {
    io.print_error("radioflow: {stop.message}")
    return stop.code
  }

  0
}
