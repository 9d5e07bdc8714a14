// The command line. Only this module reads or writes anything.
import cli
import io
import ./balance
import ./dataflow { Graph }
import ./explain
import ./feedback
import ./kinds { Count }
import ./notation
import ./plan { Plan }
import ./report
import ./session

// Compiles a multirate filter graph into a looped schedule and one block of queue memory.
type Command =
  | compile(graph: cli.File)   // print a graph's plan
  | run(graph: cli.File, Run)  // print a graph's plan, and then play it

data Run {
  samples: Count = 2_000_000,  // run whole periods until the busiest queue has carried this many
  check: Bool,                 // compare every sample with a naive run's
}

Command is cli.Cli
Run is cli.Cli { samples as "-n --samples N" }

// Ends the program with this exit code and message.
type Stop { code: u8, message: Text }

const refused_code = 1
const file_code = 2
const mismatch_code = 3

fn load(file: cli.File) -> Graph {
  text = io.read_text(file.path()) catch e { fail Stop { code: file_code, message: "{e}" } }
  notation.parse(text) catch e {
    fail Stop { code: refused_code, message: "line {e.line}: {e.message}" }
  }
}

fn compile(graph: Graph) -> Plan {
  plan.compile(graph) catch e {
    message = match e {
      balance.Inconsistent(problem) => explain.inconsistent(graph, problem)
      balance.TooLarge(_) => explain.too_large
      feedback.Deadlock(problem) => explain.deadlock(graph, problem)
    }

    fail Stop { code: refused_code, message }
  }
}

fn run(graph: Graph, options: Run) {
  compiled = compile(graph)
  if graph.speakers().is_empty() {
    fail Stop {
      code: refused_code,
      message: "the graph has no speaker, so there's nothing to hear",
    }
  }

  Console.print("{report.describe(graph, compiled)}\n")
  _ = Stdout.flush()  // The plan can be read while a long run goes on.

  traffic = session.busiest_traffic(graph, compiled)
  periods = options.samples.ceil_div(traffic)
  summaries = session.run(graph, compiled, periods, options.check) catch e {
    sample = "sample {e.position} of {graph.nodes[e.speaker].name}"
    message = "{sample} is {e.planned}, but the naive run gives {e.naive}"
    fail Stop { code: mismatch_code, message }
  }

  Console.print(report.describe_run(graph, periods, periods * traffic, summaries))
  if options.check { Console.print("Every sample matches the naive run's.") }
}

fn perform(command: Command) {
  match command {
    :compile(file) => {
      graph = load(file)
      Console.print(report.describe(graph, compile(graph)))
    }
    :run(file, options) => run(load(file), options)
  }
}

fn main() -> u8 {
  command = cli.read<Command>("radioflow") catch e { return cli.report(e) }
  perform(command) catch stop {
    io.print_error("radioflow: {stop.message}")
    return stop.code
  }

  0
}
