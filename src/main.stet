// The command line. Only this module reads or writes anything.
import cli
import io
import sockets
import tasks
import ./balance
import ./dataflow { Graph }
import ./explain
import ./feedback
import ./fitting
import ./kinds { Count }
import ./notation
import ./plan { Plan }
import ./report
import ./session { Session }
import ./timing { Hertz }
import ./wav

// Compiles a multirate filter graph into a looped schedule and one block of queue memory.
type Command =
  | compile(graph: cli.File)    // print a graph's plan
  | run(graph: cli.File, Run)   // print a graph's plan, and then play it
  | fit(graph: cli.File, Chip)  // say whether a graph's plan fits a chip

data Run {
  samples: Count = 2_000_000,  // run whole periods until the busiest queue has carried this many
  check: Bool,                 // compare every sample with a naive run's
  as_printed: Bool,            // use the printed schedule, sizes and offsets, which is slower
  out: cli.File?,              // save what the speaker plays as a WAV file
}

data Chip {
  clock: Hertz,  // the processor's cycles in a second
  ram: Count?,   // exit with 1 if the receiver needs more bytes than this
}

Command is cli.Cli
Chip is cli.Cli { clock as "--clock HZ", ram as "--ram BYTES" }
Run is cli.Cli { samples as "-n --samples N", out as "-o --out FILE" }

// Ends the program with this exit code and message.
type Stop { code: u8, message: Text }

const refused_code = 1
const file_code = 2
const mismatch_code = 3

fn refusal(take message: Text) -> Stop { Stop { code: refused_code, message } }

fn load(file: cli.File) -> Graph {
  text = io.read_text(file.path())
  notation.parse(text) catch e { fail refusal("line {e.line}: {e.message}") }
}

fn compile(graph: Graph) -> Plan {
  plan.compile(graph) catch e {
    fail refusal(match e {
      balance.Inconsistent(problem) => explain.inconsistent(graph, problem)
      balance.TooLarge(_) => explain.too_large
      feedback.Deadlock(problem) => explain.deadlock(graph, problem)
      feedback.TooTight(problem) => explain.too_tight(graph, problem)
      plan.NoLayout(problem) => explain.no_layout(graph, problem)
    })
  }
}

// Where a run's audio is saved, and what goes before it.
type Recording { path: Path, header: List<u8> }

fn prepare_recording(graph: Graph, compiled: Plan, periods: Count, path: Path) -> Recording {
  speakers = graph.speakers()
  if speakers is [speaker] and graph.nodes[speaker].kind is :speaker(rate) {
    length = wav.Length.of(periods * compiled.repetitions[speaker])
      else fail refusal("that much audio won't fit in a WAV file, which holds 4 GiB")
    return Recording { path, header: wav.header(rate, length) }
  }

  fail refusal("--out records one speaker, but the graph has {speakers.size}")
}

fn play(take ready: Session, recording: Recording?) -> List<session.Summary> {
  claim if succeeds { Session.play returned _ }

  some(file) = recording else return ready.play(_ => {}, () => {})

  var summaries = List<session.Summary>()
  save_unless_stopped(file.path, add => {
    add(file.header)
    summaries = ready.play(samples => add(wav.encode(samples)), () => look_for_signal(file.path))
  })

  summaries
}

// Ctrl-C or a kill still ends the program, but only once the unfinished file has been removed.
// `fill` has to call `look_for_signal` often.
fn save_unless_stopped<E>(path: Path, fill: fn(fn([u8]) fails io.Error) fails E | io.Error) {
  (_, received) = sockets.until_signal([:int, :term, :hup], 5s, () => io.save_with(path, fill))
  if received is some(signal) { Signals.exit_with_signal(signal) }
}

// Fails if a signal has canceled the save to `path`.
fn look_for_signal(path: Path) {
  if not tasks.yield_now() { fail io.error(path, :canceled) }
}

fn run(file: cli.File, options: Run) {
  // The run is checked, and played as printed, just when the options say. It only succeeds if the
  // session does, so a mismatch is never passed over.
  claim before session.prepare(should_check: checked, as_printed: printed) {
    checked == options.check and printed == options.as_printed
  }

  claim if succeeds { session.prepare returned _ and Session.play returned _ }

  graph = load(file)
  compiled = compile(graph)
  if graph.speakers().is_empty() {
    fail refusal("the graph has no speaker, so there's nothing to hear")
  }

  traffic = session.busiest_traffic(graph, compiled)
  periods = options.samples.ceil_div(traffic)
  var recording: Recording? = none
  if options.out is some(out) {
    if io.is_same_file(file.path(), out.path()) {
      fail Stop { code: file_code, message: "--out would overwrite the graph" }
    }

    recording = prepare_recording(graph, compiled, periods, out.path())
  }

  Console.print("{report.describe(graph, compiled)}\n")
  _ = Stdout.flush()  // The plan can be read while a long run goes on.

  // There's no file yet, so a signal can simply end the program during this.
  ready = session.prepare(graph, compiled, periods, options.check, options.as_printed)
  summaries = play(ready, recording) catch session.Mismatch(e) {
    sample = "sample {e.position} of {graph.nodes[e.speaker].name}"
    message = "{sample} is {e.planned}, but the naive run gives {e.naive}"
    fail Stop { code: mismatch_code, message }
  }

  Console.print(report.describe_run(graph, periods, periods * traffic, summaries))
  if options.check { Console.print("Every sample matches the naive run's.") }
}

fn fit(file: cli.File, chip: Chip) {
  graph = load(file)
  compiled = compile(graph)
  judged = fitting.judge(graph, compiled, chip.clock) catch e {
    fail refusal(explain.misfit(graph, compiled, e))
  }

  Console.print(report.describe_fit(graph, judged))
  bytes = judged.memory() * report.sample_bytes
  if chip.ram is some(ram) and bytes > ram {
    _ = Stdout.flush()  // The report comes first, even if both streams go to one file.
    fail refusal("the memory in all is {report.counted(bytes - ram, "byte")} over --ram")
  }
}

fn perform(command: Command) {
  match command {
    :compile(file) => {
      graph = load(file)
      Console.print(report.describe(graph, compile(graph)))
    }
    :run(file, options) => run(file, options)
    :fit(file, chip) => fit(file, chip)
  }
}

fn main() -> u8 {
  command = cli.read<Command>("radioflow") catch e { return cli.report(e) }
  perform(command) catch e {
    stop = match e {
      Stop(reason) => reason
      // Only a signal cancels a save, and the program then ends by that signal and not this code.
      io.Error(error) if error.reason is :canceled => return file_code
      io.Error(error) => Stop { code: file_code, message: "{error}" }
    }

    io.print_error("radioflow: {stop.message}")
    return stop.code
  }

  0
}
