// Reads a printed plan back as its designer would, and plays what it says.
import crc
import ./balance
import ./explain
import ./feedback
import ./graphs { am_receiver, fm_receiver, morse_receiver, random_links, random_receiver, text_of }
import ./notation
import ./plain { PlainRun }
import ./plan { Program }
import ./playback { bits_of, endless_tape }
import ./player { Player }
import ./scheduler

fn number(word: Str) -> Int {
  word.replace(",", "").to_int() else panic("expected a number")
}

// Returns the lines below a heading.
fn section(report: Str, heading: Str) -> List<Text> {
  lines = report.lines()
  start = lines.find_where(line => line.starts_with(heading)) else panic("a heading is missing")
  rest = lines[start + 1..]
  rest[..rest.find("") else rest.size].map(line => "{line}")
}

// Reads steps up to the end of their loop.
fn read_steps(graph: Graph, edit words: Deque<Text>) -> List<Step> {
  var steps = List<Step>()
  while words.pop_front() is some(word) and word != ")" {
    if word.strip_suffix("(") is some(count) {
      steps.push(:repeat(number(count), read_steps(graph, edit words)))
    } else {
      steps.push(:fire(1, graph.nodes.find_where(node => node.name == word) else panic("no node")))
    }
  }

  steps
}

fn read_program(graph: Graph, report: Str, periods: Int) -> Program {
  text = section(report, "Schedule").join(" ").replace("(", "( ").replace(")", " )")
  var words = Deque.of(text.words().map(word => "{word}"))
  var slots = List<packing.Slot>()
  for index, line in section(report, "Queues")[1..] {
    [from, "->", to, gives, takes, initial, size, offset, ..] =
      line.words().list() else panic("a queue's row is too short")
    queue = graph.queues[index]
    expect from == graph.nodes[queue.from].name and to == graph.nodes[queue.to].name
    expect number(gives) == queue.produced and number(takes) == queue.consumed
    expect number(initial) == queue.initial
    if queue.fixed_at is some(fixed) { expect number(offset) == fixed }
    slots.push(packing.Slot { size: number(size), offset: number(offset), lifetime: BitSet.new() })
  }

  block = section(report, "Queue memory")[2].words().list()
  expect block[..3] == ["one", "shared", "block"]
  expect slots.map(slot => slot.offset + slot.size).max() == number(block[3])
  Program { steps: [:repeat(periods, read_steps(graph, edit words))], slots, is_widened: false }
}

fn expect_report_plays(graph: Graph, compiled: Plan, periods: Int) {
  report = describe(graph, compiled)
  var player = Player.new(graph, read_program(graph, report, periods))
  while not player.is_done() { player.play(endless_tape()) }

  var reference = PlainRun.new(graph), heard = List<F32>()
  rows = section(report, "Nodes")[1..].map(line => line.words().map(word => "{word}"))
  for speaker in graph.speakers() {
    row = rows.first_where(words => words[0] == graph.nodes[speaker].name) else panic("no row")
    player.hand_over(speaker, edit heard)
    expect bits_of(heard) == bits_of(reference.listen(speaker, periods * number(row[1])))
  }
}

test "what's printed for each receiver plays what single firings do" {
  graph = notation.parse(each(am_receiver, morse_receiver, fm_receiver))
  compiled = plan.compile(graph)
  expect_report_plays(graph, compiled, 30_000.ceil_div(session.busiest_traffic(graph, compiled)))
}

test "what's printed for any graph plays what single firings do" (seed: u32) {
  blocks = text_of(random_links(seed, has_feedback: true), has_speakers: true)
  graph = notation.parse(each(blocks, random_receiver(seed)))
  compiled = plan.compile(graph) catch feedback.Deadlock(_) { return }
  expect_report_plays(graph, compiled, 3)
}

test "what's printed for fixed queues has their offsets, and plays what single firings do" (
  seed: u32,
) {
  blocks = text_of(random_links(seed, has_feedback: true), has_speakers: true)
  graph = notation.parse(graphs.with_random_offsets(each(blocks, random_receiver(seed)), seed))
  compiled = plan.compile(graph) catch feedback.Deadlock(_) | plan.NoLayout(_) { return }
  expect_report_plays(graph, compiled, 3)
}

fn depth_first_plan(graph: Graph) -> Plan {
  repetitions = balance.solve(graph)
  plan.laid_out(graph, repetitions, scheduler.build(graph, repetitions).depth_first)
}

// A designer's plan may only change if its block gets smaller, so these must stay as they are.
test "the depth-first plans and the refusals of 1,500 graphs are what they have always been" {
  var checksum = u32(0)
  for seed in 0..500 {
    for text in [
      text_of(random_links(seed, has_feedback: false), has_speakers: true),
      text_of(random_links(seed, has_feedback: true), has_speakers: true),
      random_receiver(seed),
    ] {
      graph = notation.parse(text)
      printed = describe(graph, depth_first_plan(graph)) catch feedback.Deadlock(problem) {
        explain.deadlock(graph, problem)
      }

      checksum = crc.crc32(checksum, printed)
    }
  }

  expect checksum == 58243187
}
