// Says why a graph was refused, in words for its designer.
import ./balance { Inconsistent }
import ./dataflow { Graph }
import ./feedback { Deadlock, TooTight }
import ./fitting { Refusal, max_firings }
import ./plan { Clash, NoLayout, Plan, Room }
import ./ratios { Ratio, nat }

pub fn inconsistent(graph: Graph, problem: Inconsistent) -> Text {
  queue = graph.queues[problem.queue]
  from = graph.nodes[queue.from].name
  to = graph.nodes[queue.to].name

  var lines: List<Text> = ["the rates are inconsistent, so a queue would run dry or grow forever"]
  if problem.others.is_empty() {
    lines.push("  {from} has to take from its own queue as many samples as it gives:")
    lines.push(rates_line(graph, problem.queue))
  } else {
    lines.push("  {firings(from, to, problem.by_queue)}, going by")
    lines.push(rates_line(graph, problem.queue))
    lines.push("  but {firings(from, to, problem.by_others)}, going by")
    for other in problem.others { lines.push(rates_line(graph, other)) }
  }

  lines.join("\n")
}

fn firings(from: Str, to: Str, ratio: Ratio) -> Text {
  "{from} and {to} fire in the ratio {ratio.bottom}:{ratio.top}"
}

fn rates_line(graph: Graph, index: Size) -> Text {
  queue = graph.queues[index]
  "    line {queue.line}: {graph.queue_name(queue)} gives {queue.produced} and takes {queue.consumed}"
}

pub const too_large =
  "the rates are consistent, but a period's samples and the initial ones come to more than 2^56"

pub fn deadlock(graph: Graph, problem: Deadlock) -> Text {
  var lines: List<Text> = ["the graph deadlocks, with these nodes waiting in a circle"]
  for wait in problem.waits {
    queue = wait.queue
    needs = "{graph.nodes[queue.to].name} needs {queue.consumed.with_noun("sample")}"
    has = "{graph.queue_name(queue)} has {wait.level.with_commas()}"
    lines.push("    line {queue.line}: {needs}, but {has}")
  }

  lines.push("  Give one of those queues more initial samples.")
  lines.join("\n")
}

pub fn too_tight(graph: Graph, problem: TooTight) -> Text {
  var lines: List<Text> = ["a feedback loop is too tight, so the schedule would be too long"]
  for queue in problem.queues {
    has = "{graph.queue_name(queue)} has {queue.initial.with_noun("initial sample")}"
    lines.push("    line {queue.line}: {has}")
  }

  lines.push("  Give those queues more initial samples, or give the loop's nodes rates and windows")
  lines.push("  that have more factors in common.")
  lines.join("\n")
}

pub fn no_layout(graph: Graph, problem: NoLayout) -> Text {
  var lines: List<Text> = ["two fixed queues would share memory while both are live"]
  lines.append(clash_lines(graph, problem.depth_first))
  if problem.fastest_first is some(other) and other != problem.depth_first {
    lines.push("  and so would these, with the nodes in the compiler's other order")
    lines.append(clash_lines(graph, other))
  }

  lines.push("  Move one of those queues, or take away its `at`.")
  lines.join("\n")
}

fn clash_lines(graph: Graph, clash: Clash) -> List<Text> {
  [room_line(graph, clash.first), room_line(graph, clash.second)]
}

fn room_line(graph: Graph, room: Room) -> Text {
  queue = graph.queues[room.queue]
  needs = "{room.size.with_noun("sample")} at {room.offset.with_commas()}"
  "    line {queue.line}: {graph.queue_name(queue)} needs {needs}"
}

pub fn misfit(graph: Graph, plan: Plan, refusal: Refusal) -> Text {
  match refusal {
    :no_antenna => "the graph has no antenna, so nothing sets its pace"
    :uneven_antennas(first, other) => {
      "the antennas have to fire equally often, but in a period {times(graph, plan, first)} and "
        + times(graph, plan, other)
    }
    :wrong_rate(speaker, setting, actual) => {
      given = "the graph gives it {fraction(actual)} samples a second"
      "{graph.nodes[speaker].name} has rate={setting}, but {given}"
    }
    :too_many_firings(count) =>
      "a period has {count.with_commas()} firings, and the limit is {max_firings.with_commas()}"
    :too_slow(least_clock) =>
      "the clock is too slow, and the least clock is {least_clock.text().with_commas()} Hz"
  }
}

fn times(graph: Graph, plan: Plan, node: Size) -> Text {
  "{graph.nodes[node].name} fires {plan.repetitions[node].with_noun("time")}"
}

fn fraction(ratio: Ratio) -> Text {
  if ratio.bottom == nat(1) { "{ratio.top}" } else { "{ratio.top}/{ratio.bottom}" }
}
