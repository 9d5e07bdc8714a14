// Writes a plan, its run and its fit to a chip out for the graph's designer.
import bitset { BitSet }
import unicode
import ./dataflow { Graph }
import ./fitting { Fit }
import ./packing
import ./plan { Plan }
import ./schedule { Step }
import ./session { Summary }

const page_width = 100
pub const sample_bytes = 4

pub fn describe(graph: Graph, plan: Plan) -> Text {
  order = first_firings(plan.steps)
  firings = plan.repetitions.sum(count => i128(count))
  [
    "Schedule of one period, with {Int(firings).with_noun("firing")}",
    indented(wrapped(schedule.text(graph, plan.steps))),
    "Nodes, in the order that they first fire",
    indented(node_table(graph, plan, order)),
    "Queues, in samples",
    indented(queue_table(graph, plan, order)),
    "Queue memory",
    indented(memory_table(graph, plan)),
  ].join("\n").trim_end()
}

// `samples` is how many went through the busiest queue.
pub fn describe_run(graph: Graph, periods: Int, samples: Int, summaries: [Summary]) -> Text {
  var rows: List<List<Text>> = [["speaker", "samples", "peak", "rms"]]
  for summary in summaries {
    rms = (summary.energy / F64(summary.samples)).sqrt()
    name = graph.nodes[summary.speaker].name
    rows.push([name, summary.samples.with_commas(), summary.peak.to_fixed(4), rms.to_fixed(4)])
  }

  heading =
    "Ran {periods.with_noun("period")}, with {samples.with_noun("sample")} in the busiest queue"
  "{heading}\n{indented(unicode.format_table(rows, [:left, :right, :right, :right])).trim_end()}"
}

pub fn describe_fit(graph: Graph, fit: Fit) -> Text {
  load = "At {fit.machine.clock.with_commas()} Hz the load is {tenths_text(fit.load)}"
  var sections: List<Text> = [
    "{load}, and the least clock is {fit.least_clock.with_commas()} Hz\n",
    "Nodes, with cycles in a period and memory in samples",
    indented(needs_table(graph, fit)),
  ]
  if not graph.speakers().is_empty() {
    sections.append(["Speakers, with starts in microseconds", indented(start_table(graph, fit))])
  }

  sections.append(["Memory", indented(chip_memory_table(fit))])
  sections.join("\n").trim_end()
}

fn needs_table(graph: Graph, fit: Fit) -> Text {
  var rows: List<List<Text>> = [["node", "cycles", "state", "weights", "buffer"]]
  for node, needs in fit.needs {
    numbers: List<Int> = [needs.cycles, needs.state, needs.weights, needs.buffer.size]
    rows.push([graph.nodes[node].name] + numbers.map(number => number.with_commas()))
  }

  unicode.format_table(rows, [:left, :right, :right, :right, :right])
}

fn start_table(graph: Graph, fit: Fit) -> Text {
  var rows: List<List<Text>> = [["speaker", "rate", "start"]]
  for index, node in graph.nodes {
    :speaker(rate) = node.kind else continue
    rows.push([node.name, rate.with_commas(), fit.needs[index].buffer.start.with_commas()])
  }

  unicode.format_table(rows, [:left, :right, :right])
}

fn chip_memory_table(fit: Fit) -> Text {
  unicode.format_table(
    [
      memory_row("one shared block", fit.block),
      memory_row("state", fit.state()),
      memory_row("weights", fit.weights()),
      memory_row("buffers", fit.buffers()),
      memory_row("in all", fit.memory()),
    ],
    [:left, :right, :right],
  )
}

fn first_firings(steps: [Step]) -> List<Size> {
  var nodes = Set<Size>()
  for step in steps {
    match step {
      :fire(_, node) => nodes.add(node)
      :repeat(_, body) => nodes.extend(first_firings(body))
    }
  }

  nodes.keys()
}

fn node_table(graph: Graph, plan: Plan, order: [Size]) -> Text {
  var rows: List<List<Text>> = [["node", "firings"]]
  for node in order {
    rows.push([graph.nodes[node].name, plan.repetitions[node].with_commas()])
  }

  unicode.format_table(rows, [:left, :right])
}

fn queue_table(graph: Graph, plan: Plan, order: [Size]) -> Text {
  var rows: List<List<Text>> = [["queue", "gives", "takes", "initial", "size", "offset", "live"]]
  places = places_in(order)
  for index, queue in graph.queues {
    slot = plan.slots[index]
    numbers: List<Int> = [queue.produced, queue.consumed, queue.initial, slot.size, slot.offset]
    var row: List<Text> = [graph.queue_name(queue)]
    row.append(numbers.map(number => number.with_commas()))
    row.push(lifetime_text(graph, slot.lifetime, order, places))
    rows.push(row)
  }

  unicode.format_table(rows, [:left, :right, :right, :right, :right, :right, :left])
}

// Returns each node's position in `order`.
fn places_in(order: [Size]) -> List<Size> {
  var places = List<Size>.filled(order.size, 0)
  for place, node in order { places[node] = place }
  places
}

// Writes a lifetime as stretches of `order`, such as "a..c, f".
fn lifetime_text(graph: Graph, lifetime: BitSet, order: [Size], places: [Size]) -> Text {
  if lifetime.count() == order.size { return "always" }

  var is_live = List.filled(order.size + 1, u8(0))
  lifetime.each_in(0, order.size, node => { is_live[places[node]] = 1 })

  var text = "", end = 0
  while is_live[end..].find(1) is some(gap) {
    start = end + gap
    end = start + is_live[start..].find_or_end(0)
    if not text.is_empty() { text.add(", ") }
    text.add(graph.nodes[order[start]].name)
    if end - start > 1 { text.add("..{graph.nodes[order[end - 1]].name}") }
  }

  text
}

fn memory_table(graph: Graph, plan: Plan) -> Text {
  flat = graph.queues.sum(queue => queue.initial + plan.repetitions[queue.from] * queue.produced)
  separate = plan.slots.sum(slot => Int(slot.size))
  block = packing.block_size(plan.slots)
  shared = max(separate - block, 0)  // The gaps below fixed queues may outweigh the sharing.
  unicode.format_table(
    [
      memory_row("separate queues, each holding a whole period", flat),
      memory_row("separate queues, with this schedule", separate),
      memory_row("one shared block", block),
      memory_row("saved by nesting the loops", flat - separate) + [percent(flat - separate, flat)],
      memory_row("saved by sharing the block", shared) + [percent(shared, separate)],
    ],
    [:left, :right, :right, :right],
  )
}

fn memory_row(label: Str, samples: i128) -> List<Text> {
  [label, counted(samples, "sample"), counted(samples * sample_bytes, "byte")]
}

// This is `with_noun`, which an i128 doesn't have.
pub fn counted(count: i128, noun: Str) -> Text {
  "{count.text().with_commas()} {noun}{if count == 1 { "" } else { "s" }}"
}

// This rounds down, so that it never says 100% while some memory is still needed.
fn percent(part: Int, whole: Int) -> Text { tenths_text(Int(i128(part) * 1000 / whole)) }

fn tenths_text(tenths: Int) -> Text { "{tenths / 10}.{tenths % 10}%" }

fn wrapped(text: Str) -> Text {
  var lines = "", width = 0
  for word in text.words() {
    if width > 0 {
      is_full = width + 1 + word.size > page_width - 2
      lines.push(if is_full { '\n' } else { ' ' })
      width = if is_full { 0 } else { width + 1 }
    }

    lines.add(word)
    width += word.size
  }

  lines
}

fn indented(text: Str) -> Text { text.trim_end().lines().map(line => "  {line}\n").join("") }

test "a long schedule is wrapped between its words" {
  expect wrapped("abcdefghij ".repeat(10)).lines().map(line => line.size) == [98, 10]
}

test "a lifetime with a gap is written as two stretches" {
  graph = Graph(["a", "b", "c", "d"].map(name => dataflow.Node { name, kind: :speaker(1) }), [])
  order: List<Size> = [3, 2, 1, 0]
  expect lifetime_text(graph, BitSet.of([0, 2, 3]), order, places_in(order)) == "d..c, a"
}
