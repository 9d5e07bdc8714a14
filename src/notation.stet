// Reads a graph's file, in which each line declares a node or connects some:
//
//   half = block in=2 out=1       # a node: its name, its kind and its settings
//   source -> half -> sink        # a queue for each arrow
//   late -> early initial 3*0 1   # a queue that starts with the samples 0, 0, 0 and 1
//   mix -> wide at 64             # a queue that begins at offset 64 in the block
//
// A node's ports are connected in the order that its arrows are written.
import ./dataflow { FixedOffset, Graph, Node, Queue, Run, has_rates, is_wired, lists_initial }
import ./kinds { Mistake, mistake }

pub data Error { line: Int, message: Text }

// The queues' rates aren't known yet, since some depend on how many arrows a node has.
type Draft {
  nodes: List<Node> = [],
  node_lines: List<Int> = [],
  by_name: Map<Text, Size> = Map(),
  arrows: List<Queue> = [],
}
  claim is_wired(@nodes, @arrows) and every arrow in @arrows { lists_initial(arrow) }

pub fn parse(text: Str) -> Graph {
  var draft = Draft {}
  for index, line in text.lines() {
    draft.add_line(line.cut('#').0.words().list(), index + 1) catch Mistake(e) {
      fail Error { line: index + 1, message: e.message }
    }
  }

  draft.finish()
}

fn Draft.add_line(edit self, words: [Str], line: Int) {
  match words {
    [] => {}
    [name, "=", kind, ..] => @add_node(name, kind, words[3..], line)
    [_, "->", _, ..] => @add_arrows(words, line)
    else => fail mistake("expected `NAME = KIND` or `NAME -> NAME`, with spaces between the words")
  }
}

fn Draft.add_node(edit self, name: Str, kind_name: Str, settings: [Str], line: Int) {
  (kind, overrides) = kinds.parse(kind_name, settings)
  if not is_name(name) {
    fail mistake("a name is a letter and then letters, digits or _, but found `{name}`")
  }

  if @by_name.get(name) is some(earlier) {
    fail mistake("`{name}` is already declared on line {@node_lines[earlier]}")
  }

  @by_name[name] = @nodes.size
  @nodes.push(Node { name, kind, overrides })
  @node_lines.push(line)
}

fn is_name(word: Str) -> Bool {
  word.get(0) is some(first)
    and first.is_letter()
    and word.bytes.all(byte => byte.is_letter() or byte.is_digit() or byte == '_')
}

fn Draft.add_arrows(edit self, words: [Str], line: Int) {
  var rest = words
  while rest is [from, "->", to, ..] {
    @connect(Queue { from: @find(from), to: @find(to), produced: 1, consumed: 1, line })
    rest = rest[2..]
  }

  // `rest` begins with the last word that has been read.
  edit last = @arrows[@arrows.size - 1]
  if rest is [_, "at", ..] {
    last.fixed_at = parse_offset(rest.get(2) else fail mistake("expected an offset after `at`"))
    rest = rest[2..]
  }

  if rest.size == 1 { return }
  if rest is not [_, "initial", _, ..] {
    choices = if last.fixed_at is none { "`-> NAME`, `at OFFSET`" } else { "the end of the line" }
    fail mistake("expected {choices} or `initial SAMPLES` after `{rest[0]}`")
  }

  for word in rest[2..] {
    if word == "at" {
      fail mistake("a line can only have one `at`, which goes before `initial`")
    }

    run = parse_run(word)
    last.initial = Size.of(last.initial + run.count)
      else fail mistake("there are more than 2^56 initial samples")
    last.initial_values.push(run)
  }
}

fn Draft.connect(edit self, take arrow: Queue) {
  proved require lists_initial(arrow)

  @nodes[arrow.from].outputs.push(@arrows.size)
  @nodes[arrow.to].inputs.push(@arrows.size)
  @arrows.push(arrow)
}

fn Draft.find(self, name: Str) -> Size {
  @by_name.get(name) else fail mistake("`{name}` isn't declared above this line")
}

fn parse_offset(word: Str) -> FixedOffset {
  if word.parse_digits(10) is some(n) and FixedOffset.of(n) is some(offset) { return offset }
  fail mistake("an offset is from 0 to 1,000,000,000, in digits alone, but found `{word}`")
}

// Reads VALUE or COUNT*VALUE.
fn parse_run(word: Str) -> Run {
  (count, some(value)) = word.cut('*')
    else return Run { count: 1, value: F32(kinds.parse_number(word)) }
  Run { count: kinds.parse_count(count), value: F32(kinds.parse_number(value)) }
}

// Checks that every port has one queue, and gives each queue the rates of its two ports.
fn Draft.finish(self) -> Graph {
  if @nodes.is_empty() { fail Error { line: 1, message: "the graph has no nodes" } }

  var queues = copy @arrows
  for index, node in @nodes {
    rates = node.kind.rates(node.inputs.size, node.outputs.size)
    if rates.inputs.size != node.inputs.size or rates.outputs.size != node.outputs.size {
      wanted = port_counts(rates.inputs.size, rates.outputs.size)
      found = port_counts(node.inputs.size, node.outputs.size)
      message = "`{node.name}` needs {wanted}, but has {found}"
      fail Error { line: @node_lines[index], message }
    }

    set_rates(node, rates, edit queues)
  }

  Graph(@nodes, queues)
}

fn set_rates(node: Node, rates: kinds.Rates, edit queues: [Queue]) {
  proved require node.inputs.all_distinct(input => input)
    and node.outputs.all_distinct(output => output)
  claim only_rates_differ(node, old queues, queues)
  claim every port, input in node.inputs {
    queues.get(input) is some(queue) and queue.consumed == rates.inputs.get(port)
  }

  claim every port, output in node.outputs {
    queues.get(output) is some(queue) and queue.produced == rates.outputs.get(port)
  }

  for port, queue in node.inputs { queues[queue].consumed = rates.inputs[port] }
  for port, queue in node.outputs { queues[queue].produced = rates.outputs[port] }
}

// The queues join the same nodes as before, and have the same rates except at this node's ports.
spec fn only_rates_differ(node: Node, before: [Queue], after: [Queue]) -> Bool {
  after.size == before.size and every index, queue in after {
    queue.from == before[index].from
      and queue.to == before[index].to
      and lists_initial(queue) == lists_initial(before[index])
      and (queue.consumed == before[index].consumed or node.inputs.has(index))
      and (queue.produced == before[index].produced or node.outputs.has(index))
  }
}

fn port_counts(inputs: Int, outputs: Int) -> Text {
  "{inputs.with_noun("input")} and {outputs.with_noun("output")}"
}
