// A dataflow graph: nodes that take and give a fixed number of samples in each firing, and the
// queues between them. Nodes and queues are known by their positions in the graph's lists.
import ./kinds { Count, Kind, Overrides }

pub type Graph { pub readonly nodes: List<Node>, pub readonly queues: List<Queue> }
  claim every queue in @queues { lists_initial(queue) }
  claim is_wired(@nodes, @queues) and every node in @nodes { has_rates(node, @queues) }

pub data Node {
  name: Text,
  kind: Kind,
  overrides: Overrides = Overrides {},
  inputs: List<Size> = [],  // the queue on each port
  outputs: List<Size> = [],
}

pub data Queue {
  from: Size,
  to: Size,
  produced: Count,                 // by each firing of `from`
  consumed: Count,                 // by each firing of `to`
  initial: Size = 0,               // how many samples it starts with
  initial_values: List<Run> = [],  // those samples, oldest first
  fixed_at: FixedOffset? = none,   // where in the block it has to begin
  line: Int = 0,                   // where the graph's file declares it
}

pub type FixedOffset = Int where 0 <= it <= 1_000_000_000

// The same sample, several times over.
pub data Run { count: Count, value: F32 }

// Each queue is listed once by the two nodes that it joins, and by no others.
pub spec fn is_wired(nodes: [Node], queues: [Queue]) -> Bool {
  every index, queue in queues {
    queue.from < nodes.size
      and queue.to < nodes.size
      and nodes[queue.from].outputs.has(index)
      and nodes[queue.to].inputs.has(index)
  }
    and every index, node in nodes {
      node.inputs.all_distinct(input => input)
        and node.outputs.all_distinct(output => output)
        and every input in node.inputs { input < queues.size and queues[input].to == index }
        and every output in node.outputs { output < queues.size and queues[output].from == index }
    }
}

// The node's queues have the rates of its kind's ports.
pub spec fn has_rates(node: Node, queues: [Queue]) -> Bool {
  every port, input in node.inputs {
    queues.get(input) is some(queue) and queue.consumed == node.kind.takes(port)
  }
    and every port, output in node.outputs {
      queues.get(output) is some(queue) and queue.produced == node.kind.gives(port)
    }
    and if node.kind is :add { node.outputs.size == 1 }
}

pub spec fn lists_initial(queue: Queue) -> Bool {
  queue.initial == queue.initial_values.sum(run => run.count)
}

pub fn Graph.new(take nodes: List<Node>, take queues: List<Queue>) -> Graph {
  proved require every queue in queues { lists_initial(queue) }
  proved require is_wired(nodes, queues) and every node in nodes { has_rates(node, queues) }

  Graph { nodes, queues }
}

pub spec fn Graph.has_queue(self, queue: Queue) -> Bool {
  any own in @queues { identical(own, queue) }
}

pub fn Graph.queue_name(self, queue: Queue) -> Text {
  "{@nodes[queue.from].name} -> {@nodes[queue.to].name}"
}

pub fn Graph.speakers(self) -> List<Size> {
  List<Size>.filled_by(@nodes.size, node => node).filter(node => @nodes[node].kind is :speaker(_))
}

// Returns the samples that a node's firing takes and gives, over all its ports.
pub inline fn Graph.samples_moved(self, node: Size) -> Int {
  taken = @nodes[node].inputs.sum(queue => Int(@queues[queue].consumed))
  given = @nodes[node].outputs.sum(queue => Int(@queues[queue].produced))
  taken + given
}

// Returns what a node's firing takes from its first input and gives to its first output, or 1 if it
// has none. Only a block has ports whose rates differ from those.
pub fn Graph.first_rates(self, node: Size) -> (Count, Count) {
  takes = @nodes[node].inputs.first().map(queue => @queues[queue].consumed)
  gives = @nodes[node].outputs.first().map(queue => @queues[queue].produced)
  (takes else 1, gives else 1)
}
