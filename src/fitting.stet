// Judges whether a plan keeps up with its antennas on a chip with a given clock, and what
// memory it needs there.
import ./costs
import ./dataflow { Graph }
import ./kinds { Count, Kind, SampleRate }
import ./packing
import ./plan { Plan }
import ./ratios { Ratio, nat }
import ./timing { Buffer, Duty, Hertz, Machine, Role, ceil_div }
import ./tunes { sample_rate }

pub const max_firings = 100_000_000

pub data Fit {
  clock: Hertz,
  load: Int,  // in tenths of a percent
  least_clock: Hertz,
  needs: List<Needs>,  // one for each node
  block: Int,
}

// A node's cycles in a period, and its memory in samples.
pub data Needs { cycles: Int, state: Size, weights: Size, buffer: Buffer }

// The memory of all the nodes, in samples. Each may have 2^56, so an Int wouldn't do.
pub fn Fit.state(self) -> i128 { @needs.sum(needs => i128(needs.state)) }

pub fn Fit.weights(self) -> i128 { @needs.sum(needs => i128(needs.weights)) }

pub fn Fit.buffers(self) -> i128 { @needs.sum(needs => i128(needs.buffer.size)) }

pub fn Fit.memory(self) -> i128 { @block + @state() + @weights() + @buffers() }

pub type Refusal =
  | no_antenna
  | uneven_antennas(first: Size, other: Size)
  | wrong_rate(speaker: Size, setting: SampleRate, actual: Ratio)
  | too_many_firings(Int)
  | too_slow(least_clock: i128)

pub fn judge(graph: Graph, plan: Plan, clock: Hertz) -> Fit {
  samples = antenna_samples(graph, plan.repetitions)
  check_rates(graph, plan.repetitions, samples)
  firings = plan.repetitions.sum(count => Int(count))
  if firings > max_firings { fail Refusal.too_many_firings(firings) }

  var busy = i128(0)
  for node, count in plan.repetitions { busy += i128(count) * costs.cycles(graph, node) }

  // A period lasts samples / sample_rate seconds.
  least_clock = ceil_div(busy * sample_rate, samples)
  if clock < least_clock { fail Refusal.too_slow(least_clock) }

  load = ceil_div(busy * sample_rate * 1000, i128(samples) * clock)
  buffers = machine_for(graph, clock).buffers(plan.steps, samples, Int(busy))
  weights = costs.weights(graph)
  needs = List.filled_by(graph.nodes.size, node => Needs {
    cycles: plan.repetitions[node] * costs.cycles(graph, node),
    state: costs.state(graph.nodes[node]),
    weights: weights[node],
    buffer: buffers[node],
  })

  block = packing.block_size(plan.slots)
  Fit { clock, load: Int(load), least_clock: Int(least_clock), needs, block }
}

fn machine_for(graph: Graph, clock: Hertz) -> Machine {
  duties = List.filled_by(graph.nodes.size, node => Duty {
    cycles: costs.cycles(graph, node),
    role: role_of(graph.nodes[node].kind),
  })

  Machine { clock, duties }
}

fn role_of(kind: Kind) -> Role {
  match kind {
    :antenna => :antenna
    :speaker(rate) => :speaker(rate)
    else => :inner
  }
}

// Returns how many samples every antenna delivers in a period.
fn antenna_samples(graph: Graph, repetitions: [Count]) -> Count {
  first = graph.nodes.find_where(node => node.kind is :antenna) else fail Refusal.no_antenna
  for other, node in graph.nodes {
    if node.kind is :antenna and repetitions[other] != repetitions[first] {
      fail Refusal.uneven_antennas(first, other)
    }
  }

  repetitions[first]
}

// Each speaker has to play its samples just as fast as it's given them.
fn check_rates(graph: Graph, repetitions: [Count], samples: Count) {
  for speaker, node in graph.nodes {
    :speaker(setting) = node.kind else continue
    if i128(setting) * samples != i128(repetitions[speaker]) * sample_rate {
      actual = Ratio(nat(repetitions[speaker]).mul(nat(sample_rate)), nat(samples))
      fail Refusal.wrong_rate(speaker, setting, actual)
    }
  }
}
