// Judges whether a plan keeps up with its antennas on a chip with a given clock, and what
// memory it needs there.
part lemmas/fitting

import ./costs
import ./dataflow { Graph }
import ./kinds { Count, Kind, SampleRate }
import ./packing
import ./plan { Plan }
import ./ratios { Ratio, nat }
import ./timeline
import ./timing { Buffer, Duty, Hertz, Machine, Role, ceil_div }
import ./tunes { sample_rate }
import ./unrolling { firings, times_fired }

pub const max_firings = 100_000_000

pub data Fit {
  machine: Machine,
  load: Int,  // in tenths of a percent
  least_clock: Hertz,
  needs: List<Needs>,  // one for each node
  block: Int,
}

// A node's cycles in a period, and its memory in samples.
pub data Needs { cycles: Int, state: Size, weights: Size, buffer: Buffer }

// The memory of all the nodes, in samples. Each may have 2^56, so an Int wouldn't do.
pub fn Fit.state(self) -> i128 { @needs.sum(needs => i128(needs.state)) }

pub fn Fit.weights(self) -> i128 { @needs.sum(needs => i128(needs.weights)) }

pub fn Fit.buffers(self) -> i128 { @needs.sum(needs => i128(needs.buffer.size)) }

pub fn Fit.memory(self) -> i128 { @block + @state() + @weights() + @buffers() }

pub type Refusal =
  | no_antenna
  | uneven_antennas(first: Size, other: Size)
  | wrong_rate(speaker: Size, setting: SampleRate, actual: Ratio)
  | too_many_firings(Int)
  | too_slow(least_clock: i128)

pub fn judge(graph: Graph, plan: Plan, clock: Hertz) -> Fit {
  proved require plan.is_for(graph) and plan.repetitions.size == graph.nodes.size
  spec period = firings(plan.steps)

  // On that chip, every buffer and start lasts forever, and none could be smaller by one.
  claim if succeeds {
    is_machine_for(graph, result.machine)
      and result.machine.clock == clock
      and result.needs.size == graph.nodes.size
      and every node, needs in result.needs {
        timeline.is_just_enough(result.machine, period, node, needs.buffer.size, needs.buffer.start)
      }
  }

  claim if succeeds { is_least_clock(graph, period, result.least_clock) }
  claim if succeeds { keeps_up(graph, period, clock) }

  // A plan is only refused for a fault that it has.
  claim if fails Refusal(refusal) { is_to_blame(graph, plan, clock, refusal) }

  prove every node, count in plan.repetitions { times_fired(period, node) == count }
  samples = antenna_samples(graph, plan.repetitions)
  check_rates(graph, plan.repetitions, samples)
  total = plan.repetitions.sum(count => Int(count))
  if total > max_firings { fail Refusal.too_many_firings(total) }

  // A period lasts samples / sample_rate seconds.
  busy = busy_cycles(graph, plan)
  least_clock = ceil_div(busy * sample_rate, samples)
  prove is_least_clock(graph, period, least_clock)
  if clock < least_clock { fail Refusal.too_slow(least_clock) }

  load = ceil_div(busy * sample_rate * 1000, i128(samples) * clock)
  machine = machine_for(graph, clock)
  proof work_of_machine(graph, machine, period)
  buffers = machine.buffers(plan.steps, samples, Int(busy))
  weights = costs.weights(graph)
  needs = List.filled_by(graph.nodes.size, node => Needs {
    cycles: plan.repetitions[node] * costs.cycles(graph, node),
    state: costs.state(graph.nodes[node]),
    weights: weights[node],
    buffer: buffers[node],
  })

  block = packing.block_size(plan.slots)
  Fit { machine, load: Int(load), least_clock: Int(least_clock), needs, block }
}

// The machine has the graph's antennas and speakers, and its firings' cycles.
pub spec fn is_machine_for(graph: Graph, machine: Machine) -> Bool {
  machine.duties.size == graph.nodes.size and every index, duty in machine.duties {
    duty.cycles == costs.firing_cycles(graph, index) and match graph.nodes[index].kind {
      :antenna => duty.role is :antenna
      :speaker(rate) => duty.role is :speaker(own) and own == rate
      else => duty.role is :inner
    }
  }
}

pub spec fn work(graph: Graph, fired: [Size]) -> Int {
  fired.sum(node => costs.firing_cycles(graph, node))
}

// A period's firings take no longer than any antenna takes to deliver its samples for them.
pub spec fn keeps_up(graph: Graph, period: [Size], clock: Int) -> Bool {
  every index, node in graph.nodes {
    if node.kind is :antenna {
      work(graph, period) * 192_000 <= times_fired(period, index) * clock
    }
  }
}

pub spec fn is_least_clock(graph: Graph, period: [Size], clock: Int) -> Bool {
  keeps_up(graph, period, clock) and not keeps_up(graph, period, clock - 1)
}

pub spec fn is_to_blame(graph: Graph, plan: Plan, clock: Hertz, refusal: Refusal) -> Bool {
  period = firings(plan.steps)
  match refusal {
    :no_antenna => every node in graph.nodes { node.kind is not :antenna }
    :uneven_antennas(first, other) => is_antenna(graph, first)
      and is_antenna(graph, other)
      and times_fired(period, first) != times_fired(period, other)
    :wrong_rate(speaker, setting, _) => is_speaker(graph, speaker, setting)
      and every antenna in 0..graph.nodes.size {
        if is_antenna(graph, antenna) {
          setting * times_fired(period, antenna) != 192_000 * times_fired(period, speaker)
        }
      }
    :too_many_firings(count) => count == plan.repetitions.sum() and count > 100_000_000
    :too_slow(least_clock) => clock < least_clock and is_least_clock(graph, period, least_clock)
  }
}

pub spec fn is_antenna(graph: Graph, index: Size) -> Bool {
  graph.nodes.get(index) is some(node) and node.kind is :antenna
}

pub spec fn is_speaker(graph: Graph, index: Size, rate: Int) -> Bool {
  graph.nodes.get(index) is some(node) and node.kind is :speaker(own) and own == rate
}

// Returns the cycles of all a period's firings.
fn busy_cycles(graph: Graph, plan: Plan) -> i128 {
  proved require plan.is_for(graph) and plan.repetitions.size == graph.nodes.size
  claim result == work(graph, firings(plan.steps)) and result >= 0

  var busy = i128(0)
  proof work_of_all(graph, firings(plan.steps))
  for node, count in plan.repetitions {
    invariant busy == work_before(graph, firings(plan.steps), node) and busy >= 0

    proof work_of_next(graph, firings(plan.steps), node)
    busy += i128(count) * costs.cycles(graph, node)
  }

  busy
}

fn machine_for(graph: Graph, clock: Hertz) -> Machine {
  claim is_machine_for(graph, result) and result.clock == clock

  duties = List.filled_by(graph.nodes.size, node => Duty {
    cycles: costs.cycles(graph, node),
    role: role_of(graph.nodes[node].kind),
  })

  Machine { clock, duties }
}

fn role_of(kind: Kind) -> Role {
  match kind {
    :antenna => :antenna
    :speaker(rate) => :speaker(rate)
    else => :inner
  }
}

// Returns how many samples every antenna delivers in a period.
fn antenna_samples(graph: Graph, repetitions: [Count]) -> Count {
  proved require repetitions.size == graph.nodes.size
  claim if succeeds {
    any index in 0..graph.nodes.size { is_antenna(graph, index) }
      and every index, node in graph.nodes {
        if node.kind is :antenna { repetitions[index] == result }
      }
  }

  claim if fails Refusal(refusal) {
    match refusal {
      :no_antenna => every node in graph.nodes { node.kind is not :antenna }
      :uneven_antennas(first, other) => is_antenna(graph, first)
        and is_antenna(graph, other)
        and repetitions[first] != repetitions[other]
      else => false
    }
  }

  first = graph.nodes.find_where(node => node.kind is :antenna) else fail Refusal.no_antenna
  for other, node in graph.nodes {
    if node.kind is :antenna and repetitions[other] != repetitions[first] {
      fail Refusal.uneven_antennas(first, other)
    }
  }

  repetitions[first]
}

// Each speaker has to play its samples just as fast as it's given them.
fn check_rates(graph: Graph, repetitions: [Count], samples: Count) {
  proved require repetitions.size == graph.nodes.size
  claim if succeeds {
    every index, node in graph.nodes {
      if node.kind is :speaker(rate) { repetitions[index] * 192_000 == rate * samples }
    }
  }

  claim if fails Refusal(refusal) {
    refusal is :wrong_rate(speaker, setting, _)
      and is_speaker(graph, speaker, setting)
      and repetitions[speaker] * 192_000 != setting * samples
  }

  for speaker, node in graph.nodes {
    :speaker(setting) = node.kind else continue
    if i128(setting) * samples != i128(repetitions[speaker]) * sample_rate {
      actual = Ratio(nat(repetitions[speaker]).mul(nat(sample_rate)), nat(samples))
      fail Refusal.wrong_rate(speaker, setting, actual)
    }
  }
}
