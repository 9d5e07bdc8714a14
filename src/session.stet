// One run of a plan: how long it lasts, what each speaker played, and whether that was right.
import math
import ./dataflow { Graph }
import ./kinds { Count }
import ./naive { Naive }
import ./plan { Plan, Program }
import ./player
import ./schedule { Step }

// What a speaker played. `energy` is the sum of its samples' squares.
pub data Summary { speaker: Size, samples: Int = 0, peak: F32 = 0.0, energy: F64 = 0.0 }

// A speaker's samples are added up once there are this many, however long a period is.
const batch_size = 4096

// Adds up a speaker's samples in batches that end where the plan's firings of it do. The energy's
// last digits depend on where those are, and so they're the same however the plan is widened.
type Meter { summary: Summary, batch: Count, waiting: List<F32> = [] }

// The first sample at which the plan and the naive run differ. It means a bug in this program.
pub data Mismatch { speaker: Size, position: Int, planned: F32, naive: F32 }

// Returns how many samples go through the busiest queue in a period. In a receiver, that's the
// antenna's.
pub fn busiest_traffic(graph: Graph, plan: Plan) -> Count {
  graph.queues.map(queue => plan.repetitions[queue.from] * queue.produced).max()
    else panic("every node has a port, so every graph has a queue")
}

// Plays the plan, and passes the speakers' samples to `hear`. With `should_check`, a naive run goes
// beside it, and has to give the same bits.
pub fn run<E>(
  graph: Graph,
  plan: Plan,
  periods: Count,
  should_check: Bool,
  hear: fn([F32]) fails E,
) -> List<Summary> {
  follow(graph, plan, plan.widened(graph, periods), should_check, hear)
}

fn follow<E>(
  graph: Graph,
  plan: Plan,
  program: Program,
  should_check: Bool,
  hear: fn([F32]) fails E,
) -> List<Summary> {
  var meters = Map<Size, Meter>()
  add_meters(graph, plan.steps, edit meters)
  var reference = if should_check { some(Naive.new(graph)) } else { none }
  player.play(graph, program, (speaker, samples) => {
    edit meter = meters.get(speaker) else panic("every speaker is in the schedule")
    if edit reference is some(naive) { meter.compare(samples, naive.listen(speaker, samples.size)) }

    meter.add(samples)
    hear(samples)
  })

  graph.speakers().map(speaker => {
    meter = meters.get(speaker) else panic("every speaker is in the schedule")
    meter.total()
  })
}

// A speaker is in no feedback loop, so a plan's steps name it once.
fn add_meters(graph: Graph, steps: [Step], edit meters: Map<Size, Meter>) {
  for step in steps {
    match step {
      :fire(count, speaker) => if graph.nodes[speaker].kind is :speaker(_) {
        meters[speaker] = Meter { summary: Summary { speaker }, batch: batch_size.round_up(count) }
      }
      :repeat(_, body) => add_meters(graph, body, edit meters)
    }
  }
}

fn Meter.add(edit self, samples: [F32]) {
  var rest = samples
  while @waiting.size + rest.size >= @batch {
    missing = @batch - @waiting.size
    @waiting.extend(rest[..missing])
    @summary.add(@waiting)
    @waiting.clear()
    rest = rest[missing..]
  }

  @waiting.extend(rest)
}

fn Meter.total(self) -> Summary {
  var summary = @summary
  summary.add(@waiting)
  summary
}

fn Meter.compare(self, planned: [F32], naive: [F32]) {
  for index, sample in planned {
    if sample.bits() != naive[index].bits() {
      fail Mismatch {
        speaker: @summary.speaker,
        position: @summary.samples + @waiting.size + index,
        planned: sample,
        naive: naive[index],
      }
    }
  }
}

fn Summary.add(edit self, samples: [F32]) {
  @samples += samples.size
  @energy += math.sum_of(samples, sample => F64(sample) * F64(sample))
  for sample in samples { @peak = max(@peak, sample.abs()) }
}
