// One run of a plan: how long it lasts, what each speaker played, and whether that was right.
import math
import ./dataflow { Graph }
import ./kinds { Count }
import ./naive { Naive }
import ./plan { Plan }
import ./player

// What a speaker played. `energy` is the sum of its samples' squares.
pub data Summary { speaker: Size, samples: Int = 0, peak: F32 = 0.0, energy: F64 = 0.0 }

// The first sample at which the plan and the naive run differ. It means a bug in this program.
pub data Mismatch { speaker: Size, position: Int, planned: F32, naive: F32 }

// Returns how many samples go through the busiest queue in a period. In a receiver, that's the
// antenna's.
pub fn busiest_traffic(graph: Graph, plan: Plan) -> Count {
  graph.queues.map(queue => plan.repetitions[queue.from] * queue.produced).max()
    else panic("every node has a port, so every graph has a queue")
}

// Plays the plan, and passes the speakers' samples to `hear`. With `should_check`, a naive run goes
// beside it, and has to give the same bits.
pub fn run<E>(
  graph: Graph,
  plan: Plan,
  periods: Count,
  should_check: Bool,
  hear: fn([F32]) fails E,
) -> List<Summary> {
  var summaries = List.filled_by(graph.nodes.size, speaker => Summary { speaker })
  var reference = if should_check { some(Naive.new(graph)) } else { none }
  player.play(graph, plan, periods, (speaker, samples) => {
    edit summary = summaries[speaker]
    if edit reference is some(naive) {
      summary.compare(samples, naive.listen(speaker, samples.size))
    }

    summary.add(samples)
    hear(samples)
  })

  graph.speakers().map(speaker => summaries[speaker])
}

fn Summary.compare(self, planned: [F32], naive: [F32]) {
  for index, sample in planned {
    if sample.bits() != naive[index].bits() {
      fail Mismatch {
        speaker: @speaker,
        position: @samples + index,
        planned: sample,
        naive: naive[index],
      }
    }
  }
}

fn Summary.add(edit self, samples: [F32]) {
  @samples += samples.size
  @energy += math.sum_of(samples, sample => F64(sample) * F64(sample))
  for sample in samples { @peak = max(@peak, sample.abs()) }
}
