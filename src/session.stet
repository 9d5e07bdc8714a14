// One run of a plan: how long it lasts, what each speaker played, and whether that was right.
import math
import parallel
import ./antenna { Tape }
import ./dataflow { Graph }
import ./kinds { Count }
import ./naive { Naive }
import ./packing
import ./plan { Plan, Program }
import ./player { Player }
import ./schedule { Step }
import ./studio { Studio }
import ./unrolling { firings, repeated }

// What a speaker played. `energy` is the sum of its samples' squares.
pub data Summary { speaker: Size, samples: Int = 0, peak: F32 = 0.0, energy: F64 = 0.0 }

// A speaker's samples are added up once there are this many, however long a period is.
const batch_size = 4096

// Adds up a speaker's samples in batches that end where the plan's firings of it do. The energy's
// last digits depend on where those are, and so they're the same however the plan is widened.
type Meter {
  summary: Summary,
  batch: Count,
  waiting: List<F32> = [],
  latest: List<F32> = [],
  added: Size = 0,  // how many of the latest
}

// The first sample at which the plan and the naive run differ. It means a bug in this program.
pub data Mismatch { speaker: Size, position: Int, planned: F32, naive: F32 }

// Returns how many samples go through the busiest queue in a period. In a receiver, that's the
// antenna's.
pub fn busiest_traffic(graph: Graph, plan: Plan) -> Count {
  graph.queues.map(queue => plan.repetitions[queue.from] * queue.produced).max()
    else panic("every node has a port, so every graph has a queue")
}

// A run that's ready to be played. The naive run reads the tape `lag` samples behind the player.
pub type Session { player: Player, listener: Listener, ahead: Studio, lag: Int }

// Gets a run ready, which may take long. With `should_check`, a naive run will go beside it, and
// has to give the same bits. The plan is widened for speed, unless `as_printed`.
pub fn prepare(
  graph: Graph,
  plan: Plan,
  periods: Count,
  should_check: Bool,
  as_printed: Bool,
) -> Session {
  proved require plan.is_for(graph)
  claim Session.new returned _
  claim before Session.new(program: played, should_check: checked) {
    played.is_run_of(graph, plan, periods) and checked == should_check
  }

  claim before Session.new(program: played) {
    if as_printed {
      identical(played.slots, plan.slots)
        and firings(played.steps) == repeated(firings(plan.steps), periods)
    }
  }

  // Refitting queues that come to nearly the largest size could overflow, before the run fails for
  // lack of memory.
  has_room = plan.slots.sum(slot => Int(slot.size)) <= kinds.max_count / 2
  program = if has_room and not as_printed {
    plan.widened(graph, periods)
  } else {
    plan.unwidened(graph, periods)
  }

  Session.new(graph, plan, periods, program, should_check)
}

fn Session.new(
  graph: Graph,
  plan: Plan,
  periods: Count,
  program: Program,
  should_check: Bool,
) -> Session {
  // Whichever program is played, it's a safe one, and has just that many periods' firings.
  proved require program.is_run_of(graph, plan, periods)
  claim before Player.new(_, played) { identical(played, program) }
  claim before Listener.new(reference: naive) { (naive is not none) == should_check }

  player = Player.new(graph, program)

  // A run as printed is for checking and not for speed, so its naive run takes no shortcuts.
  plain_interval = if program.is_widened { naive.spot_check_interval } else { 1 }
  reference = if should_check { some(Naive.new(graph, plain_interval)) } else { none }
  Session {
    player,
    listener: Listener.new(graph, plan, reference),
    ahead: Studio.new(periods * most_antenna_firings(graph, plan)),
    lag: if should_check { (studio.batch_size + 1) * antenna.piece_size } else { 0 },
  }
}

// The run goes in rounds. In each, one core plays the program, while others make the next round's
// signal and go through the last round's audio.
//
// The speakers' samples are passed to `hear`. A long round is done in slices, and `after_slice` is
// called after every one. Either can fail, which stops the run.
pub fn Session.play<E>(
  take self,
  hear: fn([F32]) fails E,
  after_slice: fn() fails E,
) -> List<Summary> {
  claim if succeeds { last Player.is_done returned true }
  claim if succeeds { last Listener.is_done returned true }

  var player = take @player, listener = take @listener, ahead = take @ahead, tape = Tape {}
  while not player.is_done() {
    ahead.wind(edit tape, player.antenna_time - @lag, player.time_wanted)
    var (pause, _) = parallel.both_complete(
      () => player.play(tape),
      () => {
        _ = parallel.both_complete(() => listener.listen(tape), () => ahead.make())
      },
    )

    after_slice()
    while pause is :end_of_slice or not listener.is_done() {
      pause = parallel.both_complete(() => player.play(tape), () => listener.listen(tape)).0
      after_slice()
    }

    for edit meter in listener.meters {
      player.hand_over(meter.summary.speaker, edit meter.latest)
      meter.added = 0
      hear(meter.latest)
    }
  }

  while not listener.is_done() {
    listener.listen(tape)
    after_slice()
  }

  listener.meters.map(meter => meter.total())
}

fn most_antenna_firings(graph: Graph, plan: Plan) -> Int {
  var most = 0
  for index, node in graph.nodes {
    if node.kind is :antenna { most = max(most, plan.repetitions[index]) }
  }

  most
}

// Goes through what the speakers play, with a naive run if it has to be checked.
type Listener { meters: List<Meter>, reference: Naive? }

fn Listener.new(graph: Graph, plan: Plan, take reference: Naive?) -> Listener {
  var meters = List<Meter>()
  add_meters(graph, plan.steps, edit meters)
  meters.sort_by(meter => meter.summary.speaker)
  meters.dedup_by(meter => meter.summary.speaker)
  Listener { meters, reference }
}

fn Listener.is_done(self) -> Bool { @meters.all(meter => meter.added == meter.latest.size) }

// Goes on through the latest samples, as far as the naive run gets in a slice.
fn Listener.listen(edit self, tape: Tape) {
  for edit meter in @meters {
    latest = meter.latest.take()
    var samples = latest[meter.added..]
    if edit @reference is some(naive) {
      naive.listen(meter.summary.speaker, samples.size, tape, expected => {
        samples = samples[..expected.size]
        meter.compare(samples, expected)
      })
    }

    meter.add(samples)
    meter.added += samples.size
    meter.latest = latest
  }
}

// Adds a meter each time that the steps name a speaker, which is usually once.
fn add_meters(graph: Graph, steps: [Step], edit meters: List<Meter>) {
  for step in steps {
    match step {
      :fire(count, speaker) => if graph.nodes[speaker].kind is :speaker(_) {
        meters.push(Meter { summary: Summary { speaker }, batch: batch_size.round_up(count) })
      }
      :repeat(_, body) => add_meters(graph, body, edit meters)
    }
  }
}

fn Meter.add(edit self, samples: [F32]) {
  var rest = samples
  while @waiting.size + rest.size >= @batch {
    missing = @batch - @waiting.size
    @waiting.extend(rest[..missing])
    @summary.add(@waiting)
    @waiting.clear()
    rest = rest[missing..]
  }

  @waiting.extend(rest)
}

fn Meter.total(self) -> Summary {
  var summary = @summary
  summary.add(@waiting)
  summary
}

fn Meter.compare(self, planned: [F32], naive: [F32]) {
  for index, sample in planned {
    if sample.bits() != naive[index].bits() {
      fail Mismatch {
        speaker: @summary.speaker,
        position: @summary.samples + @waiting.size + index,
        planned: sample,
        naive: naive[index],
      }
    }
  }
}

fn Summary.add(edit self, samples: [F32]) {
  @samples += samples.size
  @energy += math.sum_of(samples, sample => F64(sample) * F64(sample))
  for sample in samples { @peak = max(@peak, sample.abs()) }
}
