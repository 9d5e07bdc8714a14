// What each kind of node does when it fires.
import ./fir { Fir }
import ./kinds { Count, Kind }
import ./ring { Cursor }
import ./waves { Oscillator }

// A node as it runs. Whoever runs it points the cursors at its queues.
pub type Unit {
  state: State,
  pub inputs: List<Cursor> = [],
  pub outputs: List<Cursor> = [],
  pub heard: List<F32> = [],  // what a speaker has played since this was last cleared
}

type State =
  | oscillator(Oscillator)
  | mixer
  | add
  | gain(F32)
  | split
  | lowpass(Fir)
  | block(Scrambler)
  | speaker

// `seed` sets this node's noise apart from the others'.
pub fn Unit.new(kind: Kind, seed: Size) -> Unit {
  Unit {
    state: match kind {
      :oscillator(frequency, phase) => :oscillator(Oscillator.new(frequency, phase))
      :mixer => :mixer
      :add => :add
      :gain(factor) => :gain(factor)
      :split => :split
      :lowpass(settings) => :lowpass(Fir.new(settings))
      :block(inputs, outputs) => :block(Scrambler { inputs, outputs, hash: u32.wrap(seed) })
      :speaker(_) => :speaker
    },
  }
}

// Fires `count` times in a row, with just the same effect as that many single firings.
pub inline fn Unit.fire(edit self, count: Count, edit memory: [F32]) {
  match edit @state {
    :oscillator(oscillator) => for _ in 0..count { @outputs[0].put(edit memory, oscillator.next()) }
    :mixer => for _ in 0..count {
      product = @inputs[0].get(memory) * @inputs[1].get(memory)
      @outputs[0].put(edit memory, product)
    }
    :add => for _ in 0..count {
      var sum = F32(0)
      for edit input in @inputs { sum += input.get(memory) }
      @outputs[0].put(edit memory, sum)
    }
    :gain(factor) => for _ in 0..count {
      scaled = @inputs[0].get(memory) * factor
      @outputs[0].put(edit memory, scaled)
    }
    :split => for _ in 0..count {
      sample = @inputs[0].get(memory)
      for edit output in @outputs { output.put(edit memory, sample) }
    }
    :lowpass(fir) => fir.fire(count, edit @inputs[0], edit @outputs[0], edit memory)
    :block(scrambler) => for _ in 0..count {
      scrambler.fire(edit @inputs, edit @outputs, edit memory)
    }
    :speaker => for _ in 0..count { @heard.push(@inputs[0].get(memory)) }
  }
}

// Stands in for a filter with any rates. Its outputs are noise that depends on every input so far
// and on their order, so that one misplaced sample changes all that follows.
type Scrambler { inputs: List<Count>, outputs: List<Count>, hash: u32 }

fn Scrambler.fire(edit self, edit inputs: [Cursor], edit outputs: [Cursor], edit memory: [F32]) {
  for port, rate in @inputs {
    for _ in 0..rate { @hash = scrambled(@hash ^ inputs[port].get(memory).bits()) }
  }

  for port, rate in @outputs {
    for _ in 0..rate {
      @hash = scrambled(@hash)
      outputs[port].put(edit memory, F32(@hash >> 8) / F32(1 << 23) - 1.0)
    }
  }
}

fn scrambled(hash: u32) -> u32 { (hash.rotate_left(13) +% 1) *% 0x9e37_79b1 }
