// What each kind of node does when it fires.
import ./kinds { Count, Kind }
import ./ring { Cursor }

// A node as it runs. Whoever runs it points the cursors at its queues.
pub type Unit {
  state: State,
  pub inputs: List<Cursor> = [],
  pub outputs: List<Cursor> = [],
  pub heard: List<F32> = [],  // what a speaker has played since this was last cleared
}

type State = block(Scrambler) | speaker

// `seed` sets this node's noise apart from the others'.
pub fn Unit.new(kind: Kind, seed: Size) -> Unit {
  Unit {
    state: match kind {
      :block(inputs, outputs) => :block(Scrambler { inputs, outputs, hash: u32.wrap(seed) })
      :speaker(_) => :speaker
    },
  }
}

// Fires `count` times in a row, with just the same effect as that many single firings.
pub inline fn Unit.fire(edit self, count: Count, edit memory: [F32]) {
  match edit @state {
    :block(scrambler) => for _ in 0..count {
      scrambler.fire(edit @inputs, edit @outputs, edit memory)
    }
    :speaker => for _ in 0..count { @heard.push(@inputs[0].get(memory)) }
  }
}

// Stands in for a filter with any rates. Its outputs are noise that depends on every input so far
// and on their order, so that one misplaced sample changes all that follows.
type Scrambler { inputs: List<Count>, outputs: List<Count>, hash: u32 }

fn Scrambler.fire(edit self, edit inputs: [Cursor], edit outputs: [Cursor], edit memory: [F32]) {
  for port, rate in @inputs {
    for _ in 0..rate { @hash = scrambled(@hash ^ inputs[port].get(memory).bits()) }
  }

  for port, rate in @outputs {
    for _ in 0..rate {
      @hash = scrambled(@hash)
      outputs[port].put(edit memory, F32(@hash >> 8) / F32(1 << 23) - 1.0)
    }
  }
}

fn scrambled(hash: u32) -> u32 { (hash.rotate_left(13) +% 1) *% 0x9e37_79b1 }
