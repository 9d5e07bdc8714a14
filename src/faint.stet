// A signal that fades in feedback would sink to subnormal floats, and often stick there. A
// processor may take a hundred times as long to multiply those, so a faint sample is cut to 0
// before then.
import ./dataflow { Graph }

// The sums and differences of samples that are no smaller than this are never subnormal.
const least: F32 = 1e-30

// The square of anything smaller is subnormal.
const least_to_square: F32 = 1.0 / F32(1 << 62) / 2.0

// Some of a lowpass's weights are as small as 1e-20, and their products with a faint signal would
// be subnormal. So they're all multiplied by this, which changes no rounding, until a sum
// overflows.
pub const boost = F32(1 << 62)

// Returns the nodes whose signals may fade, since they're in or after a feedback loop. A dc_block
// has one inside it. The other nodes cut nothing, and so lose no time.
pub fn fading_nodes(graph: Graph) -> List<Size> {
  nodes = List<Size>.filled_by(graph.nodes.size, node => node)
  var may_fade = List.filled(nodes.size, true)
  var doubtful_inputs = graph.nodes.map(node => Int(node.inputs.size))
  var steady = nodes.filter(node => doubtful_inputs[node] == 0)
  while steady.pop() is some(node) {
    if graph.nodes[node].kind is :dc_block(_) { continue }
    may_fade[node] = false
    for output in graph.nodes[node].outputs {
      next = graph.queues[output].to
      doubtful_inputs[next] -= 1
      if doubtful_inputs[next] == 0 { steady.push(next) }
    }
  }

  nodes.filter(node => may_fade[node])
}

pub inline fn cut(may_fade: Bool, sample: F32) -> F32 {
  if may_fade { cut_below(least, sample) } else { sample }
}

pub simd fn cut_all(edit samples: [F32]) {
  for edit sample in samples { sample = cut_below(least, sample) }
}

pub inline fn square(may_fade: Bool, sample: F32) -> F32 {
  kept = if may_fade { cut_below(least_to_square, sample) } else { sample }
  kept * kept
}

// How a lowpass's sums of products become its samples.
pub type Sums =
  | kept     // its signal can't fade
  | boosted  // it may fade, and its weights are multiplied by `boost`
  | cut      // it may fade, but was too loud for the boost

// Whether a sum has to be worked out again, without the boost.
pub inline fn Sums.overflows(self, sum: F32) -> Bool { self is :boosted and not sum.is_finite() }

pub inline fn Sums.sample(self, sum: F32) -> F32 {
  match self {
    :kept => sum
    :boosted => cut_below(least * boost, sum) * (1.0 / boost)
    :cut => cut_below(least, sum)
  }
}

// Turns sums into samples. Returns false if one overflows, and then they're of no use.
pub inline fn Sums.finish(self, edit sums: [F32]) -> Bool {
  var overflows = u32(0)
  if self is not :kept {
    for edit sum in sums {
      overflows |= u32(@overflows(sum))
      sum = @sample(sum)
    }
  }

  overflows == 0
}

// The 0 keeps the sample's sign, so that a 0 never changes.
inline fn cut_below(size: F32, sample: F32) -> F32 {
  if sample.abs() < size { F32.from_bits(sample.bits() & 0x8000_0000) } else { sample }
}
