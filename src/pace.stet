// Estimates how long a run's firings take here, so that it can pause often enough to notice a
// signal. A unit of work takes from a tenth of a nanosecond in rows to a few when it's done singly.
import ./dataflow { Graph }
import ./kinds { Count }

// The player and the naive run each pause once they've done this much.
pub const slice_work = 1 << 24

// What a burst takes besides its firings.
pub const burst_work = 32

// A firing can't be paused, so one that takes longer than a slice counts as just that.
pub type Work = Int where 1 <= it <= slice_work

pub fn firing_work(graph: Graph, index: Size) -> Work {
  min(graph.samples_moved(index) + graph.nodes[index].kind.weights() / 8, slice_work)
}

// Returns how many of a node's firings fit in a slice.
pub fn longest_burst(graph: Graph, index: Size) -> Count { slice_work / firing_work(graph, index) }
