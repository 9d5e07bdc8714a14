// Overlays the queues in one block. Finding the smallest layout is NP-hard, so this gives each
// queue the lowest place that's free, tries that in a few orders, and keeps the best.
import bitset { BitSet }

// A queue's room in the block, in samples, and the nodes during whose firings it needs that room.
pub data Slot { size: Size, lifetime: BitSet, offset: Size = 0 }

pub fn Slot.end(self) -> Int { @offset + @size }

pub fn block_size(slots: [Slot]) -> Int { slots.map(slot => slot.end()).max() else 0 }

// Returns the slots with their offsets chosen.
pub fn pack(slots: [Slot]) -> List<Slot> {
  by_size = first_fit(slots, slots.sorted_indexes((a, b) => a.size > b.size))
  by_lifetime = first_fit(
    slots,
    slots.sorted_indexes((a, b) => (a.lifetime.count(), a.size) > (b.lifetime.count(), b.size)),
  )
  if block_size(by_lifetime) < block_size(by_size) { by_lifetime } else { by_size }
}

fn first_fit(slots: [Slot], order: [Int]) -> List<Slot> {
  var placed = copy slots
  for done, index in order {
    var taken = List<Span>()
    for earlier in order[..done] {
      rival = placed[earlier]
      if rival.lifetime.has_any(slots[index].lifetime) {
        taken.push(Span { start: rival.offset, end: rival.end() })
      }
    }

    placed[index].offset = lowest_gap(taken, slots[index].size)
  }

  placed
}

data Span { start: Int, end: Int }

// Returns the lowest offset at which `size` samples miss all the spans, which may overlap.
fn lowest_gap(take taken: List<Span>, size: Size) -> Int {
  taken.sort_by(span => span.start)
  var offset = 0
  for span in taken {
    if offset + size <= span.start { break }
    offset = max(offset, span.end)
  }

  offset
}
