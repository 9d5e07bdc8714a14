// Overlays the queues in one block. Finding the smallest layout is NP-hard, so this gives each
// queue the lowest place that's free, tries that in a few orders, and keeps the best.
import bitset { BitSet }

// A queue's room in the block, in samples, and the nodes during whose firings it needs that room.
pub data Slot { size: Size, lifetime: BitSet, offset: Size = 0 }

pub fn Slot.end(self) -> Int { @offset + @size }

pub fn block_size(slots: [Slot]) -> Int {
  claim every slot in slots { slot.offset + slot.size <= result }

  slots.map(slot => slot.end()).max() else 0
}

// Returns the slots with their offsets chosen.
pub fn pack(slots: [Slot]) -> List<Slot> {
  tested claim is_layout_of(result, slots)

  lengths = slots.map(slot => (slot.lifetime.count(), slot.size))
  by_size = first_fit(slots, slots.sorted_indexes((a, b) => a.size > b.size))
  by_lifetime = first_fit(slots, lengths.sorted_indexes((a, b) => a > b))
  offsets = if extent(slots, by_lifetime) < extent(slots, by_size) { by_lifetime } else { by_size }
  List.filled_by(slots.size, index => Slot { ..slots[index], offset: offsets[index] })
}

// Places `slots` as `layout` has them, though they may have grown. Each stays above those below it
// that are live with it, and a large one starts at a multiple of 16 samples, where a vector would.
pub fn stretch(layout: [Slot], slots: [Slot]) -> List<Slot> {
  require layout.size == slots.size

  var placed = copy slots
  order = layout.sorted_indexes((a, b) => a.offset < b.offset)
  for done, index in order {
    var offset = 0
    for other in reverse order[..done] {
      if placed[other].end() > offset and placed[other].lifetime.has_any(slots[index].lifetime) {
        offset = placed[other].end()
      }
    }

    placed[index].offset = if slots[index].size >= 64 { offset.round_up(16) } else { offset }
  }

  placed
}

fn extent(slots: [Slot], offsets: [Size]) -> Int {
  var end = 0
  for index, slot in slots { end = max(end, offsets[index] + slot.size) }
  end
}

pub spec fn is_layout_of(placed: [Slot], slots: [Slot]) -> Bool {
  only_offsets_differ(placed, slots) and every a in 0..placed.size {
    every b in 0..placed.size { a == b or never_clash(placed[a], placed[b]) }
  }
}

pub spec fn only_offsets_differ(placed: [Slot], slots: [Slot]) -> Bool {
  placed.size == slots.size and every index in 0..slots.size {
    placed[index].size == slots[index].size
      and identical(placed[index].lifetime, slots[index].lifetime)
  }
}

pub spec fn never_clash(a: Slot, b: Slot) -> Bool {
  are_apart(a, b) or every node: Int { not (a.lifetime.has(node) and b.lifetime.has(node)) }
}

pub spec fn are_apart(a: Slot, b: Slot) -> Bool {
  a.offset + a.size <= b.offset or b.offset + b.size <= a.offset
}

fn first_fit(slots: [Slot], order: [Int]) -> List<Size> {
  var offsets = List<Size>.filled(slots.size, 0)
  var taken = List<Span>()  // in order of their starts
  for index in order {
    lifetime = slots[index].lifetime
    (first, last) = (lifetime.first_from(0) else 0, lifetime.last() else 0)
    size = slots[index].size
    start = lowest_gap(taken, size, span => {
      // The ends of two lifetimes nearly always say whether they meet.
      other = slots[span.slot].lifetime
      span.first <= last
        and first <= span.last
        and ((other.has(first) and lifetime.has(first)) or other.has_any(lifetime))
    })

    offsets[index] = start
    place = taken.partition_point(span => span.start <= start)
    taken.insert(place, Span { start, end: start + size, slot: index, first, last })
  }

  offsets
}

// Where a slot has been put, and the lowest and highest nodes of its lifetime.
data Span { start: Int, end: Int, slot: Size = 0, first: Size = 0, last: Size = 0 }

// Returns the lowest offset at which `size` samples miss all the spans that are in the way. The
// spans are in order of their starts, and may overlap.
inline fn lowest_gap(spans: [Span], size: Size, is_in_way: fn(Span) -> Bool) -> Int {
  var offset = 0
  for span in spans {
    if offset + size <= span.start { break }
    if span.end > offset and is_in_way(span) { offset = span.end }
  }

  offset
}
