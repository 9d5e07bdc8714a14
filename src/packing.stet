// Overlays the queues in one block. Finding the smallest layout is NP-hard, so this gives each
// queue the lowest place that's free, tries that in a few orders, and keeps the best.
import bitset { BitSet }

// A queue's room in the block, in samples, and the nodes during whose firings it needs that room.
pub data Slot { size: Size, lifetime: BitSet, offset: Size = 0 }

pub fn Slot.end(self) -> Int { @offset + @size }

pub fn block_size(slots: [Slot]) -> Int {
  claim every slot in slots { slot.offset + slot.size <= result }

  slots.map(slot => slot.end()).max() else 0
}

// Returns the slots with their offsets chosen.
pub fn pack(slots: [Slot]) -> List<Slot> {
  claim is_layout_of(result, slots)

  by_size = first_fit(slots, slots.sorted_indexes((a, b) => a.size > b.size))
  by_lifetime = first_fit(
    slots,
    slots.sorted_indexes((a, b) => (a.lifetime.count(), a.size) > (b.lifetime.count(), b.size)),
  )
  if block_size(by_lifetime) < block_size(by_size) { by_lifetime } else { by_size }
}

pub spec fn is_layout_of(placed: [Slot], slots: [Slot]) -> Bool {
  only_offsets_differ(placed, slots) and every a in 0..placed.size {
    every b in 0..placed.size { a == b or never_clash(placed[a], placed[b]) }
  }
}

pub spec fn only_offsets_differ(placed: [Slot], slots: [Slot]) -> Bool {
  placed.size == slots.size and every index in 0..slots.size {
    placed[index].size == slots[index].size
      and identical(placed[index].lifetime, slots[index].lifetime)
  }
}

pub spec fn never_clash(a: Slot, b: Slot) -> Bool {
  are_apart(a, b) or every node: Int { not (a.lifetime.has(node) and b.lifetime.has(node)) }
}

pub spec fn are_apart(a: Slot, b: Slot) -> Bool {
  a.offset + a.size <= b.offset or b.offset + b.size <= a.offset
}

fn first_fit(slots: [Slot], order: [Int]) -> List<Slot> {
  proved require every index in order { 0 <= index < slots.size }
  proved require order.all_distinct(index => index)
  proved require every index in 0..slots.size { order.has(index) }
  claim is_layout_of(result, slots)

  var placed = copy slots
  for done, index in order {
    invariant every later in 0..done {
      every earlier in 0..later { never_clash(placed[order[earlier]], placed[order[later]]) }
    }

    placed[index].offset = lowest_offset(placed, order[..done], slots[index])
  }

  placed
}

// Returns the lowest offset at which `slot` clashes with none of the slots that `earlier` lists.
fn lowest_offset(placed: [Slot], earlier: [Int], slot: Slot) -> Size {
  proved require every index in earlier { 0 <= index < placed.size }
  claim every index in earlier { never_clash(placed[index], Slot { ..slot, offset: result }) }

  var taken = List<Span>()
  for done, index in earlier {
    invariant every other in earlier[..done] {
      taken.has(placed[other].span()) or every node: Int {
        not (placed[other].lifetime.has(node) and slot.lifetime.has(node))
      }
    }

    if placed[index].lifetime.has_any(slot.lifetime) { taken.push(placed[index].span()) }
  }

  lowest_gap(taken, slot.size)
}

data Span { start: Int, end: Int }

fn Slot.span(self) -> Span { Span { start: @offset, end: @end() } }

// Returns the lowest offset at which `size` samples miss all the spans, which may overlap.
fn lowest_gap(spans: [Span], size: Size) -> Int {
  claim every span in spans { result + size <= span.start or span.end <= result }

  in_order = spans.sorted_by(span => span.start)
  var offset = 0
  for done, span in in_order {
    invariant every passed in in_order[..done] { passed.end <= offset }

    if offset + size <= span.start { break }
    offset = max(offset, span.end)
  }

  offset
}
