// Overlays the queues in one block. Finding the smallest layout is NP-hard, so this gives each
// queue the lowest place that's free, tries that in a few orders, and keeps the best.
import bitset { BitSet }

// The slots' sizes come to 2^56 at most, but the gaps below fixed ones can put a slot beyond that.
pub type Offset = Int where 0 <= it <= 1 << 57

// A queue's room in the block, in samples, and the nodes during whose firings it needs that room.
// A fixed slot has its offset from the start, and the others are packed around it.
pub data Slot { size: Size, lifetime: BitSet, offset: Offset = 0, is_fixed: Bool = false }

pub fn Slot.end(self) -> Int { @offset + @size }

pub fn block_size(slots: [Slot]) -> Int {
  claim every slot in slots { slot.offset + slot.size <= result }

  slots.map(slot => slot.end()).max() else 0
}

// Returns the positions of two fixed slots that overlap and are live together, if there are any.
pub fn find_clash(slots: [Slot]) -> (Size, Size)? {
  claim if result is some((a, b)) {
    a < b < slots.size and are_fixed_to_clash(slots[a], slots[b])
  } else {
    can_be_packed(slots)
  }

  for later, slot in slots {
    if not slot.is_fixed { continue }
    for earlier, other in slots[..later] {
      overlaps = other.is_fixed and other.offset < slot.end() and slot.offset < other.end()
      if overlaps and other.lifetime.has_any(slot.lifetime) { return (earlier, later) }
    }
  }

  none
}

// Returns the slots with their offsets chosen.
pub fn pack(slots: [Slot]) -> List<Slot> {
  proved require can_be_packed(slots)
  claim is_layout_of(result, slots)
  claim every index, slot in slots {
    if slot.is_fixed { result[index].offset == slot.offset }
  }

  lengths = slots.map(slot => (slot.lifetime.count(), slot.size))
  by_size = first_fit(slots, slots.sorted_indexes((a, b) => a.size > b.size))
  by_lifetime = first_fit(slots, lengths.sorted_indexes((a, b) => a > b))
  offsets = if extent(slots, by_lifetime) < extent(slots, by_size) { by_lifetime } else { by_size }
  List.filled_by(slots.size, index => Slot { ..slots[index], offset: offsets[index] })
}

// Places `slots`, which have grown since `layout` was made. Keeping its order may leave wide gaps,
// so they're packed afresh if that takes less room.
pub fn refit(layout: [Slot], slots: [Slot]) -> List<Slot> {
  require layout.size == slots.size
  proved require every slot in slots { not slot.is_fixed }
  claim is_layout_of(result, slots)

  (kept, fresh) = (stretch(layout, slots), stretch(pack(slots), slots))
  if block_size(fresh) < block_size(kept) { fresh } else { kept }
}

// Places `slots` as `layout` has them, though they may have grown. Each stays above those below it
// that are live with it, and a large one starts at a multiple of 16 samples, where a vector would.
fn stretch(layout: [Slot], slots: [Slot]) -> List<Slot> {
  require layout.size == slots.size
  claim is_layout_of(result, slots)

  var placed = copy slots
  order = layout.sorted_indexes((a, b) => a.offset < b.offset)
  for done, index in order {
    invariant every later in 0..done {
      every earlier in 0..later { never_clash(placed[order[earlier]], placed[order[later]]) }
    }

    placed[index].offset = offset_above(placed, order[..done], slots[index])
  }

  placed
}

// Returns an offset above all the slots that `earlier` lists and that are live with `slot`.
fn offset_above(placed: [Slot], earlier: [Int], slot: Slot) -> Offset {
  proved require every index in earlier { 0 <= index < placed.size }
  claim every index in earlier { never_clash(placed[index], Slot { ..slot, offset: result }) }

  var offset = 0
  for at, index in reverse earlier {
    invariant every other in earlier[at..] {
      placed[other].end() <= offset or are_disjoint(placed[other].lifetime, slot.lifetime)
    }

    if placed[index].end() > offset and placed[index].lifetime.has_any(slot.lifetime) {
      offset = placed[index].end()
    }
  }

  if slot.size >= 64 { offset.round_up(16) } else { offset }
}

fn extent(slots: [Slot], offsets: [Offset]) -> Int {
  var end = 0
  for index, slot in slots { end = max(end, offsets[index] + slot.size) }
  end
}

pub spec fn is_layout_of(placed: [Slot], slots: [Slot]) -> Bool {
  only_offsets_differ(placed, slots) and every a in 0..placed.size {
    every b in 0..placed.size { a == b or never_clash(placed[a], placed[b]) }
  }
}

pub spec fn only_offsets_differ(placed: [Slot], slots: [Slot]) -> Bool {
  placed.size == slots.size and every index in 0..slots.size {
    placed[index].size == slots[index].size
      and identical(placed[index].lifetime, slots[index].lifetime)
  }
}

pub spec fn can_be_packed(slots: [Slot]) -> Bool {
  every b in 0..slots.size {
    every a in 0..b { not are_fixed_to_clash(slots[a], slots[b]) }
  }
}

pub spec fn are_fixed_to_clash(a: Slot, b: Slot) -> Bool {
  a.is_fixed and b.is_fixed and not never_clash(a, b)
}

pub spec fn never_clash(a: Slot, b: Slot) -> Bool {
  are_apart(a, b) or every node: Int { not (a.lifetime.has(node) and b.lifetime.has(node)) }
}

pub spec fn are_apart(a: Slot, b: Slot) -> Bool {
  a.offset + a.size <= b.offset or b.offset + b.size <= a.offset
}

spec fn are_disjoint(a: BitSet, b: BitSet) -> Bool {
  every node: Int { not (a.has(node) and b.has(node)) }
}

// Returns the slots' offsets.
fn first_fit(slots: [Slot], order: [Int]) -> List<Offset> {
  proved require every index in order { 0 <= index < slots.size }
  proved require order.all_distinct(index => index)
  proved require every index in 0..slots.size { order.has(index) }
  proved require can_be_packed(slots)
  claim result.size == slots.size
  claim every index, slot in slots {
    if slot.is_fixed { result[index] == slot.offset }
  }

  claim every a in 0..slots.size {
    every b in 0..slots.size {
      a == b or can_be_at(slots[a], result[a], slots[b], result[b])
    }
  }

  var offsets = slots.map(slot => slot.offset), taken = fixed_spans(slots)
  for done, index in order {
    // `taken` stays sorted, and has a true span for each slot that's been placed.
    invariant are_in_order(taken) and every span in taken { is_span_of(span, slots) }
    invariant every earlier in order[..done] {
      any span in taken { span.slot == earlier and span.start == offsets[earlier] }
    }

    // The fixed slots stay where they are, and each slot so far keeps clear of them all.
    invariant offsets.size == slots.size and has_fixed(taken, slots)
    invariant every fixed, slot in slots {
      if slot.is_fixed {
        offsets[fixed] == slot.offset and every earlier in order[..done] {
          earlier == fixed or can_be_at(slot, slot.offset, slots[earlier], offsets[earlier])
        }
      }
    }

    invariant every later in 0..done {
      every earlier in 0..later {
        can_be_at(
          slots[order[earlier]],
          offsets[order[earlier]],
          slots[order[later]],
          offsets[order[later]],
        )
      }
    }

    if slots[index].is_fixed { continue }
    next = lowest_span(slots, taken, index)
    offsets[index] = next.start
    add_in_order(edit taken, next)
  }

  offsets
}

spec fn can_be_at(a: Slot, a_offset: Int, b: Slot, b_offset: Int) -> Bool {
  a_offset + a.size <= b_offset
    or b_offset + b.size <= a_offset
    or are_disjoint(a.lifetime, b.lifetime)
}

// Where a slot has been put, and the lowest and highest nodes of its lifetime.
data Span { start: Int, end: Int, slot: Size = 0, first: Size = 0, last: Size = 0 }

spec fn is_span_of(span: Span, slots: [Slot]) -> Bool {
  span.slot < slots.size and span.end == span.start + slots[span.slot].size and every node: Int {
    if slots[span.slot].lifetime.has(node) { span.first <= node <= span.last }
  }
}

spec fn are_in_order(spans: [Span]) -> Bool {
  every later in 0..spans.size {
    every earlier in 0..later { spans[earlier].start <= spans[later].start }
  }
}

spec fn has_fixed(spans: [Span], slots: [Slot]) -> Bool {
  every index, slot in slots {
    if slot.is_fixed {
      any span in spans { span.slot == index and span.start == slot.offset }
    }
  }
}

fn fixed_spans(slots: [Slot]) -> List<Span> {
  claim are_in_order(result) and every span in result { is_span_of(span, slots) }
  claim has_fixed(result, slots)

  var spans = List<Span>()
  for index, slot in slots {
    if not slot.is_fixed { continue }
    (first, last) = bounds(slot.lifetime)
    add_in_order(edit spans, Span { start: slot.offset, end: slot.end(), slot: index, first, last })
  }

  spans
}

fn add_in_order(edit spans: List<Span>, next: Span) {
  proved require are_in_order(spans)
  claim are_in_order(spans) and spans.has(next)
  claim every span in old spans { spans.has(span) }
  claim every span in spans { span == next or (old spans).has(span) }

  spans.insert(spans.partition_point(span => span.start <= next.start), next)
}

// Returns the lowest place at which a slot clashes with none that's taken.
fn lowest_span(slots: [Slot], taken: [Span], index: Size) -> Span {
  proved require index < slots.size
  proved require are_in_order(taken) and every span in taken { is_span_of(span, slots) }
  claim result.slot == index and is_span_of(result, slots)
  claim every span in taken {
    can_be_at(slots[span.slot], span.start, slots[index], result.start)
  }

  Slot { size, lifetime, .. } = slots[index]
  (first, last) = bounds(lifetime)
  start = lowest_gap(taken, size, span => {
    // The ends of two lifetimes nearly always say whether they meet.
    other = slots[span.slot].lifetime
    span.first <= last
      and first <= span.last
      and ((other.has(first) and lifetime.has(first)) or other.has_any(lifetime))
  })

  Span { start, end: start + size, slot: index, first, last }
}

fn bounds(lifetime: BitSet) -> (Size, Size) {
  claim every node: Int {
    if lifetime.has(node) { result.0 <= node <= result.1 }
  }

  // Proofs don't know what `last` gives, so it's checked.
  last = lifetime.last() else 0
  if lifetime.first_from(last + 1) is not none { panic("a set has nothing after its last number") }
  (lifetime.first_from(0) else 0, last)
}

// Returns the lowest offset at which `size` samples miss all the spans that are in the way. The
// spans may overlap.
inline fn lowest_gap(spans: [Span], size: Size, is_in_way: pure fn(Span) -> Bool) -> Int {
  proved require are_in_order(spans)
  claim every span in spans {
    result + size <= span.start or span.end <= result or not is_in_way(span)
  }

  var offset = 0
  for done, span in spans {
    invariant every passed in spans[..done] { passed.end <= offset or not is_in_way(passed) }

    if offset + size <= span.start { break }
    if span.end > offset and is_in_way(span) { offset = span.end }
  }

  offset
}
