type Length = Int where 1 <= it <= 6
type Node = Int where 0 <= it < 5
type Address = Int where 0 <= it <= 20

fn slot(size: Size, nodes: [Size]) -> Slot { Slot { size, lifetime: BitSet.of(nodes) } }

fn Slot.at(self, offset: Size) -> Slot { Slot { ..self, offset, is_fixed: true } }

fn slots_of(wanted: [(Length, Node, Node, Address?)]) -> List<Slot> {
  wanted.map(((size, first, second, address)) => {
    free = slot(size, [first, second])
    if address is some(offset) { free.at(offset) } else { free }
  })
}

test "a chain needs room for only two neighbors" {
  slots = pack([slot(4, [0, 1]), slot(4, [1, 2]), slot(4, [2, 3]), slot(4, [3, 4])])
  expect slots.map(placed => placed.offset) == [0, 4, 0, 4] and block_size(slots) == 8
}

test "a gap is used if it's just large enough" {
  taken: List<Span> = [
    Span { start: 0, end: 4 },
    Span { start: 1, end: 2 },
    Span { start: 7, end: 9 },
  ]
  expect lowest_gap(taken, 3, _ => true) == 4 and lowest_gap(taken, 4, _ => true) == 9
}

test "no sample of the block has two owners at once" (wanted: List<(Length, Node, Node)>) {
  slots = pack(wanted.map(((size, first, second)) => slot(size, [first, second])))
  expect slots.map(placed => placed.size) == wanted.map(request => Size(request.0))
  expect block_size(slots) <= wanted.sum(request => Int(request.0))

  for node in 0..5 {
    var is_owned = List.filled(block_size(slots), false)
    for index, (size, first, second) in wanted {
      if node != first and node != second { continue }
      for address in slots[index].offset..slots[index].offset + size {
        expect not is_owned[address]
        is_owned[address] = true
      }
    }
  }
}

// Tries each offset in turn against every slot that's fixed or has been placed.
fn plain_first_fit(slots: [Slot]) -> List<Offset> {
  var placed = slots.filter(wanted => wanted.is_fixed), offsets = List<Offset>()
  for wanted in slots {
    if wanted.is_fixed {
      offsets.push(wanted.offset)
      continue
    }

    var offset = 0
    while placed.any(other => {
      other.lifetime.has_any(wanted.lifetime)
        and other.offset < offset + wanted.size
        and offset < other.end()
    }) {
      offset += 1
    }

    placed.push(Slot { ..wanted, offset })
    offsets.push(offset)
  }

  offsets
}

test "each slot gets the lowest offset that's free" (wanted: List<(Length, Node, Node)>) {
  slots = wanted.map(((size, first, second)) => slot(size, [first, second]))
  expect first_fit(slots, List.filled_by(slots.size, index => index)) == plain_first_fit(slots)
}

test "a slot goes below a fixed one if it fits there, and over one that's never live with it" {
  slots = pack([slot(4, [0, 1]), slot(1, [1, 2]).at(3), slot(3, [2, 3]), slot(9, [4])])
  expect slots.map(placed => placed.offset) == [4, 3, 0, 0]
}

test "each slot gets the lowest offset that the fixed ones leave free" (
  wanted: List<(Length, Node, Node, Address?)>,
) {
  var slots = slots_of(wanted)
  while find_clash(slots) is some((_, later)) { slots[later].is_fixed = false }
  expect first_fit(slots, List.filled_by(slots.size, index => index)) == plain_first_fit(slots)
}

test "fixed slots only clash if they have a sample and a node in common" {
  low = slot(4, [0, 1]).at(10)
  expect find_clash([low, slot(9, [1]), slot(2, [1, 2]).at(each(9, 11, 13))]) == (0, 2)
  expect find_clash([low, slot(2, [1, 2]).at(each(8, 14))]) is none
  expect find_clash([low, slot(4, [2, 3]).at(10)]) is none
}

test "stretching moves slots up only as far as others have grown" {
  layout = pack([slot(4, [0, 1]), slot(4, [1, 2]), slot(4, [2, 3]), slot(4, [3, 4])])
  grown = [slot(9, [0, 1]), slot(4, [1, 2]), slot(4, [2, 3]), slot(64, [3, 4])]
  expect stretch(layout, grown).map(placed => placed.offset) == [0, 9, 0, 16]
}

test "a layout of small slots that haven't grown stays as it is" (
  wanted: List<(Length, Node, Node)>,
) {
  layout = pack(wanted.map(((size, first, second)) => slot(size, [first, second])))
  expect stretch(layout, layout).map(placed => placed.offset) == layout.map(placed => placed.offset)
}
