type Length = Int where 1 <= it <= 6
type Node = Int where 0 <= it < 5

fn slot(size: Size, nodes: [Size]) -> Slot { Slot { size, lifetime: BitSet.of(nodes) } }

test "a chain needs room for only two neighbors" {
  slots = pack([slot(4, [0, 1]), slot(4, [1, 2]), slot(4, [2, 3]), slot(4, [3, 4])])
  expect slots.map(placed => placed.offset) == [0, 4, 0, 4] and block_size(slots) == 8
}

test "a gap is used if it's just large enough" {
  taken: List<Span> = [
    Span { start: 0, end: 4 },
    Span { start: 1, end: 2 },
    Span { start: 7, end: 9 },
  ]
  expect lowest_gap(taken, 3, _ => true) == 4 and lowest_gap(taken, 4, _ => true) == 9
}

test "no sample of the block has two owners at once" (wanted: List<(Length, Node, Node)>) {
  slots = pack(wanted.map(((size, first, second)) => slot(size, [first, second])))
  expect slots.map(placed => placed.size) == wanted.map(request => Size(request.0))
  expect block_size(slots) <= wanted.sum(request => Int(request.0))

  for node in 0..5 {
    var is_owned = List.filled(block_size(slots), false)
    for index, (size, first, second) in wanted {
      if node != first and node != second { continue }
      for address in slots[index].offset..slots[index].offset + size {
        expect not is_owned[address]
        is_owned[address] = true
      }
    }
  }
}

// Tries each offset in turn against every slot that has been placed.
fn plain_first_fit(slots: [Slot]) -> List<Size> {
  var placed = List<Slot>()
  for wanted in slots {
    var offset = 0
    while placed.any(other => {
      other.lifetime.has_any(wanted.lifetime)
        and other.offset < offset + wanted.size
        and offset < other.end()
    }) {
      offset += 1
    }

    placed.push(Slot { ..wanted, offset })
  }

  placed.map(done => done.offset)
}

test "each slot gets the lowest offset that's free" (wanted: List<(Length, Node, Node)>) {
  slots = wanted.map(((size, first, second)) => slot(size, [first, second]))
  expect first_fit(slots, List.filled_by(slots.size, index => index)) == plain_first_fit(slots)
}

test "stretching moves slots up only as far as others have grown" {
  layout = pack([slot(4, [0, 1]), slot(4, [1, 2]), slot(4, [2, 3]), slot(4, [3, 4])])
  grown = [slot(9, [0, 1]), slot(4, [1, 2]), slot(4, [2, 3]), slot(64, [3, 4])]
  expect stretch(layout, grown).map(placed => placed.offset) == [0, 9, 0, 16]
}

test "a layout of small slots that haven't grown stays as it is" (
  wanted: List<(Length, Node, Node)>,
) {
  layout = pack(wanted.map(((size, first, second)) => slot(size, [first, second])))
  expect stretch(layout, layout).map(placed => placed.offset) == layout.map(placed => placed.offset)
}
