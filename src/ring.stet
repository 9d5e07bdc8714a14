// One end of a queue that's kept as a ring in a block of memory. It has no test for full or empty,
// since the plan rules both out.
import ./ratios { Number }

// A queue's samples are numbered from 0 as they go in. Both its ends find a sample by its number,
// so the reader gets them in the order that the writer put them.
pub type Cursor {
  start: Size,
  end: Size,
  at: Size,
  count: ProofOnly<Number> = proof_only(Number { value: 0 }),
} where start <= at < end
  claim @passed() >= 0 and @at == @address(@passed())

// How many samples it has moved past.
pub spec fn Cursor.passed(self) -> Int { @count.value }

pub spec fn address_in(offset: Int, size: Int, number: Int) -> Int {
  if size > 0 { offset + number % size } else { offset }
}

pub spec fn Cursor.address(self, number: Int) -> Int { address_in(@start, @end - @start, number) }

pub spec fn Cursor.is_at(self, offset: Int, size: Int, number: Int) -> Bool {
  @start == offset and @end == offset + size and @passed() == number
}

// It's in the same ring as `earlier`, and `count` samples further on.
pub spec fn Cursor.is_past(self, earlier: Cursor, count: Int) -> Bool {
  @start == earlier.start and @end == earlier.end and @passed() == earlier.passed() + count
}

// It has moved past this address since it was at `earlier`.
pub spec fn Cursor.has_passed(self, earlier: Cursor, address: Int) -> Bool {
  any number in earlier.passed()..@passed() { earlier.address(number) == address }
}

// It's `count` samples past `earlier`, and the memory has changed only where it has passed.
pub spec fn Cursor.has_written(
  self,
  earlier: Cursor,
  count: Int,
  before: [F32],
  after: [F32],
) -> Bool {
  @is_past(earlier, count) and after.size == before.size and every address, sample in after {
    identical(sample, before[address]) or @has_passed(earlier, address)
  }
}

// The memory has changed only where one of the cursors has passed.
pub spec fn wrote_only(cursors: [Cursor], earlier: [Cursor], before: [F32], after: [F32]) -> Bool {
  cursors.size == earlier.size and after.size == before.size and every address, sample in after {
    identical(sample, before[address])
      or any port, cursor in cursors { cursor.has_passed(earlier[port], address) }
  }
}

pub spec fn are_past(cursors: [Cursor], earlier: [Cursor], count: Int) -> Bool {
  first_are_past(cursors, earlier, 0, 0, count)
}

// The first `ports` cursors are `ahead` samples further on than they were, and the rest `count`.
pub spec fn first_are_past(
  cursors: [Cursor],
  earlier: [Cursor],
  ports: Int,
  ahead: Int,
  count: Int,
) -> Bool {
  cursors.size == earlier.size and every port, cursor in cursors {
    cursor.is_past(earlier[port], if port < ports { ahead } else { count })
  }
}

// Returns a cursor at the start of the ring of `size` samples at `offset`.
pub fn Cursor.new(offset: Size, size: Size) -> Cursor {
  require size > 0
  claim result.is_at(offset, size, 0)

  Cursor { start: offset, end: offset + size, at: offset }
}

// Returns the address of the next sample, and moves past it.
inline fn Cursor.advance(edit self) -> Size {
  claim result == old @at and @start <= result < @end
  claim @is_past(old self, 1)
  claim @at - @start == (result - @start + 1) % (@end - @start)

  address = @at
  @at = if address + 1 == @end { @start } else { address + 1 }
  @count = proof_only(Number { value: @count.value + 1 })
  address
}

// How many samples there are before the ring wraps around.
pub inline fn Cursor.room(self) -> Size { @end - @at }

// Returns the address of the next `count` samples, which are side by side, and moves past them.
pub inline fn Cursor.skip(edit self, count: Size) -> Size {
  require count <= @room()
  claim result == old @at and @start <= result and result + count <= @end
  claim @is_past(old self, count)
  claim @at - @start == (result - @start + count) % (@end - @start)
  claim every address in result..result + count {
    @address((old self).passed() + address - result) == address
  }

  address = @at
  proof addresses_in_a_row(@start, @end - @start, @passed(), count)
  @at = if address + count == @end { @start } else { address + count }
  @count = proof_only(Number { value: @count.value + count })
  address
}

pub inline fn Cursor.get(edit self, memory: [F32]) -> F32 {
  claim @is_past(old self, 1) and identical(result, memory[@address((old self).passed())])

  memory[@advance()]
}

pub inline fn Cursor.put(edit self, edit memory: [F32], sample: F32) {
  claim @is_past(old self, 1)
  claim identical(memory[..], (old memory).with_item_at(@address((old self).passed()), sample))

  memory[@advance()] = sample
}

proof fn addresses_in_a_row(offset: Int, size: Int, number: Int, count: Int) {
  require size > 0, number >= 0, count >= 0, number % size + count <= size

  spec first = address_in(offset, size, number)
  claim every step in 0..=count {
    address_in(offset, size, number + step)
      == if first + step == offset + size { offset } else { first + step }
  }
}

// Two samples that are in a ring together have different addresses in it.
pub proof fn addresses_differ(offset: Int, size: Int, older: Int, newer: Int) {
  require 0 <= older < newer < older + size
  claim address_in(offset, size, older) != address_in(offset, size, newer)
}

test "a cursor goes around its own ring" {
  var cursor = Cursor.new(10, 3)
  expect List.filled_by(5, _ => Int(cursor.advance())) == [10, 11, 12, 10, 11]
}

test "skipping to the end of a ring goes back to its start" {
  var cursor = Cursor.new(10, 3)
  expect cursor.skip(2) == 10 and cursor.room() == 1
  expect cursor.skip(1) == 12 and cursor.room() == 3 and cursor.advance() == 10
}
