// One end of a queue that's kept as a ring in a block of memory. It has no test for full or empty,
// since the plan rules both out.

pub type Cursor { start: Size, end: Size, at: Size } where start <= at < end

// Returns a cursor at the start of the ring of `size` samples at `offset`.
pub fn Cursor.new(offset: Size, size: Size) -> Cursor {
  require size > 0

  Cursor { start: offset, end: offset + size, at: offset }
}

// Returns the address of the next sample, and moves past it.
inline fn Cursor.advance(edit self) -> Size {
  claim result == old @at and @start <= result < @end
  claim @start == old @start and @end == old @end
  claim @at - @start == (result - @start + 1) % (@end - @start)

  address = @at
  @at = if address + 1 == @end { @start } else { address + 1 }
  address
}

// How many samples there are before the ring wraps around.
pub inline fn Cursor.room(self) -> Size { @end - @at }

// Returns the address of the next `count` samples, which are side by side, and moves past them.
pub inline fn Cursor.skip(edit self, count: Size) -> Size {
  require count <= @room()
  claim result == old @at and @start <= result and result + count <= @end
  claim @start == old @start and @end == old @end
  claim @at - @start == (result - @start + count) % (@end - @start)

  address = @at
  @at = if address + count == @end { @start } else { address + count }
  address
}

pub inline fn Cursor.get(edit self, memory: [F32]) -> F32 { memory[@advance()] }

pub inline fn Cursor.put(edit self, edit memory: [F32], sample: F32) { memory[@advance()] = sample }

test "a cursor goes around its own ring" {
  var cursor = Cursor.new(10, 3)
  expect List.filled_by(5, _ => Int(cursor.advance())) == [10, 11, 12, 10, 11]
}

test "skipping to the end of a ring goes back to its start" {
  var cursor = Cursor.new(10, 3)
  expect cursor.skip(2) == 10 and cursor.room() == 1
  expect cursor.skip(1) == 12 and cursor.room() == 3 and cursor.advance() == 10
}
