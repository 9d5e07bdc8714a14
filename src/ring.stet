// One end of a queue that's kept as a ring in a block of memory. It has no test for full or empty,
// since the plan rules both out.

pub type Cursor { start: Size, end: Size, at: Size } where start <= at < end

// Returns a cursor at the start of the ring of `size` samples at `offset`.
pub fn Cursor.new(offset: Size, size: Size) -> Cursor {
  require size > 0

  Cursor { start: offset, end: offset + size, at: offset }
}

// Returns the address of the next sample, and moves past it.
inline fn Cursor.advance(edit self) -> Size {
  claim result == old @at and @start <= result < @end
  claim @start == old @start and @end == old @end
  claim @at - @start == (result - @start + 1) % (@end - @start)

  address = @at
  @at = if address + 1 == @end { @start } else { address + 1 }
  address
}

pub inline fn Cursor.get(edit self, memory: [F32]) -> F32 { memory[@advance()] }

pub inline fn Cursor.put(edit self, edit memory: [F32], sample: F32) { memory[@advance()] = sample }

test "a cursor goes around its own ring" {
  var cursor = Cursor.new(10, 3)
  expect List.filled_by(5, _ => Int(cursor.advance())) == [10, 11, 12, 10, 11]
}
