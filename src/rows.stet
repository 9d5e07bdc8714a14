// Rows of 16 samples, which a `simd fn` keeps in vector registers.

pub const width = 16

pub type Row = [F32; width]

pub inline fn load(samples: [F32], at: Int) -> Row {
  part = samples[at..at + width]
  var row = [F32(0); width]
  for k in 0..width { row[k] = part[k] }
  row
}

pub inline fn store(edit samples: [F32], at: Int, row: Row) {
  edit part = samples[at..at + width]
  for k in 0..width { part[k] = row[k] }
}

// Returns `count` pieces of `size` samples side by side, each from where `start` says.
pub inline fn gather<size, count>(samples: [F32], start: fn(Int) -> Int) -> Row {
  var pieces = [[F32(0); size]; count], row = [F32(0); width]
  for piece in 0..count {
    part = samples[start(piece)..][..size]
    for k in 0..size { pieces[piece][k] = part[k] }
  }

  for k in 0..width { row[k] = pieces[k / size][k % size] }
  row
}

// Calls `visit` with the start of each row of `size` samples. The last row may overlap the one
// before it, so visiting a sample twice has to be harmless.
pub inline fn each_start(size: Size, visit: fn(Int)) {
  require size >= width

  for at in 0..size by width { visit(min(at, size - width)) }
}

// Sets each sample of `output` to `rule` of its position.
pub inline fn fill(edit output: [F32], rule: fn(Int) -> F32) {
  if output.size < width {
    for at in 0..output.size { output[at] = rule(at) }
    return
  }

  for number in 0..output.size / width { fill_row(edit output, number * width, rule) }
  if output.size % width > 0 { fill_row(edit output, output.size - width, rule) }
}

inline fn fill_row(edit output: [F32], at: Int, rule: fn(Int) -> F32) {
  var row = [F32(0); width]
  for k in 0..width { row[k] = rule(at + k) }
  store(edit output, at, row)
}

pub inline fn copy_into(samples: [F32], edit output: [F32]) {
  require samples.size == output.size

  fill(edit output, at => samples[at])
}

test "fill sets every sample, whatever the size" {
  var samples = List.filled(each(0..50), F32(-1))
  fill(edit samples, at => F32(at))
  expect samples == List.filled_by(samples.size, at => F32(at))
}
