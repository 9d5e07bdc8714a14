// Sixteen dot products at once. Each is added up in the order that `math.dot` documents, so it has
// the same bits, but the last folds of all sixteen share their vectors.
//
// Both lists run from the oldest sample to the newest, and `math.dot` is given the newest first. So
// the items are taken from the end, and each row is a mirror image of its running sums.
import ./rows { Row, width }

// Returns the dot products of the `size` items at `weights_at(k)` and `samples_at(k)`.
pub inline fn sixteen(
  size: Size,
  weights: [F32],
  weights_at: fn(Int) -> Int,
  samples: [F32],
  samples_at: fn(Int) -> Int,
) -> Row {
  // Each of these has the four running sums of four products.
  var fours = [[F32(0); width]; 4], left = size
  if size >= 32 {
    for group in 0..4 {
      var low = [[F32(0); width]; 4], high = [[F32(0); width]; 4]
      left = size
      for j in 0..4 {
        w = weights[weights_at(4 * group + j)..][..size]
        x = samples[samples_at(4 * group + j)..][..size]
        low[j] = product(w, x, size - 16)
        high[j] = product(w, x, size - 32)
        left = size - 32
        while left >= 32 {
          low[j] = sum(low[j], product(w, x, left - 16))
          high[j] = sum(high[j], product(w, x, left - 32))
          left -= 32
        }

        low[j] = sum(low[j], high[j])
        if left >= 16 {
          left -= 16
          low[j] = sum(low[j], product(w, x, left))
        }
      }

      var eights = [fold(low[0], low[1], 8), fold(low[2], low[3], 8)]
      if left >= 8 {
        left -= 8
        for j in 0..2 {
          w = rows.gather<8, 2>(weights, k => weights_at(4 * group + 2 * j + k) + left)
          x = rows.gather<8, 2>(samples, k => samples_at(4 * group + 2 * j + k) + left)
          eights[j] = sum(eights[j], product(w, x, 0))
        }
      }

      fours[group] = fold(eights[0], eights[1], 4)
    }
  }

  while size >= 16 and left >= 4 {
    left -= 4
    for group in 0..4 {
      w = rows.gather<4, 4>(weights, k => weights_at(4 * group + k) + left)
      x = rows.gather<4, 4>(samples, k => samples_at(4 * group + k) + left)
      fours[group] = sum(fours[group], product(w, x, 0))
    }
  }

  var total = fold(fold(fours[0], fours[1], 2), fold(fours[2], fours[3], 2), 1)
  for at in reverse 0..left {
    w = rows.gather<1, 16>(weights, k => weights_at(k) + at)
    x = rows.gather<1, 16>(samples, k => samples_at(k) + at)
    total = sum(total, product(w, x, 0))
  }

  // Running sums that begin at 0 never end at -0.
  sum(total, [F32(0); width])
}

// Returns the sums of fewer than 32 rows of products, which `products` gives for the newest first.
// It's asked for up to four together, and is also told the last of those.
pub inline fn across_lanes(size: Size, products: fn(Int, Int) -> Row) -> Row {
  require size < 32

  var sums = [[F32(0); width]; 4], done = 0
  while size >= 16 and done + 4 <= size {
    for j in 0..4 { sums[j] = sum(sums[j], products(done + j, done + 3)) }
    done += 4
  }

  var total = sum(sum(sums[0], sums[2]), sum(sums[1], sums[3]))
  for at in done..size { total = sum(total, products(at, at)) }
  total
}

inline fn product(a: [F32], b: [F32], at: Int) -> Row {
  (left, right) = (rows.load(a, at), rows.load(b, at))
  var row = [F32(0); width]
  for k in 0..width { row[k] = left[k] * right[k] }
  row
}

inline fn sum(a: Row, b: Row) -> Row {
  var row = [F32(0); width]
  for k in 0..width { row[k] = a[k] + b[k] }
  row
}

// Takes two rows of groups of `2 * half` sums, and adds the two halves of each group.
inline fn fold(a: Row, b: Row, half: Int) -> Row {
  var first = [F32(0); width], second = [F32(0); width]
  for k in 0..width {
    at = k % 8 / half * 2 * half + k % half
    first[k] = if k < 8 { a[at] } else { b[at] }
    second[k] = if k < 8 { a[at + half] } else { b[at + half] }
  }

  sum(first, second)
}
