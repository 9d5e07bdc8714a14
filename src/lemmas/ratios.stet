// Why Euclid's algorithm gives lowest terms and least common multiples.
part of ratios

proof fn euclid_is_common(a: Int, b: Int) {
  require a > 0, b >= 0
  decreases b
  claim divides(euclid(a, b), a) and divides(euclid(a, b), b)

  if b > 0 { euclid_is_common(b, a % b) }
}

proof fn euclid_is_greatest(a: Int, b: Int, divisor: Int, times: Int) {
  require a > 0, b >= 0, times > 0, divides(divisor, times * a), divides(divisor, times * b)
  decreases b
  claim divides(divisor, times * euclid(a, b))

  if b > 0 { euclid_is_greatest(b, a % b, divisor, times) }
}

proof fn euclid_cancels(a: Int, b: Int, times: Int) {
  require a > 0, b > 0, times > 0, divides(b, times * a)
  claim euclid(a, b) > 0 and divides(b / euclid(a, b), times)

  spec common = euclid(a, b)
  euclid_is_common(a, b)
  euclid_is_greatest(a, b, b, times)
  prove times * common == times * common / b * (b / common) * common
}

proof fn gcd_reduces(top: Int, bottom: Int) {
  require top > 0, bottom > 0

  spec common = euclid(top, bottom)
  claim divides(common, top) and divides(common, bottom)
  claim top / common > 0 and bottom / common > 0 and is_reduced(top / common, bottom / common)

  euclid_is_common(top, bottom)
  prove every times: Number {
    if times.value > 0 and divides(bottom / common, times.value * (top / common)) {
      divides(bottom / common, times.value)
    }
  } by {
    euclid_cancels(top, bottom, times.value)
  }
}

proof fn lcm_is_least(a: Int, b: Int) {
  require a > 0, b > 0
  claim euclid(a, b) > 0 and is_lcm(a * (b / euclid(a, b)), a, b)

  euclid_is_common(a, b)
  spec factor = b / euclid(a, b)
  prove every other: Number {
    if other.value > 0 and divides(a, other.value) and divides(b, other.value) {
      divides(a * factor, other.value)
    }
  } by {
    euclid_cancels(a, b, other.value / a)
  }
}
