// Why Euclid's algorithm gives lowest terms and least common multiples.
part of ratios

pub proof fn multiple_is_divided(divisor: Int, times: Int, number: Int) {
  require divisor > 0, times >= 0, number == times * divisor
  claim divides(divisor, number) and number / divisor == times

  division_is_unique(number, divisor, times, 0)
}

pub proof fn divides_multiple(divisor: Int, number: Int, times: Int) {
  require number >= 0, times >= 0, divides(divisor, number)
  claim divides(divisor, times * number)

  multiple_is_divided(divisor, times * (number / divisor), times * number)
}

pub proof fn divides_in_turn(a: Int, b: Int, c: Int) {
  require c >= 0, divides(a, b), divides(b, c)
  claim divides(a, c)

  divides_multiple(a, b, c / b)
}

proof fn euclid_is_common(a: Int, b: Int) {
  require a > 0, b >= 0
  decreases b
  claim divides(euclid(a, b), a) and divides(euclid(a, b), b)

  if b > 0 {
    spec common = euclid(a, b)
    euclid_is_common(b, a % b)
    multiple_is_divided(common, a / b * (b / common) + a % b / common, a)
  }
}

proof fn euclid_is_greatest(a: Int, b: Int, divisor: Int, times: Int) {
  require a > 0, b >= 0, times > 0, divides(divisor, times * a), divides(divisor, times * b)
  decreases b
  claim divides(divisor, times * euclid(a, b))

  if b > 0 {
    spec rest = times * a / divisor - a / b * (times * b / divisor)
    prove times * (a % b) == rest * divisor
    multiple_is_divided(divisor, rest, times * (a % b))
    euclid_is_greatest(b, a % b, divisor, times)
  }
}

proof fn euclid_cancels(a: Int, b: Int, times: Int) {
  require a > 0, b > 0, times > 0, divides(b, times * a)
  claim euclid(a, b) > 0 and divides(b / euclid(a, b), times)

  spec common = euclid(a, b)
  euclid_is_common(a, b)
  multiple_is_divided(b, times, times * b)
  euclid_is_greatest(a, b, b, times)
  prove times * common == times * common / b * (b / common) * common
  multiple_is_divided(b / common, times * common / b, times)
}

proof fn gcd_reduces(top: Int, bottom: Int) {
  require top > 0, bottom > 0

  spec common = euclid(top, bottom)
  claim divides(common, top) and divides(common, bottom)
  claim top / common > 0 and bottom / common > 0 and is_reduced(top / common, bottom / common)

  euclid_is_common(top, bottom)
  prove every times: Number {
    if times.value > 0 and divides(bottom / common, times.value * (top / common)) {
      divides(bottom / common, times.value)
    }
  } by {
    multiple_is_divided(bottom, times.value * (top / common) / (bottom / common), times.value * top)
    euclid_cancels(top, bottom, times.value)
  }
}

proof fn lcm_is_least(a: Int, b: Int) {
  require a > 0, b > 0
  claim euclid(a, b) > 0 and is_lcm(a * (b / euclid(a, b)), a, b)

  euclid_is_common(a, b)
  spec factor = b / euclid(a, b)
  multiple_is_divided(a, factor, a * factor)
  multiple_is_divided(b, a / euclid(a, b), a * factor)
  prove every other: Number {
    if other.value > 0 and divides(a, other.value) and divides(b, other.value) {
      divides(a * factor, other.value)
    }
  } by {
    euclid_cancels(a, b, other.value / a)
    multiple_is_divided(a * factor, other.value / a / factor, other.value)
  }
}
