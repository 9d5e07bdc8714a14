// Positive fractions of any size. The library's `gcd` isn't proved, so this has its own.
part lemmas/ratios

import big { Nat }
import ./kinds { Count }

// A fraction in its lowest terms.
pub type Ratio { pub readonly top: Nat, pub readonly bottom: Nat }
  claim @top.value() > 0 and @bottom.value() > 0 and is_reduced(@top.value(), @bottom.value())

pub spec fn divides(divisor: Int, number: Int) -> Bool { divisor > 0 and number % divisor == 0 }

// Only a multiple of `bottom` makes the fraction a whole number.
pub spec fn is_reduced(top: Int, bottom: Int) -> Bool {
  opaque
  every times: Number {
    if times.value > 0 and divides(bottom, times.value * top) { divides(bottom, times.value) }
  }
}

pub spec fn is_lcm(least: Int, a: Int, b: Int) -> Bool {
  least > 0 and divides(a, least) and divides(b, least) and every other: Number {
    if other.value > 0 and divides(a, other.value) and divides(b, other.value) {
      divides(least, other.value)
    }
  }
}

// A claim about every Int would only cover 64 bits.
pub spec data Number { value: Int }

pub fn nat(count: Count) -> Nat {
  claim result.value() == count

  Nat.from_u64(u64(count))
}

pub fn Ratio.new(top: Nat, bottom: Nat) -> Ratio {
  proved require top.value() > 0 and bottom.value() > 0
  claim result.top.value() * bottom.value() == top.value() * result.bottom.value()

  common = gcd(top, bottom)
  proof gcd_reduces(top.value(), bottom.value())
  Ratio { top: divide(top, common), bottom: divide(bottom, common) }
}

// Returns the least common multiple.
pub fn lcm(a: Nat, b: Nat) -> Nat {
  proved require a.value() > 0 and b.value() > 0
  claim is_lcm(result.value(), a.value(), b.value())

  proof lcm_is_least(a.value(), b.value())
  a.mul(divide(b, gcd(a, b)))
}

pub fn divide(number: Nat, divisor: Nat) -> Nat {
  claim divisor.value() > 0 and result.value() == number.value() / divisor.value()

  division = number.div_rem(divisor) else panic("no rate is zero")
  division.quotient
}

fn gcd(a: Nat, b: Nat) -> Nat {
  claim result.value() == euclid(a.value(), b.value())

  var larger = copy a, smaller = copy b
  while larger.div_rem(smaller) is some(division) {
    // Taking a remainder keeps the greatest common divisor.
    invariant euclid(larger.value(), smaller.value()) == euclid(a.value(), b.value())

    (larger, smaller) = (smaller, division.remainder)
  }

  larger
}

spec fn euclid(a: Int, b: Int) -> Int {
  decreases max(b, 0)

  if b <= 0 or a < 0 { a } else { euclid(b, a % b) }
}

test "a ratio is put in its lowest terms" (top: Count, bottom: Count) {
  ratio = Ratio(nat(top), nat(bottom))
  expect ratio.top == nat(top / top.gcd(bottom)) and ratio.bottom == nat(bottom / top.gcd(bottom))
}
