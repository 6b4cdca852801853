// The greatest common factor. The library's is only tested, so no proof could rest on it.
import big { Nat }
import ./ratio { Ratio }

// Euclid's rule. `cofactors` shows that this is a common factor, and `weights` that it's the
// greatest.
pub spec fn gcd(a: Int, b: Int) -> Int {
  require a >= 0, b >= 0
  decreases b
  claim result >= 0 and (result > 0) == (a > 0 or b > 0)

  if b == 0 { a } else { gcd(b, a % b) }
}

// A whole multiplier for each of two numbers.
pub spec data Multipliers { left: Int, right: Int }

// What's left of each number without the gcd.
pub spec fn cofactors(a: Int, b: Int) -> Multipliers {
  require a >= 0, b >= 0
  decreases b
  claim result.left * gcd(a, b) == a and result.right * gcd(a, b) == b

  if b == 0 { return Multipliers { left: 1, right: 0 } }
  inner = cofactors(b, a % b)
  Multipliers { left: a / b * inner.left + inner.right, right: inner.left }
}

// Bézout's identity: the gcd is a sum of multiples of the two numbers.
pub spec fn weights(a: Int, b: Int) -> Multipliers {
  require a >= 0, b >= 0
  decreases b
  claim result.left * a + result.right * b == gcd(a, b)

  if b == 0 { return Multipliers { left: 1, right: 0 } }
  inner = weights(b, a % b)
  Multipliers { left: inner.right, right: inner.left - a / b * inner.right }
}

pub proof fn is_common(top: Int, bottom: Int) {
  require bottom > 0
  claim top % gcd(top.abs(), bottom) == 0 and bottom % gcd(top.abs(), bottom) == 0

  rest = cofactors(top.abs(), bottom)
  is_multiple(top, if top < 0 { -rest.left } else { rest.left }, gcd(top.abs(), bottom))
  is_multiple(bottom, rest.right, gcd(top.abs(), bottom))
}

proof fn is_multiple(number: Int, count: Int, factor: Int) {
  require factor > 0, number == count * factor
  claim number % factor == 0
}

// Dividing a ratio's top and bottom by their gcd leaves it in lowest terms.
pub proof fn reduces_fully(given: Ratio, factor: Int, reduced: Ratio) {
  require factor == gcd(given.top.abs(), given.bottom)
  require reduced.top * factor == given.top, reduced.bottom * factor == given.bottom
  claim reduced.is_lowest()

  found = weights(given.top.abs(), given.bottom)
  left = if given.top < 0 { -found.left } else { found.left }
  prove every other: Ratio {
    if reduced.equals(other) { reduced.bottom <= other.bottom }
  } by {
    bottom_divides(reduced, Multipliers { left, right: found.right }, other)
  }
}

// If multiples of a ratio's top and bottom add up to 1, an equal ratio's bottom is a multiple of
// its.
proof fn bottom_divides(reduced: Ratio, weight: Multipliers, other: Ratio) {
  require weight.left * reduced.top + weight.right * reduced.bottom == 1
  require reduced.equals(other)
  claim reduced.bottom <= other.bottom

  // This is the multiple.
  prove other.bottom == reduced.bottom * (weight.left * other.top + weight.right * other.bottom)
}

fn word_gcd(a: u64, b: u64) -> u64 {
  claim result == gcd(a, b)

  var left = a, right = b
  while right > 0 {
    remainder = left % right
    left = right
    right = remainder
  }

  left
}

pub fn greatest_common(a: Nat, b: Nat) -> Nat {
  claim result.value() == gcd(a.value(), b.value())

  // The numbers of a real chart fit in a word, where no step has to allocate.
  if (a.to_u64(), b.to_u64()) is (some(x), some(y)) { return Nat.from_u64(word_gcd(x, y)) }

  var left = a, right = b
  loop {
    division = left.div_rem(right) else return left
    left = right
    right = division.remainder
  }
}
