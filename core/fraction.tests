import random { Rng }

type Positive = u16 where it > 0

test "a fraction prints in lowest terms" {
  expect "{Fraction(222, 8)}" == "111/4"
  expect "{Fraction(6, 2)}" == "3"
  expect "{Fraction(0, 7)}" == "0"
  expect "{Fraction(1, 6).add(Fraction(1, 3))}" == "1/2"
}

test "arithmetic agrees with the school rules" (a: u16, b: Positive, c: u16, d: Positive) {
  left = Fraction(a, b)
  right = Fraction(c, d)
  expect left.add(right) == Fraction(Int(a) * d + Int(c) * b, Int(b) * d)
  expect left.mul(right) == Fraction(Int(a) * c, Int(b) * d)
  expect left.compare(right) == (Int(a) * d - Int(c) * b).sign()
  expect (left == right) == (Int(a) * d == Int(c) * b)
  expect Fraction(b, d).inverse() == Fraction(d, b)
}

// Returns a product of up to 12 quotients. Some have small parts, so that there's much to cancel.
fn long_fraction(edit rng: Rng) -> Fraction {
  var product = Fraction(1)
  for _ in 0..rng.between(1, 12) {
    limit = if rng.chance(0.5) { 30 } else { Int.max_value() }
    product = product.mul(Fraction(rng.between(1, limit), rng.between(1, limit)))
  }

  product
}

// The check of a plan uses `==`, so it would refuse a right one if this failed.
test "long fractions of the same value are equal, however they were made" (seed: u32) {
  var rng = random.new(seed)
  (a, b, c) = (long_fraction(edit rng), long_fraction(edit rng), long_fraction(edit rng))
  expect a.add(b).mul(c) == a.mul(c).add(b.mul(c))
  expect a.add(b).add(c) == a.add(b.add(c))
  expect a.mul(b).mul(b.inverse()) == a

  share = a.add(b).inverse()
  expect a.mul(share).add(b.mul(share)) == Fraction(1)
}

// Both parts are exact as floats, and dividing two floats rounds to the nearest.
test "a fraction's float is the nearest one" (top: u32, bottom: Positive) {
  expect Fraction(top, bottom).to_float() == F64(top) / F64(bottom)
}

// The search orders times by their floats wherever those differ.
test "a larger fraction never has a smaller float" (seed: u32, shift: u8) {
  var rng = random.new(seed)
  (a, b) = (long_fraction(edit rng), long_fraction(edit rng))
  expect a.to_float() <= a.add(b).to_float()

  // This step is somewhere between a's own size and far less than a float can show.
  step = a.mul(Fraction { numerator: Nat.from_u64(1), denominator: Nat.from_u64(1).shl(shift) })
  expect a.to_float() <= a.add(step).to_float()
}

test "a difference that no float could hold isn't lost" {
  var tiny = Fraction(1)
  for _ in 0..40 { tiny = tiny.mul(Fraction(1, Int.max_value())) }

  more = Fraction(1).add(tiny)
  expect more.compare(Fraction(1)) == 1 and more != Fraction(1)
  expect more.to_float() == 1.0
  expect tiny.to_float() == 0.0
  expect tiny.inverse().to_float() == F64.infinity()
  expect tiny.mul(tiny.inverse()) == Fraction(1)
}

test "decimals are rounded to the nearest, and a half goes up" {
  expect Fraction(111, 4).to_fixed(3) == "27.750"
  expect Fraction(111, 4).to_fixed(1) == "27.8"
  expect Fraction(1, 300).to_fixed(3) == "0.003"
  expect Fraction(1999, 200).to_fixed(2) == "10.00"
  expect Fraction(5, 2).to_fixed(0) == "3"
  expect Fraction(0).to_fixed(2) == "0.00"
}

// `==` compares the digits, so this also shows that a total is in lowest terms.
test "a sum is just what adding its terms one by one gives" (canceling: Canceling, seed: u32) {
  var rng = random.new(seed), sum = Sum(canceling), plain = Fraction(0)
  shared = List.filled_by(3, _ => long_fraction(edit rng))
  for _ in 0..rng.below(60) {
    term = match rng.below(4) {
      0 => Fraction(rng.below(4), rng.between(1, 6))
      1 => shared[rng.below(3)].mul(Fraction(rng.below(4)))
      else => long_fraction(edit rng)
    }

    sum.add(term)
    plain = plain.add(term)
  }

  expect sum.total() == plain
}

test "long terms that make a whole number cancel, however far apart they're added" {
  var sum = Sum(each(Canceling.all))
  bottoms = List.filled_by(200, i => Int.max_value() - i)
  for bottom in bottoms { sum.add(Fraction(1, bottom)) }
  for bottom in bottoms { sum.add(Fraction(bottom - 1, bottom)) }
  expect sum.total() == Fraction(200)
}

test "a sum of nothing is zero" { expect Sum(each(Canceling.all)).total() == Fraction(0) }

test "a sum is under twice as long as its first subtotal" (canceling: Canceling, seed: u32) {
  var rng = random.new(seed), sum = Sum(canceling)
  for _ in 0..60 {
    sum.add(long_fraction(edit rng))
    expect sum.subtotals.sum(subtotal => subtotal.length()) < 2 * sum.subtotals[0].length()
  }
}
