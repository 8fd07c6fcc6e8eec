// Exact fractions of any size. Ties have to be seen as ties, and chances have to add up to exactly
// one, so nothing here is rounded until a caller asks for a float or for decimals.
part sum, proofs/fraction

import big { Nat }
import ./algebra
import ./ratio { Ratio, quotient, whole }

// A fraction that isn't negative. Every one is in lowest terms, so `==` always compares values.
pub type Fraction { pub readonly numerator: Nat, pub readonly denominator: Nat }
  where not denominator.is_zero()

Fraction is Equal

// Prints as "111/4", or as "3" if it's whole.
pub Fraction is Shown {
  fn text(self) -> Text {
    if @denominator.to_u64() == 1 { "{@numerator}" } else { "{@numerator}/{@denominator}" }
  }
}

// The number that this fraction stands for, in claims.
pub spec fn Fraction.value(self) -> Ratio {
  opaque

  claim result.is_quotient(@numerator.value(), @denominator.value())
  claim result.top >= 0

  quotient(@numerator.value(), @denominator.value())
}

pub fn Fraction.new(numerator: Int, denominator: Int = 1) -> Fraction {
  require numerator >= 0, denominator > 0
  claim result.value() == quotient(numerator, denominator) by {
    is_made_of(result, numerator, denominator)
  }

  parts = cancel(Nat.from_u64(u64(numerator)), Nat.from_u64(u64(denominator)))
  Fraction { numerator: parts.left, denominator: parts.right }
}

// This isn't a method, since the package's users would see that.
pub fn of_whole(take number: Nat) -> Fraction {
  claim result.numerator == old number and result.denominator.value() == 1
  claim result.value() == whole((old number).value())

  Fraction { numerator: number, denominator: Nat.from_u64(1) }
}

pub fn Fraction.is_zero(self) -> Bool {
  claim result == (@value() == whole(0))

  @numerator.is_zero()
}

// Returns -1, 0 or 1, as this fraction is less than, equal to or greater than the other.
pub fn Fraction.compare(self, other: Fraction) -> Int {
  claim (result <= 0) == @value().at_most(other.value())
  claim (result >= 0) == other.value().at_most(@value())

  proof cross_multiply(self, other)

  @numerator.mul(other.denominator).compare(other.numerator.mul(@denominator))
}

// Finding the common divisor of two long numbers is by far the slowest step here. So `add` and
// `mul` cancel before they multiply (Knuth, 4.5.1), which avoids that whenever either fraction is
// short. Zeros, ones and equal denominators are common enough to be worth testing for first.
pub fn Fraction.add(self, other: Fraction) -> Fraction {
  claim result.value() == @value().plus(other.value()) by {
    is_sum(result.top(), result.bottom(), @top(), @bottom(), other.top(), other.bottom())
  }

  if @is_zero() { return other }
  if other.is_zero() { return self }
  if @denominator == other.denominator {
    sum = cancel(@numerator.add(other.numerator), @denominator)
    return Fraction { numerator: sum.left, denominator: sum.right }
  }

  // Whatever the sum has in common with its denominator is a factor of both denominators.
  parts = cancel(@denominator, other.denominator)
  sum = cancel(parts.add_numerators(@numerator, other.numerator), parts.common)
  Fraction { numerator: sum.left, denominator: parts.left.mul(parts.right).mul(sum.right) }
}

pub fn Fraction.mul(self, other: Fraction) -> Fraction {
  claim result.value() == @value().times(other.value()) by { is_product(result, self, other) }

  if @numerator == @denominator { return other }
  if other.numerator == other.denominator { return self }

  first = cancel(@numerator, other.denominator)
  second = cancel(other.numerator, @denominator)
  Fraction { numerator: first.left.mul(second.left), denominator: first.right.mul(second.right) }
}

// Returns one divided by this fraction.
pub fn Fraction.inverse(self) -> Fraction {
  require not @is_zero()
  claim result.numerator == @denominator and result.denominator == @numerator
  claim @value().times(result.value()) == whole(1) by { is_inverse(result, self) }

  Fraction { numerator: @denominator, denominator: @numerator }
}

// Returns the nearest float, which is infinity for a fraction beyond the largest one.
pub fn Fraction.to_float(self) -> F64 {
  @numerator.to_integer().divide_to_float(@denominator.to_integer()) else F64.infinity()
}

// Writes the fraction with this many decimal places. A half is rounded up.
pub fn Fraction.to_fixed(self, places: Size) -> Text {
  scaled = @numerator.mul(Nat.from_u64(10).pow(places)).to_integer()
  rounded =
    scaled.div_rounded(@denominator.to_integer(), :half_up) else panic("a denominator isn't zero")
  digits = rounded.decimal().pad_start(places + 1, '0')
  point = digits.size - places
  if places == 0 { digits } else { "{digits[..point]}.{digits[point..]}" }
}

// The greatest common divisor of two numbers, and what's left of each without it.
type Canceled { common: Nat, left: Nat, right: Nat }

// For two canceled denominators, returns the numerator of their fractions' sum, over the least
// common multiple.
fn Canceled.add_numerators(self, first: Nat, second: Nat) -> Nat {
  first.mul(@right).add(second.mul(@left))
}

fn cancel(left: Nat, right: Nat) -> Canceled {
  claim result.common.value() > 0
  claim left.value() == result.left.value() * result.common.value()
  claim right.value() == result.right.value() * result.common.value()

  if left.to_u64() == 1 or right.to_u64() == 1 {
    return Canceled { common: Nat.from_u64(1), left: copy left, right: copy right }
  }

  common = left.gcd(right)
  if common.to_u64() == 1 {
    return Canceled { common, left: copy left, right: copy right }
  }

  Canceled { left: divide(left, common), right: divide(right, common), common }
}

fn divide(multiple: Nat, factor: Nat) -> Nat {
  claim factor.value() > 0 and multiple.value() == result.value() * factor.value()

  division = multiple.div_rem(factor) else panic("a denominator's factor isn't zero")
  if not division.remainder.is_zero() { panic("a common divisor leaves no remainder") }
  division.quotient
}
