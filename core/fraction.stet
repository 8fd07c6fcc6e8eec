// Exact fractions of any size. Ties have to be seen as ties, and chances have to add up to exactly
// one, so nothing here is rounded until a caller asks for a float or for decimals.
import big { Nat }

// A fraction that isn't negative. It's kept in lowest terms, so `==` compares values.
pub type Fraction { pub readonly numerator: Nat, pub readonly denominator: Nat }
  where not denominator.is_zero()

Fraction is Equal

// Prints as "111/4", or as "3" if it's whole.
pub Fraction is Shown {
  fn text(self) -> Text {
    if @denominator.to_u64() == 1 { "{@numerator}" } else { "{@numerator}/{@denominator}" }
  }
}

pub fn Fraction.new(numerator: Int, denominator: Int = 1) -> Fraction {
  require numerator >= 0, denominator > 0

  reduced(Nat.from_u64(u64(numerator)), Nat.from_u64(u64(denominator)))
}

pub fn Fraction.is_zero(self) -> Bool { @numerator.is_zero() }

// Returns -1, 0 or 1, as this fraction is less than, equal to or greater than the other.
pub fn Fraction.compare(self, other: Fraction) -> Int {
  @numerator.mul(other.denominator).compare(other.numerator.mul(@denominator))
}

pub fn Fraction.add(self, other: Fraction) -> Fraction {
  numerator = @numerator.mul(other.denominator).add(other.numerator.mul(@denominator))
  reduced(numerator, @denominator.mul(other.denominator))
}

pub fn Fraction.mul(self, other: Fraction) -> Fraction {
  reduced(@numerator.mul(other.numerator), @denominator.mul(other.denominator))
}

// Returns one divided by this fraction.
pub fn Fraction.inverse(self) -> Fraction {
  require not @is_zero()

  Fraction { numerator: @denominator, denominator: @numerator }
}

// Returns the nearest float, which is infinity for a fraction beyond the largest one.
pub fn Fraction.to_float(self) -> F64 {
  @numerator.to_integer().divide_to_float(@denominator.to_integer()) else F64.infinity()
}

// Writes the fraction with this many decimal places. A half is rounded up.
pub fn Fraction.to_fixed(self, places: Size) -> Text {
  scaled = @numerator.mul(Nat.from_u64(10).pow(places)).to_integer()
  rounded =
    scaled.div_rounded(@denominator.to_integer(), :half_up) else panic("a denominator isn't zero")
  digits = rounded.decimal().pad_start(places + 1, '0')
  point = digits.size - places
  if places == 0 { digits } else { "{digits[..point]}.{digits[point..]}" }
}

fn reduced(numerator: Nat, denominator: Nat) -> Fraction {
  common = numerator.gcd(denominator)
  Fraction { numerator: divide(numerator, common), denominator: divide(denominator, common) }
}

fn divide(multiple: Nat, factor: Nat) -> Nat {
  division = multiple.div_rem(factor) else panic("a denominator's factor isn't zero")
  if not division.remainder.is_zero() { panic("a common divisor leaves no remainder") }
  division.quotient
}
