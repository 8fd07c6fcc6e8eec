// Adds up many fractions whose denominators differ.
//
// A running total gets longer with each term, and then even a short term takes several passes over
// all of it. So a Sum keeps a few subtotals, and only joins those of a similar length.
part of fraction

// When to bring a sum to lowest terms, which is slow for long numbers. After each join, that only
// looks at the factors that two denominators share. At the end it looks at the whole denominator,
// but just once, which is quicker if the terms share most of their factors.
pub type Canceling = after_each_join | at_the_end

// Unlike a Fraction, this needn't be in lowest terms, so `==` doesn't compare values.
type Subtotal { numerator: Nat, denominator: Nat } where not denominator.is_zero()

// Each subtotal is over twice as long as the next, so together they're under twice the first.
pub type Sum { canceling: Canceling, subtotals: List<Subtotal> }

pub fn Sum.new(canceling: Canceling) -> Sum {
  claim result.value() == whole(0)

  Sum { canceling, subtotals: [] }
}

// The number that the terms so far add up to, in claims.
pub spec fn Sum.value(self) -> Ratio {
  opaque
  value_of(@subtotals)
}

pub fn Sum.add(edit self, take term: Fraction) {
  claim @value() == (old self).value().plus((old term).value())

  proof algebra.zero_and_one(@value())
  if term.is_zero() { return }
  var joined = Subtotal.of_fraction(term)
  while @subtotals.last() is some(last) and last.length() <= 2 * joined.length() {
    // Whatever has left the list is in `joined`.
    invariant value_of(@subtotals).plus(joined.value())
      == (old self).value().plus((old term).value())
    decreases @subtotals.size

    joined = @join_last(joined)
  }

  @subtotals.push(joined)
}

// Returns the sum in lowest terms.
pub fn Sum.total(take self) -> Fraction {
  claim result.value() == (old self).value()

  var total = @subtotals.pop() else return Fraction(0)
  while not @subtotals.is_empty() {
    // Whatever has left the list is in `total`.
    invariant value_of(@subtotals).plus(total.value()) == (old self).value()
    decreases @subtotals.size

    total = @join_last(total)
  }

  proof algebra.zero_and_one(total.value())
  @canceling.to_fraction(total)
}

// Takes the last subtotal out, and returns it with the other one added.
fn Sum.join_last(edit self, take other: Subtotal) -> Subtotal {
  proved require not @subtotals.is_empty()
  claim @subtotals.size == old @subtotals.size - 1
  claim value_of(@subtotals).plus(result.value())
    == value_of(old @subtotals).plus((old other).value())

  proof regroup_last(@subtotals, other.value())
  last = @subtotals.remove(@subtotals.size - 1)
  match @canceling {
    :after_each_join =>
      Subtotal.of_fraction(@canceling.to_fraction(last).add(@canceling.to_fraction(other)))
    :at_the_end => last.add(other)
  }
}

// This is the only way from a subtotal to a Fraction. If each join cancels, then every subtotal was
// a Fraction before, and is in lowest terms already.
fn Canceling.to_fraction(self, take subtotal: Subtotal) -> Fraction {
  claim result.value() == (old subtotal).value() by {
    is_made_of(result, (old subtotal).top(), (old subtotal).bottom())
  }

  Subtotal { numerator, denominator } = take subtotal
  if self is :after_each_join { return Fraction { numerator, denominator } }
  parts = cancel(numerator, denominator)
  Fraction { numerator: parts.left, denominator: parts.right }
}

fn Subtotal.of_fraction(take fraction: Fraction) -> Subtotal {
  claim result.value() == (old fraction).value()

  Fraction { numerator, denominator } = take fraction
  Subtotal { numerator, denominator }
}

// The result is over the least common multiple of the two denominators.
fn Subtotal.add(self, other: Subtotal) -> Subtotal {
  claim result.value() == @value().plus(other.value()) by {
    is_sum(result.top(), result.bottom(), @top(), @bottom(), other.top(), other.bottom())
  }

  parts = cancel(@denominator, other.denominator)
  Subtotal {
    numerator: parts.add_numerators(@numerator, other.numerator),
    denominator: @denominator.mul(parts.right),
  }
}

// The length of the denominator, in words of 64 bits.
fn Subtotal.length(self) -> Size { @denominator.limbs.size }

spec fn Subtotal.value(self) -> Ratio { quotient(@top(), @bottom()) }

spec fn value_of(terms: [Subtotal]) -> Ratio {
  last = terms.last() else return whole(0)
  value_of(terms[..terms.size - 1]).plus(last.value())
}

proof fn regroup_last(terms: [Subtotal], extra: Ratio) {
  require terms.size > 0

  spec earlier = value_of(terms[..terms.size - 1])
  claim value_of(terms).plus(extra) == earlier.plus(terms[terms.size - 1].value().plus(extra))

  algebra.regroup_sum(earlier, terms[terms.size - 1].value(), extra)
}
