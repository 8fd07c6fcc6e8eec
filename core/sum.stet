// Adds up many fractions whose denominators differ.
//
// A running total gets longer with each term, and then even a short term takes several passes over
// all of it. So a Sum keeps a few subtotals, and only joins those of a similar length.
part of fraction

// When to bring a sum to lowest terms, which is slow for long numbers. After each join, that only
// looks at the factors that two denominators share. At the end it looks at the whole denominator,
// but just once, which is quicker if the terms share most of their factors.
pub type Canceling = after_each_join | at_the_end

// Each subtotal is over twice as long as the next, so together they're under twice the first. They
// needn't be in lowest terms, so no other module may see them.
pub type Sum { canceling: Canceling, subtotals: List<Fraction> }

pub fn Sum.new(canceling: Canceling) -> Sum {
  claim result.value() == whole(0)

  Sum { canceling, subtotals: [] }
}

// The number that the terms so far add up to, in claims.
pub spec fn Sum.value(self) -> Ratio {
  opaque
  value_of(@subtotals)
}

pub fn Sum.add(edit self, take term: Fraction) {
  claim @value() == (old self).value().plus((old term).value())

  proof algebra.zero_and_one(@value())
  if term.is_zero() { return }
  while @subtotals.last() is some(last) and last.length() <= 2 * term.length() {
    invariant value_of(@subtotals).plus(term.value()) == (old self).value().plus((old term).value())
    decreases @subtotals.size

    proof regroup_last(@subtotals, term.value())
    term = @canceling.join(last, term)
    _ = @subtotals.pop()
  }

  @subtotals.push(term)
}

// Returns the sum in lowest terms.
pub fn Sum.total(take self) -> Fraction {
  claim result.value() == (old self).value()

  var total = @subtotals.pop() else return Fraction(0)
  while @subtotals.last() is some(last) {
    invariant value_of(@subtotals).plus(total.value()) == (old self).value()
    decreases @subtotals.size

    proof regroup_last(@subtotals, total.value())
    total = @canceling.join(last, total)
    _ = @subtotals.pop()
  }

  proof algebra.zero_and_one(total.value())
  match @canceling {
    :after_each_join => total
    :at_the_end => total.in_lowest_terms()
  }
}

fn Canceling.join(self, a: Fraction, b: Fraction) -> Fraction {
  claim result.value() == a.value().plus(b.value())

  match self {
    :after_each_join => a.add(b)
    :at_the_end => a.add_without_canceling(b)
  }
}

// The result is over the least common multiple of the two denominators.
fn Fraction.add_without_canceling(self, other: Fraction) -> Fraction {
  claim result.value() == @value().plus(other.value()) by { is_sum(result, self, other) }

  parts = cancel(@denominator, other.denominator)
  Fraction {
    numerator: @numerator.mul(parts.right).add(other.numerator.mul(parts.left)),
    denominator: @denominator.mul(parts.right),
  }
}

fn Fraction.in_lowest_terms(self) -> Fraction {
  claim result.value() == @value() by { is_made_of(result, @top(), @bottom()) }

  parts = cancel(@numerator, @denominator)
  Fraction { numerator: parts.left, denominator: parts.right }
}

// The length of the denominator, in words of 64 bits.
fn Fraction.length(self) -> Size { @denominator.limbs.size }

spec fn value_of(terms: [Fraction]) -> Ratio {
  last = terms.last() else return whole(0)
  value_of(terms[..terms.size - 1]).plus(last.value())
}

proof fn regroup_last(terms: [Fraction], extra: Ratio) {
  require terms.size > 0

  spec earlier = value_of(terms[..terms.size - 1])
  claim value_of(terms).plus(extra) == earlier.plus(terms[terms.size - 1].value().plus(extra))

  algebra.regroup_sum(earlier, terms[terms.size - 1].value(), extra)
}
