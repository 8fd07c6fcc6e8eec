// The rational numbers, for claims and proofs. None of this is compiled.

// Each number has just one Ratio, the one with the least bottom, so `==` compares values.
pub spec data Ratio { top: Int, bottom: Int } where bottom > 0 and is_least(top, bottom, bottom)

// Whether no number from 1 up to `limit` would do as a bottom for top / bottom.
spec fn is_least(top: Int, bottom: Int, limit: Int) -> Bool {
  every other in 1..limit { not is_whole(top, bottom, other) }
}

// Whether top / bottom, times the factor, is a whole number.
spec fn is_whole(top: Int, bottom: Int, factor: Int) -> Bool {
  opaque
  bottom > 0 and top * factor % bottom == 0
}

spec fn least_bottom(top: Int, bottom: Int, from: Int) -> Int {
  require 0 < from <= bottom, is_least(top, bottom, from)
  decreases bottom - from
  claim result > 0 and is_whole(top, bottom, result) and is_least(top, bottom, result)

  if from == bottom or is_whole(top, bottom, from) {
    from
  } else {
    least_bottom(top, bottom, from + 1)
  }
}

pub spec fn quotient(top: Int, bottom: Int) -> Ratio {
  opaque

  require bottom > 0
  claim result.top * bottom == top * result.bottom

  least = least_bottom(top, bottom, 1)
  new_top = top * least / bottom
  prove new_top * bottom == top * least
  prove every other in 1..least { not is_whole(new_top, least, other) } by {
    whole_together(top, bottom, new_top, least, other)
  }

  Ratio { top: new_top, bottom: least }
}

proof fn whole_together(a: Int, b: Int, c: Int, d: Int, factor: Int) {
  require b > 0, d > 0, a * d == c * b
  claim if is_whole(c, d, factor) { is_whole(a, b, factor) }

  if c * factor % d == 0 {
    n = c * factor / d
    prove c * factor == n * d
  }
}

pub spec fn whole(n: Int) -> Ratio {
  opaque

  claim result.top == n and result.bottom == 1
  claim result == quotient(n, 1) by { same_value(result, quotient(n, 1), n, 1) }

  Ratio { top: n, bottom: 1 }
}

pub spec fn Ratio.plus(self, other: Ratio) -> Ratio {
  opaque
  quotient(@top * other.bottom + other.top * @bottom, @bottom * other.bottom)
}

pub spec fn Ratio.times(self, other: Ratio) -> Ratio {
  opaque
  quotient(@top * other.top, @bottom * other.bottom)
}

pub spec fn Ratio.at_most(self, other: Ratio) -> Bool {
  opaque
  @top * other.bottom <= other.top * @bottom
}

// Whether this number is top / bottom.
pub spec fn Ratio.is_quotient(self, top: Int, bottom: Int) -> Bool {
  bottom > 0 and @top * bottom == top * @bottom
}

pub proof fn same_value(x: Ratio, y: Ratio, top: Int, bottom: Int) {
  require x.is_quotient(top, bottom), y.is_quotient(top, bottom)
  claim x == y

  bottom_is_least(x, y)
  bottom_is_least(y, x)
}

proof fn bottom_is_least(x: Ratio, y: Ratio) {
  require x.top * y.bottom == y.top * x.bottom
  claim x.bottom <= y.bottom

  prove is_whole(x.top, x.bottom, y.bottom)
}

pub proof fn sum_of_quotients(x: Ratio, a: Int, b: Int, y: Ratio, c: Int, d: Int) {
  require x.is_quotient(a, b), y.is_quotient(c, d)
  claim x.plus(y).is_quotient(a * d + c * b, b * d)
}

pub proof fn product_of_quotients(x: Ratio, a: Int, b: Int, y: Ratio, c: Int, d: Int) {
  require x.is_quotient(a, b), y.is_quotient(c, d)
  claim x.times(y).is_quotient(a * c, b * d)
}

pub proof fn order_of_quotients(x: Ratio, a: Int, b: Int, y: Ratio, c: Int, d: Int) {
  require x.is_quotient(a, b), y.is_quotient(c, d)
  claim x.at_most(y) == (a * d <= c * b)
}
