// Lemmas that tie the two numbers of a Fraction or a Subtotal to its value.
part of fraction

spec fn Fraction.top(self) -> Int { @numerator.value() }

spec fn Fraction.bottom(self) -> Int { @denominator.value() }

spec fn Subtotal.top(self) -> Int { @numerator.value() }

spec fn Subtotal.bottom(self) -> Int { @denominator.value() }

proof fn is_made_of(made: Fraction, top: Int, bottom: Int) {
  require bottom > 0, made.top() * bottom == top * made.bottom()
  claim made.value().is_quotient(top, bottom) and made.value() == quotient(top, bottom)

  same_quotient(made.top(), made.bottom(), top, bottom)
}

proof fn same_quotient(a: Int, b: Int, c: Int, d: Int) {
  require b > 0, d > 0, a * d == c * b
  claim quotient(a, b).is_quotient(c, d)
  claim quotient(a, b) == quotient(c, d) by {
    ratio.same_value(quotient(a, b), quotient(c, d), c, d)
  }
}

// Shows that top / bottom is a / b + c / d.
proof fn is_sum(top: Int, bottom: Int, a: Int, b: Int, c: Int, d: Int) {
  spec (x, y) = (quotient(a, b), quotient(c, d))

  require bottom > 0, b > 0, d > 0, top * (b * d) == (a * d + c * b) * bottom

  claim quotient(top, bottom) == x.plus(y)

  ratio.sum_of_quotients(x, a, b, y, c, d)
  ratio.same_value(quotient(top, bottom), x.plus(y), a * d + c * b, b * d)
}

proof fn is_product(product: Fraction, x: Fraction, y: Fraction) {
  spec top = x.top() * y.top()
  spec bottom = x.bottom() * y.bottom()

  require product.top() * bottom == top * product.bottom()

  claim product.value() == x.value().times(y.value())

  is_made_of(product, top, bottom)
  ratio.product_of_quotients(x.value(), x.top(), x.bottom(), y.value(), y.top(), y.bottom())
  ratio.same_value(product.value(), x.value().times(y.value()), top, bottom)
}

proof fn is_inverse(inverse: Fraction, x: Fraction) {
  require inverse.top() == x.bottom(), inverse.bottom() == x.top()
  claim x.value().times(inverse.value()) == whole(1)

  ratio.product_of_quotients(x.value(), x.top(), x.bottom(), inverse.value(), x.bottom(), x.top())
  ratio.same_value(
    x.value().times(inverse.value()),
    whole(1),
    x.top() * x.bottom(),
    x.bottom() * x.top(),
  )
}

proof fn cross_multiply(x: Fraction, y: Fraction) {
  claim x.value().at_most(y.value()) == (x.top() * y.bottom() <= y.top() * x.bottom())
  claim y.value().at_most(x.value()) == (y.top() * x.bottom() <= x.top() * y.bottom())

  ratio.order_of_quotients(y.value(), y.top(), y.bottom(), x.value(), x.top(), x.bottom())
}
