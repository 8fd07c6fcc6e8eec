// Lemmas that tie a Fraction's two numbers to its value.
part of fraction

spec fn Fraction.top(self) -> Int { @numerator.value() }

spec fn Fraction.bottom(self) -> Int { @denominator.value() }

proof fn is_made_of(made: Fraction, top: Int, bottom: Int) {
  require bottom > 0, made.top() * bottom == top * made.bottom()
  claim made.value().is_quotient(top, bottom)
  claim made.value() == quotient(top, bottom) by {
    ratio.same_value(made.value(), quotient(top, bottom), top, bottom)
  }
}

proof fn is_sum(sum: Fraction, x: Fraction, y: Fraction) {
  spec top = x.top() * y.bottom() + y.top() * x.bottom()
  spec bottom = x.bottom() * y.bottom()

  require sum.top() * bottom == top * sum.bottom()

  claim sum.value() == x.value().plus(y.value())

  is_made_of(sum, top, bottom)
  ratio.sum_of_quotients(x.value(), x.top(), x.bottom(), y.value(), y.top(), y.bottom())
  ratio.same_value(sum.value(), x.value().plus(y.value()), top, bottom)
}

proof fn is_product(product: Fraction, x: Fraction, y: Fraction) {
  spec top = x.top() * y.top()
  spec bottom = x.bottom() * y.bottom()

  require product.top() * bottom == top * product.bottom()

  claim product.value() == x.value().times(y.value())

  is_made_of(product, top, bottom)
  ratio.product_of_quotients(x.value(), x.top(), x.bottom(), y.value(), y.top(), y.bottom())
  ratio.same_value(product.value(), x.value().times(y.value()), top, bottom)
}

proof fn is_inverse(inverse: Fraction, x: Fraction) {
  require inverse.top() == x.bottom(), inverse.bottom() == x.top()
  claim x.value().times(inverse.value()) == whole(1)

  ratio.product_of_quotients(x.value(), x.top(), x.bottom(), inverse.value(), x.bottom(), x.top())
  ratio.same_value(
    x.value().times(inverse.value()),
    whole(1),
    x.top() * x.bottom(),
    x.bottom() * x.top(),
  )
}

proof fn cross_multiply(x: Fraction, y: Fraction) {
  claim x.value().at_most(y.value()) == (x.top() * y.bottom() <= y.top() * x.bottom())
  claim y.value().at_most(x.value()) == (y.top() * x.bottom() <= x.top() * y.bottom())

  ratio.order_of_quotients(y.value(), y.top(), y.bottom(), x.value(), x.top(), x.bottom())
}
