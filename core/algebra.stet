// The usual laws of arithmetic, for Ratios. Each is proved by writing both sides as quotients of
// whole numbers.
import ./ratio {
  Ratio, order_of_quotients, product_of_quotients, same_value, sum_of_quotients, whole,
}

pub proof fn zero_and_one(x: Ratio) {
  claim x.plus(whole(0)) == x and x.times(whole(1)) == x
  claim x.times(whole(0)) == whole(0)

  same_value(x.plus(whole(0)), x, x.top, x.bottom)
  same_value(x.times(whole(1)), x, x.top, x.bottom)
}

pub proof fn commute(x: Ratio, y: Ratio) {
  claim x.plus(y) == y.plus(x) and x.times(y) == y.times(x)
}

pub proof fn regroup_sum(x: Ratio, y: Ratio, z: Ratio) {
  claim x.plus(y).plus(z) == x.plus(y.plus(z))

  (a, b, c, d, e, f) = (x.top, x.bottom, y.top, y.bottom, z.top, z.bottom)
  sum_of_quotients(x.plus(y), a * d + c * b, b * d, z, e, f)
  sum_of_quotients(x, a, b, y.plus(z), c * f + e * d, d * f)
  same_value(x.plus(y).plus(z), x.plus(y.plus(z)), a * d * f + c * b * f + e * b * d, b * d * f)
}

pub proof fn regroup_product(x: Ratio, y: Ratio, z: Ratio) {
  claim x.times(y).times(z) == x.times(y.times(z))

  (a, b, c, d, e, f) = (x.top, x.bottom, y.top, y.bottom, z.top, z.bottom)
  product_of_quotients(x.times(y), a * c, b * d, z, e, f)
  product_of_quotients(x, a, b, y.times(z), c * e, d * f)
  same_value(x.times(y).times(z), x.times(y.times(z)), a * c * e, b * d * f)
}

pub proof fn distribute(x: Ratio, y: Ratio, z: Ratio) {
  claim x.times(y.plus(z)) == x.times(y).plus(x.times(z))

  (a, b, c, d, e, f) = (x.top, x.bottom, y.top, y.bottom, z.top, z.bottom)
  product_of_quotients(x, a * b, b * b, y.plus(z), c * f + e * d, d * f)
  sum_of_quotients(x.times(y), a * c, b * d, x.times(z), a * e, b * f)
  same_value(
    x.times(y.plus(z)),
    x.times(y).plus(x.times(z)),
    a * b * (c * f + e * d),
    b * b * d * f,
  )
}

pub proof fn order_is_transitive(x: Ratio, y: Ratio, z: Ratio) {
  require x.at_most(y), y.at_most(z)
  claim x.at_most(z)
}

pub proof fn adding_keeps_order(x: Ratio, y: Ratio, extra: Ratio) {
  claim x.plus(extra).at_most(y.plus(extra)) == x.at_most(y)
  claim extra.plus(x).at_most(extra.plus(y)) == x.at_most(y)

  (a, b, c, d, e, f) = (x.top, x.bottom, y.top, y.bottom, extra.top, extra.bottom)
  order_of_quotients(x.plus(extra), a * f + e * b, b * f, y.plus(extra), c * f + e * d, d * f)
}

pub proof fn multiplying_keeps_order(factor: Ratio, x: Ratio, y: Ratio) {
  require factor.top >= 0, x.at_most(y)
  claim factor.times(x).at_most(factor.times(y))

  (a, b, c, d, e, f) = (x.top, x.bottom, y.top, y.bottom, factor.top, factor.bottom)
  order_of_quotients(factor.times(x), e * a, f * b, factor.times(y), e * c, f * d)
}

pub proof fn add_inequalities(a: Ratio, b: Ratio, c: Ratio, d: Ratio) {
  require a.at_most(b), c.at_most(d)
  claim a.plus(c).at_most(b.plus(d))

  adding_keeps_order(a, b, c)
  adding_keeps_order(c, d, b)
}

pub proof fn swap_middle(a: Ratio, b: Ratio, c: Ratio, d: Ratio) {
  claim a.plus(b).plus(c.plus(d)) == a.plus(c).plus(b.plus(d))

  regroup_sum(b, c, d)
  regroup_sum(c, b, d)
}

pub proof fn adding_increases(x: Ratio, extra: Ratio) {
  require extra.top >= 0
  claim x.at_most(x.plus(extra))
  claim extra == whole(0) or not x.plus(extra).at_most(x)
}

pub proof fn dividing_keeps_order(x: Ratio, factor: Ratio, inverse: Ratio, y: Ratio) {
  require inverse.top >= 0, factor.times(inverse) == whole(1), x.times(factor).at_most(y)
  claim x.at_most(y.times(inverse))

  multiplying_keeps_order(inverse, x.times(factor), y)
  regroup_product(x, factor, inverse)
  zero_and_one(x)
}

pub proof fn cancel_sum(x: Ratio, y: Ratio, extra: Ratio) {
  require x.plus(extra) == y.plus(extra)
  claim x == y

  adding_keeps_order(x, y, extra)
  adding_keeps_order(y, x, extra)
  same_value(x, y, x.top, x.bottom)
}

pub proof fn add_wholes(a: Int, b: Int) { claim whole(a).plus(whole(b)) == whole(a + b) }
