type Positive = u16 where it > 0

test "a fraction prints in lowest terms" {
  expect "{Fraction(222, 8)}" == "111/4"
  expect "{Fraction(6, 2)}" == "3"
  expect "{Fraction(0, 7)}" == "0"
  expect "{Fraction(1, 6).add(Fraction(1, 3))}" == "1/2"
}

test "arithmetic agrees with the school rules" (a: u16, b: Positive, c: u16, d: Positive) {
  left = Fraction(a, b)
  right = Fraction(c, d)
  expect left.add(right) == Fraction(Int(a) * d + Int(c) * b, Int(b) * d)
  expect left.mul(right) == Fraction(Int(a) * c, Int(b) * d)
  expect left.compare(right) == (Int(a) * d - Int(c) * b).sign()
  expect (left == right) == (Int(a) * d == Int(c) * b)
  expect Fraction(b, d).inverse() == Fraction(d, b)
}

test "a difference that no float could hold isn't lost" {
  var tiny = Fraction(1)
  for _ in 0..40 { tiny = tiny.mul(Fraction(1, Int.max_value())) }

  more = Fraction(1).add(tiny)
  expect more.compare(Fraction(1)) == 1 and more != Fraction(1)
  expect more.to_float() == 1.0
  expect tiny.inverse().to_float() == F64.infinity()
  expect tiny.mul(tiny.inverse()) == Fraction(1)
}

test "decimals are rounded to the nearest, and a half goes up" {
  expect Fraction(111, 4).to_fixed(3) == "27.750"
  expect Fraction(111, 4).to_fixed(1) == "27.8"
  expect Fraction(1, 300).to_fixed(3) == "0.003"
  expect Fraction(1999, 200).to_fixed(2) == "10.00"
  expect Fraction(5, 2).to_fixed(0) == "3"
  expect Fraction(0).to_fixed(2) == "0.00"
}
