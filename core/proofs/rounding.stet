// Why rounding one figure the other way is enough to mend a stop.
part of rounding

// A number's error can be measured over any bottom that suits the exact one.
proof fn rescale(number: Int, exact: Ratio, top: Int, bottom: Int) {
  spec error = number * bottom - top

  require exact.is_quotient(top, bottom)

  claim is_near(number, exact) == (-bottom < error < bottom)
  claim (number == nearest_to(exact)) == (-bottom < 2 * error <= bottom)
  claim (excess(number, exact) < 0) == (error < 0) and (excess(number, exact) > 0) == (error > 0)

  over = excess(number, exact)
  prove over * bottom == error * exact.bottom
}

proof fn same_share(a: Int, b: Int, c: Int, d: Int) {
  require b > 0, d > 0, a * d == c * b
  claim (a < 0) == (c < 0) and (a > 0) == (c > 0)
  claim (a < b) == (c < d) and (-b < a) == (-d < c)
  claim (2 * a <= b) == (2 * c <= d) and (-b < 2 * a) == (-d < 2 * c)
}

// The only other whole number that's near is the one on the far side of the exact one.
proof fn beside_the_nearest(number: Int, exact: Ratio) {
  spec closest = nearest_to(exact)

  require is_near(number, exact)

  claim if excess(closest, exact) < 0 <= excess(number, exact) { number == closest + 1 }
  claim if excess(closest, exact) > 0 >= excess(number, exact) { number == closest - 1 }
}

// A nearest load is at most a half too high, and less than a half too low. So the change from one
// to the next is out by less than one.
pub proof fn the_change_is_near(arriving: Ratio, leaving: Ratio, on: Ratio, off: Ratio) {
  require leaving.plus(off) == arriving.plus(on)
  claim is_near_difference(nearest_to(leaving) - nearest_to(arriving), on, off)

  (a, b, c, d) = (leaving.top, leaving.bottom, arriving.top, arriving.bottom)
  (e, f, g, h) = (on.top, on.bottom, off.top, off.bottom)
  change = nearest_to(leaving) - nearest_to(arriving)
  prove (a * h + g * b) * (d * f) == (c * f + e * d) * (b * h) by {
    ratio.order_of_quotients(
      leaving.plus(off),
      a * h + g * b,
      b * h,
      arriving.plus(on),
      c * f + e * d,
      d * f,
    )
    ratio.order_of_quotients(
      arriving.plus(on),
      c * f + e * d,
      d * f,
      leaving.plus(off),
      a * h + g * b,
      b * h,
    )
  }

  same_share(change * (b * d) - (a * d - c * b), b * d, change * (f * h) - (e * h - g * f), f * h)
}

// So the nearest figures miss that change by at most one, and the figure that `on_and_off` picks
// was rounded the wrong way for it. The same goes for any stop that one move can mend.
proof fn one_figure_mends_it(on: Ratio, off: Ratio, change: Int) {
  spec missing = change - (nearest_to(on) - nearest_to(off))
  spec goes_up = whole(nearest_to(on) + nearest_to(off)).at_most(on.plus(off))
  spec on_excess = excess(nearest_to(on), on)
  spec off_excess = excess(nearest_to(off), off)

  claim if is_near_difference(change, on, off) or can_be_mended(on, off, change) {
    -1 <= missing <= 1
      and (if missing == 1 {
        if goes_up { on_excess < 0 } else { off_excess > 0 }
      })
      and (if missing == -1 {
        if goes_up { off_excess < 0 } else { on_excess > 0 }
      })
  }

  (a, b, c, d) = (on.top, on.bottom, off.top, off.bottom)
  sum = nearest_to(on) + nearest_to(off)
  ratio.order_of_quotients(whole(sum), sum, 1, on.plus(off), a * d + c * b, b * d)
}
