// Turns a line's exact figures into whole travelers, so that each stop still adds up.
part proofs/rounding

import big { Nat }
import ./fraction { Fraction, of_whole }
import ./ratio { Ratio, whole }

pub fn nearest(exact: Fraction) -> Nat {
  claim result.value() == nearest_to(exact.value()) and is_near(result.value(), exact.value())

  round(exact, :half_up)
}

// Returns how many get on and off at a stop, given the nearest whole loads that arrive and leave.
// Those are the nearest figures too, unless rounding one of them the other way makes the stop add
// up. If either would, it's the one with the smaller error. If the load balances, one always can.
pub fn on_and_off(on: Fraction, off: Fraction, arriving: Nat, leaving: Nat) -> (Nat, Nat) {
  claim is_near(result.0.value(), on.value()) and is_near(result.1.value(), off.value())
  claim keeps_to_the_nearest(
    on.value(),
    off.value(),
    result.0.value(),
    result.1.value(),
    leaving.value() - arriving.value(),
  )
  claim if is_near_difference(leaving.value() - arriving.value(), on.value(), off.value()) {
    leaving.value() + result.1.value() == arriving.value() + result.0.value()
  }

  (nearest_on, nearest_off) = (nearest(on), nearest(off))
  missing = shortfall(nearest_on, nearest_off, arriving, leaving)
  if missing == 0 { return (nearest_on, nearest_off) }

  // One figure could go up, or the other down. Going up is the smaller error if their sum was
  // rounded down.
  goes_up = on.add(off).compare(of_whole(nearest_on.add(nearest_off))) >= 0
  proof one_figure_mends_it(on.value(), off.value(), leaving.value() - arriving.value())
  (moved_on, moved_off) = match (missing > 0, goes_up) {
    (true, true) => (round(on, :up), nearest_off)
    (true, false) => (nearest_on, round(off, :down))
    (false, true) => (nearest_on, round(off, :up))
    (false, false) => (round(on, :down), nearest_off)
  }

  is_mended = shortfall(moved_on, moved_off, arriving, leaving) == 0
  if is_mended { (moved_on, moved_off) } else { (nearest_on, nearest_off) }
}

// Returns 1 if more travelers leave a stop or get off than arrive or get on, -1 if fewer do, and 0
// if it adds up.
fn shortfall(on: Nat, off: Nat, arriving: Nat, leaving: Nat) -> Int {
  leaving.add(off).compare(arriving.add(on))
}

fn round(exact: Fraction, way: Round) -> Nat {
  spec value = exact.value()
  spec closest = nearest_to(value)

  claim is_near(result.value(), value)
  claim if way is :half_up { result.value() == closest }
  claim if way is :up and excess(closest, value) < 0 { result.value() == closest + 1 }
  claim if way is :down and excess(closest, value) > 0 { result.value() == closest - 1 }

  rounded = exact.numerator.to_integer().div_rounded(exact.denominator.to_integer(), way)
    else panic("a denominator isn't zero")
  proof rescale(rounded.value(), value, exact.numerator.value(), exact.denominator.value())
  proof beside_the_nearest(rounded.value(), value)
  rounded.magnitude
}

// The claims on rounding are written in terms of these definitions, which are never compiled.

// How far a whole number is above an exact one, in units of one over the exact one's bottom.
spec fn excess(number: Int, exact: Ratio) -> Int { number * exact.bottom - exact.top }

// Whether the two are less than one apart.
pub spec fn is_near(number: Int, exact: Ratio) -> Bool {
  opaque
  -exact.bottom < excess(number, exact) < exact.bottom
}

// A half goes up.
pub spec fn nearest_to(exact: Ratio) -> Int {
  opaque

  claim -exact.bottom < 2 * excess(result, exact) <= exact.bottom

  (2 * exact.top + exact.bottom).floor_div(2 * exact.bottom)
}

// Whether a change in a whole load is less than one away from the exact number on, less that off.
pub spec fn is_near_difference(change: Int, on: Ratio, off: Ratio) -> Bool {
  opaque
  bottom = on.bottom * off.bottom
  -bottom < change * bottom - (on.top * off.bottom - off.top * on.bottom) < bottom
}

// Whether one figure can account for the change in the load and still be near, with the other at
// its nearest.
spec fn can_be_mended(on: Ratio, off: Ratio, change: Int) -> Bool {
  is_near(nearest_to(off) + change, on) or is_near(nearest_to(on) - change, off)
}

// A stop adds up if that takes no more than one move. Otherwise both figures are the nearest.
pub spec fn keeps_to_the_nearest(
  on: Ratio,
  off: Ratio,
  whole_on: Int,
  whole_off: Int,
  change: Int,
) -> Bool {
  if can_be_mended(on, off, change) {
    whole_on - whole_off == change and (whole_on == nearest_to(on) or whole_off == nearest_to(off))
  } else {
    whole_on == nearest_to(on) and whole_off == nearest_to(off)
  }
}
