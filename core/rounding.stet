// Turns a line's exact figures into whole travelers, so that each stop still adds up.
import big { Nat }
import ./fraction { Fraction, of_whole }

pub fn nearest(exact: Fraction) -> Nat { round(exact, :half_up) }

// Returns how many get on and off at a stop, given the nearest whole loads that arrive and leave.
// Those are the nearest figures too, unless the stop wouldn't add up. It's then out by just one
// traveler, and whichever figure can mend that with the smaller error is rounded the other way.
pub fn on_and_off(on: Fraction, off: Fraction, arriving: Nat, leaving: Nat) -> (Nat, Nat) {
  (nearest_on, nearest_off) = (nearest(on), nearest(off))
  missing = leaving.add(nearest_off).compare(arriving.add(nearest_on))
  if missing == 0 { return (nearest_on, nearest_off) }

  // One figure could go up, or the other down. Going up is the smaller error if their sum was
  // rounded down.
  goes_up = on.add(off).compare(of_whole(nearest_on.add(nearest_off))) >= 0
  match (missing > 0, goes_up) {
    (true, true) => (round(on, :up), nearest_off)
    (true, false) => (nearest_on, round(off, :down))
    (false, true) => (nearest_on, round(off, :up))
    (false, false) => (round(on, :down), nearest_off)
  }
}

fn round(exact: Fraction, way: Round) -> Nat {
  rounded = exact.numerator.to_integer().div_rounded(exact.denominator.to_integer(), way)
  rounded?.magnitude else panic("a denominator isn't zero")
}
