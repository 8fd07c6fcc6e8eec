// A line's load in whole travelers. core/rounding.stet does the arithmetic for each stop.
part of hyperpath

// Returns this load in whole travelers. Each figure is rounded to the nearest, and a half goes up.
// But the number on or the number off is rounded the other way if that one move makes its stop add
// up. A load that was built by hand, and doesn't balance, may still not add up.
pub fn LineLoad.rounded(self) -> LineLoad {
  require @on.size == @riding.size + 1, @off.size == @riding.size + 1
  claim are_whole_and_near(result.on, @on) and are_whole_and_near(result.off, @off)
  claim are_whole_and_near(result.riding, @riding)
  claim every i, load in @riding {
    count_in(result.riding, i) == rounding.nearest_to(load.value())
  }

  claim every stop in 0..@on.size { result.keeps_to_the_nearest(self, stop) }

  // Rounding neither loses a traveler nor makes one up.
  claim if @is_balanced() { result.is_balanced() }

  var whole_load = LineLoad { on: [], off: [], riding: [] }, arriving = Nat.zero()
  for stop in 0..@on.size {
    invariant are_whole_and_near(whole_load.on, @on[..stop])
      and are_whole_and_near(whole_load.off, @off[..stop])
    invariant are_whole_and_near(whole_load.riding, @riding[..min(stop, @riding.size)])
    invariant every i in 0..whole_load.riding.size {
      count_in(whole_load.riding, i) == rounding.nearest_to(@riding[i].value())
    }

    invariant arriving.value() == count_in(whole_load.riding, stop - 1)
    invariant every i in 0..stop { whole_load.keeps_to_the_nearest(self, i) }
    invariant every i in 0..stop {
      if @is_balanced() { whole_load.adds_up_at(i) }
    }

    is_last = stop == @riding.size
    leaving = if is_last { Nat.zero() } else { rounding.nearest(@riding[stop]) }
    (on, off) = rounding.on_and_off(@on[stop], @off[stop], arriving, leaving)
    prove if @is_balanced() {
      leaving.value() + off.value() == arriving.value() + on.value()
    } by {
      rounding.the_change_is_near(
        value_at(@riding, stop - 1),
        value_at(@riding, stop),
        @on[stop].value(),
        @off[stop].value(),
      )
    }

    whole_load.on.push(fraction.of_whole(on))
    whole_load.off.push(fraction.of_whole(off))
    if not is_last { whole_load.riding.push(fraction.of_whole(leaving)) }
    arriving = leaving
  }

  prove if @is_balanced() { whole_load.is_balanced() } by { whole_counts_balance(whole_load, self) }
  whole_load
}

// The claims above are written in terms of these definitions, which are never compiled.

// Each figure is a whole number that's less than one away from the exact one in its place.
spec fn are_whole_and_near(figures: [Fraction], exact: [Fraction]) -> Bool {
  figures.size == exact.size and every i, figure in figures {
    figure.denominator.value() == 1 and rounding.is_near(figure.numerator.value(), exact[i].value())
  }
}

// A whole figure as a number. Like `value_at`, it's zero past either end.
spec fn count_in(figures: [Fraction], at: Int) -> Int {
  if 0 <= at < figures.size { figures[at].numerator.value() } else { 0 }
}

spec fn LineLoad.keeps_to_the_nearest(self, exact: LineLoad, stop: Int) -> Bool {
  rounding.keeps_to_the_nearest(
    value_at(exact.on, stop),
    value_at(exact.off, stop),
    count_in(@on, stop),
    count_in(@off, stop),
    count_in(@riding, stop) - count_in(@riding, stop - 1),
  )
}
