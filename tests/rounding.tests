// Lines' loads in whole travelers.
import hyperpath { Fraction, LineLoad, Network, once_every }
import random
import /core/fraction { of_whole }
import ./describe { line_load, load, rounded, totals }
import ./networks { red, ring }
import ./paper
import ./samples { Numbers, Sample, many_lines, with_ties }

// The line Red, beside a service from A to C.
fn red_and_service(time: Duration, period: Duration) -> Network {
  var network = red()
  network.add_service("A", "C", time, once_every(period))
  network
}

test "a table's lines are rounded, and keep their exact figures" {
  loads = paper.with_lines().assign([("A", "B", 120), ("X", "B", 70), ("A", "X", 10)]).loads
  expect rounded(loads, "1") == "on [60, 0], off [0, 60], riding [60]"
  expect rounded(loads, "2") == "on [70, 50, 0], off [0, 10, 110], riding [70, 110]"
  expect rounded(loads, "3") == "on [20, 18, 0], off [0, 0, 38], riding [20, 38]"
  expect rounded(loads, "4") == "on [92, 0], off [0, 92], riding [92]"
  expect load(loads, "4") == "on [275/3, 0], off [0, 275/3], riding [275/3]"
}

test "a spread's line is rounded" {
  loads = red_and_service(12m, 20m).strategy_to("C").loads([("A", 10)])
  expect load(loads, "Red") == "on [20/3, 0, 0], off [0, 0, 20/3], riding [20/3, 20/3]"
  expect rounded(loads, "Red") == "on [7, 0, 0], off [0, 0, 7], riding [7, 7]"
}

test "travelers who get on and off at several stops are rounded" {
  loads = red_and_service(12m, 20m).assign([("A", "C", 2), ("A", "B", 3), ("B", "C", 4)]).loads
  expect loads.by_line["Red"].riding == [Fraction(13, 3), Fraction(16, 3)]
  expect rounded(loads, "Red") == "on [4, 4, 0], off [0, 3, 5], riding [4, 5]"
}

test "half a traveler is rounded up" {
  loads = red_and_service(10m, 10m).assign([("A", "C", 5)]).loads
  expect loads.by_line["Red"].riding == [Fraction(5, 2), Fraction(5, 2)]
  expect rounded(loads, "Red") == "on [3, 0, 0], off [0, 0, 3], riding [3, 3]"
}

test "next to nobody is rounded to the same zeros as nobody" {
  network = red_and_service(10m, 1m)
  loads = network.assign([("A", "C", 1)]).loads
  expect loads.by_line["Red"].riding == [Fraction(1, 11), Fraction(1, 11)]
  expect rounded(loads, "Red") == "on [0, 0, 0], off [0, 0, 0], riding [0, 0]"
  expect rounded(network.assign([]).loads, "Red") == rounded(loads, "Red")
}

test "a count past the largest Int is rounded, and prints in full" {
  row = ("A", "C", 9223372036854775807)
  loads = red_and_service(12m, 20m).assign([row, row]).loads
  all = "12297829382473034409"
  expect rounded(loads, "Red") == "on [{all}, 0, 0], off [0, 0, {all}], riding [{all}, {all}]"
}

test "a ring's whole figures stay as they are" {
  loads = ring().assign([("C", "B", 6)]).loads
  expect rounded(loads, "Ring") == "on [6, 0, 6, 0], off [0, 6, 0, 6], riding [6, 0, 6]"
  expect loads.by_line["Ring"].rounded() == loads.by_line["Ring"]
}

test "a ring's sheet adds up where halves get on and off" {
  var network = ring()
  network.add_service("A", "B", 4m, once_every(10m))
  network.add_service("B", "A", 8m, once_every(10m))
  network.add_service("C", "A", 4m, once_every(10m))
  answer = network.assign([("C", "B", 3), ("B", "A", 1)])
  expect totals(answer) == "waiting 35, riding 32, walking 0, boardings 7"
  expect load(answer.loads, "Ring")
    == "on [3/2, 1/2, 3/2, 0], off [0, 3/2, 0, 2], riding [3/2, 1/2, 2]"
  expect rounded(answer.loads, "Ring") == "on [2, 1, 1, 0], off [0, 2, 0, 2], riding [2, 1, 2]"
}

test "no traveler is made up where two halves get on" {
  var network = red_and_service(10m, 10m)
  network.add_service("B", "C", 5m, once_every(10m))
  loads = network.assign([("A", "C", 5), ("B", "C", 5)]).loads
  expect load(loads, "Red") == "on [5/2, 5/2, 0], off [0, 0, 5], riding [5/2, 5]"
  expect rounded(loads, "Red") == "on [3, 2, 0], off [0, 0, 5], riding [3, 5]"
}

// Rounds a line of three stops, given the tenths of a traveler who arrive at the middle one, and
// who get on and off there.
fn in_tenths(arriving: Int, on: Int, off: Int) -> Text {
  leaving = arriving + on - off
  exact = LineLoad {
    on: [arriving, on, 0].map(tenths => Fraction(tenths, 10)),
    off: [0, off, leaving].map(tenths => Fraction(tenths, 10)),
    riding: [arriving, leaving].map(tenths => Fraction(tenths, 10)),
  }

  line_load(exact.rounded())
}

test "a stop that wouldn't add up is mended by the figure that's then less wrong" {
  // With the nearest figures, one more would leave than the stop accounts for.
  expect in_tenths(54, on: 24, off: 19) == "on [5, 3, 0], off [0, 2, 6], riding [5, 6]"
  expect in_tenths(54, on: 21, off: 16) == "on [5, 2, 0], off [0, 1, 6], riding [5, 6]"

  // With the nearest figures, one fewer would.
  expect in_tenths(56, on: 19, off: 24) == "on [6, 2, 0], off [0, 3, 5], riding [6, 5]"
  expect in_tenths(56, on: 16, off: 21) == "on [6, 1, 0], off [0, 2, 5], riding [6, 5]"
}

test "if either figure would mend a stop equally well, one goes up" {
  expect in_tenths(54, on: 23, off: 17) == "on [5, 3, 0], off [0, 2, 6], riding [5, 6]"
  expect in_tenths(56, on: 17, off: 23) == "on [6, 2, 0], off [0, 3, 5], riding [6, 5]"
}

test "a load that a caller made up, and that doesn't balance, is still within one" {
  made_up = LineLoad {
    on: [Fraction(9, 4), Fraction(0)],
    off: [Fraction(0), Fraction(30)],
    riding: [Fraction(15, 2)],
  }

  expect line_load(made_up.rounded()) == "on [2, 0], off [0, 30], riding [8]"
}

// Rounds a line of two stops, whose counts needn't agree.
fn by_hand(on: Fraction, riding: Fraction, off: Fraction) -> Text {
  line_load(LineLoad { on: [on, Fraction(0)], off: [Fraction(0), off], riding: [riding] }.rounded())
}

test "a half goes up where going down would mend nothing" {
  expect by_hand(on: Fraction(5, 2), riding: Fraction(1, 3), off: Fraction(22, 3))
    == "on [3, 0], off [0, 7], riding [0]"
}

test "counts that are far apart all stay at the nearest" {
  expect by_hand(on: Fraction(62, 5), riding: Fraction(73, 5), off: Fraction(51, 5))
    == "on [12, 0], off [0, 10], riding [15]"
}

test "counts that don't add up are still mended where one move does it" {
  expect by_hand(on: Fraction(62, 5), riding: Fraction(63, 5), off: Fraction(129, 10))
    == "on [13, 0], off [0, 13], riding [13]"
}

test "a table's sheet adds up, even where that takes a figure far from the nearest" {
  var network = Network.new()
  network.add_line("Red", ["A", "B", "C"], [5m, 5m], once_every(60m))
  network.add_service("A", "C", 10m, once_every(60m))
  network.add_service("B", "C", 5m, once_every(3m))
  loads = network.assign([("A", "C", 1), ("B", "C", 20)]).loads
  expect loads.by_line["Red"].on == [Fraction(1, 2), Fraction(20, 21), Fraction(0)]
  expect rounded(loads, "Red") == "on [1, 0, 0], off [0, 0, 1], riding [1, 1]"
}

test "every mix of twelfths of a traveler at a stop is rounded by the rules" {
  twelfths = List.filled_by(49, count => Fraction(count, 12))
  for staying in 0..12 {
    for on in 0..24 {
      for off in 0..24 {
        (arriving, leaving) = (twelfths[staying + off], twelfths[staying + on])
        expect_rules(LineLoad {
          on: [arriving, twelfths[on], twelfths[0]],
          off: [twelfths[0], twelfths[off], leaving],
          riding: [arriving, leaving],
        })
      }
    }
  }
}

test "every mix of sixths at a stop is rounded by the rules, whether or not it adds up" {
  sixths = List.filled_by(13, count => Fraction(count, 6))
  (arriving, leaving) = (Fraction(each(0..4)), Fraction(each(0..4)))
  for on in sixths {
    for off in sixths {
      sheet = LineLoad {
        on: [arriving, on, Fraction(0)],
        off: [Fraction(0), off, leaving],
        riding: [arriving, leaving],
      }.rounded()

      expect (sheet.on[1], sheet.off[1]) == best_figures(on, off, arriving, leaving)
    }
  }
}

// Tries each whole number in place of one figure. Of those that are near and make the stop add up,
// it takes the closest to its exact figure, or at a tie, the one that's above it.
fn best_figures(
  on: Fraction,
  off: Fraction,
  arriving: Fraction,
  leaving: Fraction,
) -> (Fraction, Fraction) {
  var mends = List<(Int, Bool, (Fraction, Fraction))>()
  for number in 0..4 {
    figure = Fraction(number)
    for (exact, pair) in [(on, (figure, nearest(off))), (off, (nearest(on), figure))] {
      if not is_whole_and_near(figure, exact) { continue }
      if leaving.add(pair.1) != arriving.add(pair.0) { continue }
      error = 6 * number - ("{exact.mul(Fraction(6))}".to_int() else panic("it's in sixths"))
      mends.push((error.abs(), error < 0, pair))
    }
  }

  best = mends.min_by(mend => (mend.0, mend.1)) else return (nearest(on), nearest(off))
  best.2
}

test "the lines of generated tables are rounded by the rules" (numbers: Numbers, seed: u32) {
  expect_rules_of_table(many_lines(numbers, seed), seed)
  expect_rules_of_table(with_ties(seed), seed)
}

fn expect_rules_of_table(sample: Sample, seed: Int) {
  names = List.filled_by(sample.node_count, node => "{node}")
  var rng = random.new(seed), rows = List<(Str, Str, Int)>()
  most = if rng.chance(0.5) { 5 } else { Int.max_value() }
  for from in names {
    for to in names { rows.push((from, to, rng.below(most))) }
  }

  for _, line in sample.network().assign(rows).loads.by_line { expect_rules(line) }
}

fn nearest(exact: Fraction) -> Fraction {
  half_more = exact.add(Fraction(1, 2))
  division = half_more.numerator.div_rem(half_more.denominator) else panic("divided by zero")
  of_whole(division.quotient)
}

fn is_whole_and_near(figure: Fraction, exact: Fraction) -> Bool {
  "{figure}".bytes.all(byte => byte.is_digit())
    and figure.compare(exact.add(Fraction(1))) < 0
    and exact.compare(figure.add(Fraction(1))) < 0
}

fn expect_rules(exact: LineLoad) {
  sheet = exact.rounded()
  expect sheet.riding == exact.riding.map(nearest)
  expect sheet.on.size == exact.on.size and sheet.off.size == exact.off.size
  expect sheet.rounded() == sheet

  aboard = [Fraction(0)] + sheet.riding + [Fraction(0)]
  for stop in 0..exact.on.size {
    (arriving, leaving) = (aboard[stop], aboard[stop + 1])
    (on, off) = (sheet.on[stop], sheet.off[stop])
    expect is_whole_and_near(on, exact.on[stop]) and is_whole_and_near(off, exact.off[stop])
    expect leaving.add(off) == arriving.add(on)
    expect off.compare(arriving) <= 0

    (nearest_on, nearest_off) = (nearest(exact.on[stop]), nearest(exact.off[stop]))
    if leaving.add(nearest_off) == arriving.add(nearest_on) {
      expect on == nearest_on and off == nearest_off
    } else {
      expect on == nearest_on or off == nearest_off
    }
  }
}
