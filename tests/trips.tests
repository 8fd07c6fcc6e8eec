// Tables of trips: worked examples, and generated ones.
import hyperpath { BadTrip, Fraction, Frequency, Loads, Network, once_every, per_hour }
import random
import /test/tables { Periods }
import ./describe { counts, load, totals }
import ./model { exact, exact_of, in_minutes }
import ./networks { red, ring }
import ./paper
import ./samples { Numbers, Sample, many_lines, with_ties }

fn paper_table() -> List<(Str, Str, Int)> {
  [("A", "B", 120), ("B", "A", 5), ("X", "B", 70), ("A", "X", 10), ("Y", "Y", 3), ("B", "X", 0)]
}

test "a table is loaded onto the four lines of the paper" {
  answer = paper.with_lines().assign(paper_table())
  expect answer.unserved == [("B", "A", 5)]
  expect load(answer.loads, "1") == "on [60, 0], off [0, 60], riding [60]"
  expect load(answer.loads, "2") == "on [70, 50, 0], off [0, 10, 110], riding [70, 110]"
  expect load(answer.loads, "3") == "on [20, 55/3, 0], off [0, 0, 115/3], riding [20, 115/3]"
  expect load(answer.loads, "4") == "on [275/3, 0], off [0, 275/3], riding [275/3]"
  expect counts(answer.loads) == "A 130, B 190, X 80, Y 113"
  expect totals(answer) == "waiting 995, riding 3800, walking 0, boardings 310"
}

test "one bad row fails the whole table, and the failure says which" {
  network = paper.with_lines()
  expect network.assign(paper_table() + [("A", "Z", 0)]) fails BadTrip {
    row: 6,
    reason: :unknown_node("Z"),
  }

  expect network.assign(paper_table() + [("A", "B", -1)]) fails BadTrip {
    row: 6,
    reason: :negative_travelers,
  }

  expect network.assign([("B", "A", -1), ("Z", "A", 1)]) fails BadTrip {
    row: 0,
    reason: :negative_travelers,
  }

  var messages = List<Text>()
  _ = network.assign([("Z", "Z", 1)]) catch e { messages.push("{e}") }
  _ = network.assign([("A", "B", 1), ("A", "A", Int.min_value())]) catch e { messages.push("{e}") }
  expect messages == [
    "row 0 of the table: the network has no node named Z",
    "row 1 of the table has a negative number of travelers",
  ]
}

test "a service edge counts as a boarding and a ride, and a walk as neither" {
  var network = red()
  network.add_service("A", "C", 12m, once_every(20m))
  network.add_walk("C", "D", 3m)
  answer = network.assign([("A", "D", 30)])
  expect answer.loads.by_edge == [Fraction(10), Fraction(30)]
  expect load(answer.loads, "Red") == "on [20, 0, 0], off [0, 0, 20], riding [20, 20]"
  expect counts(answer.loads) == "A 30, B 0, C 30, D 30"
  expect totals(answer) == "waiting 200, riding 320, walking 90, boardings 30"
}

test "travelers stay aboard at a tie, while those who start there walk" {
  var network = Network.new()
  is_walk_first = each(false, true)
  if is_walk_first { network.add_walk("B", "C", 5m) }
  network.add_line("Red", ["A", "B", "C"], [5m, 5m], once_every(10m))
  if not is_walk_first { network.add_walk("B", "C", 5m) }

  loads = network.assign([("A", "C", 10), ("B", "C", 4)]).loads
  expect load(loads, "Red") == "on [10, 0, 0], off [0, 0, 10], riding [10, 10]"
  expect loads.by_edge == [Fraction(4)]
}

test "a trip past the end of a ring boards it twice" {
  answer = ring().assign([("C", "B", 6)])
  expect load(answer.loads, "Ring") == "on [6, 0, 6, 0], off [0, 6, 0, 6], riding [6, 0, 6]"
  expect totals(answer) == "waiting 120, riding 48, walking 0, boardings 12"
}

test "an empty table gives zeros" {
  answer = red().assign([])
  expect load(answer.loads, "Red") == "on [0, 0, 0], off [0, 0, 0], riding [0, 0]"
  expect counts(answer.loads) == "A 0, B 0, C 0" and answer.unserved.is_empty()
  expect totals(answer) == "waiting 0, riding 0, walking 0, boardings 0"
  expect totals(Network.new().assign([])) == totals(answer)
}

test "a pair that's listed twice counts twice, even past the largest Int" {
  most = Int.max_value()
  answer =
    red().assign([("A", "C", most), ("C", "B", 1), ("C", "A", 2), ("A", "C", most), ("C", "B", 1)])
  expect answer.boardings == Fraction(most).add(Fraction(most))
  expect answer.unserved == [("C", "B", 1), ("C", "A", 2), ("C", "B", 1)]
}

test "names that differ in case or by a space are different, and a line may share a node's" {
  var network = Network.new()
  network.add_walk("Home", "home", 1m)
  network.add_walk("home", "Home ", 2m)
  for name in ["Home", "home"] {
    network.add_line(name, ["Home ", "Work"], [5m], once_every(10m))
  }

  strategy = network.strategy_to("Work")
  expect strategy.expected_minutes("Home") == Fraction(13)
  expect strategy.expected_minutes("home") == Fraction(12)
  expect strategy.expected_minutes("Home ") == Fraction(10)

  answer = network.assign([("Home", "Work", 4)])
  expect load(answer.loads, each("Home", "home")) == "on [2, 0], off [0, 2], riding [2]"
  expect totals(answer) == "waiting 20, riding 20, walking 12, boardings 4"
}

test "where everybody walks, nobody waits, rides or boards" {
  var network = Network.new()
  network.add_line("Closed", ["A", "B", "C"], [1m, 1m], per_hour(0))
  network.add_walk("A", "B", 7m)
  answer = network.assign([("A", "B", 3), ("A", "C", 2), ("C", "C", 4)])
  expect totals(answer) == "waiting 0, riding 0, walking 21, boardings 0"
  expect answer.unserved == [("A", "C", 2)]
  expect counts(answer.loads) == "A 3, B 3, C 4"
  expect load(answer.loads, "Closed") == "on [0, 0, 0], off [0, 0, 0], riding [0, 0]"
}

fn table_with(frequency: Frequency) -> Text {
  var network = Network.new()
  network.add_line("Red", ["A", "B"], [5m], frequency)
  totals(network.assign([("A", "B", 131)]))
}

test "no period is rounded" {
  expect table_with(Frequency { departures: 131, period: 17h })
    == "waiting 1020, riding 655, walking 0, boardings 131"
  expect table_with(once_every(467_175_572us))
    == "waiting 15299999983/15000000, riding 655, walking 0, boardings 131"
}

test "a copy is a network of its own" {
  first = red()
  var second = copy first
  second.add_line("Blue", ["A", "C"], [8m], once_every(10m))

  alone = first.assign([("A", "C", 10)])
  expect totals(alone) == "waiting 100, riding 100, walking 0, boardings 10"
  expect alone.loads.by_line.keys() == ["Red"]

  both = second.assign([("A", "C", 10)])
  expect totals(both) == "waiting 50, riding 90, walking 0, boardings 10"
  expect load(both.loads, "Red") == "on [5, 0, 0], off [0, 0, 5], riding [5, 5]"
  expect load(both.loads, "Blue") == "on [5, 0], off [0, 5], riding [5]"
}

test "a table is the sum of its rows' spreads, and takes their time" (numbers: Numbers, seed: u32) {
  expect_sum(many_lines(numbers, seed), seed)
  expect_sum(with_ties(seed), seed)
}

// Every figure in one list.
fn figures(loads: Loads) -> List<Fraction> {
  lines = loads.by_line.values().flat_map(line => line.on + line.off + line.riding)
  loads.by_edge + loads.by_node.values() + lines
}

fn expect_sum(sample: Sample, seed: Int) {
  network = sample.network()
  names = List.filled_by(sample.node_count, node => "{node}")
  var rng = random.new(seed), rows = List<(Str, Str, Int)>()
  for _ in 0..rng.below(12) {
    (from, to) = (rng.below(names.size), rng.below(names.size))
    rows.push((names[from], names[to], rng.below(4) * rng.below(1 << 40)))
  }

  var sum = figures(network.strategy_to("0").loads([]))
  var promised = exact(0), unserved = List<(Text, Text, Int)>()
  for (from, to, count) in rows {
    strategy = network.strategy_to(to)
    if strategy.expected_minutes(from) is some(minutes) {
      promised = promised.plus(exact(count).times(exact_of(minutes)))
      for i, figure in figures(strategy.loads([(from, count)])) { sum[i] = sum[i].add(figure) }
    } else if count > 0 {
      unserved.push((from, to, count))
    }
  }

  answer = network.assign(rows)
  expect figures(answer.loads) == sum and answer.unserved == unserved
  expect exact_of(answer.waiting_minutes.add(answer.riding_minutes).add(answer.walking_minutes))
    == promised

  var riding = exact(0), walking = exact(0), boardings = exact(0)
  for id, link in sample.links {
    taking = exact_of(answer.loads.by_edge[id])
    if link.frequency is none {
      walking = walking.plus(taking.times(in_minutes(link.time)))
    } else {
      riding = riding.plus(taking.times(in_minutes(link.time)))
      boardings = boardings.plus(taking)
    }
  }

  for number, route in sample.routes {
    line = answer.loads.by_line["{number}"]
    var arriving = Fraction(0)
    for stop in 0..route.stops.size {
      leaving = if stop < route.rides.size { line.riding[stop] } else { Fraction(0) }
      expect leaving.add(line.off[stop]) == arriving.add(line.on[stop])
      arriving = leaving
      boardings = boardings.plus(exact_of(line.on[stop]))
    }

    for i, ride in route.rides {
      riding = riding.plus(exact_of(line.riding[i]).times(in_minutes(ride)))
    }
  }

  expect exact_of(answer.riding_minutes) == riding and exact_of(answer.walking_minutes) == walking
  expect exact_of(answer.boardings) == boardings
}

// The sums here run to hundreds of digits, and `==` also shows that they're in lowest terms.
test "a table of every pair has just the figures that adding one by one gives" {
  table = tables.town(40, each(Periods.all), 1)
  var rows = List<(Str, Str, Int)>(), sum = figures(table.network.assign([]).loads)
  var waiting = Fraction(0), promised = Fraction(0), boardings = Fraction(0)
  for to in table.destinations {
    strategy = table.network.strategy_to(to)
    loads = strategy.loads(table.stops.map(from => (from[..], 1)))
    for i, figure in figures(loads) { sum[i] = sum[i].add(figure) }
    for stop in table.stops {
      rows.push((stop, to, 1))
      promised = promised.add(strategy.expected_minutes(stop) else panic("the town is connected"))
      wait = strategy.wait_minutes(stop) else panic("the town is connected")
      waiting = waiting.add(loads.by_node[stop].mul(wait))
    }

    for _, line in loads.by_line {
      for on in line.on { boardings = boardings.add(on) }
    }
  }

  answer = table.network.assign(rows)
  expect figures(answer.loads) == sum
  expect answer.waiting_minutes == waiting and answer.boardings == boardings
  expect answer.riding_minutes.add(waiting) == promised and answer.walking_minutes == Fraction(0)
}
