// Worked examples of lines, which use the package as a caller does.
import hyperpath { Choice, Fraction, Move, Network, UnknownEdge, UnknownNode, once_every, per_hour }
import ./describe { advice, counts, load, refusals }
import ./networks { red, ring }
import ./paper

test "the four lines of Spiess and Florian have the times and chances in their paper" {
  strategy = paper.with_lines().strategy_to("B")
  expect strategy.expected_minutes("A") == Fraction(111, 4)
  expect strategy.expected_minutes("X") == Fraction(267, 14)
  expect strategy.expected_minutes("Y") == Fraction(23, 2)
  expect strategy.wait_minutes("A") == Fraction(3)
  expect advice(strategy, "A") == "1 to B: 1/2, 2 to Y: 1/2"
  expect advice(strategy, "X") == "2 to Y: 5/7, 3 to B: 2/7"
  expect advice(strategy, "Y") == "3 to B: 1/6, 4 to B: 5/6"
  expect strategy.advice("B").is_empty()
  expect strategy.advice("2") fails UnknownNode { name: "2" }
}

test "the four lines carry the loads in the paper, and riding through X doesn't count there" {
  loads = paper.with_lines().strategy_to("B").loads([("A", 120)])
  expect loads.by_line.keys() == ["1", "2", "3", "4"]
  expect load(loads, "1") == "on [60, 0], off [0, 60], riding [60]"
  expect load(loads, "2") == "on [60, 0, 0], off [0, 0, 60], riding [60, 60]"
  expect load(loads, "3") == "on [0, 10, 0], off [0, 0, 10], riding [0, 10]"
  expect load(loads, "4") == "on [50, 0], off [0, 50], riding [50]"
  expect counts(loads) == "A 120, B 120, X 0, Y 60"
  expect loads.by_edge.is_empty()
}

test "a line uses up no edge ids, and shows no nodes but its stops" {
  var network = red()
  expect network.add_service("A", "C", 12m, once_every(20m)) == 0
  expect network.add_walk("C", "D", 3m) == 1

  strategy = network.strategy_to("D")
  expect strategy.expected_minutes("A") == Fraction(61, 3)
  expect strategy.wait_minutes("A") == Fraction(20, 3)
  expect strategy.advice("A") == [
    Move { way: :line("Red"), to: "C", chance: Fraction(2, 3) },
    Move { way: :edge(0), to: "C", chance: Fraction(1, 3) },
  ]

  expect strategy.choices("A") == [Choice { edge: 0, to: "C", chance: Fraction(1, 3) }]
  expect strategy.chance(0) == Fraction(1, 3) and strategy.chance(1) == Fraction(1)
  expect strategy.chance(2) fails UnknownEdge { id: 2 }
  expect strategy.expected_minutes(each("Red", "")) fails UnknownNode { .. }

  spread = strategy.spread([("A", 30)])
  expect spread.by_edge == [Fraction(10), Fraction(30)]
  expect spread.by_node.keys() == ["A", "B", "C", "D"]
  expect spread.by_node.values() == [30, 0, 30, 30].map(count => Fraction(count))
}

test "staying aboard wins a tie with getting off, whichever was added first" {
  var network = Network.new()
  is_walk_first = each(false, true)
  excess = each(-1us, 0us, 1us)
  if is_walk_first { network.add_walk("B", "C", 5m + excess) }
  network.add_line("Red", ["A", "B", "C"], [5m, 5m], once_every(10m))
  if not is_walk_first { network.add_walk("B", "C", 5m + excess) }

  strategy = network.strategy_to("C")
  expect advice(strategy, "A") == if excess < 0us { "Red to B: 1" } else { "Red to C: 1" }
  expect advice(strategy, "B") == "edge 0 to C: 1"
  if excess == 0us {
    expect strategy.expected_minutes("A") == Fraction(20)
    expect strategy.expected_minutes("B") == Fraction(5)
  }
}

test "a line is accepted up to the point where it ties, and not a microsecond more" {
  excess = each(-1us, 0us, 1us)
  var network = red()
  network.add_line("Slow", ["A", "P", "C"], [1m, 19m + excess], once_every(10m))
  expect advice(network.strategy_to("C"), "A")
    == if excess <= 0us { "Red to C: 1/2, Slow to C: 1/2" } else { "Red to C: 1" }
}

test "everybody gets off at the end of a ring, and waits again" {
  strategy = ring().strategy_to("B")
  expect strategy.expected_minutes("C") == Fraction(28)
  expect advice(strategy, "C") == "Ring to A: 1"
  expect advice(strategy, "A") == "Ring to B: 1"
}

test "a traveler may go the wrong way, and ride back through the stop that they left" {
  // Back is rare, but Out leads to a stop where there's a second way to C as well.
  var network = Network.new()
  network.add_line("Out", ["A", "B"], [1m], once_every(1m))
  network.add_line("Back", ["B", "A", "C"], [1m, 1m], once_every(1h))
  network.add_line("Direct", ["B", "C"], [2m], once_every(1h))
  strategy = network.strategy_to("C")
  expect advice(strategy, "A") == "Out to B: 60/61, Back to C: 1/61"
  expect advice(strategy, "B") == "Back to C: 1/2, Direct to C: 1/2"
  expect strategy.spread([("A", 61)]).by_node.get("A") == Fraction(61)
}

test "a bad line is refused, and leaves nothing behind" {
  var network = red()
  often = per_hour(6)
  expect network.add_line("Red", ["P", "Q"], [1m], often) fails :name_taken
  expect network.add_line("Blue", [], [], often) fails :too_few_stops
  expect network.add_line("Blue", ["P"], [], often) fails :too_few_stops
  expect network.add_line("Blue", ["P", "Q", "R"], [1m], often) fails :missing_ride_time
  expect network.add_line("Blue", ["P", "Q"], [1m, 1m], often) fails :extra_ride_time
  expect network.add_line("Blue", ["P", "Q"], [each(-1m, -1us)], often) fails :negative_ride_time
  expect network.add_line("Blue", ["P", "Q"], [1m], per_hour(-1)) fails :negative_departures
  expect network.add_line("Blue", ["P", "Q"], [1m], once_every(0s)) fails :period_not_positive
  expect network.add_line("Blue", ["P", "P"], [1m], often) fails :repeated_stop("P")
  expect network.add_line("Blue", ["P", "P", "P"], [1m, 1m], often) fails :repeated_stop("P")
  rides = [1m, 1m, 1m]
  expect network.add_line("Blue", ["P", "Q", "R", "Q"], rides, often) fails :repeated_stop("Q")
  expect network.add_line("Blue", ["P", "Q", "P", "R"], rides, often) fails :repeated_stop("P")
  expect network.add_line("Blue", ["P", "Q", "Q", "P"], rides, often) fails :repeated_stop("Q")

  expect network.strategy_to("P") fails UnknownNode { name: "P" }
  expect network.add_walk("A", "B", 1m) == 0
  network.add_line("Blue", ["P", "Q", "P"], [1m, 0s], often)
}

test "a refused line says what's wrong" {
  var network = red(), messages = List<Text>()
  often = per_hour(6)
  network.add_line("Red", ["P", "Q"], [1m], often) catch e { messages.push("{e}") }
  network.add_line("Blue", ["P"], [], often) catch e { messages.push("{e}") }
  network.add_line("Blue", ["P", "Q"], [], often) catch e { messages.push("{e}") }
  network.add_line("Blue", ["P", "Q"], [1m, 1m], often) catch e { messages.push("{e}") }
  network.add_line("Blue", ["P", "Q"], [-1m], often) catch e { messages.push("{e}") }
  network.add_line("Blue", ["P", "Q"], [1m], per_hour(-1)) catch e { messages.push("{e}") }
  network.add_line("Blue", ["P", "Q"], [1m], once_every(-1m)) catch e { messages.push("{e}") }
  network.add_line("Blue", ["P", "P"], [1m], often) catch e { messages.push("{e}") }
  expect messages == [
    "another line has that name",
    "a line needs at least two stops",
    "a line needs a ride time from each stop to the next",
    "a line can't have a ride time after its last stop",
    "a ride time can't be negative",
    "a line can't have a negative number of departures",
    "a frequency's period has to be longer than zero",
    "a line can't call at P again",
  ]
}

test "a line with no departures has stops, but is never boarded" {
  var network = Network.new()
  network.add_line("Closed", ["A", "B"], [1m], per_hour(0))
  strategy = network.strategy_to("B")
  expect strategy.expected_minutes("A") is none
  expect strategy.loads([("A", 1)]) fails :cut_off("A")
  expect load(strategy.loads([("B", 1)]), "Closed") == "on [0, 0], off [0, 0], riding [0]"
}

test "a strategy doesn't know the lines that were added afterward" {
  var network = red()
  strategy = network.strategy_to("C")
  network.add_line("Blue", ["P", "A", "C"], [1m, 1m], once_every(1m))
  expect strategy.expected_minutes("A") == Fraction(20)
  expect advice(strategy, "A") == "Red to C: 1"
  expect strategy.loads([]).by_line.keys() == ["Red"]
  expect strategy.expected_minutes("P") fails UnknownNode { name: "P" }
  expect network.strategy_to("C").expected_minutes("A") == Fraction(2)
}

test "a strategy says that a node wasn't there yet, and a table that it isn't there" {
  var network = Network.new()
  network.add_line("Red", ["A", "B"], [5m], once_every(10m))
  strategy = network.strategy_to("B")
  network.add_walk("C", "B", 3m)

  expect refusals(strategy, "C", travelers: 1)
    == List.filled(6, "the network had no node named C when the strategy was asked for")
  expect network.strategy_to("B").expected_minutes("C") == Fraction(3)

  var messages = List<Text>()
  _ = network.strategy_to("Z") catch e { messages.push("{e}") }
  _ = network.assign([("A", "Z", 1)]) catch e { messages.push("{e}") }
  expect messages == [
    "the network had no node named Z when the strategy was asked for",
    "row 0 of the table: the network has no node named Z",
  ]
}
