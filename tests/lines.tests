// Worked examples of lines, which use the package as a caller does.
import hyperpath { Choice, Fraction, Network, UnknownEdge, UnknownNode, once_every, per_hour }
import ./paper

pub fn red() -> Network {
  var network = Network.new()
  network.add_line("Red", ["A", "B", "C"], [5m, 5m], once_every(10m))
  network
}

test "the four lines of Spiess and Florian have the times in their paper" {
  strategy = paper.with_lines().strategy_to("B")
  expect strategy.expected_minutes("A") == Fraction(111, 4)
  expect strategy.expected_minutes("X") == Fraction(267, 14)
  expect strategy.expected_minutes("Y") == Fraction(23, 2)
  expect strategy.wait_minutes("A") == Fraction(3)
}

test "a line uses up no edge ids, and shows no nodes but its stops" {
  var network = red()
  expect network.add_service("A", "C", 12m, once_every(20m)) == 0
  expect network.add_walk("C", "D", 3m) == 1

  strategy = network.strategy_to("D")
  expect strategy.expected_minutes("A") == Fraction(61, 3)
  expect strategy.wait_minutes("A") == Fraction(20, 3)
  expect strategy.choices("A") == [Choice { edge: 0, to: "C", chance: Fraction(1, 3) }]
  expect strategy.chance(0) == Fraction(1, 3) and strategy.chance(1) == Fraction(1)
  expect strategy.chance(2) fails UnknownEdge { id: 2 }
  expect strategy.expected_minutes(each("Red", "")) fails UnknownNode { .. }

  spread = strategy.spread([("A", 30)])
  expect spread.by_edge == [Fraction(10), Fraction(30)]
  expect spread.by_node.keys() == ["A", "B", "C", "D"]
  expect spread.by_node.values() == [30, 0, 30, 30].map(count => Fraction(count))
}

test "a bad line is refused, and leaves nothing behind" {
  var network = red()
  often = per_hour(6)
  expect network.add_line("Red", ["P", "Q"], [1m], often) fails :name_taken
  expect network.add_line("Blue", [], [], often) fails :too_few_stops
  expect network.add_line("Blue", ["P"], [], often) fails :too_few_stops
  expect network.add_line("Blue", ["P", "Q", "R"], [1m], often) fails :missing_ride_time
  expect network.add_line("Blue", ["P", "Q"], [1m, 1m], often) fails :extra_ride_time
  expect network.add_line("Blue", ["P", "Q"], [each(-1m, -1us)], often) fails :negative_ride_time
  expect network.add_line("Blue", ["P", "Q"], [1m], per_hour(-1)) fails :negative_departures
  expect network.add_line("Blue", ["P", "Q"], [1m], once_every(0s)) fails :period_not_positive
  expect network.add_line("Blue", ["P", "P"], [1m], often) fails :repeated_stop("P")
  expect network.add_line("Blue", ["P", "P", "P"], [1m, 1m], often) fails :repeated_stop("P")
  rides = [1m, 1m, 1m]
  expect network.add_line("Blue", ["P", "Q", "R", "Q"], rides, often) fails :repeated_stop("Q")
  expect network.add_line("Blue", ["P", "Q", "P", "R"], rides, often) fails :repeated_stop("P")
  expect network.add_line("Blue", ["P", "Q", "Q", "P"], rides, often) fails :repeated_stop("Q")

  expect network.strategy_to("P") fails UnknownNode { name: "P" }
  expect network.add_walk("A", "B", 1m) == 0
  network.add_line("Blue", ["P", "Q", "P"], [1m, 0s], often)
}

test "a refused line says what's wrong" {
  var network = red(), messages = List<Text>()
  often = per_hour(6)
  network.add_line("Red", ["P", "Q"], [1m], often) catch e { messages.push("{e}") }
  network.add_line("Blue", ["P"], [], often) catch e { messages.push("{e}") }
  network.add_line("Blue", ["P", "Q"], [], often) catch e { messages.push("{e}") }
  network.add_line("Blue", ["P", "Q"], [1m, 1m], often) catch e { messages.push("{e}") }
  network.add_line("Blue", ["P", "Q"], [-1m], often) catch e { messages.push("{e}") }
  network.add_line("Blue", ["P", "Q"], [1m], per_hour(-1)) catch e { messages.push("{e}") }
  network.add_line("Blue", ["P", "Q"], [1m], once_every(-1m)) catch e { messages.push("{e}") }
  network.add_line("Blue", ["P", "P"], [1m], often) catch e { messages.push("{e}") }
  expect messages == [
    "another line has that name",
    "a line needs at least two stops",
    "a line needs a ride time from each stop to the next",
    "a line can't have a ride time after its last stop",
    "a ride time can't be negative",
    "a line can't have a negative number of departures",
    "a frequency's period has to be longer than zero",
    "a line can't call at P again",
  ]
}

test "a line with no departures has stops, but is never boarded" {
  var network = Network.new()
  network.add_line("Closed", ["A", "B"], [1m], per_hour(0))
  expect network.strategy_to("B").expected_minutes("A") is none
}

test "a strategy doesn't know the lines that were added afterward" {
  var network = red()
  strategy = network.strategy_to("C")
  network.add_line("Blue", ["P", "A", "C"], [1m, 1m], once_every(1m))
  expect strategy.expected_minutes("A") == Fraction(20)
  expect strategy.expected_minutes("P") fails UnknownNode { name: "P" }
  expect network.strategy_to("C").expected_minutes("A") == Fraction(2)
}
