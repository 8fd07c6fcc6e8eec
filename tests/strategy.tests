// Worked examples, which use the package as a caller does.
import hyperpath { Choice, Fraction, Network, UnknownEdge, UnknownNode, once_every, per_hour }
import ./describe { choices }
import ./paper

test "the example of Spiess and Florian has the times and chances in their paper" {
  strategy = paper.network().strategy_to("B")
  expect strategy.expected_minutes("A") == Fraction(111, 4)
  expect strategy.expected_minutes("X") == Fraction(267, 14)
  expect strategy.expected_minutes("Y") == Fraction(23, 2)
  expect strategy.wait_minutes("A") == Fraction(3)
  expect strategy.choices("A") == [
    Choice { edge: 0, to: "B", chance: Fraction(1, 2) },
    Choice { edge: 1, to: "X on 2", chance: Fraction(1, 2) },
  ]

  expect choices(strategy, "X on 2") == "4: 1"
  expect choices(strategy, "X") == "3: 5/7, 5: 2/7"
  expect choices(strategy, "Y") == "7: 1/6, 9: 5/6"
}

test "a slower service is accepted up to the point where it ties, and not a microsecond more" {
  excess = each(-1us, 0us, 1us)
  var network = Network.new()
  network.add_service("A", "B", 10m, per_hour(3))
  slow = network.add_service("A", "B", 30m + excess, per_hour(6))
  strategy = network.strategy_to("B")
  expect strategy.chance(slow) == if excess <= 0us { Fraction(2, 3) } else { Fraction(0) }
  expect (strategy.expected_minutes("A") == Fraction(30)) == (excess >= 0us)
}

test "a tie is seen where floats would miss it" {
  // In minutes, both of these come to 3/10: 1/10 + 2/10 one way, and 3/10 the other.
  var network = Network.new()
  network.add_service("A", "C", 12s, once_every(6s))
  network.add_service("A", "C", 18s, once_every(6s))
  expect choices(network.strategy_to("C"), "A") == "0: 1/2, 1: 1/2"
}

test "a walk takes everybody if it beats or ties waiting, and otherwise nobody" {
  excess = each(-1us, 0us, 1us)
  var network = Network.new()
  network.add_service("A", "B", 5m, once_every(10m))
  network.add_walk("A", "B", 15m + excess)
  strategy = network.strategy_to("B")
  expect choices(strategy, "A") == if excess <= 0us { "1: 1" } else { "0: 1" }
  expect strategy.wait_minutes("A") == Fraction(if excess <= 0us { 0 } else { 10 })
}

test "of two equal walks, the first that was added is taken" {
  var network = Network.new()
  network.add_walk("A", "C", 2m)
  network.add_walk("A", "B", 5m)
  network.add_walk("C", "B", 3m)
  expect choices(network.strategy_to("B"), "A") == "0: 1"
}

test "nobody boards just to step off again, though that ties" {
  var network = Network.new()
  network.add_service("A", "aboard", 0s, per_hour(60))
  network.add_walk("aboard", "A", 0s)
  network.add_service("A", "A", 0s, per_hour(60))
  network.add_service("A", "B", 5m, per_hour(6))
  strategy = network.strategy_to("B")
  expect choices(strategy, "A") == "3: 1"
  expect strategy.expected_minutes("aboard") == Fraction(15)
}

test "boarding takes no time, and is still accepted if the ride ties" {
  var network = Network.new()
  network.add_service("A", "B", 5m, per_hour(6))
  network.add_service("A", "aboard", 0s, per_hour(6))
  network.add_walk("aboard", "A", 0s)
  network.add_walk("aboard", "B", 15m)
  expect choices(network.strategy_to("B"), "A") == "0: 1/2, 1: 1/2"
}

test "every line whose ride ties is boarded, wherever it comes among the edges" {
  var network = Network.new()
  direct = each(0..4)
  for line in 0..4 {
    if line == direct {
      network.add_service("A", "B", 5m, per_hour(6))
    } else {
      network.add_service("A", "on {line}", 0s, per_hour(6))
      network.add_walk("on {line}", "A", 0s)
      network.add_walk("on {line}", "B", 15m)
    }
  }

  chances = network.strategy_to("B").choices("A").map(choice => choice.chance)
  expect chances == List.filled(4, Fraction(1, 4))
}

test "a node is cut off if its edges lead elsewhere or never run" {
  var network = Network.new()
  network.add_service("A", "B", 1m, per_hour(0))
  network.add_walk("A", "C", 1m)
  network.add_walk("B", "C", 1m)
  strategy = network.strategy_to("B")
  node = each("A", "C")
  expect strategy.expected_minutes(node) is none and strategy.wait_minutes(node) is none
  expect strategy.choices(node).is_empty()
}

test "a traveler at the destination stays there" {
  strategy = paper.network().strategy_to("X")
  expect strategy.expected_minutes("X") == Fraction(0) and strategy.choices("X").is_empty()
}

test "a misspelled name isn't mistaken for a node that's cut off" {
  expect Network.new().strategy_to("B") fails UnknownNode { name: "B" }
  strategy = paper.network().strategy_to("B")
  expect strategy.expected_minutes("a") fails UnknownNode { name: "a" }
  expect strategy.wait_minutes("") fails UnknownNode { name: "" }
  expect strategy.choices("Z") fails UnknownNode { name: "Z" }
}

test "a strategy refuses the edges and nodes that were added afterward" {
  var network = Network.new()
  early = network.add_walk("A", "B", 5m)
  strategy = network.strategy_to("B")
  late = network.add_walk("A", "B", 1m)
  network.add_walk("C", "B", 1m)
  expect strategy.chance(early) == Fraction(1)
  expect strategy.chance(late) fails UnknownEdge { id: 1 }
  expect strategy.expected_minutes("C") fails UnknownNode { name: "C" }
  expect network.strategy_to("B").chance(late) == Fraction(1)
}

test "an id that no edge has is refused, however far out it is" {
  id: Int = each(Int.min_value(), -1, 10, (1 << 56) + 1, Int.max_value())
  expect paper.network().strategy_to("B").chance(id) fails UnknownEdge { id }
}

test "the longest times and the most extreme frequencies don't overflow" {
  longest = (1 << 60) * 1us
  var network = Network.new()
  network.add_service("A", "B", longest, once_every(longest))
  network.add_service("B", "C", longest, hyperpath.Frequency {
    departures: Int.max_value(),
    period: 1us,
  })

  wait = Fraction(1, Int.max_value()).mul(Fraction(1, 60_000_000))
  expect network.strategy_to("C").expected_minutes("A") == Fraction(3 << 60, 60_000_000).add(wait)
}

test "two times that round to the same float are still told apart" {
  long = (1 << 59) * 1us
  var network = Network.new()
  network.add_walk("A", "B", long + 1us)
  network.add_walk("A", "B", long)
  expect choices(network.strategy_to("B"), "A") == "1: 1"
}

test "a refusal says what's wrong" {
  var network = paper.network(), messages = List<Text>()
  _ = network.add_walk("A", "B", -1m) catch e { messages.push("{e}") }
  _ = network.add_service("A", "B", 1m, per_hour(-1)) catch e { messages.push("{e}") }
  _ = network.add_service("A", "B", 1m, once_every(0s)) catch e { messages.push("{e}") }
  _ = network.strategy_to("Z") catch e { messages.push("{e}") }
  _ = network.strategy_to("X").chance(10) catch e { messages.push("{e}") }
  _ = network.strategy_to("X").spread([("A", -1)]) catch e { messages.push("{e}") }
  _ = network.strategy_to("X").spread([("Y", 1)]) catch e { messages.push("{e}") }
  expect messages == [
    "a travel time can't be negative",
    "a service can't have a negative number of departures",
    "a frequency's period has to be longer than zero",
    "the network had no node named Z when the strategy was asked for",
    "the network had no edge 10 when this strategy was found",
    "a negative number of travelers can't set out from A",
    "travelers from Y have no way to the destination",
  ]
}
