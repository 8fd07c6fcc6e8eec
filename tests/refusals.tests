// What a call says when several things are wrong, or when the network has grown since its strategy
// was found.
import hyperpath { BadOrigin, Fraction, Network, UnknownNode, per_hour }
import random
import ./describe { refusals }
import ./networks { red }
import ./samples { Numbers, many_lines }

test "a call with two things wrong is refused for the one that it looks at first" {
  var network = red(), message = ""
  expect network.add_service("A", "B", -1m, per_hour(-1)) fails :negative_departures
  expect network.add_line("Blue", ["A", "B"], [-1m], per_hour(-1)) fails :negative_ride_time
  _ = network.assign([("Y", "Z", -1)]) catch e { message = "{e}" }
  expect message == "row 0 of the table: the network has no node named Y"

  strategy = network.strategy_to("B")
  expect strategy.loads([("Z", -1)]) fails UnknownNode { name: "Z" }
  expect strategy.loads([("C", -1)]) fails BadOrigin.negative_travelers("C")
  expect strategy.loads([("C", 1), ("Z", 1)]) fails BadOrigin.cut_off("C")
}

test "a strategy doesn't know of a way that was added afterward" {
  var network = Network.new()
  network.add_walk("B", "A", 3m)
  strategy = network.strategy_to("B")
  network.add_walk("A", "B", 3m)

  expect strategy.expected_minutes("A") is none
  expect refusals(strategy, "A", travelers: 1)
    == List.filled(2, "travelers from A have no way to the destination")
  expect strategy.spread([("A", 1)]) fails BadOrigin.cut_off("A")
  expect strategy.loads([("A", 1)]) fails BadOrigin.cut_off("A")
  expect network.strategy_to("B").expected_minutes("A") == Fraction(3)
}

test "a refusal is true however the network has grown" (numbers: Numbers, seed: u32) {
  var network = many_lines(numbers, seed).network(), rng = random.new(seed)
  strategy = network.strategy_to("0")
  known = network.assign([]).loads

  names = List.filled_by(16, node => "{node}")
  for number in 0..6 {
    (from, to) = (names[rng.below(8)], names[rng.between(8, 15)])
    match rng.below(3) {
      0 => _ = network.add_walk(from, to, 1m)
      1 => _ = network.add_service(to, from, 1m, per_hour(1))
      else => network.add_line("late {number}", [from, to], [1m], per_hour(1))
    }
  }

  now = network.assign([]).loads
  for name in names {
    was_missing = "the network had no node named {name} when the strategy was asked for"
    expect refusals(strategy, name, travelers: 0)
      == List.filled(if known.by_node.has(name) { 0 } else { 6 }, was_missing)

    // These two ask the network as it is now.
    var messages = List<Text>()
    _ = network.strategy_to(name) catch e { messages.push("{e}") }
    _ = network.assign([("0", name, 0)]) catch e { messages.push("{e}") }
    if now.by_node.has(name) {
      expect messages.is_empty()
    } else {
      expect messages == [was_missing, "row 0 of the table: the network has no node named {name}"]
    }
  }

  for id in known.by_edge.size..=now.by_edge.size {
    var message = ""
    _ = strategy.chance(id) catch e { message = "{e}" }
    expect message == "the network had no edge {id} when this strategy was found"
  }
}
