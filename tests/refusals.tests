// A strategy outlives changes to its network, so what it says when it refuses a name or an id has
// to stay true of a network that has grown since.
import hyperpath { per_hour }
import random
import ./describe { refusals }
import ./samples { Numbers, town }

test "a refusal is true however the network has grown" (numbers: Numbers, seed: u32) {
  var network = town(numbers, seed).network(), rng = random.new(seed)
  strategy = network.strategy_to("0")
  known = network.assign([]).loads

  names = List.filled_by(16, node => "{node}")
  for number in 0..6 {
    (from, to) = (names[rng.below(8)], names[rng.between(8, 15)])
    match rng.below(3) {
      0 => _ = network.add_walk(from, to, 1m)
      1 => _ = network.add_service(to, from, 1m, per_hour(1))
      else => network.add_line("late {number}", [from, to], [1m], per_hour(1))
    }
  }

  now = network.assign([]).loads
  for name in names {
    was_missing = "the network had no node named {name} when the strategy was asked for"
    expect refusals(strategy, name, travelers: 0)
      == List.filled(if known.by_node.has(name) { 0 } else { 6 }, was_missing)

    // These two ask the network as it is now.
    var messages = List<Text>()
    _ = network.strategy_to(name) catch e { messages.push("{e}") }
    _ = network.assign([("0", name, 0)]) catch e { messages.push("{e}") }
    if now.by_node.has(name) {
      expect messages.is_empty()
    } else {
      expect messages == [was_missing, "row 0 of the table: the network has no node named {name}"]
    }
  }

  for id in known.by_edge.size..=now.by_edge.size {
    var message = ""
    _ = strategy.chance(id) catch e { message = "{e}" }
    expect message == "the network had no edge {id} when this strategy was found"
  }
}
