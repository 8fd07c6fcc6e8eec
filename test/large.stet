// Runs networks of a real size, and ones that make the fractions as long as they can get. Each has
// to bring every traveler to the destination. It prints how long each took.
import hyperpath { Fraction, Frequency, Network, once_every, per_hour }
import random

data TravelersLost { arrived: Text }

fn main() {
  run("city", city(100), "50,50", grid_names(100))
  run("grid", grid(60), "0,0", grid_names(60))
  run("chain", chain(2_000), "0", ["2000"])
  run("hub", hub(2_000), "end", ["hub"])
}

fn run(title: Str, network: Network, destination: Str, origins: [Text]) {
  start = Clock.monotonic()
  strategy = network.strategy_to(destination)
  solved = Clock.monotonic()
  spread = strategy.spread(origins.map(origin => (origin[..], 3)))
  finished = Clock.monotonic()

  arrived = spread.by_node.get(destination) else panic("every node is listed")
  if arrived != Fraction(3 * origins.size) { fail TravelersLost { arrived: arrived.to_fixed(9) } }
  Console.print("{title}: {spread.by_node.size} nodes, {spread.by_edge.size} edges")
  Console.print("  strategy in {solved - start}, spread in {finished - solved}")
}

fn grid_names(size: Size) -> List<Text> {
  List.filled_by(size * size, i => "{i / size},{i % size}")
}

// Every street has a line in each direction, with a node for being aboard at each stop. Travelers
// can also walk along any street.
fn city(size: Size) -> Network {
  var network = Network.new(), rng = random.new(1)
  for street in 0..size {
    across = List.filled_by(size, i => "{street},{i}")
    down = List.filled_by(size, i => "{i},{street}")
    for direction, stops in [across, across.reversed(), down, down.reversed()] {
      frequency = per_hour(2 + rng.below(19))
      for i in 1..size {
        (aboard, next) = ("{stops[i - 1]} going {direction}", "{stops[i]} going {direction}")
        network.add_service(stops[i - 1], aboard, 0s, frequency)
        network.add_walk(aboard, next, (45 + rng.below(60)) * 1s)
        network.add_walk(next, stops[i], 0s)
        network.add_walk(stops[i - 1], stops[i], 6m)
      }
    }
  }

  network
}

// Travelers wait at every node, and hardly any two services have the same frequency.
fn grid(size: Size) -> Network {
  var network = Network.new(), rng = random.new(2)
  for x in 0..size {
    for y in 0..size {
      for (to_x, to_y) in [(x - 1, y), (x + 1, y), (x, y - 1), (x, y + 1)] {
        if not (0 <= to_x < size and 0 <= to_y < size) { continue }
        frequency = once_every((180 + rng.below(1_620)) * 1s)
        network.add_service("{x},{y}", "{to_x},{to_y}", (60 + rng.below(120)) * 1s, frequency)
      }
    }
  }

  network
}

// Each node has a service to the next node, and one that skips it.
fn chain(length: Size) -> Network {
  var network = Network.new(), rng = random.new(3)
  for node in 1..=length {
    network.add_service("{node}", "{node - 1}", 1m, per_hour(1 + rng.below(20)))
    network.add_service("{node}", "{max(node - 2, 0)}", 3m, per_hour(1 + rng.below(20)))
  }

  network
}

// One node accepts every one of its services, and their periods all differ.
fn hub(services: Size) -> Network {
  var network = Network.new()
  for i in 0..services {
    network.add_service("hub", "end", 10m + i * 1us, Frequency {
      departures: 1,
      period: 1h + i * 1s,
    })
  }

  network
}
