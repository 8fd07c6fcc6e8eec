// Runs networks of a real size, and ones that make the fractions as long as they can get. Each has
// to bring every traveler to the destination. It prints how long each took.
import hyperpath { Fraction, Frequency, Loads, Network, once_every, per_hour }
import random
import ./tables { Table }

data TravelersLost { arrived: Text }
data WrongTotal { minutes: Text }
data UnbalancedLine { name: Text }

fn main() {
  run("streets of edges", streets_of_edges(100), "50,50", grid_names(100))
  run("grid", grid(60), "0,0", grid_names(60))
  run("chain", chain(2_000), "0", ["2000"])
  run("hub", hub(2_000), "end", ["hub"])
  run_table("streets of lines", streets_of_lines(20), grid_names(20))
}

fn run(title: Str, network: Network, destination: Str, origins: [Text]) {
  start = Clock.monotonic()
  strategy = network.strategy_to(destination)
  solved = Clock.monotonic()
  spread = strategy.spread(origins.map(origin => (origin[..], 3)))
  finished = Clock.monotonic()

  arrived = spread.by_node.get(destination) else panic("every node is listed")
  if arrived != Fraction(3 * origins.size) { fail TravelersLost { arrived: arrived.to_fixed(9) } }
  Console.print("{title}: {spread.by_node.size} nodes, {spread.by_edge.size} edges")
  Console.print("  strategy in {solved - start}, spread in {finished - solved}")
}

// Loads a row for every pair of stops. The travelers have to spend just their expected times.
fn run_table(title: Str, take network: Network, stops: [Text]) {
  table = Table { network, stops, destinations: stops }
  timing = table.time()
  answer = timing.answer
  spent = answer.waiting_minutes.add(answer.riding_minutes).add(answer.walking_minutes)
  if spent != promised_minutes(table) { fail WrongTotal { minutes: spent.to_fixed(9) } }
  Console.print("{title}: {stops.size} stops, {answer.loads.by_line.size} lines")
  Console.print("  {timing}")
  round_lines(answer.loads)
}

fn promised_minutes(table: Table) -> Fraction {
  each_destination = table.destinations.map(to => {
    strategy = table.network.strategy_to(to)
    total(table.stops.map(from => strategy.expected_minutes(from) else panic("there's a way")))
  })

  total(each_destination).mul(Fraction(tables.travelers))
}

// As many whole travelers have to get off each line as got on.
fn round_lines(loads: Loads) {
  start = Clock.monotonic()
  for name, line in loads.by_line {
    sheet = line.rounded()
    if total(sheet.on) != total(sheet.off) { fail UnbalancedLine { name } }
  }

  Console.print("  rounded in {Clock.monotonic() - start}")
}

fn total(figures: [Fraction]) -> Fraction {
  var sum = Fraction(0)
  for figure in figures { sum = sum.add(figure) }
  sum
}

// Every street has a line in each direction, and half of those that run across have an express
// too. Travelers can also walk across.
fn streets_of_lines(size: Size) -> Network {
  var network = Network.new(), rng = random.new(4)
  for street in 0..size {
    across = List.filled_by(size, i => "{street},{i}")
    down = List.filled_by(size, i => "{i},{street}")
    var routes: List<List<Text>> = [across, across.reversed(), down, down.reversed()]
    if street % 2 == 0 {
      express = List.filled_by(size / 2, i => across[2 * i])
      routes.extend([express, express.reversed()])
    }

    for number, stops in routes {
      rides = List.filled_by(stops.size - 1, _ => rng.between(45, 180) * 1s)
      network.add_line("{street}/{number}", stops, rides, once_every(rng.between(3, 30) * 1m))
    }

    for i in 1..size {
      network.add_walk(across[i - 1], across[i], 8m)
      network.add_walk(across[i], across[i - 1], 8m)
    }
  }

  network
}

fn grid_names(size: Size) -> List<Text> {
  List.filled_by(size * size, i => "{i / size},{i % size}")
}

// Every street has a line in each direction, with a node for being aboard at each stop. Travelers
// can also walk along any street.
fn streets_of_edges(size: Size) -> Network {
  var network = Network.new(), rng = random.new(1)
  for street in 0..size {
    across = List.filled_by(size, i => "{street},{i}")
    down = List.filled_by(size, i => "{i},{street}")
    for direction, stops in [across, across.reversed(), down, down.reversed()] {
      frequency = per_hour(2 + rng.below(19))
      for i in 1..size {
        (aboard, next) = ("{stops[i - 1]} going {direction}", "{stops[i]} going {direction}")
        network.add_service(stops[i - 1], aboard, 0s, frequency)
        network.add_walk(aboard, next, (45 + rng.below(60)) * 1s)
        network.add_walk(next, stops[i], 0s)
        network.add_walk(stops[i - 1], stops[i], 6m)
      }
    }
  }

  network
}

// Travelers wait at every node, and hardly any two services have the same frequency.
fn grid(size: Size) -> Network {
  var network = Network.new(), rng = random.new(2)
  for x in 0..size {
    for y in 0..size {
      for (to_x, to_y) in [(x - 1, y), (x + 1, y), (x, y - 1), (x, y + 1)] {
        if not (0 <= to_x < size and 0 <= to_y < size) { continue }
        frequency = once_every((180 + rng.below(1_620)) * 1s)
        network.add_service("{x},{y}", "{to_x},{to_y}", (60 + rng.below(120)) * 1s, frequency)
      }
    }
  }

  network
}

// Each node has a service to the next node, and one that skips it.
fn chain(length: Size) -> Network {
  var network = Network.new(), rng = random.new(3)
  for node in 1..=length {
    network.add_service("{node}", "{node - 1}", 1m, per_hour(1 + rng.below(20)))
    network.add_service("{node}", "{max(node - 2, 0)}", 3m, per_hour(1 + rng.below(20)))
  }

  network
}

// One node accepts every one of its services, and their periods all differ.
fn hub(services: Size) -> Network {
  var network = Network.new()
  for i in 0..services {
    network.add_service("hub", "end", 10m + i * 1us, Frequency {
      departures: 1,
      period: 1h + i * 1s,
    })
  }

  network
}
