// A program that uses the package. It finds the best way to the office, and where the morning's
// commuters go.
import hyperpath { Network, once_every, per_hour }

fn main() {
  // An edge's id is its position, so a list can hold the edges' names.
  names = ["express bus", "local bus", "scenic bus", "tram", "footpath", "metro"]
  var network = Network.new()
  network.add_service("Home", "Office", 20m, once_every(20m))
  network.add_service("Home", "Office", 28m, per_hour(4))
  network.add_service("Home", "Office", 45m, per_hour(6))
  network.add_service("Home", "Market", 12m, per_hour(5))
  network.add_walk("Market", "Station", 3m)
  network.add_service("Station", "Office", 9m, once_every(5m))

  strategy = network.strategy_to("Office")
  for stop in ["Home", "Market", "Station"] {
    minutes = strategy.expected_minutes(stop) else {
      Console.print("There's no way from {stop}")
      continue
    }

    Console.print("From {stop}, expect {minutes.to_fixed(1)} minutes, and take the first of:")
    for choice in strategy.choices(stop) {
      Console.print("  the {names[choice.edge]} to {choice.to} (chance {choice.chance})")
    }
  }

  Console.print("With 600 commuters from Home and 100 from Market:")
  for edge, travelers in strategy.spread([("Home", 600), ("Market", 100)]).by_edge {
    Console.print("  {travelers.to_fixed(0)} take the {names[edge]}")
  }
}
