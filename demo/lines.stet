import hyperpath { Network, once_every, per_hour }

fn main() {
  // A line has its stops, the ride time from each stop to the next, and a frequency.
  var network = Network.new()
  network.add_line("Red", ["Home", "Market", "Station"], [5m, 5m], once_every(10m))
  network.add_line("Blue", ["Home", "Station"], [12m], per_hour(3))
  network.add_walk("Station", "Office", 3m)

  // A strategy has the advice for every stop, on the way to one destination.
  strategy = network.strategy_to("Office")
  if strategy.expected_minutes("Home") is some(minutes) {
    Console.print("From Home, expect {minutes.to_fixed(1)} minutes. Take the first of:")
  }

  for move in strategy.advice("Home") {
    match move.way {
      :line(name) => Console.print("  {name} to {move.to}, with a chance of {move.chance}")
      :edge(id) => Console.print("  edge {id} to {move.to}, with a chance of {move.chance}")
    }
  }

  // Each row of a table has an origin, a destination and a number of travelers.
  answer = network.assign([("Home", "Office", 50), ("Market", "Station", 4), ("Office", "Home", 5)])
  for name, load in answer.loads.by_line {
    Console.print("{name} carries {load.riding}, or {load.rounded().riding} in whole travelers.")
  }

  Console.print("Travelers wait for {answer.waiting_minutes.to_fixed(1)} minutes in all.")
  for (from, to, count) in answer.unserved {
    Console.print("{count} travelers can't get from {from} to {to}.")
  }
}
