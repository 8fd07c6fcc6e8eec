import hyperpath { Network, once_every }

// The four lines from A to B in Spiess and Florian, "Optimal strategies: a new assignment model for
// transit networks" (1989). "X on 2" is aboard line 2 at X.
pub fn network() -> Network {
  var lines = Network.new()
  lines.add_service("A", "B", 25m, once_every(6m))       // 0
  lines.add_service("A", "X on 2", 7m, once_every(6m))   // 1
  lines.add_walk("X on 2", "X", 0s)                      // 2
  lines.add_service("X", "X on 2", 0s, once_every(6m))   // 3
  lines.add_walk("X on 2", "Y", 6m)                      // 4
  lines.add_service("X", "Y on 3", 4m, once_every(15m))  // 5
  lines.add_walk("Y on 3", "Y", 0s)                      // 6
  lines.add_service("Y", "Y on 3", 0s, once_every(15m))  // 7
  lines.add_walk("Y on 3", "B", 4m)                      // 8
  lines.add_service("Y", "B", 10m, once_every(3m))       // 9
  lines
}

// The same four lines, each added by one call.
pub fn with_lines() -> Network {
  var lines = Network.new()
  lines.add_line("1", ["A", "B"], [25m], once_every(6m))
  lines.add_line("2", ["A", "X", "Y"], [7m, 6m], once_every(6m))
  lines.add_line("3", ["X", "Y", "B"], [4m, 4m], once_every(15m))
  lines.add_line("4", ["Y", "B"], [10m], once_every(3m))
  lines
}
