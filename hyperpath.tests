test "edges are numbered in order, and share the nodes that they name" {
  var network = Network.new()
  expect network.add_service("A", "B", 90s, once_every(7m)) == 0
  expect network.add_walk("B", "C", 0s) == 1
  expect network.add_service("C", "A", 1h, per_hour(8)) == 2

  expect network.graph.node_count == 3
  expect network.graph.edges == [
    Edge { from: 0, to: 1, minutes: Fraction(3, 2), mode: :service(Fraction(1, 7)) },
    Edge { from: 1, to: 2, minutes: Fraction(0), mode: :walk },
    Edge { from: 2, to: 0, minutes: Fraction(60), mode: :service(Fraction(2, 15)) },
  ]
}

test "a bad edge is refused, and leaves nothing behind" {
  var network = Network.new()
  expect network.add_walk("A", "B", -1us) fails :negative_travel_time
  expect network.add_service("A", "B", -1us, per_hour(1)) fails :negative_travel_time
  expect network.add_service("A", "B", 1m, per_hour(-1)) fails :negative_departures
  expect network.add_service("A", "B", 1m, once_every(each(0s, -1m))) fails :period_not_positive
  expect network.nodes.is_empty() and network.graph.edges.is_empty()
}
