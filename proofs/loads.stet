// Lemmas that carry counts on the graph over to the figures that a caller sees.
part of hyperpath

spec fn Network.shows(self, loads: Loads, counted: Flow) -> Bool {
  counted.nodes.size == @names.size
    and counted.edges.size == @roles.size
    and (every id, position in @positions {
      value_at(loads.by_edge, id) == counted.edges[position].value()
    })
    and (every name, node in @nodes { loads.count_at(name) == counted.nodes[node].value() })
    and every line in @lines {
      loads.by_line.get(line.name) is some(load) and load.is_read_from(line, counted)
    }
}

spec fn LineLoad.is_read_from(self, line: Line, counted: Flow) -> Bool {
  stretches = line.rides.size
  @riding.size == stretches
    and @on.size == stretches + 1
    and @off.size == stretches + 1
    and (every i, each in @riding { each.value() == value_at(counted.nodes, line.aboard(i)) })
    and (every i, each in @on {
      each.value()
        == if i == stretches { whole(0) } else { value_at(counted.edges, line.getting_on(i)) }
    })
    and every i, each in @off {
      each.value()
        == if i == 0 { whole(0) } else { value_at(counted.edges, line.getting_off(i - 1)) }
    }
}

proof fn balances_carry_over(network: Network, counted: Flow, loads: Loads) {
  spec graph = network.graph

  require network.is_listed_in(loads), network.shows(loads, counted)
  require every node, name in network.names {
    name is not none or balance.is_passed_through(graph, counted, node)
  }

  claim every position, edge in graph.edges {
    if is_named(network.names, edge.from) {
      network.taking(loads, position) == counted.edges[position].value()
    }
  } by {
    edge_is_shown(network, counted, loads, position)
  }

  claim every _, node in network.nodes {
    network.entering(loads, node) == balance.entering(graph, counted.taking(), node)
      and network.leaving(loads, node) == balance.leaving(graph, counted.taking(), node)
  } by {
    passing_is_shown(network, counted, loads, :to, node, graph.edges.size)
    passing_is_shown(network, counted, loads, :from, node, graph.edges.size)
  }

  claim every name, load in loads.by_line { load.is_balanced() } by {
    line_is_balanced(graph, network.lines[network.line_numbers[name]], counted, load)
  }
}

proof fn edge_is_shown(network: Network, counted: Flow, loads: Loads, position: Int) {
  require network.shows(loads, counted), 0 <= position < network.graph.edges.size
  claim if is_named(network.names, network.graph.edges[position].from)
      or is_named(network.names, network.graph.edges[position].to) {
    network.taking(loads, position) == counted.edges[position].value()
  }
}

proof fn passing_is_shown(
  network: Network,
  counted: Flow,
  loads: Loads,
  end: balance.End,
  node: Int,
  count: Int,
) {
  require network.shows(loads, counted),
    is_named(network.names, node),
    count <= network.graph.edges.size
  decreases count
  claim network.passing(loads, end, node, count)
    == balance.passing(network.graph.edges, counted.taking(), end, node, node + 1, count)

  if count <= 0 { return }
  passing_is_shown(network, counted, loads, end, node, count - 1)
  edge_is_shown(network, counted, loads, count - 1)
}

proof fn line_is_balanced(graph: Graph, line: Line, counted: Flow, load: LineLoad) {
  require line.is_in(graph),
    load.is_read_from(line, counted),
    counted.edges.size == graph.edges.size
  require every node in 0..graph.node_count {
    if line.has_node(node) { balance.is_passed_through(graph, counted, node) }
  }

  claim load.is_balanced()

  prove every stop in 0..load.on.size {
    value_at(load.riding, stop).plus(load.off[stop].value())
      == value_at(load.riding, stop - 1).plus(load.on[stop].value())
  } by {
    (on, off) = (load.on[stop].value(), load.off[stop].value())
    stay = staying(line, counted, stop)
    if stop < line.rides.size { count_aboard(graph, line, counted, stop, graph.edges.size) }
    if stop > 0 {
      count_aboard(graph, line, counted, stop - 1, graph.edges.size)
    }

    algebra.zero_and_one(whole(0))
    prove value_at(load.riding, stop) == on.plus(stay)
    prove value_at(load.riding, stop - 1) == stay.plus(off)
    algebra.regroup_sum(on, stay, off)
  }
}

// Those who stay on through a stop.
spec fn staying(line: Line, counted: Flow, stop: Int) -> Ratio {
  if 0 < stop < line.rides.size {
    value_at(counted.edges, line.staying_on(stop - 1))
  } else {
    whole(0)
  }
}

// Those who ride a stretch got on or stayed on before it, and stay on or get off after it.
proof fn count_aboard(graph: Graph, line: Line, counted: Flow, stretch: Int, count: Int) {
  spec node = line.aboard(stretch)
  spec on = line.getting_on(stretch)
  spec stay = line.staying_on(stretch)
  spec off = line.getting_off(stretch)

  require line.is_in(graph), counted.edges.size == graph.edges.size
  require 0 <= stretch < line.rides.size, count <= graph.edges.size
  decreases count

  claim balance.passing(graph.edges, counted.taking(), :to, node, node + 1, count)
    == zero_unless(on < count, value_at(counted.edges, on))
      .plus(zero_unless(stay - 1 < count, staying(line, counted, stretch)))
  claim balance.passing(graph.edges, counted.taking(), :from, node, node + 1, count)
    == zero_unless(stay < count, staying(line, counted, stretch + 1))
      .plus(zero_unless(off < count, value_at(counted.edges, off)))

  algebra.zero_and_one(whole(0))
  if count <= 0 { return }
  count_aboard(graph, line, counted, stretch, count - 1)
  algebra.zero_and_one(value_at(counted.edges, on))
  algebra.zero_and_one(staying(line, counted, stretch + 1))
  algebra.commute(whole(0), counted.edges[count - 1].value())
}

spec fn zero_unless(condition: Bool, x: Ratio) -> Ratio {
  if condition { x } else { whole(0) }
}

proof fn nobody_starts_aboard(network: Network, trips: [Trip], used: Usage) {
  spec graph = network.graph
  spec counted = used.flow

  require tally.accounts_for(graph, trips, used.figures())
  require every trip in trips {
    is_named(network.names, trip.origin) and is_named(network.names, trip.destination)
  }

  claim every node, name in network.names {
    name is not none or balance.is_passed_through(graph, counted, node)
  } by {
    if name is none {
      no_trip_ends_at(graph, trips, node)
      algebra.zero_and_one(balance.entering(graph, counted.taking(), node))
      algebra.zero_and_one(balance.leaving(graph, counted.taking(), node))
    }
  }
}

proof fn no_trip_ends_at(graph: Graph, trips: [Trip], node: Int) {
  require every trip in trips { trip.origin != node and trip.destination != node }
  decreases trips.size
  claim tally.total(graph, trips, :setting_out(node)) == whole(0)
  claim tally.total(graph, trips, :arriving(node)) == whole(0)

  if trips.size > 0 { no_trip_ends_at(graph, trips[..trips.size - 1], node) }
}
