// How travelers who follow a strategy spread over the edges, nodes and lines.
part of hyperpath

// Expected numbers of travelers, which needn't be whole. `by_edge` is indexed by EdgeId. `by_node`
// has every node, and counts all who start there, pass through or arrive.
pub data Spread { by_edge: List<Fraction>, by_node: Map<Text, Fraction> }

// A spread, along with the load of every line, by its name. Riding through a stop doesn't count in
// `by_node`.
pub data Loads {
  by_edge: List<Fraction>,
  by_node: Map<Text, Fraction>,
  by_line: Map<Text, LineLoad>,
}

// Expected numbers of travelers on one line. `on` and `off` go stop by stop, and `riding` has the
// load from each stop to the next. A ring's first stop is its last too, so it's there twice.
pub data LineLoad { on: List<Fraction>, off: List<Fraction>, riding: List<Fraction> }

// Each case holds the name of the origin.
pub type BadOrigin = negative_travelers(Text) | cut_off(Text)

BadOrigin is Shown {
  fn text(self) -> Text {
    match self {
      :negative_travelers(name) => "a negative number of travelers can't set out from {name}"
      :cut_off(name) => "travelers from {name} have no way to the destination"
    }
  }
}

// Works out how travelers spread over the network, given pairs of an origin and the number who set
// out from it. An origin may be listed more than once. It fails if anybody couldn't arrive, since
// leaving them out would understate the demand.
pub fn Strategy.spread(self, travelers: [(Str, Int)]) -> Spread fails UnknownNode | BadOrigin {
  claim succeeds == every (origin, count) in travelers { @can_send(origin, count) }
  claim if succeeds {
    identical(result.by_edge, @loads(travelers).by_edge)
      and identical(result.by_node, @loads(travelers).by_node)
  }

  Loads { by_edge, by_node, by_line: _ } = @loads(travelers)
  Spread { by_edge, by_node }
}

// Spreads travelers in the same way, and also gives the load of each line.
pub fn Strategy.loads(self, travelers: [(Str, Int)]) -> Loads fails UnknownNode | BadOrigin {
  spec graph = @network.graph

  claim succeeds == every (origin, count) in travelers { @can_send(origin, count) }

  claim if succeeds { @network.is_listed_in(result) }
  claim if succeeds {
    every _, load in result.by_line { load.is_balanced() }
  }

  // Every traveler who sets out arrives.
  claim if succeeds {
    result.count_at(@network.name_of(@plan.destination))
      == whole(travelers.sum(((_, count)) => count))
  }

  // Nobody is made up or lost at any node on the way.
  claim if succeeds {
    every name, node in @network.nodes {
      result.count_at(name)
          == whole(setting_out(travelers, name)).plus(@network.entering(result, node))
        and @network.leaving(result, node)
          == if node == @plan.destination { whole(0) } else { result.count_at(name) }
    }
  }

  // Travelers leave a node by the strategy's chances.
  claim if succeeds {
    every position, edge in graph.edges {
      if @network.names[edge.from] is some(name) {
        @network.taking(result, position)
          == result.count_at(name).times(meaning.chance_of(@plan, position))
      }
    }
  }

  starting = @place(travelers)
  spec placed = starting
  counted = flow.follow(@network.graph, @plan, starting)
  proof conservation.everybody_arrives(graph, @plan, placed, counted)
  prove every node, name in @network.names {
    name is not none or balance.is_passed_through(graph, counted, node)
  } by {
    algebra.commute(whole(0), balance.entering(graph, counted.taking(), node))
    algebra.zero_and_one(balance.entering(graph, counted.taking(), node))
    prove if name is none { setting_out(travelers, name) == 0 }
  }

  spec final = counted
  loads = @network.loads_of(counted)
  proof balances_carry_over(@network, final, loads)
  loads
}

// Returns the number of travelers who set out from each node.
fn Strategy.place(self, travelers: [(Str, Int)]) -> List<Fraction> fails UnknownNode | BadOrigin {
  claim succeeds == every (origin, count) in travelers { @can_send(origin, count) }
  claim if succeeds {
    result.size == @network.names.size
      and balance.total(result, result.size) == whole(travelers.sum(((_, count)) => count))
      and every node, here in result {
        here.value() == whole(setting_out(travelers, @network.names[node]))
          and (meaning.reaches(@plan, node) or here.value() == whole(0))
      }
  }

  var trips = List<Trip>()
  for at, (origin, count) in travelers {
    invariant served(@plan, trips) == travelers[..at].sum(((_, each)) => each)
    invariant every node, name in @network.names {
      served_from(@plan, trips, node) == setting_out(travelers[..at], name)
    }

    node = @network.node(origin)
    if count < 0 { fail BadOrigin.negative_travelers(origin) }
    if count > 0 and @plan.outlooks[node] is none { fail BadOrigin.cut_off(origin) }
    trips.push(Trip { origin: node, destination: @plan.destination, travelers: count })
  }

  trip.place(@plan, trips)
}

// Turns counts on the graph into what a caller sees.
fn Network.loads_of(self, take counted: Flow) -> Loads {
  require counted.nodes.size == @names.size, counted.edges.size == @roles.size
  claim @is_listed_in(result) and @shows(result, old counted)

  by_line = @by_line(counted)
  Flow { nodes, edges } = take counted
  Loads { by_edge: @by_id(edges), by_node: @by_name(nodes), by_line }
}

fn Network.by_id(self, take counts: List<Fraction>) -> List<Fraction> {
  require counts.size == @roles.size
  claim result.size == @positions.size
  claim every id, position in @positions { result[id] == (old counts)[position] }

  var listed = List<Fraction>()
  for position, count in take counts {
    invariant listed.size <= @positions.size
    invariant every id, other in @positions { (other < position) == (id < listed.size) }
    invariant every id, each in listed { each == (old counts)[@positions[id]] }

    if @roles[position] is :edge(_) { listed.push(count) }
  }

  listed
}

fn Network.by_name(self, take counts: List<Fraction>) -> Map<Text, Fraction> {
  require counts.size == @names.size
  claim every name: Text { result.has(name) == @nodes.has(name) }
  claim every name, node in @nodes { result.get(name) == (old counts)[node] }

  var named = Map<Text, Fraction>()
  for node, count in take counts {
    invariant every name: Text {
      named.has(name) == (@nodes.get(name) is some(other) and other < node)
    }

    invariant every name, other in @nodes {
      other >= node or named.get(name) == (old counts)[other]
    }

    if @names[node] is some(name) { named[name] = count }
  }

  named
}

fn Network.by_line(self, counted: Flow) -> Map<Text, LineLoad> {
  require counted.nodes.size == @names.size, counted.edges.size == @roles.size
  claim every name: Text { result.has(name) == @line_numbers.has(name) }
  claim every line in @lines {
    result.get(line.name) is some(load) and load.is_read_from(line, counted)
  }

  var named = Map<Text, LineLoad>()
  for number, line in @lines {
    invariant every name: Text {
      named.has(name) == (@line_numbers.get(name) is some(other) and other < number)
    }

    invariant every other in @lines[..number] {
      named.get(other.name) is some(load) and load.is_read_from(other, counted)
    }

    named[line.name] = load_of(line, counted)
  }

  named
}

fn load_of(line: Line, counted: Flow) -> LineLoad {
  proved require line.fits(counted.nodes.size, counted.edges.size)
  claim result.is_read_from(line, counted)

  stretches = line.rides.size
  var on = List.filled_by(stretches, i => counted.edges[line.getting_on(i)])
  var off = List.filled_by(stretches, i => counted.edges[line.getting_off(i)])
  on.push(Fraction(0))
  off.insert(0, Fraction(0))
  LineLoad { on, off, riding: List.filled_by(stretches, i => counted.nodes[line.aboard(i)]) }
}

// The claims above are written in terms of these definitions, which are never compiled.

// Whether this many travelers can set out from the origin and arrive.
spec fn Strategy.can_send(self, origin: Str, count: Int) -> Bool {
  @network.nodes.get(origin) is some(node)
    and (count == 0 or (count > 0 and meaning.reaches(@plan, node)))
}

spec fn setting_out(travelers: [(Str, Int)], name: Str?) -> Int {
  travelers.sum(((origin, count)) => if name == origin { count } else { 0 })
}

spec fn Loads.count_at(self, name: Str) -> Ratio {
  if @by_node.get(name) is some(count) { count.value() } else { whole(0) }
}

// There's a figure for each edge, node and line, and for nothing else.
spec fn Network.is_listed_in(self, loads: Loads) -> Bool {
  loads.by_edge.size == @positions.size
    and (every name: Text { loads.by_node.has(name) == @nodes.has(name) })
    and (every name: Text { loads.by_line.has(name) == @line_numbers.has(name) })
    and every line in @lines {
      loads.by_line.get(line.name) is some(load) and load.riding.size == line.rides.size
    }
}

// Those who come to a named node by an edge, or get off a line there.
spec fn Network.entering(self, loads: Loads, node: Int) -> Ratio {
  @passing(loads, :to, node, @graph.edges.size)
}

// Those who leave a named node by an edge, or get on a line there.
spec fn Network.leaving(self, loads: Loads, node: Int) -> Ratio {
  @passing(loads, :from, node, @graph.edges.size)
}

spec fn Network.passing(self, loads: Loads, end: balance.End, node: Int, count: Int) -> Ratio {
  require count <= @graph.edges.size
  decreases count

  if count <= 0 { return whole(0) }
  before = @passing(loads, end, node, count - 1)
  edge = @graph.edges[count - 1]
  if node == if end is :from { edge.from } else { edge.to } {
    before.plus(@taking(loads, count - 1))
  } else {
    before
  }
}

// The figure that a caller sees for an edge of the graph that has a named node at either end.
spec fn Network.taking(self, loads: Loads, position: Int) -> Ratio {
  require 0 <= position < @roles.size

  match @roles[position] {
    :edge(id) => value_at(loads.by_edge, id)
    :line(number) => {
      line = @lines[number]
      load = loads.by_line.get(line.name) else return whole(0)
      if is_named(@names, @graph.edges[position].from) {
        value_at(load.on, line.stretch_boarded_by(position))
      } else {
        value_at(load.off, line.stretch_left_by(position) + 1)
      }
    }
  }
}

// The load leaving each stop is the load arriving, less those who get off, plus those who get on.
// The loads before the first stop and after the last are read as zero.
spec fn LineLoad.is_balanced(self) -> Bool {
  @on.size == @riding.size + 1
    and @off.size == @riding.size + 1
    and value_at(@off, 0) == whole(0)
    and value_at(@on, @riding.size) == whole(0)
    and every stop in 0..@on.size {
      value_at(@riding, stop).plus(@off[stop].value())
        == value_at(@riding, stop - 1).plus(@on[stop].value())
    }
}
