// A network, and adding services and walks to it.
part of hyperpath

// Edges are numbered from 0, in the order in which they were added to their network. A line uses
// up no ids.
pub type EdgeId = Size

// A service departs this many times in each period, on average. With no departures, it never comes.
pub data Frequency { departures: Int, period: Duration }

pub fn once_every(period: Duration) -> Frequency { Frequency { departures: 1, period } }

pub fn per_hour(departures: Int) -> Frequency { Frequency { departures, period: 1h } }

fn Frequency.per_minute(self) -> Fraction {
  require @departures >= 0, @period > 0s
  claim result.value().is_quotient(@departures * 1m.micros(), @period.micros())

  departures = Fraction(@departures)
  periods = Fraction(1m.micros(), @period.micros())
  proof ratio.product_of_quotients(
    departures.value(),
    @departures,
    1,
    periods.value(),
    1m.micros(),
    @period.micros(),
  )
  departures.mul(periods)
}

pub type BadEdge = negative_travel_time | negative_departures | period_not_positive

BadEdge is Shown {
  fn text(self) -> Text {
    match self {
      :negative_travel_time => "a travel time can't be negative"
      :negative_departures => "a service can't have a negative number of departures"
      :period_not_positive => "a frequency's period has to be longer than zero"
    }
  }
}

// What an edge of the graph stands for: one that the caller added, or a part of one of the lines.
internal type Role = edge(EdgeId) | line(Size)

// Named nodes, joined by one-way edges and lines. A node exists once one of those has named it.
// The graph has nodes and edges for the lines too, which callers never see. So an edge's *id*,
// which a caller knows, isn't its *position* among the graph's edges.
pub type Network {
  internal readonly nodes: Map<Text, Size>,
  internal readonly names: List<Text?>,  // A node that's aboard a line has none.
  internal readonly graph: Graph,
  internal readonly roles: List<Role>,
  internal readonly positions: List<EdgePosition>,  // For each EdgeId.
  internal readonly lines: List<Line>,
  internal readonly line_numbers: Map<Text, Size>,
}
  claim @names.size == @graph.node_count
  claim every name, node in @nodes { node < @names.size and @names[node] == name }
  claim every node, entry in @names {
    if entry is some(name) { @nodes.get(name) == node }
  }
  claim @roles.size == @graph.edges.size
  claim every position in 0..@roles.size {
    match @roles[position] {
      :edge(id) => @positions.get(id) == position
        and is_named(@names, @graph.edges[position].from)
        and is_named(@names, @graph.edges[position].to)
      :line(number) => number < @lines.size and @lines[number].has_edge(position)
    }
  }
  claim every id, position in @positions {
    position < @roles.size and @roles[position] == :edge(id)
  }
  claim @positions.is_sorted()
  claim every line in @lines { line.is_in(@graph) and names_just_the_stops(@names, line) }
  claim every name, number in @line_numbers { number < @lines.size and @lines[number].name == name }
  claim every number, line in @lines { @line_numbers.get(line.name) == number }

pub fn Network.new() -> Network {
  claim result.nodes.is_empty() and result.graph.edges.is_empty() and result.lines.is_empty()

  Network {
    nodes: Map(),
    names: [],
    graph: Graph.new(),
    roles: [],
    positions: [],
    lines: [],
    line_numbers: Map(),
  }
}

// Adds a service whose vehicles arrive at random. If it's refused, the network is unchanged.
pub fn Network.add_service(
  edit self,
  from: Str,
  to: Str,
  travel_time: Duration,
  frequency: Frequency,
) -> ignorable EdgeId fails BadEdge {
  claim fails == (travel_time < 0s or frequency.departures < 0 or frequency.period <= 0s)
  claim if fails {
    identical(self, old self)
  } else {
    @gained(old self, result, from, to, travel_time)
  }

  claim if succeeds {
    @graph.edges[@positions[result]].mode is :service(rate)
      and rate.value().is_quotient(frequency.departures * 1m.micros(), frequency.period.micros())
  }

  if frequency.departures < 0 { fail :negative_departures }
  if frequency.period <= 0s { fail :period_not_positive }
  @add_edge(from, to, travel_time, :service(frequency.per_minute()))
}

// Adds an edge that's always available, such as a footpath. If it's refused, the network is
// unchanged.
pub fn Network.add_walk(edit self, from: Str, to: Str, travel_time: Duration) -> ignorable EdgeId
    fails BadEdge {
  claim fails == (travel_time < 0s)
  claim if fails {
    identical(self, old self)
  } else {
    @gained(old self, result, from, to, travel_time)
  }

  claim if succeeds { @graph.edges[@positions[result]].mode is :walk }

  @add_edge(from, to, travel_time, :walk)
}

fn Network.add_edge(edit self, from: Str, to: Str, travel_time: Duration, take mode: Mode) -> EdgeId
    fails BadEdge {
  claim fails == (travel_time < 0s)
  claim if fails {
    identical(self, old self)
  } else {
    @gained(old self, result, from, to, travel_time)
      and @graph.edges[@positions[result]].mode == old mode
  }

  if travel_time < 0s { fail :negative_travel_time }
  start = @find_or_add_node(from)
  end = @find_or_add_node(to)
  id = @positions.size
  @positions.push(@graph.add_edge(Edge {
    from: start,
    to: end,
    minutes: in_minutes(travel_time),
    mode,
  }))

  @roles.push(:edge(id))
  id
}

fn Network.find_or_add_node(edit self, name: Str) -> Size {
  claim @nodes.get(name) == result and @has_just_more_nodes(old self)
  claim every other: Text {
    @nodes.has(other) == ((old self).nodes.has(other) or other == name)
  }

  if @nodes.get(name) is some(node) { return node }
  node = @graph.add_node()
  @nodes[name] = node
  @names.push(name)
  node
}

fn in_minutes(time: Duration) -> Fraction {
  require time >= 0s

  Fraction(time.micros(), 1m.micros())
}

fn Network.name_of(self, node: Size) -> Text {
  proved require is_named(@names, node)

  @names[node] else panic("a caller only hears of nodes that have names")
}

// The claims above are written in terms of these definitions, which are never compiled.

// Whether this network has all of the other's nodes and edges, with the same numbers.
internal spec fn Network.includes(self, other: Network) -> Bool {
  other.graph.edges.is_prefix_of(@graph.edges)
    and every name, node in other.nodes { @nodes.get(name) == node }
}

spec fn Network.has_just_more_nodes(self, earlier: Network) -> Bool {
  @includes(earlier)
    and @graph.edges == earlier.graph.edges
    and @positions == earlier.positions
    and @lines == earlier.lines
    and identical(@line_numbers, earlier.line_numbers)
}

internal spec fn is_named(names: [Text?], node: Int) -> Bool {
  0 <= node < names.size and names[node] is not none
}

// Whether this network is the earlier one with just this edge added.
spec fn Network.gained(
  self,
  earlier: Network,
  id: Int,
  from: Str,
  to: Str,
  time: Duration,
) -> Bool {
  added = earlier.graph.edges.size
  @includes(earlier)
    and id == earlier.positions.size
    and @positions == earlier.positions + [added]
    and @lines == earlier.lines
    and @graph.edges.size == added + 1
    and @nodes.get(from) == @graph.edges[added].from
    and @nodes.get(to) == @graph.edges[added].to
    and @graph.edges[added].minutes.value() == ratio.quotient(time.micros(), 1m.micros())
    and every name: Text {
      @nodes.has(name) == (earlier.nodes.has(name) or name == from or name == to)
    }
}
