// Finds the best way to wait in a network of services that are known only by their frequencies.

pub module

// This covers the modules in core/ too, so no index or division there can surprise a caller.
must only panic explicitly

part lines, trips, whole_travelers, proofs/loads, proofs/whole_travelers

import big { Nat }
import ./core/algebra
import ./core/assignment { Trip }
import ./core/balance { value_at }
import ./core/conservation
import ./core/flow { Flow }
import ./core/fraction
import ./core/graph { Edge, Graph, Mode }
import ./core/line { Line, has_no_repeats }
import ./core/meaning
import ./core/plan { Plan }
import ./core/ratio { whole }
import ./core/rounding
import ./core/search
import ./core/tally
import ./core/timing

// Times, chances and numbers of travelers are all exact fractions.
pub type Fraction = fraction.Fraction

// A Fraction's `value()`, for claims.
pub type Ratio = ratio.Ratio

// Edges are numbered from 0, in the order in which they were added to their network. A line uses
// up no ids.
pub type EdgeId = Size

// A service departs this many times in each period, on average. With no departures, it never comes.
pub data Frequency { departures: Int, period: Duration }

pub fn once_every(period: Duration) -> Frequency { Frequency { departures: 1, period } }

pub fn per_hour(departures: Int) -> Frequency { Frequency { departures, period: 1h } }

fn Frequency.per_minute(self) -> Fraction {
  require @departures >= 0, @period > 0s
  claim result.value().is_quotient(@departures * 1m.micros(), @period.micros())

  departures = Fraction(@departures)
  periods = Fraction(1m.micros(), @period.micros())
  proof ratio.product_of_quotients(
    departures.value(),
    @departures,
    1,
    periods.value(),
    1m.micros(),
    @period.micros(),
  )
  departures.mul(periods)
}

pub type BadEdge = negative_travel_time | negative_departures | period_not_positive

BadEdge is Shown {
  fn text(self) -> Text {
    match self {
      :negative_travel_time => "a travel time can't be negative"
      :negative_departures => "a service can't have a negative number of departures"
      :period_not_positive => "a frequency's period has to be longer than zero"
    }
  }
}

// No edge or line of the network named this node when the strategy was asked for.
pub data UnknownNode { name: Text }

UnknownNode is Shown {
  fn text(self) -> Text {
    "the network had no node named {@name} when the strategy was asked for"
  }
}

// The network had no edge with this id when the strategy was found.
pub data UnknownEdge { id: Int }

UnknownEdge is Shown {
  fn text(self) -> Text { "the network had no edge {@id} when this strategy was found" }
}

// What an edge of the graph stands for: one that the caller added, or a part of one of the lines.
internal type Role = edge(EdgeId) | line(Size)

// Named nodes, joined by one-way edges and lines. A node exists once one of those has named it.
// The graph has nodes and edges for the lines too, which callers never see.
pub type Network {
  internal readonly nodes: Map<Text, Size>,
  internal readonly names: List<Text?>,  // A node that's aboard a line has none.
  internal readonly graph: Graph,
  internal readonly roles: List<Role>,
  internal readonly positions: List<Size>,  // Where each EdgeId is among the graph's edges.
  internal readonly lines: List<Line>,
  internal readonly line_numbers: Map<Text, Size>,
}
  claim @names.size == @graph.node_count
  claim every name, node in @nodes { node < @names.size and @names[node] == name }
  claim every node, entry in @names {
    if entry is some(name) { @nodes.get(name) == node }
  }
  claim @roles.size == @graph.edges.size
  claim every id in 0..@roles.size {
    match @roles[id] {
      :edge(edge) => @positions.get(edge) == id
        and is_named(@names, @graph.edges[id].from)
        and is_named(@names, @graph.edges[id].to)
      :line(number) => number < @lines.size and @lines[number].has_edge(id)
    }
  }
  claim every edge, id in @positions { id < @roles.size and @roles[id] == :edge(edge) }
  claim @positions.is_sorted()
  claim every line in @lines { line.is_in(@graph) and names_just_the_stops(@names, line) }
  claim every name, number in @line_numbers { number < @lines.size and @lines[number].name == name }
  claim every number, line in @lines { @line_numbers.get(line.name) == number }

pub fn Network.new() -> Network {
  claim result.nodes.is_empty() and result.graph.edges.is_empty() and result.lines.is_empty()

  Network {
    nodes: Map(),
    names: [],
    graph: Graph.new(),
    roles: [],
    positions: [],
    lines: [],
    line_numbers: Map(),
  }
}

// Adds a service whose vehicles arrive at random. If it's refused, the network is unchanged.
pub fn Network.add_service(
  edit self,
  from: Str,
  to: Str,
  travel_time: Duration,
  frequency: Frequency,
) -> ignorable EdgeId fails BadEdge {
  claim fails == (travel_time < 0s or frequency.departures < 0 or frequency.period <= 0s)
  claim if fails {
    identical(self, old self)
  } else {
    @gained(old self, result, from, to, travel_time)
  }

  claim if succeeds {
    @graph.edges[@positions[result]].mode is :service(rate)
      and rate.value().is_quotient(frequency.departures * 1m.micros(), frequency.period.micros())
  }

  if frequency.departures < 0 { fail :negative_departures }
  if frequency.period <= 0s { fail :period_not_positive }
  @add_edge(from, to, travel_time, :service(frequency.per_minute()))
}

// Adds an edge that's always available, such as a footpath. If it's refused, the network is
// unchanged.
pub fn Network.add_walk(edit self, from: Str, to: Str, travel_time: Duration) -> ignorable EdgeId
    fails BadEdge {
  claim fails == (travel_time < 0s)
  claim if fails {
    identical(self, old self)
  } else {
    @gained(old self, result, from, to, travel_time)
  }

  claim if succeeds { @graph.edges[@positions[result]].mode is :walk }

  @add_edge(from, to, travel_time, :walk)
}

fn Network.add_edge(edit self, from: Str, to: Str, travel_time: Duration, take mode: Mode) -> EdgeId
    fails BadEdge {
  claim fails == (travel_time < 0s)
  claim if fails {
    identical(self, old self)
  } else {
    @gained(old self, result, from, to, travel_time)
      and @graph.edges[@positions[result]].mode == old mode
  }

  if travel_time < 0s { fail :negative_travel_time }
  start = @find_or_add_node(from)
  end = @find_or_add_node(to)
  id = @positions.size
  @positions.push(@graph.add_edge(Edge {
    from: start,
    to: end,
    minutes: in_minutes(travel_time),
    mode,
  }))

  @roles.push(:edge(id))
  id
}

fn Network.find_or_add_node(edit self, name: Str) -> Size {
  claim @nodes.get(name) == result and @has_just_more_nodes(old self)
  claim every other: Text {
    @nodes.has(other) == ((old self).nodes.has(other) or other == name)
  }

  if @nodes.get(name) is some(node) { return node }
  node = @graph.add_node()
  @nodes[name] = node
  @names.push(name)
  node
}

fn in_minutes(time: Duration) -> Fraction {
  require time >= 0s

  Fraction(time.micros(), 1m.micros())
}

fn Network.node(self, name: Str) -> Size fails UnknownNode {
  @nodes.get(name) else fail UnknownNode { name }
}

fn Network.name_of(self, node: Size) -> Text {
  proved require is_named(@names, node)

  @names[node] else panic("a caller only hears of nodes that have names")
}

// Which edges to accept at every node, on the way to one destination. It doesn't see edges or lines
// that are added to its network afterward.
pub type Strategy {
  internal readonly network: Network,
  internal readonly plan: Plan,
  accepted: List<List<EdgeId>>,
}
  claim meaning.is_best(@network.graph, @plan)
  claim is_named(@network.names, @plan.destination)
  claim @accepted.size == @network.graph.node_count
  claim every node, ids in @accepted {
    ids == meaning.accepted_at(@network.graph.edges, @plan, node, @network.graph.edges.size)
  }

// An edge to accept, where it leads, and the chance that it's the one that the traveler leaves by.
pub data Choice { edge: EdgeId, to: Text, chance: Fraction }

// Finds the strategy that has the least expected time from every node.
pub fn Network.strategy_to(self, destination: Str) -> Strategy fails UnknownNode {
  claim succeeds == @nodes.has(destination)
  claim if succeeds {
    identical(result.network, self) and result.plan.destination == @nodes[destination]
  }

  claim if succeeds {
    search.confirmed_plan(@graph, @nodes[destination]) == some(result.plan)
  }

  plan =
    search.confirmed_plan(@graph, @node(destination)) else panic("the search finds the best plan")
  Strategy { network: self, accepted: plan.accepted_edges(@graph), plan }
}

// Returns the expected time to the destination, waits included, or none if there's no way there.
pub fn Strategy.expected_minutes(self, from: Str) -> Fraction? fails UnknownNode {
  claim succeeds == @network.nodes.has(from)
  claim if succeeds {
    identical(result, @plan.outlooks[@network.nodes[from]]?.minutes)
  }

  @plan.outlooks[@network.node(from)]?.minutes
}

// Returns the expected wait at just this node, or none if there's no way to the destination.
pub fn Strategy.wait_minutes(self, at: Str) -> Fraction? fails UnknownNode {
  claim succeeds == @network.nodes.has(at)
  claim if succeeds { identical(result, @plan.outlooks[@network.nodes[at]]?.wait) }

  @plan.outlooks[@network.node(at)]?.wait
}

// Returns the chance that a traveler who is where this edge starts leaves by it. It fails for
// an edge that was added afterward, since a chance of zero would say that it isn't worth taking.
// It takes any Int, since turning one into an EdgeId could panic before it was refused.
pub fn Strategy.chance(self, edge: Int) -> Fraction fails UnknownEdge {
  claim succeeds == (0 <= edge < @network.positions.size)
  claim if succeeds {
    result.value() == meaning.chance_of(@plan, @network.positions[edge])
  }

  @plan.chances[@network.positions.get(edge) else fail UnknownEdge { id: edge }]
}

// Returns the edges to accept at a node, in the order in which they were added: either one walk, or
// services of which the traveler boards the first to come. There are none at the destination, or
// where there's no way to it. This leaves out the lines to accept, which `advice` has too.
pub fn Strategy.choices(self, at: Str) -> List<Choice> fails UnknownNode {
  spec edges = @network.graph.edges

  claim succeeds == @network.nodes.has(at)
  claim if succeeds {
    result.map(choice => @network.positions[choice.edge])
      == @accepted_at(@network.nodes[at]).filter(id => @network.roles[id] is :edge(_))
  }

  claim if succeeds {
    every choice in result {
      @network.positions.get(choice.edge) is some(id)
        and @network.nodes.get(choice.to) == edges[id].to
        and choice.chance.value() == meaning.chance_of(@plan, id)
    }
  }

  ids = @accepted[@network.node(at)]
  var choices = List<Choice>()
  for i, id in ids {
    invariant choices.map(choice => @network.positions[choice.edge])
      == ids[..i].filter(other => @network.roles[other] is :edge(_))

    :edge(edge) = @network.roles[id] else continue
    to = @network.name_of(@network.graph.edges[id].to)
    choices.push(Choice { edge, to, chance: @plan.chances[id] })
  }

  choices
}

// An edge by its id, or a line by its name.
pub type Way = edge(EdgeId) | line(Text)

// An edge or a line to accept, where it leads or where to get off, and the chance that it's the one
// that the traveler leaves by.
pub data Move { way: Way, to: Text, chance: Fraction }

// Returns the edges and lines to accept at a node, in the order in which they were added: either
// one walk, or services and lines of which the traveler boards the first to come. There are none at
// the destination, or where there's no way to it.
pub fn Strategy.advice(self, at: Str) -> List<Move> fails UnknownNode {
  claim succeeds == @network.nodes.has(at)
  claim if succeeds {
    ids = @accepted_at(@network.nodes[at])
    result.size == ids.size and every i, move in result { @describes(move, ids[i]) }
  }

  @accepted[@network.node(at)].map(id => @move_by(id))
}

fn Strategy.move_by(self, id: Size) -> Move {
  proved require id < @network.roles.size
    and is_named(@network.names, @network.graph.edges[id].from)
  claim @describes(result, id)

  (way, to) = match @network.roles[id] {
    :edge(edge) => (Way.edge(edge), @network.graph.edges[id].to)
    :line(number) => {
      line = @network.lines[number]
      (Way.line(line.name), line.stops[line.exit(@plan, id - line.first_edge)])
    }
  }

  Move { way, to: @network.name_of(to), chance: @plan.chances[id] }
}

// Expected numbers of travelers, which needn't be whole. `by_edge` is indexed by EdgeId. `by_node`
// has every node, and counts all who start there, pass through or arrive.
pub data Spread { by_edge: List<Fraction>, by_node: Map<Text, Fraction> }

// A spread, along with the load of every line, by its name. Riding through a stop doesn't count in
// `by_node`.
pub data Loads {
  by_edge: List<Fraction>,
  by_node: Map<Text, Fraction>,
  by_line: Map<Text, LineLoad>,
}

// Each case holds the name of the origin.
pub type BadOrigin = negative_travelers(Text) | cut_off(Text)

BadOrigin is Shown {
  fn text(self) -> Text {
    match self {
      :negative_travelers(name) => "a negative number of travelers can't set out from {name}"
      :cut_off(name) => "travelers from {name} have no way to the destination"
    }
  }
}

// Works out how travelers spread over the network, given pairs of an origin and the number who set
// out from it. An origin may be listed more than once. It fails if anybody couldn't arrive, since
// leaving them out would understate the demand.
pub fn Strategy.spread(self, travelers: [(Str, Int)]) -> Spread fails UnknownNode | BadOrigin {
  claim succeeds == every (origin, count) in travelers { @can_send(origin, count) }
  claim if succeeds {
    identical(result.by_edge, @loads(travelers).by_edge)
      and identical(result.by_node, @loads(travelers).by_node)
  }

  Loads { by_edge, by_node, by_line: _ } = @loads(travelers)
  Spread { by_edge, by_node }
}

// Spreads travelers in the same way, and also gives the load of each line.
pub fn Strategy.loads(self, travelers: [(Str, Int)]) -> Loads fails UnknownNode | BadOrigin {
  spec graph = @network.graph

  claim succeeds == every (origin, count) in travelers { @can_send(origin, count) }

  claim if succeeds { @network.is_listed_in(result) }
  claim if succeeds {
    every _, load in result.by_line { load.is_balanced() }
  }

  // Every traveler who sets out arrives.
  claim if succeeds {
    result.count_at(@network.name_of(@plan.destination))
      == whole(travelers.sum(((_, count)) => count))
  }

  // Nobody is made up or lost at any node on the way.
  claim if succeeds {
    every name, node in @network.nodes {
      result.count_at(name)
          == whole(setting_out(travelers, name)).plus(@network.entering(result, node))
        and @network.leaving(result, node)
          == if node == @plan.destination { whole(0) } else { result.count_at(name) }
    }
  }

  // Travelers leave a node by the strategy's chances.
  claim if succeeds {
    every id, edge in graph.edges {
      if @network.names[edge.from] is some(name) {
        @network.taking(result, id) == result.count_at(name).times(meaning.chance_of(@plan, id))
      }
    }
  }

  starting = @place(travelers)
  spec placed = starting
  counted = flow.follow(@network.graph, @plan, starting)
  proof conservation.everybody_arrives(graph, @plan, placed, counted)
  prove every node, name in @network.names {
    name is not none or balance.is_passed_through(graph, counted, node)
  } by {
    algebra.commute(whole(0), balance.entering(graph, counted.edges, node))
    algebra.zero_and_one(balance.entering(graph, counted.edges, node))
    prove if name is none { setting_out(travelers, name) == 0 }
  }

  spec final = counted
  loads = @network.loads_of(counted)
  proof balances_carry_over(@network, final, loads)
  loads
}

// Returns the number of travelers who set out from each node.
fn Strategy.place(self, travelers: [(Str, Int)]) -> List<Fraction> fails UnknownNode | BadOrigin {
  claim succeeds == every (origin, count) in travelers { @can_send(origin, count) }
  claim if succeeds {
    result.size == @network.names.size
      and balance.total(result, result.size) == whole(travelers.sum(((_, count)) => count))
      and every node, here in result {
        here.value() == whole(setting_out(travelers, @network.names[node]))
          and (meaning.reaches(@plan, node) or here.value() == whole(0))
      }
  }

  var starting = List.filled(@network.graph.node_count, Fraction(0))
  proof conservation.total_of_nobody(starting, starting.size)
  for at, (origin, count) in travelers {
    invariant starting.size == @network.names.size
    invariant balance.total(starting, starting.size)
      == whole(travelers[..at].sum(((_, each)) => each))
    invariant every node, here in starting {
      here.value() == whole(setting_out(travelers[..at], @network.names[node]))
        and (meaning.reaches(@plan, node) or here.value() == whole(0))
    }

    node = @network.node(origin)
    if count < 0 { fail BadOrigin.negative_travelers(origin) }
    if count > 0 and @plan.outlooks[node] is none { fail BadOrigin.cut_off(origin) }
    spec before = starting
    starting[node] = starting[node].add(Fraction(count))
    proof conservation.add_to_total(before, starting, node, whole(count), starting.size)
    proof algebra.add_wholes(travelers[..at].sum(((_, each)) => each), count)
    proof algebra.add_wholes(setting_out(travelers[..at], origin), count)
  }

  starting
}

// Turns counts on the graph into what a caller sees.
fn Network.loads_of(self, take counted: Flow) -> Loads {
  require counted.nodes.size == @names.size, counted.edges.size == @roles.size
  claim @is_listed_in(result) and @shows(result, old counted)

  by_line = @by_line(counted)
  Flow { nodes, edges } = take counted
  Loads { by_edge: @by_id(edges), by_node: @by_name(nodes), by_line }
}

fn Network.by_id(self, take counts: List<Fraction>) -> List<Fraction> {
  require counts.size == @roles.size
  claim result.size == @positions.size
  claim every edge, id in @positions { result[edge] == (old counts)[id] }

  var listed = List<Fraction>()
  for id, count in take counts {
    invariant listed.size <= @positions.size
    invariant every edge, position in @positions { (position < id) == (edge < listed.size) }
    invariant every edge, each in listed { each == (old counts)[@positions[edge]] }

    if @roles[id] is :edge(_) { listed.push(count) }
  }

  listed
}

fn Network.by_name(self, take counts: List<Fraction>) -> Map<Text, Fraction> {
  require counts.size == @names.size
  claim every name: Text { result.has(name) == @nodes.has(name) }
  claim every name, node in @nodes { result.get(name) == (old counts)[node] }

  var named = Map<Text, Fraction>()
  for node, count in take counts {
    invariant every name: Text {
      named.has(name) == (@nodes.get(name) is some(other) and other < node)
    }

    invariant every name, other in @nodes {
      other >= node or named.get(name) == (old counts)[other]
    }

    if @names[node] is some(name) { named[name] = count }
  }

  named
}

// The claims above are written in terms of these definitions, which are never compiled.

// Whether this network has all of the other's nodes and edges, with the same numbers.
internal spec fn Network.includes(self, other: Network) -> Bool {
  other.graph.edges.is_prefix_of(@graph.edges)
    and every name, node in other.nodes { @nodes.get(name) == node }
}

spec fn Network.has_just_more_nodes(self, earlier: Network) -> Bool {
  @includes(earlier)
    and @graph.edges == earlier.graph.edges
    and @positions == earlier.positions
    and @lines == earlier.lines
    and identical(@line_numbers, earlier.line_numbers)
}

internal spec fn is_named(names: [Text?], node: Int) -> Bool {
  0 <= node < names.size and names[node] is not none
}

// Whether this network is the earlier one with just this edge added.
spec fn Network.gained(
  self,
  earlier: Network,
  id: Int,
  from: Str,
  to: Str,
  time: Duration,
) -> Bool {
  added = earlier.graph.edges.size
  @includes(earlier)
    and id == earlier.positions.size
    and @positions == earlier.positions + [added]
    and @lines == earlier.lines
    and @graph.edges.size == added + 1
    and @nodes.get(from) == @graph.edges[added].from
    and @nodes.get(to) == @graph.edges[added].to
    and @graph.edges[added].minutes.value() == ratio.quotient(time.micros(), 1m.micros())
    and every name: Text {
      @nodes.has(name) == (earlier.nodes.has(name) or name == from or name == to)
    }
}

internal spec fn Strategy.accepted_at(self, node: Int) -> [Int] {
  meaning.accepted_at(@network.graph.edges, @plan, node, @network.graph.edges.size)
}

// Whether a move is what a caller is told about this edge of the graph.
internal spec fn Strategy.describes(self, move: Move, id: Int) -> Bool {
  role = @network.roles.get(id) else return false
  to = @network.nodes.get(move.to) else return false
  move.chance.value() == meaning.chance_of(@plan, id) and match role {
    :edge(edge) => move.way == :edge(edge) and to == @network.graph.edges[id].to
    :line(number) => {
      line = @network.lines[number]
      move.way is :line(name)
        and name == line.name
        and line.stops.get(line.exit_from(@plan, id - line.first_edge)) == to
    }
  }
}

// Whether this many travelers can set out from the origin and arrive.
spec fn Strategy.can_send(self, origin: Str, count: Int) -> Bool {
  @network.nodes.get(origin) is some(node)
    and (count == 0 or (count > 0 and meaning.reaches(@plan, node)))
}

spec fn setting_out(travelers: [(Str, Int)], name: Str?) -> Int {
  travelers.sum(((origin, count)) => if name == origin { count } else { 0 })
}

spec fn Loads.count_at(self, name: Str) -> Ratio {
  if @by_node.get(name) is some(count) { count.value() } else { whole(0) }
}

// There's a figure for each edge, node and line, and for nothing else.
spec fn Network.is_listed_in(self, loads: Loads) -> Bool {
  loads.by_edge.size == @positions.size
    and (every name: Text { loads.by_node.has(name) == @nodes.has(name) })
    and (every name: Text { loads.by_line.has(name) == @line_numbers.has(name) })
    and every line in @lines {
      loads.by_line.get(line.name) is some(load) and load.riding.size == line.rides.size
    }
}

// Those who come to a named node by an edge, or get off a line there.
spec fn Network.entering(self, loads: Loads, node: Int) -> Ratio {
  @passing(loads, :to, node, @graph.edges.size)
}

// Those who leave a named node by an edge, or get on a line there.
spec fn Network.leaving(self, loads: Loads, node: Int) -> Ratio {
  @passing(loads, :from, node, @graph.edges.size)
}

spec fn Network.passing(self, loads: Loads, end: balance.End, node: Int, count: Int) -> Ratio {
  require count <= @graph.edges.size
  decreases count

  if count <= 0 { return whole(0) }
  before = @passing(loads, end, node, count - 1)
  edge = @graph.edges[count - 1]
  if node == if end is :from { edge.from } else { edge.to } {
    before.plus(@taking(loads, count - 1))
  } else {
    before
  }
}

// The figure that a caller sees for an edge of the graph that has a named node at either end.
spec fn Network.taking(self, loads: Loads, id: Int) -> Ratio {
  require 0 <= id < @roles.size

  match @roles[id] {
    :edge(edge) => value_at(loads.by_edge, edge)
    :line(number) => {
      line = @lines[number]
      load = loads.by_line.get(line.name) else return whole(0)
      if is_named(@names, @graph.edges[id].from) {
        value_at(load.on, id - line.getting_on(0))
      } else {
        value_at(load.off, id - line.getting_off(0) + 1)
      }
    }
  }
}
