// Finds the best way to wait in a network of services that are known only by their frequencies.

pub module

import ./core/fraction
import ./core/graph { Edge, Graph, Mode }

// Times, chances and numbers of travelers are all exact fractions.
pub type Fraction = fraction.Fraction

// Edges are numbered from 0, in the order in which they were added to their network.
pub type EdgeId = Size

// A service departs this many times in each period, on average. With no departures, it never comes.
pub data Frequency { departures: Int, period: Duration }

pub fn once_every(period: Duration) -> Frequency { Frequency { departures: 1, period } }

pub fn per_hour(departures: Int) -> Frequency { Frequency { departures, period: 1h } }

pub type BadEdge = negative_travel_time | negative_departures | period_not_positive

BadEdge is Shown {
  fn text(self) -> Text {
    match self {
      :negative_travel_time => "a travel time can't be negative"
      :negative_departures => "a service can't have a negative number of departures"
      :period_not_positive => "a frequency's period has to be longer than zero"
    }
  }
}

// Named nodes, joined by one-way edges. A node exists once an edge has named it.
pub type Network { nodes: Map<Text, Size>, graph: Graph }
  claim every _, node in @nodes { node < @graph.node_count }

pub fn Network.new() -> Network { Network { nodes: Map(), graph: Graph.new() } }

// Adds a service whose vehicles arrive at random. If it's refused, the network is unchanged.
pub fn Network.add_service(
  edit self,
  from: Str,
  to: Str,
  travel_time: Duration,
  frequency: Frequency,
) -> ignorable EdgeId fails BadEdge {
  if frequency.departures < 0 { fail :negative_departures }
  if frequency.period <= 0s { fail :period_not_positive }
  per_minute = Fraction(frequency.departures).mul(in_minutes(frequency.period).inverse())
  @add_edge(from, to, travel_time, :service(per_minute))
}

// Adds an edge that's always available, such as a footpath, or staying aboard to the next stop. If
// it's refused, the network is unchanged.
pub fn Network.add_walk(edit self, from: Str, to: Str, travel_time: Duration) -> ignorable EdgeId
    fails BadEdge {
  @add_edge(from, to, travel_time, :walk)
}

fn Network.add_edge(edit self, from: Str, to: Str, travel_time: Duration, take mode: Mode) -> EdgeId
    fails BadEdge {
  if travel_time < 0s { fail :negative_travel_time }
  start = @find_or_add_node(from)
  end = @find_or_add_node(to)
  @graph.add_edge(Edge { from: start, to: end, minutes: in_minutes(travel_time), mode })
}

fn Network.find_or_add_node(edit self, name: Str) -> Size {
  if @nodes.get(name) is some(node) { return node }
  node = @graph.add_node()
  @nodes[name] = node
  node
}

fn in_minutes(time: Duration) -> Fraction {
  require time >= 0s

  Fraction(time.micros(), 1m.micros())
}
