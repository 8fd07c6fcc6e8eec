// How a line is laid out in a graph.
//
// A *stretch* is the ride from one stop to the next, and stretch i leaves stop i. Each has a node
// with no name, for being aboard as the stretch ends. Travelers come to that node by getting on at
// the stop before, which is a service, or by staying on from the stretch before, which is a walk.
// They can get off by a walk that takes no time.
import ./fraction { Fraction }
import ./graph { Edge, EdgePosition, Graph }
import ./meaning
import ./plan { Plan }
import ./ratio { whole }

// A line's nodes are numbered in a row, and so are its edges. Only this file knows how.
pub type Line {
  pub readonly name: Text,
  pub readonly stops: List<Size>,
  pub readonly rides: List<Fraction>,  // The minutes that each stretch takes.
  pub readonly frequency: Fraction,
  first_node: Size,
  first_edge: EdgePosition,
} where rides.size >= 1 and stops.size == rides.size + 1

// Returns a line that's ready for `add_to`, whose nodes and edges come after all of this graph's.
pub fn Line.new(
  name: Str,
  take stops: List<Size>,
  take rides: List<Fraction>,
  take frequency: Fraction,
  graph: Graph,
) -> Line {
  require rides.size >= 1 and stops.size == rides.size + 1

  Line { name, stops, rides, frequency, first_node: graph.node_count, first_edge: graph.edges.size }
}

// Each stretch has an edge for getting on and one for getting off, and all but the last have one
// for staying on.
fn Line.edge_count(self) -> Int { 3 * @rides.size - 1 }

// The node for being aboard as this stretch ends.
pub fn Line.aboard(self, stretch: Size) -> Int { @first_node + stretch }

// The edge for getting on where this stretch begins.
pub fn Line.getting_on(self, stretch: Size) -> Int { @first_edge + stretch }

// The edge for staying on where this stretch ends. The last stretch has none.
pub fn Line.staying_on(self, stretch: Size) -> Int { @first_edge + @rides.size + stretch }

// The edge for getting off where this stretch ends. The search gives a tie between two walks to the
// earlier edge, so these have to come after those for staying on.
pub fn Line.getting_off(self, stretch: Size) -> Int { @first_edge + 2 * @rides.size - 1 + stretch }

// The stretch that one of the edges for getting on leads to.
pub fn Line.stretch_boarded_by(self, position: EdgePosition) -> Int { position - @first_edge }

// Adds the line's own nodes and edges to a graph that has its stops.
pub fn Line.add_to(self, edit graph: Graph) {
  proved require @comes_next_in(graph)
  proved require every stop in @stops { stop < graph.node_count }
  claim @is_in(graph) and (old graph).edges.is_prefix_of(graph.edges)
  claim graph.node_count == @first_node + @rides.size
  claim graph.edges.size == @first_edge + @edge_count()

  for _ in @rides { _ = graph.add_node() }
  for i, minutes in @rides {
    // Here and below, each edge lands at the position that the functions above give for it.
    invariant @is_partly_in(graph, old graph) and graph.edges.size == @getting_on(i)

    _ = graph.add_edge(Edge {
      from: @stops[i],
      to: @aboard(i),
      minutes,
      mode: :service(@frequency),
    })
  }

  for i, minutes in @rides[1..] {
    invariant @is_partly_in(graph, old graph) and graph.edges.size == @staying_on(i)

    _ = graph.add_edge(Edge { from: @aboard(i), to: @aboard(i + 1), minutes, mode: :walk })
  }

  for i, stop in @stops[1..] {
    invariant @is_partly_in(graph, old graph) and graph.edges.size == @getting_off(i)

    _ = graph.add_edge(Edge { from: @aboard(i), to: stop, minutes: Fraction(0), mode: :walk })
  }
}

// Returns the stop where a traveler who rides this stretch gets off, counted along the line.
pub fn Line.exit(self, plan: Plan, stretch: Size) -> Size {
  require stretch < @rides.size, @first_edge + @edge_count() <= plan.chances.size
  claim result == @exit_from(plan, stretch)

  for i in stretch..@rides.size - 1 {
    invariant @exit_from(plan, i) == @exit_from(plan, stretch)

    if plan.chances[@staying_on(i)].is_zero() { return i + 1 }
  }

  @rides.size
}

// The rest of this file is for claims.

pub spec fn Line.has_node(self, node: Int) -> Bool {
  @first_node <= node < @first_node + @rides.size
}

pub spec fn Line.has_edge(self, position: Int) -> Bool {
  @first_edge <= position < @first_edge + @edge_count()
}

// The stretch that one of the edges for getting off comes from.
pub spec fn Line.stretch_left_by(self, position: Int) -> Int { position - @getting_off(0) }

pub spec fn Line.comes_next_in(self, graph: Graph) -> Bool {
  @first_node == graph.node_count and @first_edge == graph.edges.size
}

// A graph with this many nodes and edges has room for the line's.
pub spec fn Line.fits(self, nodes: Int, edges: Int) -> Bool {
  @first_node + @rides.size <= nodes and @first_edge + @edge_count() <= edges
}

// The graph has this line's nodes and edges, and no other edge touches those nodes.
pub spec fn Line.is_in(self, graph: Graph) -> Bool {
  @fits(graph.node_count, graph.edges.size)
    and (every stop in @stops { stop < @first_node })
    and every position, edge in graph.edges { @allows(position, edge) }
}

spec fn Line.is_partly_in(self, graph: Graph, earlier: Graph) -> Bool {
  graph.node_count == @first_node + @rides.size
    and earlier.edges.is_prefix_of(graph.edges)
    and every position, edge in graph.edges { @allows(position, edge) }
}

// This spells the layout out again, so that a slip in the functions above can't pass unnoticed.
spec fn Line.allows(self, position: Int, edge: Edge) -> Bool {
  if not @has_edge(position) { return not @has_node(edge.from) and not @has_node(edge.to) }
  on = position - @first_edge
  stay = on - @rides.size
  off = stay - (@rides.size - 1)
  if stay < 0 {
    edge.from == @stops[on]
      and edge.to == @first_node + on
      and edge.minutes.value() == @rides[on].value()
      and edge.mode is :service(frequency)
      and frequency.value() == @frequency.value()
  } else if off < 0 {
    edge.from == @first_node + stay
      and edge.to == edge.from + 1
      and edge.minutes.value() == @rides[stay + 1].value()
      and edge.mode is :walk
  } else {
    edge.from == @first_node + off
      and edge.to == @stops[off + 1]
      and edge.minutes.value() == whole(0)
      and edge.mode is :walk
  }
}

pub spec fn Line.exit_from(self, plan: Plan, stretch: Int) -> Int {
  decreases @rides.size - stretch
  claim if stretch < @rides.size { stretch < result <= @rides.size }

  stays = 0 <= stretch < @rides.size - 1 and meaning.accepts(plan, @staying_on(stretch))
  if stays { @exit_from(plan, stretch + 1) } else { stretch + 1 }
}

// No stop repeats, except that a line of three or more may end where it began.
pub spec fn has_no_repeats<T: Exact>(stops: [T]) -> Bool {
  every j in 0..stops.size {
    every i in 0..j {
      stops[i] != stops[j] or (i == 0 and j == stops.size - 1 and j >= 2)
    }
  }
}
