// How a line is laid out in a graph.
//
// A *stretch* is the ride from one stop to the next, and stretch i leaves stop i. Each has a node
// with no name, for being aboard as the stretch ends. Travelers come to that node by getting on at
// the stop before, which is a service, or by staying on from the stretch before, which is a walk.
// They can get off by a walk that takes no time.
import ./fraction { Fraction }
import ./graph { Edge, Graph }
import ./plan { Plan }

// A line's nodes are numbered in a row, and so are its edges.
pub data Line {
  name: Text,
  stops: List<Size>,
  rides: List<Fraction>,  // The minutes that each stretch takes.
  frequency: Fraction,
  first_node: Size,
  first_edge: Size,
} where rides.size >= 1 and stops.size == rides.size + 1

pub fn Line.aboard(self, stretch: Size) -> Int { @first_node + stretch }

// The edge for getting on where this stretch begins.
pub fn Line.getting_on(self, stretch: Size) -> Int { @first_edge + stretch }

// The edge for staying on where this stretch ends. The last stretch has none.
pub fn Line.staying_on(self, stretch: Size) -> Int { @first_edge + @rides.size + stretch }

// The edge for getting off where this stretch ends. The search gives a tie between two walks to the
// earlier edge, so these have to come after those for staying on.
pub fn Line.getting_off(self, stretch: Size) -> Int { @first_edge + 2 * @rides.size - 1 + stretch }

// Adds the line's own nodes and edges to a graph that has its stops.
pub fn Line.add_to(self, edit graph: Graph) {
  require @first_node == graph.node_count, @first_edge == graph.edges.size
  proved require every stop in @stops { stop < graph.node_count }

  for _ in @rides { _ = graph.add_node() }
  for i, minutes in @rides {
    _ = graph.add_edge(Edge {
      from: @stops[i],
      to: @aboard(i),
      minutes,
      mode: :service(@frequency),
    })
  }

  for i, minutes in @rides[1..] {
    _ = graph.add_edge(Edge { from: @aboard(i), to: @aboard(i + 1), minutes, mode: :walk })
  }

  for i, stop in @stops[1..] {
    _ = graph.add_edge(Edge { from: @aboard(i), to: stop, minutes: Fraction(0), mode: :walk })
  }
}

// Returns the position of the stop where a traveler who rides this stretch gets off.
pub fn Line.exit(self, plan: Plan, stretch: Size) -> Size {
  for i in stretch..@rides.size - 1 {
    if plan.chances[@staying_on(i)].is_zero() { return i + 1 }
  }

  @rides.size
}
