// What a traveler does at every node of a graph, on the way to one destination.
import ./fraction { Fraction }
import ./graph { EdgePosition, Graph }
import ./meaning

// What to expect at a node from which the destination can be reached.
pub data Outlook {
  minutes: Fraction,  // The time to the destination, including all the waits.
  wait: Fraction,     // The part of that time that's spent here.
  rank: Size,         // Travelers only move to nodes of a lower rank, so they never go in circles.
}

// There's an outlook for each node, or none if the node is cut off, and a chance for each edge. An
// edge is *accepted* if its chance isn't zero.
pub data Plan { destination: Size, outlooks: List<Outlook?>, chances: List<Fraction> }

// Returns each node's accepted edges.
pub fn Plan.accepted_edges(self, graph: Graph) -> List<List<EdgePosition>> {
  require @chances.size == graph.edges.size
  claim result.size == graph.node_count
  claim every node, positions in result {
    positions == meaning.accepted_at(graph.edges, self, node, graph.edges.size)
  }

  var accepted = List.filled(graph.node_count, List<Size>())
  for position, edge in graph.edges {
    if not @chances[position].is_zero() { accepted[edge.from].push(position) }
  }

  accepted
}
