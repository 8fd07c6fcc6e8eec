// Sends travelers through a graph by the chances in a plan.
import ./fraction { Fraction }
import ./graph { Graph }
import ./plan { Plan }

// The expected number of travelers who are ever at each node, and who take each edge.
pub data Flow { nodes: List<Fraction>, edges: List<Fraction> }

// `starting` has the number of travelers who set out from each node.
pub fn follow(graph: Graph, plan: Plan, take starting: List<Fraction>) -> Flow {
  require starting.size == graph.node_count

  // Going from the highest rank down, everybody has reached a node before anybody leaves it.
  var accepted = List<(Size, Size)>()
  for id, edge in graph.edges {
    if plan.outlooks[edge.from] is some(outlook) and not plan.chances[id].is_zero() {
      accepted.push((outlook.rank, id))
    }
  }

  accepted.sort_by_int(((rank, _)) => -rank)

  var flow = Flow { nodes: starting, edges: List.filled(graph.edges.size, Fraction(0)) }
  for (_, id) in accepted {
    edge = graph.edges[id]
    if flow.nodes[edge.from].is_zero() { continue }
    flow.edges[id] = flow.nodes[edge.from].mul(plan.chances[id])
    flow.nodes[edge.to] = flow.nodes[edge.to].add(flow.edges[id])
  }

  flow
}
