// Sends travelers through a graph by the chances in a plan.
part proofs/flow

import ./algebra
import ./balance { counts_everybody, entering, has_its_share, passing }
import ./fraction { Fraction }
import ./graph { Edge, Graph }
import ./meaning { accepts, chance_of, rank_of }
import ./plan { Plan }
import ./ratio { Ratio, whole }

// The expected number of travelers who are ever at each node, and who take each edge.
pub data Flow { nodes: List<Fraction>, edges: List<Fraction> }

pub spec fn Flow.taking(self) -> [Ratio] { balance.values(@edges) }

// `starting` has the number of travelers who set out from each node.
pub fn follow(graph: Graph, plan: Plan, take starting: List<Fraction>) -> Flow {
  require starting.size == graph.node_count
  proved require meaning.is_accurate(graph, plan)
  claim balance.follows(graph, plan, old starting, result)

  // Going from the highest rank down, everybody has reached a node before anybody leaves it.
  order = accepted_by_rank(graph, plan)
  spec initial = starting
  var flow = Flow { nodes: starting, edges: List.filled(graph.edges.size, Fraction(0)) }
  proof start(graph, initial, flow)
  for at, (_, position) in order {
    // The nodes always agree with the edges, which are empty until their turn and right after it.
    invariant counts_everybody(graph, initial, flow)
    invariant every other in 0..graph.edges.size {
      accepts(plan, other) or flow.edges[other].value() == whole(0)
    }

    invariant every i in at..order.size { flow.edges[order[i].1].value() == whole(0) }
    invariant every i in 0..at { has_its_share(graph, plan, flow, order[i].1) }

    edge = graph.edges[position]
    proof algebra.zero_and_one(chance_of(plan, position))
    proof algebra.commute(chance_of(plan, position), whole(0))
    if flow.nodes[edge.from].is_zero() { continue }
    spec before = flow
    flow.edges[position] = flow.nodes[edge.from].mul(plan.chances[position])
    flow.nodes[edge.to] = flow.nodes[edge.to].add(flow.edges[position])
    proof take_edge(graph, initial, before, flow, position)
  }

  prove every position, edge in graph.edges { has_its_share(graph, plan, flow, position) } by {
    algebra.zero_and_one(flow.nodes[edge.from].value())
  }

  flow
}

// Returns each accepted edge once, after the rank of the node where it starts, highest first.
fn accepted_by_rank(graph: Graph, plan: Plan) -> List<(Size, Size)> {
  proved require meaning.is_accurate(graph, plan)
  claim every (rank, position) in result {
    position < graph.edges.size
      and accepts(plan, position)
      and rank == rank_of(plan, graph.edges[position].from)
  }

  claim every position in 0..graph.edges.size {
    if accepts(plan, position) {
      any entry in result { entry.1 == position }
    }
  }

  claim every i in 0..result.size {
    every j in i + 1..result.size { result[i].0 >= result[j].0 and result[i].1 != result[j].1 }
  }

  var accepted = List<(Size, Size)>()
  for position, edge in graph.edges {
    invariant every entry in accepted { entry.1 < position }
    invariant every i in 0..accepted.size {
      every j in i + 1..accepted.size { accepted[i].1 != accepted[j].1 }
    }

    if plan.outlooks[edge.from] is some(outlook) and not plan.chances[position].is_zero() {
      accepted.push((outlook.rank, position))
    }
  }

  accepted.sort_by_int(((rank, _)) => -rank)
  accepted
}
