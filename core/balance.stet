// What it means for travelers to be counted rightly. These definitions are for claims, and are
// never compiled.
import ./flow { Flow }
import ./fraction { Fraction }
import ./graph { Edge, Graph }
import ./meaning { chance_of }
import ./plan { Plan }
import ./ratio { Ratio, whole }

pub spec fn follows(graph: Graph, plan: Plan, starting: [Fraction], flow: Flow) -> Bool {
  counts_everybody(graph, starting, flow)
    and every position in 0..graph.edges.size { has_its_share(graph, plan, flow, position) }
}

// Each node has just those who set out from it or come in by an edge.
pub spec fn counts_everybody(graph: Graph, starting: [Fraction], flow: Flow) -> Bool {
  starting.size == graph.node_count
    and flow.nodes.size == graph.node_count
    and flow.edges.size == graph.edges.size
    and every node, here in flow.nodes {
      here.value() == starting[node].value().plus(entering(graph, flow.taking(), node))
    }
}

// An edge takes its chance's share of those who are at its start.
pub spec fn has_its_share(graph: Graph, plan: Plan, flow: Flow, position: Int) -> Bool {
  edge = graph.edges.get(position) else return false
  (some(taking), some(here)) =
    (flow.edges.get(position), flow.nodes.get(edge.from)) else return false
  taking.value() == here.value().times(chance_of(plan, position))
}

// `taking` has the number of travelers who take each edge. It's given as Ratios, so that these
// definitions suit a flow that's still being added up too.
pub spec fn entering(graph: Graph, taking: [Ratio], node: Int) -> Ratio {
  passing(graph.edges, taking, :to, node, node + 1, graph.edges.size)
}

pub spec fn leaving(graph: Graph, taking: [Ratio], node: Int) -> Ratio {
  passing(graph.edges, taking, :from, node, node + 1, graph.edges.size)
}

pub type End = from | to

// Adds up the travelers on those of the first `count` edges that have this end at a node in
// low..high.
pub spec fn passing(
  edges: [Edge],
  taking: [Ratio],
  end: End,
  low: Int,
  high: Int,
  count: Int,
) -> Ratio {
  require count <= edges.size
  decreases count

  if count <= 0 { return whole(0) }
  before = passing(edges, taking, end, low, high, count - 1)
  node = if end is :from { edges[count - 1].from } else { edges[count - 1].to }
  if low <= node < high and count <= taking.size { before.plus(taking[count - 1]) } else { before }
}

// Adds up the first `count` of these.
pub spec fn total(travelers: [Fraction], count: Int) -> Ratio {
  require count <= travelers.size
  decreases count

  if count <= 0 {
    whole(0)
  } else {
    total(travelers, count - 1).plus(travelers[count - 1].value())
  }
}

pub spec fn values(travelers: [Fraction]) -> [Ratio] {
  opaque

  claim result.size == travelers.size and every i, value in result { value == travelers[i].value() }

  travelers.map(each => each.value())
}

// A number that the list doesn't have is read as zero.
pub spec fn value_at(travelers: [Fraction], at: Int) -> Ratio {
  if 0 <= at < travelers.size { travelers[at].value() } else { whole(0) }
}

// Everybody who is at this node came by an edge, and leaves by one.
pub spec fn is_passed_through(graph: Graph, flow: Flow, node: Int) -> Bool {
  value_at(flow.nodes, node) == entering(graph, flow.taking(), node)
    and value_at(flow.nodes, node) == leaving(graph, flow.taking(), node)
}
