// Confirms that a plan is the best one, without relying on how it was found. It takes a few passes
// over the edges and the nodes.
import ./fraction { Fraction }
import ./graph { Edge, Graph }
import ./plan { Plan }

// How to weigh a node's edges: each by its chance, or each service that's quicker than the node's
// expected time by its frequency.
type Weighting = by_chance | quicker_services

// Sums over a node's edges: of their weights, and of each weight times the minutes to the
// destination by that edge.
type Totals { weight: Fraction, minutes: Fraction }

pub fn confirms(graph: Graph, plan: Plan) -> Bool {
  if plan.outlooks.size != graph.node_count or plan.chances.size != graph.edges.size {
    return false
  }

  plan.outlooks.get(plan.destination) is some(some(arrival))
    and arrival.minutes.is_zero()
    and edges_are_right(graph, plan)
    and times_add_up(graph, plan)
    and no_wait_is_quicker(graph, plan)
}

fn edges_are_right(graph: Graph, plan: Plan) -> Bool {
  for id, edge in graph.edges {
    chance = plan.chances[id]
    if not chance.is_zero() and not may_accept(plan, edge, chance) { return false }
    if is_shortcut(plan, edge) { return false }
  }

  true
}

fn may_accept(plan: Plan, edge: Edge, chance: Fraction) -> Bool {
  here = plan.outlooks[edge.from] else return false
  there = plan.outlooks[edge.to] else return false
  if edge.from == plan.destination or there.rank >= here.rank { return false }
  if edge.minutes.add(there.minutes).compare(here.minutes) > 0 { return false }
  match edge.mode {
    :walk => here.wait.is_zero()
    :service(frequency) => chance == frequency.mul(here.wait)
  }
}

// Whether this edge is a way out of a node that's said to be cut off, or a walk that saves time.
fn is_shortcut(plan: Plan, edge: Edge) -> Bool {
  if edge.mode is :service(frequency) and frequency.is_zero() { return false }
  there = plan.outlooks[edge.to] else return false
  here = plan.outlooks[edge.from] else return true
  edge.mode is :walk and edge.minutes.add(there.minutes).compare(here.minutes) < 0
}

fn times_add_up(graph: Graph, plan: Plan) -> Bool {
  for node, totals in add_up(graph, plan, :by_chance) {
    if node == plan.destination { continue }
    here = plan.outlooks[node] else continue
    if totals.weight != Fraction(1) or here.minutes != here.wait.add(totals.minutes) {
      return false
    }
  }

  true
}

// If waiting for any set of services beat a node's time, so would waiting for the quicker ones.
// That takes (1 + totals.minutes) / totals.weight.
fn no_wait_is_quicker(graph: Graph, plan: Plan) -> Bool {
  for node, totals in add_up(graph, plan, :quicker_services) {
    here = plan.outlooks[node] else continue
    if here.minutes.mul(totals.weight).compare(Fraction(1).add(totals.minutes)) > 0 { return false }
  }

  true
}

fn add_up(graph: Graph, plan: Plan, weighting: Weighting) -> List<Totals> {
  var totals = List.filled(graph.node_count, Totals { weight: Fraction(0), minutes: Fraction(0) })
  for id, edge in graph.edges {
    if share_of(plan, edge, plan.chances[id], weighting) is some(share) {
      so_far = totals[edge.from]
      totals[edge.from] = Totals {
        weight: so_far.weight.add(share.weight),
        minutes: so_far.minutes.add(share.minutes),
      }
    }
  }

  totals
}

// What an edge adds to the totals of the node where it starts, if anything.
fn share_of(plan: Plan, edge: Edge, chance: Fraction, weighting: Weighting) -> Totals? {
  here = try plan.outlooks[edge.from]
  there = try plan.outlooks[edge.to]
  match weighting {
    :by_chance => {
      if chance.is_zero() { return none }
      Totals { weight: chance, minutes: chance.mul(edge.minutes.add(there.minutes)) }
    }
    :quicker_services => {
      :service(frequency) = edge.mode else return none
      minutes = edge.minutes.add(there.minutes)
      if minutes.compare(here.minutes) >= 0 { return none }
      Totals { weight: frequency, minutes: frequency.mul(minutes) }
    }
  }
}
