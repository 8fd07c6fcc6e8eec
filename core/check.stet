// Confirms that a plan is the best one, without relying on how it was found. It takes a few passes
// over the edges and the nodes.
import ./fraction { Fraction }
import ./graph { Edge, Graph }
import ./meaning { Weighting }
import ./plan { Plan }
import ./ratio { whole }

// Sums over a node's edges: of their weights, and of each weight times the minutes to the
// destination by that edge.
type Totals { weight: Fraction, minutes: Fraction }

pub fn confirms(graph: Graph, plan: Plan) -> Bool {
  claim if result { meaning.is_best(graph, plan) }

  fits(graph, plan)
    and plan.outlooks.get(plan.destination) is some(some(arrival))
    and arrival.minutes.is_zero()
    and arrival.wait.is_zero()
    and edges_are_right(graph, plan)
    and times_add_up(graph, plan)
    and no_wait_is_quicker(graph, plan)
}

fn fits(graph: Graph, plan: Plan) -> Bool {
  plan.outlooks.size == graph.node_count and plan.chances.size == graph.edges.size
}

fn edges_are_right(graph: Graph, plan: Plan) -> Bool {
  require fits(graph, plan)
  claim if result {
    every position, edge in graph.edges { edge_is_right(plan, edge, position) }
  }

  for position, edge in graph.edges {
    chance = plan.chances[position]
    if not chance.is_zero() and not may_accept(plan, edge, chance) { return false }
    if is_shortcut(plan, edge) { return false }
  }

  true
}

fn may_accept(plan: Plan, edge: Edge, chance: Fraction) -> Bool {
  proved require has_ends(plan, edge)

  here = plan.outlooks[edge.from] else return false
  there = plan.outlooks[edge.to] else return false
  if edge.from == plan.destination or there.rank >= here.rank { return false }
  if edge.minutes.add(there.minutes).compare(here.minutes) > 0 { return false }
  match edge.mode {
    :walk => here.wait.is_zero() and chance == Fraction(1)
    :service(frequency) => chance == frequency.mul(here.wait)
  }
}

// Whether this edge is a way out of a node that's said to be cut off, or a walk that saves time.
fn is_shortcut(plan: Plan, edge: Edge) -> Bool {
  proved require has_ends(plan, edge)

  if edge.mode is :service(frequency) and frequency.is_zero() { return false }
  there = plan.outlooks[edge.to] else return false
  here = plan.outlooks[edge.from] else return true
  edge.mode is :walk and edge.minutes.add(there.minutes).compare(here.minutes) < 0
}

fn times_add_up(graph: Graph, plan: Plan) -> Bool {
  require fits(graph, plan)
  claim if result {
    every node in 0..graph.node_count {
      if meaning.is_on_the_way(plan, node) { meaning.adds_up(graph, plan, node) }
    }
  }

  for node, totals in add_up(graph, plan, :by_chance) {
    if node == plan.destination { continue }
    here = plan.outlooks[node] else continue
    if totals.weight != Fraction(1) or here.minutes != here.wait.add(totals.minutes) {
      return false
    }
  }

  true
}

// If waiting for any set of services beat a node's time, so would waiting for the quicker ones.
// That takes (1 + totals.minutes) / totals.weight.
fn no_wait_is_quicker(graph: Graph, plan: Plan) -> Bool {
  require fits(graph, plan)
  claim if result {
    every node in 0..graph.node_count {
      if meaning.reaches(plan, node) { meaning.waiting_is_no_quicker(graph, plan, node) }
    }
  }

  for node, totals in add_up(graph, plan, :quicker_services) {
    here = plan.outlooks[node] else continue
    if here.minutes.mul(totals.weight).compare(Fraction(1).add(totals.minutes)) > 0 { return false }
  }

  true
}

fn add_up(graph: Graph, plan: Plan, weighting: Weighting) -> List<Totals> {
  require fits(graph, plan)
  claim result.size == graph.node_count
  claim every node, totals in result {
    totals.value() == meaning.sums_at(graph.edges, plan, weighting, node, graph.edges.size)
  }

  var totals = List.filled(graph.node_count, Totals { weight: Fraction(0), minutes: Fraction(0) })
  for position, edge in graph.edges {
    invariant every node, each in totals {
      each.value() == meaning.sums_at(graph.edges, plan, weighting, node, position)
    }

    if share_of(plan, edge, position, weighting) is some(share) {
      so_far = totals[edge.from]
      totals[edge.from] = Totals {
        weight: so_far.weight.add(share.weight),
        minutes: so_far.minutes.add(share.minutes),
      }
    }
  }

  totals
}

// What an edge adds to the totals of the node where it starts, if anything.
fn share_of(plan: Plan, edge: Edge, position: Size, weighting: Weighting) -> Totals? {
  spec weight = meaning.weight_of(plan, weighting, edge, position)

  proved require has_ends(plan, edge) and position < plan.chances.size
  claim (result is none) == (weight == whole(0))
  claim if result is some(share) {
    share.weight.value() == weight
      and share.minutes.value() == weight.times(meaning.minutes_by(plan, edge))
  }

  there = try plan.outlooks[edge.to]
  match weighting {
    :by_chance => {
      chance = plan.chances[position]
      if chance.is_zero() { return none }
      Totals { weight: chance, minutes: chance.mul(edge.minutes.add(there.minutes)) }
    }
    :quicker_services => {
      :service(frequency) = edge.mode else return none
      here = try plan.outlooks[edge.from]
      minutes = edge.minutes.add(there.minutes)
      if frequency.is_zero() or minutes.compare(here.minutes) >= 0 { return none }
      Totals { weight: frequency, minutes: frequency.mul(minutes) }
    }
  }
}

spec fn has_ends(plan: Plan, edge: Edge) -> Bool {
  edge.from < plan.outlooks.size and edge.to < plan.outlooks.size
}

spec fn Totals.value(self) -> meaning.Sums {
  meaning.Sums { weight: @weight.value(), minutes: @minutes.value() }
}

spec fn edge_is_right(plan: Plan, edge: Edge, position: Int) -> Bool {
  meaning.is_no_shortcut(plan, edge)
    and if meaning.accepts(plan, position) {
      meaning.can_be_taken(plan, edge, position)
        and meaning.minutes_by(plan, edge).at_most(meaning.minutes_from(plan, edge.from))
        and if edge.mode is :walk { meaning.chance_of(plan, position) == whole(1) }
    }
}
