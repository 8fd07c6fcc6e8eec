// What it means for a plan to be right. These definitions are for claims, and are never compiled.
import ./graph { Edge, Graph }
import ./plan { Plan }
import ./ratio { Ratio, whole }

// The plan is a way to travel, which may not be a good one, and its numbers are true.
pub spec fn is_accurate(graph: Graph, plan: Plan) -> Bool {
  plan.outlooks.size == graph.node_count
    and plan.chances.size == graph.edges.size
    and reaches(plan, plan.destination)
    and minutes_from(plan, plan.destination) == whole(0)
    and (every position, edge in graph.edges {
      if accepts(plan, position) { can_be_taken(plan, edge, position) }
    })
    and every node in 0..graph.node_count {
      if is_on_the_way(plan, node) { adds_up(graph, plan, node) }
    }
}

// An accepted edge leads closer to the destination. Nobody waits for a walk. Of services that come
// at random, each is first with a chance of its frequency times the expected wait.
pub spec fn can_be_taken(plan: Plan, edge: Edge, position: Int) -> Bool {
  is_on_the_way(plan, edge.from)
    and reaches(plan, edge.to)
    and rank_of(plan, edge.to) < rank_of(plan, edge.from)
    and match edge.mode {
      :walk => wait_at(plan, edge.from) == whole(0)
      :service(frequency) =>
        chance_of(plan, position) == frequency.value().times(wait_at(plan, edge.from))
    }
}

// A node's chances add up to one, and its time is its wait plus the average time by its edges.
pub spec fn adds_up(graph: Graph, plan: Plan, node: Int) -> Bool {
  sums = sums_at(graph.edges, plan, :by_chance, node, graph.edges.size)
  sums.weight == whole(1) and minutes_from(plan, node) == wait_at(plan, node).plus(sums.minutes)
}

// Taking an accepted edge is at least as quick as the node's expected time. proved.stet shows that
// it then beats or ties waiting for the others.
pub spec fn accepts_nothing_slow(graph: Graph, plan: Plan) -> Bool {
  every position, edge in graph.edges {
    if accepts(plan, position) {
      minutes_by(plan, edge).at_most(minutes_from(plan, edge.from))
    }
  }
}

// A traveler who walks is told just which walk to take, and one who has arrived doesn't wait.
pub spec fn is_definite(graph: Graph, plan: Plan) -> Bool {
  wait_at(plan, plan.destination) == whole(0) and every position, edge in graph.edges {
    if accepts(plan, position) and edge.mode is :walk { chance_of(plan, position) == whole(1) }
  }
}

// No node could do better by changing only its own choice.
pub spec fn cannot_be_improved(graph: Graph, plan: Plan) -> Bool {
  (every edge in graph.edges { is_no_shortcut(plan, edge) }) and every node in 0..graph.node_count {
    if reaches(plan, node) { waiting_is_no_quicker(graph, plan, node) }
  }
}

pub spec fn is_no_shortcut(plan: Plan, edge: Edge) -> Bool {
  if not reaches(plan, edge.to) { return true }
  match edge.mode {
    :walk =>
      reaches(plan, edge.from) and minutes_from(plan, edge.from).at_most(minutes_by(plan, edge))
    :service(frequency) => reaches(plan, edge.from) or frequency.value() == whole(0)
  }
}

pub spec fn waiting_is_no_quicker(graph: Graph, plan: Plan, node: Int) -> Bool {
  sums = sums_at(graph.edges, plan, :quicker_services, node, graph.edges.size)
  minutes_from(plan, node).times(sums.weight).at_most(whole(1).plus(sums.minutes))
}

pub spec fn is_best(graph: Graph, plan: Plan) -> Bool {
  is_accurate(graph, plan)
    and is_definite(graph, plan)
    and accepts_nothing_slow(graph, plan)
    and cannot_be_improved(graph, plan)
}

// How to weigh a node's edges: each by its chance, or each service that's quicker than the node's
// expected time by its frequency.
pub type Weighting = by_chance | quicker_services

pub spec fn weight_of(plan: Plan, weighting: Weighting, edge: Edge, position: Int) -> Ratio {
  if not reaches(plan, edge.to) { return whole(0) }
  if weighting is :by_chance { return chance_of(plan, position) }
  :service(frequency) = edge.mode else return whole(0)
  is_quicker =
    reaches(plan, edge.from) and not minutes_from(plan, edge.from).at_most(minutes_by(plan, edge))
  if is_quicker { frequency.value() } else { whole(0) }
}

pub spec data Sums { weight: Ratio, minutes: Ratio }

// Over those of the first `count` edges that leave a node, adds up their weights, and each weight
// times the minutes by that edge.
pub spec fn sums_at(
  edges: [Edge],
  plan: Plan,
  weighting: Weighting,
  node: Int,
  count: Int,
) -> Sums {
  require count <= edges.size
  decreases count

  if count <= 0 { return Sums { weight: whole(0), minutes: whole(0) } }
  before = sums_at(edges, plan, weighting, node, count - 1)
  edge = edges[count - 1]
  weight = weight_of(plan, weighting, edge, count - 1)
  if edge.from != node or weight == whole(0) { return before }
  Sums {
    weight: before.weight.plus(weight),
    minutes: before.minutes.plus(weight.times(minutes_by(plan, edge))),
  }
}

// The same sums for a traveler who waits for a set of services, each weighed by its frequency.
// Edges that aren't services from this node to one that reaches the destination are left out.
pub spec fn waiting_sums(
  edges: [Edge],
  plan: Plan,
  services: [Int],
  node: Int,
  count: Int,
) -> Sums {
  require count <= edges.size
  decreases count

  if count <= 0 { return Sums { weight: whole(0), minutes: whole(0) } }
  before = waiting_sums(edges, plan, services, node, count - 1)
  edge = edges[count - 1]
  if edge.from != node or not services.has(count - 1) or not reaches(plan, edge.to) {
    return before
  }

  :service(frequency) = edge.mode else return before
  Sums {
    weight: before.weight.plus(frequency.value()),
    minutes: before.minutes.plus(frequency.value().times(minutes_by(plan, edge))),
  }
}

// Those of the first `count` edges that leave a node and are accepted, in order.
pub spec fn accepted_at(edges: [Edge], plan: Plan, node: Int, count: Int) -> [Int] {
  require count <= edges.size
  decreases count
  claim every position in result {
    0 <= position < count and edges[position].from == node and accepts(plan, position)
  }

  claim every position in 0..count {
    if edges[position].from == node and accepts(plan, position) { result.has(position) }
  }

  claim every i in 1..result.size { result[i - 1] < result[i] }

  if count <= 0 { return [] }
  before = accepted_at(edges, plan, node, count - 1)
  if edges[count - 1].from == node and accepts(plan, count - 1) {
    before + [count - 1]
  } else {
    before
  }
}

// The rest of this file reads a plan. A number that the plan doesn't have is read as zero.

pub spec fn reaches(plan: Plan, node: Int) -> Bool {
  0 <= node < plan.outlooks.size and plan.outlooks[node] is not none
}

pub spec fn is_on_the_way(plan: Plan, node: Int) -> Bool {
  reaches(plan, node) and node != plan.destination
}

pub spec fn minutes_from(plan: Plan, node: Int) -> Ratio {
  if reaches(plan, node) and plan.outlooks[node] is some(here) {
    here.minutes.value()
  } else {
    whole(0)
  }
}

pub spec fn wait_at(plan: Plan, node: Int) -> Ratio {
  if reaches(plan, node) and plan.outlooks[node] is some(here) {
    here.wait.value()
  } else {
    whole(0)
  }
}

pub spec fn rank_of(plan: Plan, node: Int) -> Int {
  if reaches(plan, node) and plan.outlooks[node] is some(here) { here.rank } else { 0 }
}

// The time to the destination for a traveler who takes this edge now.
pub spec fn minutes_by(plan: Plan, edge: Edge) -> Ratio {
  edge.minutes.value().plus(minutes_from(plan, edge.to))
}

pub spec fn chance_of(plan: Plan, position: Int) -> Ratio {
  if 0 <= position < plan.chances.size { plan.chances[position].value() } else { whole(0) }
}

pub spec fn accepts(plan: Plan, position: Int) -> Bool { chance_of(plan, position) != whole(0) }
