// Lemmas about the list of edges that a traveler is told to accept at a node.
import ./algebra
import ./graph { Edge, Graph }
import ./meaning { Sums, accepted_at, accepts, chance_of, is_best, minutes_by, sums_at }
import ./plan { Plan }
import ./ratio { whole }

// Over the first `count` of these positions, adds up the chances, and each chance times the minutes
// by that edge.
pub spec fn sums_over(edges: [Edge], plan: Plan, positions: [Int], count: Int) -> Sums {
  require count <= positions.size
  decreases count

  if count <= 0 { return Sums { weight: whole(0), minutes: whole(0) } }
  before = sums_over(edges, plan, positions, count - 1)
  edge = edges.get(positions[count - 1]) else return before
  chance = chance_of(plan, positions[count - 1])
  Sums {
    weight: before.weight.plus(chance),
    minutes: before.minutes.plus(chance.times(minutes_by(plan, edge))),
  }
}

// Adding up a node's accepted edges is the same as adding up all of its edges.
pub proof fn accepted_edges_are_all(graph: Graph, plan: Plan, node: Int, count: Int) {
  spec positions = accepted_at(graph.edges, plan, node, count)

  require is_best(graph, plan), count <= graph.edges.size
  decreases count

  claim sums_over(graph.edges, plan, positions, positions.size)
    == sums_at(graph.edges, plan, :by_chance, node, count)

  if count <= 0 { return }
  accepted_edges_are_all(graph, plan, node, count - 1)
  earlier = accepted_at(graph.edges, plan, node, count - 1)
  later_positions_add_nothing(graph.edges, plan, earlier, positions, earlier.size)
}

proof fn later_positions_add_nothing(
  edges: [Edge],
  plan: Plan,
  positions: [Int],
  longer: [Int],
  count: Int,
) {
  require positions.is_prefix_of(longer), count <= positions.size
  decreases count
  claim sums_over(edges, plan, longer, count) == sums_over(edges, plan, positions, count)

  if count > 0 {
    later_positions_add_nothing(edges, plan, positions, longer, count - 1)
  }
}

// An edge whose chance is one leaves no chance for another.
pub proof fn a_certain_edge_is_alone(graph: Graph, plan: Plan, node: Int, position: Int) {
  spec positions = accepted_at(graph.edges, plan, node, graph.edges.size)

  require is_best(graph, plan), positions.has(position), chance_of(plan, position) == whole(1)

  claim positions.size == 1

  accepted_edges_are_all(graph, plan, node, graph.edges.size)
  at = positions.find(position) else return
  others_add_something(graph.edges, plan, positions, at, positions.size)
}

proof fn others_add_something(edges: [Edge], plan: Plan, positions: [Int], at: Int, count: Int) {
  spec total = sums_over(edges, plan, positions, count).weight

  require 0 <= at < positions.size,
    0 <= count <= positions.size,
    chance_of(plan, positions[at]) == whole(1)
  require every position in positions { 0 <= position < edges.size and accepts(plan, position) }
  decreases count

  claim whole(0).at_most(total)
  claim if count > 0 { not total.at_most(whole(0)) }
  claim if count > at { whole(1).at_most(total) }
  claim if count > at and count > 1 { not total.at_most(whole(1)) }

  if count <= 0 { return }
  others_add_something(edges, plan, positions, at, count - 1)
  before = sums_over(edges, plan, positions, count - 1).weight
  chance = chance_of(plan, positions[count - 1])
  algebra.adding_increases(before, chance)
  algebra.adding_increases(chance, before)
}

pub proof fn an_edge_is_accepted(graph: Graph, plan: Plan, node: Int) {
  require is_best(graph, plan), meaning.is_on_the_way(plan, node)
  claim accepted_at(graph.edges, plan, node, graph.edges.size).size > 0

  accepted_edges_are_all(graph, plan, node, graph.edges.size)
}

pub proof fn a_walk_takes_the_expected_time(graph: Graph, plan: Plan, position: Int) {
  require is_best(graph, plan), 0 <= position < graph.edges.size
  require accepts(plan, position), graph.edges[position].mode is :walk
  claim meaning.minutes_from(plan, graph.edges[position].from)
    == minutes_by(plan, graph.edges[position])

  edge = graph.edges[position]
  a_certain_edge_is_alone(graph, plan, edge.from, position)
  accepted_edges_are_all(graph, plan, edge.from, graph.edges.size)
  algebra.zero_and_one(minutes_by(plan, edge))
  algebra.commute(whole(0), minutes_by(plan, edge))
  algebra.commute(whole(1), minutes_by(plan, edge))
}
