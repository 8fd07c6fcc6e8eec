// Proves that travelers who follow a plan spend just the time that it promised them.
//
// Those at a node have its expected time ahead of them. That's their wait, and then the minutes by
// the edges that they leave on. Over all the nodes, what's ahead of those who enter by an edge
// cancels out, and leaves the waits and the edges' own times.
import ./algebra
import ./balance { End, entering, passing, value_at }
import ./conservation { is_sound }
import ./flow { Flow }
import ./fraction { Fraction }
import ./graph { Edge, Graph }
import ./meaning { chance_of, is_best, is_on_the_way, minutes_by, minutes_from, sums_at, wait_at }
import ./plan { Plan }
import ./ratio { Ratio, whole }

// The expected times of all the travelers who set out from the first `count` nodes.
pub spec fn promised(plan: Plan, starting: [Fraction], count: Int) -> Ratio {
  decreases count

  if count <= 0 { return whole(0) }
  promised(plan, starting, count - 1)
    .plus(value_at(starting, count - 1).times(minutes_from(plan, count - 1)))
}

// The minutes that are spent waiting at the first `count` nodes.
pub spec fn waiting(plan: Plan, present: [Fraction], count: Int) -> Ratio {
  decreases count

  if count <= 0 { return whole(0) }
  waiting(plan, present, count - 1)
    .plus(value_at(present, count - 1).times(wait_at(plan, count - 1)))
}

// The minutes that are spent on the first `count` edges.
pub spec fn moving(edges: [Edge], taking: [Ratio], count: Int) -> Ratio {
  require count <= edges.size, taking.size == edges.size
  decreases count

  if count <= 0 { return whole(0) }
  moving(edges, taking, count - 1).plus(taking[count - 1].times(edges[count - 1].minutes.value()))
}

pub proof fn the_promised_time_is_spent(
  graph: Graph,
  plan: Plan,
  starting: [Fraction],
  flow: Flow,
) {
  spec spent = waiting(plan, flow.nodes, graph.node_count)
    .plus(moving(graph.edges, flow.taking(), graph.edges.size))

  require is_best(graph, plan), is_sound(graph, plan, starting, flow)

  claim spent == promised(plan, starting, graph.node_count)

  (edges, nodes) = (graph.edges, graph.node_count)
  add_up_nodes(graph, plan, starting, flow, nodes)
  add_up_edges(graph, plan, flow.taking(), edges.size)
  onward = ahead(edges, plan, flow.taking(), :to, 0, nodes, edges.size)
  algebra.regroup_sum(
    waiting(plan, flow.nodes, nodes),
    moving(edges, flow.taking(), edges.size),
    onward,
  )
  algebra.cancel_sum(spent, promised(plan, starting, nodes), onward)
}

// The minutes ahead of an edge's travelers, when they're at this end of it.
spec fn ahead_on(edge: Edge, plan: Plan, taking: Ratio, end: End) -> Ratio {
  taking.times(if end is :from { minutes_by(plan, edge) } else { minutes_from(plan, edge.to) })
}

// Adds that up for those of the first `count` edges that have this end at a node in low..high.
spec fn ahead(
  edges: [Edge],
  plan: Plan,
  taking: [Ratio],
  end: End,
  low: Int,
  high: Int,
  count: Int,
) -> Ratio {
  require count <= edges.size, taking.size == edges.size
  decreases count

  if count <= 0 { return whole(0) }
  before = ahead(edges, plan, taking, end, low, high, count - 1)
  edge = edges[count - 1]
  node = if end is :from { edge.from } else { edge.to }
  if low <= node < high {
    before.plus(ahead_on(edge, plan, taking[count - 1], end))
  } else {
    before
  }
}

proof fn add_up_edges(graph: Graph, plan: Plan, taking: [Ratio], count: Int) {
  require count <= graph.edges.size, taking.size == graph.edges.size
  decreases count
  claim ahead(graph.edges, plan, taking, :from, 0, graph.node_count, count)
    == moving(graph.edges, taking, count)
      .plus(ahead(graph.edges, plan, taking, :to, 0, graph.node_count, count))

  if count <= 0 { return }
  add_up_edges(graph, plan, taking, count - 1)
  edge = graph.edges[count - 1]
  last = taking[count - 1]
  algebra.distribute(last, edge.minutes.value(), minutes_from(plan, edge.to))
  algebra.swap_middle(
    moving(graph.edges, taking, count - 1),
    ahead(graph.edges, plan, taking, :to, 0, graph.node_count, count - 1),
    last.times(edge.minutes.value()),
    ahead_on(edge, plan, last, :to),
  )
}

proof fn add_up_nodes(graph: Graph, plan: Plan, starting: [Fraction], flow: Flow, limit: Int) {
  require is_best(graph, plan),
    is_sound(graph, plan, starting, flow),
    0 <= limit <= graph.node_count
  decreases limit
  claim promised(plan, starting, limit)
      .plus(ahead(graph.edges, plan, flow.taking(), :to, 0, limit, graph.edges.size))
    == waiting(plan, flow.nodes, limit)
      .plus(ahead(graph.edges, plan, flow.taking(), :from, 0, limit, graph.edges.size))

  (edges, node) = (graph.edges, max(limit - 1, 0))
  split_nodes(edges, plan, flow.taking(), :from, node, edges.size)
  split_nodes(edges, plan, flow.taking(), :to, node, edges.size)
  if limit == 0 { return }
  add_up_nodes(graph, plan, starting, flow, node)
  one_node(graph, plan, starting, flow, node)
  algebra.swap_middle(
    promised(plan, starting, node),
    value_at(starting, node).times(minutes_from(plan, node)),
    ahead(edges, plan, flow.taking(), :to, 0, node, edges.size),
    ahead(edges, plan, flow.taking(), :to, node, node + 1, edges.size),
  )
  algebra.swap_middle(
    waiting(plan, flow.nodes, node),
    value_at(flow.nodes, node).times(wait_at(plan, node)),
    ahead(edges, plan, flow.taking(), :from, 0, node, edges.size),
    ahead(edges, plan, flow.taking(), :from, node, node + 1, edges.size),
  )
}

// Both sides are the node's count times its expected time.
proof fn one_node(graph: Graph, plan: Plan, starting: [Fraction], flow: Flow, node: Int) {
  require is_best(graph, plan), is_sound(graph, plan, starting, flow), 0 <= node < graph.node_count
  claim value_at(starting, node)
      .times(minutes_from(plan, node))
      .plus(ahead(graph.edges, plan, flow.taking(), :to, node, node + 1, graph.edges.size))
    == value_at(flow.nodes, node)
      .times(wait_at(plan, node))
      .plus(ahead(graph.edges, plan, flow.taking(), :from, node, node + 1, graph.edges.size))

  (here, minutes) = (value_at(flow.nodes, node), minutes_from(plan, node))
  onward = sums_at(graph.edges, plan, :by_chance, node, graph.edges.size).minutes
  ahead_of_entering(graph.edges, plan, flow.taking(), node, graph.edges.size)
  ahead_of_leaving(graph, plan, starting, flow, node, graph.edges.size)
  prove minutes == wait_at(plan, node).plus(onward)
  algebra.distribute(here, wait_at(plan, node), onward)
  algebra.distribute(minutes, value_at(starting, node), entering(graph, flow.taking(), node))
}

proof fn ahead_of_entering(edges: [Edge], plan: Plan, taking: [Ratio], node: Int, count: Int) {
  require count <= edges.size, taking.size == edges.size
  decreases count
  claim ahead(edges, plan, taking, :to, node, node + 1, count)
    == minutes_from(plan, node).times(passing(edges, taking, :to, node, node + 1, count))

  minutes = minutes_from(plan, node)
  if count <= 0 { return }
  ahead_of_entering(edges, plan, taking, node, count - 1)
  algebra.distribute(
    minutes,
    passing(edges, taking, :to, node, node + 1, count - 1),
    taking[count - 1],
  )
  algebra.commute(minutes, taking[count - 1])
}

proof fn ahead_of_leaving(
  graph: Graph,
  plan: Plan,
  starting: [Fraction],
  flow: Flow,
  node: Int,
  count: Int,
) {
  spec onward = sums_at(graph.edges, plan, :by_chance, node, count).minutes

  require is_sound(graph, plan, starting, flow),
    0 <= node < graph.node_count,
    count <= graph.edges.size
  decreases count

  claim ahead(graph.edges, plan, flow.taking(), :from, node, node + 1, count)
    == value_at(flow.nodes, node).times(onward)
  claim is_on_the_way(plan, node) or onward == whole(0)

  here = value_at(flow.nodes, node)
  algebra.zero_and_one(here)
  if count <= 0 { return }
  ahead_of_leaving(graph, plan, starting, flow, node, count - 1)
  earlier = sums_at(graph.edges, plan, :by_chance, node, count - 1).minutes
  (chance, minutes) = (chance_of(plan, count - 1), minutes_by(plan, graph.edges[count - 1]))
  algebra.distribute(here, earlier, chance.times(minutes))
  algebra.regroup_product(here, chance, minutes)
  algebra.zero_and_one(here.times(earlier))
  algebra.zero_and_one(minutes)
  algebra.commute(whole(0), minutes)
}

proof fn split_nodes(edges: [Edge], plan: Plan, taking: [Ratio], end: End, node: Int, count: Int) {
  require 0 <= node, count <= edges.size, taking.size == edges.size
  decreases count
  claim ahead(edges, plan, taking, end, 0, 0, count) == whole(0)
  claim ahead(edges, plan, taking, end, 0, node + 1, count)
    == ahead(edges, plan, taking, end, 0, node, count)
      .plus(ahead(edges, plan, taking, end, node, node + 1, count))

  if count <= 0 { return }
  split_nodes(edges, plan, taking, end, node, count - 1)
  below = ahead(edges, plan, taking, end, 0, node, count - 1)
  at = ahead(edges, plan, taking, end, node, node + 1, count - 1)
  last = ahead_on(edges[count - 1], plan, taking[count - 1], end)
  algebra.regroup_sum(below, at, last)
  algebra.regroup_sum(below, last, at)
}
