// Proves that travelers who follow a plan all arrive.
//
// Everybody who is at a node leaves it, except at the destination. Over all the nodes, as many
// enter as leave, since each edge has two ends. So those who stay at the destination are those who
// set out.
import ./algebra
import ./balance { entering, follows, has_its_share, leaving, passing, total }
import ./flow { Flow }
import ./fraction { Fraction }
import ./graph { Edge, Graph }
import ./meaning { accepts, chance_of, is_accurate, is_on_the_way, reaches, sums_at }
import ./plan { Plan }
import ./ratio { Ratio, whole }

// The flow follows the plan, and nobody sets out from a node that's cut off.
pub spec fn is_sound(graph: Graph, plan: Plan, starting: [Fraction], flow: Flow) -> Bool {
  is_accurate(graph, plan)
    and follows(graph, plan, starting, flow)
    and every node, setting_out in starting {
      reaches(plan, node) or setting_out.value() == whole(0)
    }
}

pub proof fn everybody_arrives(graph: Graph, plan: Plan, starting: [Fraction], flow: Flow) {
  require is_sound(graph, plan, starting, flow)
  claim flow.nodes[plan.destination].value() == total(starting, starting.size)
  claim every node, here in flow.nodes {
    leaving(graph, flow.taking(), node)
      == if node == plan.destination { whole(0) } else { here.value() }
  } by {
    nobody_stays(graph, plan, starting, flow, node)
  }

  (edges, nodes) = (graph.edges, graph.node_count)
  add_up_nodes(graph, plan, starting, flow, nodes)
  edges_have_two_ends(graph, flow.taking(), edges.size)
  moving = passing(edges, flow.taking(), :to, 0, nodes, edges.size)
  algebra.cancel_sum(flow.nodes[plan.destination].value(), total(starting, nodes), moving)
}

proof fn nobody_stays(graph: Graph, plan: Plan, starting: [Fraction], flow: Flow, node: Int) {
  require is_sound(graph, plan, starting, flow), 0 <= node < graph.node_count
  claim leaving(graph, flow.taking(), node)
    == if node == plan.destination { whole(0) } else { flow.nodes[node].value() }

  add_up_shares(graph, plan, starting, flow, node, graph.edges.size)
  algebra.zero_and_one(flow.nodes[node].value())
  algebra.zero_and_one(whole(0))
}

proof fn add_up_shares(
  graph: Graph,
  plan: Plan,
  starting: [Fraction],
  flow: Flow,
  node: Int,
  count: Int,
) {
  spec chances = sums_at(graph.edges, plan, :by_chance, node, count).weight

  require is_sound(graph, plan, starting, flow), 0 <= node < graph.node_count
  require count <= graph.edges.size
  decreases count

  claim passing(graph.edges, flow.taking(), :from, node, node + 1, count)
    == flow.nodes[node].value().times(chances)
  claim is_on_the_way(plan, node) or chances == whole(0)
  claim reaches(plan, node)
    or passing(graph.edges, flow.taking(), :to, node, node + 1, count) == whole(0)

  here = flow.nodes[node].value()
  algebra.zero_and_one(here)
  if count <= 0 { return }
  add_up_shares(graph, plan, starting, flow, node, count - 1)
  prove has_its_share(graph, plan, flow, count - 1)
  earlier = sums_at(graph.edges, plan, :by_chance, node, count - 1).weight
  algebra.distribute(here, earlier, chance_of(plan, count - 1))
  algebra.zero_and_one(here.times(earlier))
  algebra.zero_and_one(flow.nodes[graph.edges[count - 1].from].value())
}

// Over the nodes below `limit`, those who stay or leave are those who set out or enter.
proof fn add_up_nodes(graph: Graph, plan: Plan, starting: [Fraction], flow: Flow, limit: Int) {
  require is_sound(graph, plan, starting, flow), 0 <= limit <= graph.node_count
  decreases limit
  claim staying(plan, flow, limit)
      .plus(passing(graph.edges, flow.taking(), :from, 0, limit, graph.edges.size))
    == total(starting, limit)
      .plus(passing(graph.edges, flow.taking(), :to, 0, limit, graph.edges.size))

  (edges, node) = (graph.edges, limit - 1)
  if limit == 0 {
    split_nodes(edges, flow.taking(), :from, 0, edges.size)
    split_nodes(edges, flow.taking(), :to, 0, edges.size)
    return
  }

  add_up_nodes(graph, plan, starting, flow, node)
  nobody_stays(graph, plan, starting, flow, node)
  split_nodes(edges, flow.taking(), :from, node, edges.size)
  split_nodes(edges, flow.taking(), :to, node, edges.size)
  here = flow.nodes[node].value()
  stays = if node == plan.destination { here } else { whole(0) }
  algebra.zero_and_one(here)
  algebra.commute(here, whole(0))
  algebra.zero_and_one(staying(plan, flow, node))
  prove staying(plan, flow, limit) == staying(plan, flow, node).plus(stays)
  algebra.swap_middle(
    staying(plan, flow, node),
    stays,
    passing(edges, flow.taking(), :from, 0, node, edges.size),
    leaving(graph, flow.taking(), node),
  )
  algebra.swap_middle(
    total(starting, node),
    starting[node].value(),
    passing(edges, flow.taking(), :to, 0, node, edges.size),
    entering(graph, flow.taking(), node),
  )
}

spec fn staying(plan: Plan, flow: Flow, limit: Int) -> Ratio {
  if plan.destination < limit and flow.nodes.get(plan.destination) is some(arrived) {
    arrived.value()
  } else {
    whole(0)
  }
}

proof fn split_nodes(edges: [Edge], taking: [Ratio], end: balance.End, node: Int, count: Int) {
  require 0 <= node, count <= edges.size, taking.size == edges.size
  decreases count
  claim passing(edges, taking, end, 0, 0, count) == whole(0)
  claim passing(edges, taking, end, 0, node + 1, count)
    == passing(edges, taking, end, 0, node, count)
      .plus(passing(edges, taking, end, node, node + 1, count))

  if count <= 0 { return }
  split_nodes(edges, taking, end, node, count - 1)
  below = passing(edges, taking, end, 0, node, count - 1)
  at = passing(edges, taking, end, node, node + 1, count - 1)
  last = taking[count - 1]
  algebra.regroup_sum(below, at, last)
  algebra.regroup_sum(below, last, at)
}

proof fn edges_have_two_ends(graph: Graph, taking: [Ratio], count: Int) {
  require count <= graph.edges.size
  decreases count
  claim passing(graph.edges, taking, :from, 0, graph.node_count, count)
    == passing(graph.edges, taking, :to, 0, graph.node_count, count)

  if count > 0 { edges_have_two_ends(graph, taking, count - 1) }
}

// These two follow the total as travelers are placed at their origins.

pub proof fn total_of_nobody(travelers: [Fraction], count: Int) {
  require count <= travelers.size, every each in travelers { each.value() == whole(0) }
  decreases count
  claim total(travelers, count) == whole(0)

  if count > 0 { total_of_nobody(travelers, count - 1) }
}

pub proof fn add_to_total(
  before: [Fraction],
  after: [Fraction],
  at: Int,
  added: Ratio,
  count: Int,
) {
  require after.size == before.size, count <= before.size, 0 <= at
  require every i, each in after {
    each.value() == if i == at { before[i].value().plus(added) } else { before[i].value() }
  }

  decreases count
  claim total(after, count)
    == if at < count { total(before, count).plus(added) } else { total(before, count) }

  if count <= 0 { return }
  add_to_total(before, after, at, added, count - 1)
  (so_far, last) = (total(before, count - 1), before[count - 1].value())
  algebra.regroup_sum(so_far, added, last)
  algebra.regroup_sum(so_far, last, added)
}
