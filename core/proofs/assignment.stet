// Lemmas about sending the trips to one destination, and adding their figures to the others'.
part of assignment

// The rows of those of the first `count` trips that have travelers for this destination.
spec fn rows_to(trips: [Trip], destination: Int, count: Int) -> [Int] {
  require count <= trips.size
  decreases count
  claim every row in result {
    0 <= row < count and trips[row].destination == destination and trips[row].travelers > 0
  }

  claim every row in 0..count {
    if trips[row].destination == destination and trips[row].travelers > 0 { result.has(row) }
  }

  if count <= 0 { return [] }
  before = rows_to(trips, destination, count - 1)
  trip = trips[count - 1]
  if trip.destination == destination and trip.travelers > 0 { before + [count - 1] } else { before }
}

// The trips that have travelers for this destination.
spec fn bound_for(trips: [Trip], destination: Int) -> [Trip] {
  rows_to(trips, destination, trips.size).map(row => trips[row])
}

// The trips whose destinations are below `limit`.
spec fn bound_below(trips: [Trip], limit: Int) -> [Trip] {
  trips.filter(trip => trip.destination < limit)
}

proof fn follow_trips(graph: Graph, plan: Plan, trips: [Trip], starting: [Fraction], used: Usage) {
  spec figures = used.figures()

  require are_bound_by(graph, plan, trips), is_placed(plan, trips, starting)
  require balance.follows(graph, plan, starting, used.flow)
  require figures.waiting == timing.waiting(plan, used.flow.nodes, graph.node_count)
  require figures.moving == moving(graph.edges, figures.edges, graph.edges.size)

  claim accounts_for(graph, trips, figures)

  conservation.everybody_arrives(graph, plan, starting, used.flow)
  timing.the_promised_time_is_spent(graph, plan, starting, used.flow)
  placed_as_tallied(graph, plan, trips, 0)
  prove every node, here in figures.nodes {
    here == total(graph, trips, :setting_out(node)).plus(entering(graph, figures.edges, node))
      and here == total(graph, trips, :arriving(node)).plus(leaving(graph, figures.edges, node))
  } by {
    placed_as_tallied(graph, plan, trips, node)
    algebra.zero_and_one(here)
  }
}

// What `place` counts by one plan is what the tally counts by each trip's own.
proof fn placed_as_tallied(graph: Graph, plan: Plan, trips: [Trip], node: Int) {
  require are_bound_by(graph, plan, trips)
  decreases trips.size
  claim total(graph, trips, :setting_out(node)) == whole(served_from(plan, trips, node))
  claim total(graph, trips, :arriving(node))
    == whole(if node == plan.destination { served(plan, trips) } else { 0 })
  claim total(graph, trips, :minutes) == minutes_ahead(plan, trips)

  last = trips.last() else return
  placed_as_tallied(graph, plan, trips[..trips.size - 1], node)
  algebra.zero_and_one(meaning.minutes_from(plan, last.origin))
  algebra.commute(whole(0), meaning.minutes_from(plan, last.origin))
}

proof fn start(graph: Graph, trips: [Trip], zeros: Figures) {
  require zeros.nodes.size == graph.node_count,
    zeros.edges.size == graph.edges.size,
    zeros.are_zero()
  claim accounts_for(graph, bound_below(trips, 0), zeros)

  nobody_moves(graph.edges, zeros.edges, 0, graph.edges.size)
  prove every node in 0..graph.node_count {
    entering(graph, zeros.edges, node) == whole(0) and leaving(graph, zeros.edges, node) == whole(0)
  } by {
    nobody_moves(graph.edges, zeros.edges, node, graph.edges.size)
  }
}

proof fn nobody_moves(edges: [Edge], taking: [Ratio], node: Int, count: Int) {
  require count <= edges.size, taking.size == edges.size, every each in taking { each == whole(0) }
  decreases count
  claim moving(edges, taking, count) == whole(0)
  claim passing(edges, taking, :to, node, node + 1, count) == whole(0)
  claim passing(edges, taking, :from, node, node + 1, count) == whole(0)

  if count > 0 { nobody_moves(edges, taking, node, count - 1) }
}

// A destination that has no travelers adds nothing.
proof fn skip(graph: Graph, trips: [Trip], destination: Int, figures: Figures) {
  require accounts_for(graph, bound_below(trips, destination), figures)
  require rows_to(trips, destination, trips.size).size == 0
  claim accounts_for(graph, bound_below(trips, destination + 1), figures)

  prove every measure: Measure {
    total(graph, bound_below(trips, destination + 1), measure)
      == total(graph, bound_below(trips, destination), measure)
  } by {
    split_trips(graph, trips, measure, destination, trips.size)
    algebra.zero_and_one(total(graph, bound_below(trips, destination), measure))
  }
}

proof fn add_destination(
  graph: Graph,
  trips: [Trip],
  destination: Int,
  before: Figures,
  added: Figures,
  after: Figures,
) {
  spec earlier = bound_below(trips, destination)
  spec group = bound_for(trips, destination)
  spec both = bound_below(trips, destination + 1)

  require accounts_for(graph, earlier, before), accounts_for(graph, group, added)
  require after.are_sums_of(before, added)

  claim accounts_for(graph, both, after)

  prove every measure: Measure {
    total(graph, both, measure) == total(graph, earlier, measure).plus(total(graph, group, measure))
  } by {
    split_trips(graph, trips, measure, destination, trips.size)
  }

  add_moving(graph.edges, before.edges, added.edges, after.edges, graph.edges.size)
  algebra.swap_middle(before.waiting, added.waiting, before.moving, added.moving)
  prove every node, here in after.nodes {
    here == total(graph, both, :setting_out(node)).plus(entering(graph, after.edges, node))
      and here == total(graph, both, :arriving(node)).plus(leaving(graph, after.edges, node))
  } by {
    add_passing(graph.edges, before.edges, added.edges, after.edges, :to, node, graph.edges.size)
    add_passing(graph.edges, before.edges, added.edges, after.edges, :from, node, graph.edges.size)
    algebra.swap_middle(
      total(graph, earlier, :setting_out(node)),
      total(graph, group, :setting_out(node)),
      entering(graph, before.edges, node),
      entering(graph, added.edges, node),
    )
    algebra.swap_middle(
      total(graph, earlier, :arriving(node)),
      total(graph, group, :arriving(node)),
      leaving(graph, before.edges, node),
      leaving(graph, added.edges, node),
    )
  }
}

proof fn finish(graph: Graph, trips: [Trip], figures: Figures) {
  require are_in(graph, trips), accounts_for(graph, bound_below(trips, graph.node_count), figures)
  claim accounts_for(graph, trips, figures)

  prove bound_below(trips, graph.node_count) == trips
}

proof fn add_passing(
  edges: [Edge],
  a: [Ratio],
  b: [Ratio],
  sum: [Ratio],
  end: End,
  node: Int,
  count: Int,
) {
  spec on_a = passing(edges, a, end, node, node + 1, count)
  spec on_b = passing(edges, b, end, node, node + 1, count)

  require are_added(sum, a, b), sum.size == edges.size, count <= edges.size
  decreases count

  claim passing(edges, sum, end, node, node + 1, count) == on_a.plus(on_b)

  if count <= 0 { return }
  add_passing(edges, a, b, sum, end, node, count - 1)
  algebra.swap_middle(
    passing(edges, a, end, node, node + 1, count - 1),
    passing(edges, b, end, node, node + 1, count - 1),
    a[count - 1],
    b[count - 1],
  )
}

proof fn add_moving(edges: [Edge], a: [Ratio], b: [Ratio], sum: [Ratio], count: Int) {
  require are_added(sum, a, b), sum.size == edges.size, count <= edges.size
  decreases count
  claim moving(edges, sum, count) == moving(edges, a, count).plus(moving(edges, b, count))

  if count <= 0 { return }
  add_moving(edges, a, b, sum, count - 1)
  (x, y, minutes) = (a[count - 1], b[count - 1], edges[count - 1].minutes.value())
  algebra.distribute(minutes, x, y)
  algebra.swap_middle(
    moving(edges, a, count - 1),
    moving(edges, b, count - 1),
    x.times(minutes),
    y.times(minutes),
  )
}

// Among the first `count` trips, going one destination further adds just those that are bound for
// it.
proof fn split_trips(graph: Graph, trips: [Trip], measure: Measure, destination: Int, count: Int) {
  require 0 <= count <= trips.size
  decreases count
  claim total(graph, bound_below(trips[..count], destination + 1), measure)
    == total(graph, bound_below(trips[..count], destination), measure)
      .plus(total(graph, rows_to(trips, destination, count).map(row => trips[row]), measure))

  if count == 0 { return }
  split_trips(graph, trips, measure, destination, count - 1)
  (earlier, last) = (trips[..count - 1], trips[count - 1])
  group = rows_to(trips, destination, count - 1).map(row => trips[row])
  one_more(graph, bound_below(earlier, destination + 1), last, measure)
  one_more(graph, bound_below(earlier, destination), last, measure)
  one_more(graph, group, last, measure)
  below = total(graph, bound_below(earlier, destination), measure)
  at = total(graph, group, measure)
  algebra.zero_and_one(below.plus(at))
  algebra.regroup_sum(below, at, share(graph, last, measure))
  algebra.regroup_sum(below, share(graph, last, measure), at)
}

proof fn one_more(graph: Graph, trips: [Trip], last: Trip, measure: Measure) {
  claim total(graph, trips + [last], measure)
    == total(graph, trips, measure).plus(share(graph, last, measure))
}
