// Lemmas about placing the trips to one destination, and adding their flow to the others'.
part of assignment

// The positions of those of the first `count` trips that have travelers for this destination.
spec fn rows_to(trips: [Trip], destination: Int, count: Int) -> [Int] {
  require count <= trips.size
  decreases count
  claim every row in result {
    0 <= row < count and trips[row].destination == destination and trips[row].travelers > 0
  }

  claim every row in 0..count {
    if trips[row].destination == destination and trips[row].travelers > 0 { result.has(row) }
  }

  if count <= 0 { return [] }
  before = rows_to(trips, destination, count - 1)
  trip = trips[count - 1]
  if trip.destination == destination and trip.travelers > 0 { before + [count - 1] } else { before }
}

// Adds up the trips at the first `count` of these positions.
spec fn over(graph: Graph, trips: [Trip], rows: [Int], measure: Measure, count: Int) -> Ratio {
  require count <= rows.size
  decreases count

  if count <= 0 { return whole(0) }
  before = over(graph, trips, rows, measure, count - 1)
  trip = trips.get(rows[count - 1]) else return before
  before.plus(share(graph, trip, measure))
}

spec fn are_bound_by(graph: Graph, plan: Plan, trips: [Trip], rows: [Int]) -> Bool {
  meaning.is_best(graph, plan) and every row in rows {
    0 <= row < trips.size
      and trips[row].destination == plan.destination
      and tally.plan_for(graph, trips[row]) == some(plan)
  }
}

// What `place` counts by one plan is what the tally counts by each trip's own.
proof fn placed_as_tallied(
  graph: Graph,
  plan: Plan,
  trips: [Trip],
  rows: [Int],
  group: [Trip],
  node: Int,
) {
  require are_bound_by(graph, plan, trips, rows), group.size <= rows.size
  require every i, each in group { each == trips[rows[i]] }
  decreases group.size
  claim over(graph, trips, rows, :setting_out(node), group.size)
    == whole(served_from(plan, group, node))
  claim over(graph, trips, rows, :arriving(node), group.size)
    == whole(if node == plan.destination { served(plan, group) } else { 0 })
  claim over(graph, trips, rows, :minutes, group.size) == minutes_ahead(plan, group)

  last = group.last() else return
  earlier = group[..group.size - 1]
  placed_as_tallied(graph, plan, trips, rows, earlier, node)
  algebra.zero_and_one(meaning.minutes_from(plan, last.origin))
  algebra.commute(whole(0), meaning.minutes_from(plan, last.origin))
}

// The flow and the waiting are just those of the trips at these positions.
spec fn accounts_for_rows(
  graph: Graph,
  trips: [Trip],
  rows: [Int],
  counted: Flow,
  waiting: Ratio,
) -> Bool {
  counted.nodes.size == graph.node_count
    and counted.edges.size == graph.edges.size
    and waiting.plus(moving(graph.edges, counted.edges, graph.edges.size))
      == over(graph, trips, rows, :minutes, rows.size)
    and every node, here in counted.nodes {
      here.value() == over(graph, trips, rows, :setting_out(node), rows.size)
          .plus(entering(graph, counted.edges, node))
        and here.value() == over(graph, trips, rows, :arriving(node), rows.size)
          .plus(leaving(graph, counted.edges, node))
    }
}

proof fn follow_rows(
  graph: Graph,
  plan: Plan,
  trips: [Trip],
  rows: [Int],
  group: [Trip],
  starting: [Fraction],
  counted: Flow,
) {
  require are_bound_by(graph, plan, trips, rows), is_placed(plan, group, starting)
  require group.size == rows.size, every i, each in group { each == trips[rows[i]] }
  require balance.follows(graph, plan, starting, counted)
  claim accounts_for_rows(
    graph,
    trips,
    rows,
    counted,
    timing.waiting(plan, counted.nodes, graph.node_count),
  )

  conservation.everybody_arrives(graph, plan, starting, counted)
  timing.the_promised_time_is_spent(graph, plan, starting, counted)
  placed_as_tallied(graph, plan, trips, rows, group, 0)
  prove every node, here in counted.nodes {
    here.value() == over(graph, trips, rows, :setting_out(node), rows.size)
        .plus(entering(graph, counted.edges, node))
      and here.value() == over(graph, trips, rows, :arriving(node), rows.size)
        .plus(leaving(graph, counted.edges, node))
  } by {
    placed_as_tallied(graph, plan, trips, rows, group, node)
    algebra.zero_and_one(here.value())
    algebra.commute(here.value(), whole(0))
  }
}

// These three are `accounts_for`, `passing` and `moving` for sums that have no totals yet.

spec fn has_counted(graph: Graph, trips: [Trip], limit: Int, sum: FlowSum, waiting: Ratio) -> Bool {
  sum.nodes.size == graph.node_count
    and sum.edges.size == graph.edges.size
    and waiting.plus(moving_so_far(graph.edges, sum.edges, graph.edges.size))
      == subtotal(graph, trips, :minutes, limit, trips.size)
    and every node, here in sum.nodes {
      here.value() == subtotal(graph, trips, :setting_out(node), limit, trips.size)
          .plus(passing_so_far(graph.edges, sum.edges, :to, node, graph.edges.size))
        and here.value() == subtotal(graph, trips, :arriving(node), limit, trips.size)
          .plus(passing_so_far(graph.edges, sum.edges, :from, node, graph.edges.size))
    }
}

spec fn passing_so_far(edges: [Edge], taking: [Sum], end: End, node: Int, count: Int) -> Ratio {
  require count <= edges.size, taking.size == edges.size
  decreases count

  if count <= 0 { return whole(0) }
  before = passing_so_far(edges, taking, end, node, count - 1)
  at = if end is :from { edges[count - 1].from } else { edges[count - 1].to }
  if at == node { before.plus(taking[count - 1].value()) } else { before }
}

spec fn moving_so_far(edges: [Edge], taking: [Sum], count: Int) -> Ratio {
  require count <= edges.size, taking.size == edges.size
  decreases count

  if count <= 0 { return whole(0) }
  moving_so_far(edges, taking, count - 1)
    .plus(taking[count - 1].value().times(edges[count - 1].minutes.value()))
}

spec fn are_totals(totals: [Fraction], sums: [Sum]) -> Bool {
  totals.size == sums.size and every i, total in totals { total.value() == sums[i].value() }
}

// What held of the sums holds of their totals.
proof fn finish(graph: Graph, trips: [Trip], sum: FlowSum, waiting: Ratio, all: Flow) {
  require has_counted(graph, trips, graph.node_count, sum, waiting)
  require are_totals(all.nodes, sum.nodes), are_totals(all.edges, sum.edges)
  claim accounts_for(graph, trips, graph.node_count, all, waiting)
  claim moving(graph.edges, all.edges, graph.edges.size)
    == moving_so_far(graph.edges, sum.edges, graph.edges.size)

  totals_agree(graph.edges, all.edges, sum.edges, 0, graph.edges.size)
  prove every node in 0..graph.node_count {
    entering(graph, all.edges, node)
        == passing_so_far(graph.edges, sum.edges, :to, node, graph.edges.size)
      and leaving(graph, all.edges, node)
        == passing_so_far(graph.edges, sum.edges, :from, node, graph.edges.size)
  } by {
    totals_agree(graph.edges, all.edges, sum.edges, node, graph.edges.size)
  }
}

proof fn totals_agree(edges: [Edge], totals: [Fraction], sums: [Sum], node: Int, count: Int) {
  require are_totals(totals, sums), sums.size == edges.size, count <= edges.size
  decreases count
  claim moving(edges, totals, count) == moving_so_far(edges, sums, count)
  claim passing(edges, totals, :to, node, node + 1, count)
    == passing_so_far(edges, sums, :to, node, count)
  claim passing(edges, totals, :from, node, node + 1, count)
    == passing_so_far(edges, sums, :from, node, count)

  if count > 0 { totals_agree(edges, totals, sums, node, count - 1) }
}

proof fn start(graph: Graph, trips: [Trip], total: FlowSum) {
  require total.nodes.size == graph.node_count, total.edges.size == graph.edges.size
  require every each in total.nodes { each.value() == whole(0) }
  require every each in total.edges { each.value() == whole(0) }
  claim has_counted(graph, trips, 0, total, whole(0))
  claim moving_so_far(graph.edges, total.edges, graph.edges.size) == whole(0).plus(whole(0))

  nobody_moves(graph.edges, total.edges, 0, graph.edges.size)
  split_trips(graph, trips, :minutes, 0, trips.size)
  prove every node in 0..graph.node_count {
    passing_so_far(graph.edges, total.edges, :to, node, graph.edges.size) == whole(0)
      and passing_so_far(graph.edges, total.edges, :from, node, graph.edges.size) == whole(0)
      and subtotal(graph, trips, :setting_out(node), 0, trips.size) == whole(0)
      and subtotal(graph, trips, :arriving(node), 0, trips.size) == whole(0)
  } by {
    nobody_moves(graph.edges, total.edges, node, graph.edges.size)
    split_trips(graph, trips, :setting_out(node), 0, trips.size)
    split_trips(graph, trips, :arriving(node), 0, trips.size)
  }
}

proof fn nobody_moves(edges: [Edge], taking: [Sum], node: Int, count: Int) {
  require count <= edges.size,
    taking.size == edges.size,
    every each in taking { each.value() == whole(0) }
  decreases count
  claim moving_so_far(edges, taking, count) == whole(0)
  claim passing_so_far(edges, taking, :to, node, count) == whole(0)
  claim passing_so_far(edges, taking, :from, node, count) == whole(0)

  if count > 0 { nobody_moves(edges, taking, node, count - 1) }
}

// A destination that has no travelers adds nothing.
proof fn skip(graph: Graph, trips: [Trip], destination: Int, total: FlowSum, waiting: Ratio) {
  require has_counted(graph, trips, destination, total, waiting)
  require rows_to(trips, destination, trips.size).size == 0
  claim has_counted(graph, trips, destination + 1, total, waiting)

  prove every measure: Measure {
    subtotal(graph, trips, measure, destination + 1, trips.size)
      == subtotal(graph, trips, measure, destination, trips.size)
  } by {
    split_trips(graph, trips, measure, destination, trips.size)
    algebra.zero_and_one(subtotal(graph, trips, measure, destination, trips.size))
  }
}

proof fn add_destination(
  graph: Graph,
  trips: [Trip],
  destination: Int,
  before: FlowSum,
  waited: Ratio,
  counted: Flow,
  waiting: Ratio,
  after: FlowSum,
) {
  spec rows = rows_to(trips, destination, trips.size)

  require has_counted(graph, trips, destination, before, waited)
  require accounts_for_rows(graph, trips, rows, counted, waiting)
  require is_sum(after.nodes, before.nodes, counted.nodes),
    is_sum(after.edges, before.edges, counted.edges)

  claim has_counted(graph, trips, destination + 1, after, waited.plus(waiting))
  claim moving_so_far(graph.edges, after.edges, graph.edges.size)
    == moving_so_far(graph.edges, before.edges, graph.edges.size)
      .plus(moving(graph.edges, counted.edges, graph.edges.size))

  edges = graph.edges
  split_trips(graph, trips, :minutes, destination, trips.size)
  add_moving(edges, before.edges, counted.edges, after.edges, edges.size)
  algebra.swap_middle(
    waited,
    waiting,
    moving_so_far(edges, before.edges, edges.size),
    moving(edges, counted.edges, edges.size),
  )
  prove every node, here in after.nodes {
    here.value() == subtotal(graph, trips, :setting_out(node), destination + 1, trips.size)
        .plus(passing_so_far(graph.edges, after.edges, :to, node, graph.edges.size))
      and here.value() == subtotal(graph, trips, :arriving(node), destination + 1, trips.size)
        .plus(passing_so_far(graph.edges, after.edges, :from, node, graph.edges.size))
  } by {
    add_at_node(
      graph,
      trips,
      destination,
      before.edges,
      counted.edges,
      after.edges,
      :setting_out(node),
      :to,
      node,
    )
    add_at_node(
      graph,
      trips,
      destination,
      before.edges,
      counted.edges,
      after.edges,
      :arriving(node),
      :from,
      node,
    )
  }
}

proof fn add_at_node(
  graph: Graph,
  trips: [Trip],
  destination: Int,
  a: [Sum],
  b: [Fraction],
  sum: [Sum],
  measure: Measure,
  end: End,
  node: Int,
) {
  spec rows = rows_to(trips, destination, trips.size)
  spec earlier = subtotal(graph, trips, measure, destination, trips.size)
  spec added = over(graph, trips, rows, measure, rows.size)
  spec on_a = passing_so_far(graph.edges, a, end, node, graph.edges.size)
  spec on_b = passing(graph.edges, b, end, node, node + 1, graph.edges.size)

  require is_sum(sum, a, b), sum.size == graph.edges.size

  claim subtotal(graph, trips, measure, destination + 1, trips.size)
      .plus(passing_so_far(graph.edges, sum, end, node, graph.edges.size))
    == earlier.plus(on_a).plus(added.plus(on_b))

  split_trips(graph, trips, measure, destination, trips.size)
  add_passing(graph.edges, a, b, sum, end, node, graph.edges.size)
  algebra.swap_middle(earlier, added, on_a, on_b)
}

spec fn is_sum(sum: [Sum], a: [Sum], b: [Fraction]) -> Bool {
  a.size == sum.size
    and b.size == sum.size
    and every i, each in sum { each.value() == a[i].value().plus(b[i].value()) }
}

proof fn add_passing(
  edges: [Edge],
  a: [Sum],
  b: [Fraction],
  sum: [Sum],
  end: End,
  node: Int,
  count: Int,
) {
  require is_sum(sum, a, b), sum.size == edges.size, count <= edges.size
  decreases count
  claim passing_so_far(edges, sum, end, node, count)
    == passing_so_far(edges, a, end, node, count)
      .plus(passing(edges, b, end, node, node + 1, count))

  if count <= 0 { return }
  add_passing(edges, a, b, sum, end, node, count - 1)
  algebra.swap_middle(
    passing_so_far(edges, a, end, node, count - 1),
    passing(edges, b, end, node, node + 1, count - 1),
    a[count - 1].value(),
    balance.value_at(b, count - 1),
  )
}

proof fn add_moving(edges: [Edge], a: [Sum], b: [Fraction], sum: [Sum], count: Int) {
  require is_sum(sum, a, b), sum.size == edges.size, count <= edges.size
  decreases count
  claim moving_so_far(edges, sum, count)
    == moving_so_far(edges, a, count).plus(moving(edges, b, count))

  if count <= 0 { return }
  add_moving(edges, a, b, sum, count - 1)
  (x, y, minutes) = (a[count - 1].value(), b[count - 1].value(), edges[count - 1].minutes.value())
  algebra.distribute(minutes, x, y)
  algebra.commute(minutes, x.plus(y))
  algebra.swap_middle(
    moving_so_far(edges, a, count - 1),
    moving(edges, b, count - 1),
    x.times(minutes),
    y.times(minutes),
  )
}

proof fn split_trips(graph: Graph, trips: [Trip], measure: Measure, destination: Int, count: Int) {
  spec rows = rows_to(trips, destination, count)

  require count <= trips.size
  decreases count

  claim subtotal(graph, trips, measure, 0, count) == whole(0)
  claim subtotal(graph, trips, measure, destination + 1, count)
    == subtotal(graph, trips, measure, destination, count)
      .plus(over(graph, trips, rows, measure, rows.size))

  if count <= 0 { return }
  split_trips(graph, trips, measure, destination, count - 1)
  earlier = rows_to(trips, destination, count - 1)
  later_rows_add_nothing(graph, trips, earlier, rows, measure, earlier.size)
  below = subtotal(graph, trips, measure, destination, count - 1)
  at = over(graph, trips, earlier, measure, earlier.size)
  last = share(graph, trips[count - 1], measure)
  algebra.zero_and_one(below.plus(at))
  algebra.regroup_sum(below, at, last)
  algebra.regroup_sum(below, last, at)
}

proof fn later_rows_add_nothing(
  graph: Graph,
  trips: [Trip],
  rows: [Int],
  longer: [Int],
  measure: Measure,
  count: Int,
) {
  require rows.is_prefix_of(longer), count <= rows.size
  decreases count
  claim over(graph, trips, longer, measure, count) == over(graph, trips, rows, measure, count)

  if count > 0 {
    later_rows_add_nothing(graph, trips, rows, longer, measure, count - 1)
  }
}
