// Sends trips to many destinations through a graph, each by its own destination's best plan.
part proofs/assignment

import ./algebra
import ./balance { End, entering, leaving, passing }
import ./conservation
import ./flow { Flow }
import ./fraction { Fraction, Sum }
import ./graph { Edge, Graph }
import ./meaning
import ./plan { Plan }
import ./ratio { Ratio, whole }
import ./search
import ./tally { Measure, accounts_for, share, subtotal }
import ./timing { moving }
import ./trip { Trip, is_placed, minutes_ahead, place, served, served_from }

// The flows of all the trips together, their minutes and boardings, and whether each trip has
// travelers with no way to go.
pub data Outcome {
  flow: Flow,
  waiting: Fraction,
  riding: Fraction,
  walking: Fraction,
  boardings: Fraction,
  is_unserved: List<Bool>,
}

// The flows to several destinations, while they're being added up.
type FlowSum { nodes: List<Sum>, edges: List<Sum> }

// `is_on_foot` says of each edge whether its minutes count as walking or as riding.
pub fn assign(graph: Graph, is_on_foot: [Bool], trips: [Trip]) -> Outcome {
  proved require are_in(graph, trips) and is_on_foot.size == graph.edges.size
  claim accounts_for(graph, trips, graph.node_count, result.flow, result.waiting.value())
  claim result.riding.value().plus(result.walking.value())
    == moving(graph.edges, result.flow.edges, graph.edges.size)
  claim result.is_unserved.size == trips.size
  claim every row, trip in trips { result.is_unserved[row] == tally.is_unserved(graph, trip) }

  // Each destination has chances of its own, so their denominators have little in common.
  var total = FlowSum {
    nodes: List.filled(graph.node_count, Sum(:after_each_join)),
    edges: List.filled(graph.edges.size, Sum(:after_each_join)),
  }

  // Minutes and boardings are worked out for each destination, while its counts are still short.
  var waiting = Sum(:after_each_join), riding = Sum(:after_each_join)
  var walking = Sum(:after_each_join), boardings = Sum(:after_each_join)
  var is_unserved = List.filled(trips.size, false)
  proof start(graph, trips, total)
  for destination, rows in by_destination(graph, trips) {
    // The trips to the earlier destinations are counted or marked, and no others.
    invariant has_counted(graph, trips, destination, total, waiting.value())
    invariant riding.value().plus(walking.value())
      == moving_so_far(graph.edges, total.edges, graph.edges.size)
    invariant every row, trip in trips {
      is_unserved[row] == (trip.destination < destination and tally.is_unserved(graph, trip))
    }

    if rows.is_empty() {
      proof skip(graph, trips, destination, total, waiting.value())
      continue
    }

    plan = search.confirmed_plan(graph, destination) else panic("the search finds the best plan")
    for at, row in rows {
      invariant every other, trip in trips {
        is_unserved[other]
          == ((trip.destination < destination or rows[..at].has(other))
            and tally.is_unserved(graph, trip))
      }

      is_unserved[row] = plan.outlooks[trips[row].origin] is none
    }

    group = rows.map(row => trips[row])
    starting = place(plan, group)
    spec placed = starting
    counted = flow.follow(graph, plan, starting)
    proof follow_rows(graph, plan, trips, rows, group, placed, counted)

    spec before = total
    spec waited = waiting.value()
    (waits, boarded) = waiting_and_boardings(plan, counted.nodes)
    (rides, walks) = riding_and_walking(graph.edges, is_on_foot, counted.edges)
    proof algebra.swap_middle(riding.value(), walking.value(), rides.value(), walks.value())
    waiting.add(waits)
    riding.add(rides)
    walking.add(walks)
    boardings.add(boarded)
    add_each(edit total.nodes, counted.nodes)
    add_each(edit total.edges, counted.edges)
    proof add_destination(
      graph,
      trips,
      destination,
      before,
      waited,
      counted,
      timing.waiting(plan, counted.nodes, graph.node_count),
      total,
    )
  }

  spec summed = total
  FlowSum { nodes, edges } = take total
  all = Flow { nodes: total_each(nodes), edges: total_each(edges) }
  proof finish(graph, trips, summed, waiting.value(), all)
  Outcome {
    flow: all,
    waiting: waiting.total(),
    riding: riding.total(),
    walking: walking.total(),
    boardings: boardings.total(),
    is_unserved,
  }
}

// Returns the positions of the trips to each node. One with no travelers needs no search.
fn by_destination(graph: Graph, trips: [Trip]) -> List<List<Size>> {
  proved require are_in(graph, trips)
  claim result.size == graph.node_count
  claim every node, rows in result { rows == rows_to(trips, node, trips.size) }

  var rows = List.filled(graph.node_count, List<Size>())
  for row, trip in trips {
    if trip.travelers > 0 { rows[trip.destination].push(row) }
  }

  rows
}

// Everybody who waits at a node boards there, and nobody boards without waiting. One plan's counts
// all come from the same chances, so their denominators have much in common.
fn waiting_and_boardings(plan: Plan, present: [Fraction]) -> (Fraction, Fraction) {
  require present.size == plan.outlooks.size
  claim result.0.value() == timing.waiting(plan, present, present.size)

  var minutes = Sum(:at_the_end), boardings = Sum(:at_the_end)
  for node, here in present {
    invariant minutes.value() == timing.waiting(plan, present, node)

    proof algebra.zero_and_one(here.value())
    proof algebra.zero_and_one(minutes.value())
    if plan.outlooks[node] is some(outlook) and not outlook.wait.is_zero() {
      minutes.add(here.mul(outlook.wait))
      boardings.add(here)
    }
  }

  (minutes.total(), boardings.total())
}

fn riding_and_walking(
  edges: [Edge],
  is_on_foot: [Bool],
  taking: [Fraction],
) -> (Fraction, Fraction) {
  require is_on_foot.size == edges.size, taking.size == edges.size
  claim result.0.value().plus(result.1.value()) == moving(edges, taking, edges.size)

  var riding = Sum(:at_the_end), walking = Sum(:at_the_end)
  for position, edge in edges {
    invariant riding.value().plus(walking.value()) == moving(edges, taking, position)

    proof algebra.zero_and_one(edge.minutes.value())
    proof algebra.zero_and_one(taking[position].value())
    proof algebra.commute(whole(0), edge.minutes.value())
    proof algebra.zero_and_one(moving(edges, taking, position))
    if taking[position].is_zero() or edge.minutes.is_zero() { continue }
    minutes = taking[position].mul(edge.minutes)
    proof algebra.regroup_sum(riding.value(), walking.value(), minutes.value())
    proof algebra.regroup_sum(riding.value(), minutes.value(), walking.value())
    if is_on_foot[position] { walking.add(minutes) } else { riding.add(minutes) }
  }

  (riding.total(), walking.total())
}

fn add_each(edit sums: List<Sum>, counts: [Fraction]) {
  require sums.size == counts.size
  claim is_sum(sums, old sums, counts)

  for i, count in counts {
    proof algebra.zero_and_one(sums[i].value())
    if not count.is_zero() { sums[i].add(count) }
  }
}

// This uses the sums up, so that their digits are never held twice.
fn total_each(take sums: List<Sum>) -> List<Fraction> {
  claim are_totals(result, old sums)

  var totals = List<Fraction>()
  for sum in take sums { totals.push(sum.total()) }

  totals
}

pub spec fn are_in(graph: Graph, trips: [Trip]) -> Bool {
  every trip in trips {
    trip.origin < graph.node_count and trip.destination < graph.node_count
  }
}
