// Sends trips to many destinations through a graph, each by its own destination's best plan.
part proofs/assignment

import ./algebra
import ./balance { End, entering, leaving, passing }
import ./conservation
import ./flow
import ./fraction { Fraction }
import ./graph { Edge, Graph }
import ./meaning
import ./plan { Plan }
import ./ratio { Ratio, whole }
import ./search
import ./tally { Figures, Measure, accounts_for, are_added, share, total }
import ./timing { moving }
import ./trip { Trip, is_placed, minutes_ahead, place, served, served_from }
import ./usage { Usage, UsageSum }

// The usage of all the trips together, and whether each has travelers with no way to go.
pub data Outcome { usage: Usage, is_unserved: List<Bool> }

// `is_on_foot` says of each edge whether its minutes count as walking or as riding.
pub fn assign(graph: Graph, is_on_foot: [Bool], trips: [Trip]) -> Outcome {
  proved require are_in(graph, trips) and is_on_foot.size == graph.edges.size
  claim accounts_for(graph, trips, result.usage.figures())
  claim result.is_unserved.size == trips.size
  claim every row, trip in trips { result.is_unserved[row] == tally.is_unserved(graph, trip) }

  var sum = UsageSum(graph), is_unserved = List.filled(trips.size, false)
  proof start(graph, trips, sum.figures())
  for destination, rows in by_destination(graph, trips) {
    // The trips to the earlier destinations are counted or marked, and no others.
    invariant accounts_for(graph, bound_below(trips, destination), sum.figures())
    invariant every row, trip in trips {
      is_unserved[row] == (trip.destination < destination and tally.is_unserved(graph, trip))
    }

    spec before = sum.figures()
    if rows.is_empty() {
      proof skip(graph, trips, destination, before)
      continue
    }

    plan = search.confirmed_plan(graph, destination) else panic("the search finds the best plan")
    mark_cut_off(edit is_unserved, plan, trips, rows)
    used = send(graph, is_on_foot, plan, rows.map(row => trips[row]))
    sum.add(used)
    proof add_destination(graph, trips, destination, before, used.figures(), sum.figures())
  }

  proof finish(graph, trips, sum.figures())
  Outcome { usage: sum.total(), is_unserved }
}

// Returns the rows of the trips to each node. One with no travelers needs no search.
fn by_destination(graph: Graph, trips: [Trip]) -> List<List<Size>> {
  proved require are_in(graph, trips)
  claim result.size == graph.node_count
  claim every node, rows in result { rows == rows_to(trips, node, trips.size) }

  var rows = List.filled(graph.node_count, List<Size>())
  for row, trip in trips {
    if trip.travelers > 0 { rows[trip.destination].push(row) }
  }

  rows
}

fn mark_cut_off(edit marks: List<Bool>, plan: Plan, trips: [Trip], rows: [Size]) {
  proved require marks.size == trips.size
  proved require every row in rows { row < trips.size and trips[row].origin < plan.outlooks.size }
  claim marks.size == trips.size
  claim every row, trip in trips {
    marks[row]
      == if rows.has(row) { not meaning.reaches(plan, trip.origin) } else { (old marks)[row] }
  }

  for row in rows { marks[row] = plan.outlooks[trips[row].origin] is none }
}

// Sends trips that all have this plan's destination.
fn send(graph: Graph, is_on_foot: [Bool], plan: Plan, trips: [Trip]) -> Usage {
  proved require are_in(graph, trips) and are_bound_by(graph, plan, trips)
  proved require is_on_foot.size == graph.edges.size
  claim accounts_for(graph, trips, result.figures())

  starting = place(plan, trips)
  spec placed = starting
  used = usage.of_flow(graph, is_on_foot, plan, flow.follow(graph, plan, starting))
  proof follow_trips(graph, plan, trips, placed, used)
  used
}

pub spec fn are_in(graph: Graph, trips: [Trip]) -> Bool {
  every trip in trips {
    trip.origin < graph.node_count and trip.destination < graph.node_count
  }
}

spec fn are_bound_by(graph: Graph, plan: Plan, trips: [Trip]) -> Bool {
  meaning.is_best(graph, plan) and every trip in trips {
    trip.destination == plan.destination and tally.plan_for(graph, trip) == some(plan)
  }
}
