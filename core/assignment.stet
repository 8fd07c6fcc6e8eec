// Sends trips to many destinations through a graph, each by its own destination's best plan.
import ./check
import ./flow { Flow }
import ./fraction { Fraction }
import ./graph { Graph }
import ./plan { Plan }
import ./search

pub data Trip { origin: Size, destination: Size, travelers: Int } where travelers >= 0

// The flows of all the trips together, their minutes of waiting, and whether each trip has
// travelers with no way to go.
pub data Outcome { flow: Flow, waiting: Fraction, is_unserved: List<Bool> }

pub fn assign(graph: Graph, trips: [Trip]) -> Outcome {
  var outcome = Outcome {
    flow: Flow {
      nodes: List.filled(graph.node_count, Fraction(0)),
      edges: List.filled(graph.edges.size, Fraction(0)),
    },
    waiting: Fraction(0),
    is_unserved: List.filled(trips.size, false),
  }

  for destination, rows in by_destination(graph, trips) {
    if rows.is_empty() { continue }
    plan = search.best_plan(graph, destination)
    if not check.confirms(graph, plan) { panic("the search finds the best plan") }

    var starting = List.filled(graph.node_count, Fraction(0))
    for row in rows {
      Trip { origin, travelers, .. } = trips[row]
      if plan.outlooks[origin] is none {
        outcome.is_unserved[row] = true
      } else {
        starting[origin] = starting[origin].add(Fraction(travelers))
      }
    }

    counted = flow.follow(graph, plan, starting)
    outcome.waiting = outcome.waiting.add(waiting(plan, counted))
    add_each(edit outcome.flow.nodes, counted.nodes)
    add_each(edit outcome.flow.edges, counted.edges)
  }

  outcome
}

// Returns the positions of the trips to each node. One with no travelers needs no search.
fn by_destination(graph: Graph, trips: [Trip]) -> List<List<Size>> {
  var rows = List.filled(graph.node_count, List<Size>())
  for row, trip in trips {
    if trip.travelers > 0 { rows[trip.destination].push(row) }
  }

  rows
}

fn waiting(plan: Plan, counted: Flow) -> Fraction {
  var minutes = Fraction(0)
  for node, here in counted.nodes {
    if plan.outlooks[node] is some(outlook) and not outlook.wait.is_zero() {
      minutes = minutes.add(here.mul(outlook.wait))
    }
  }

  minutes
}

fn add_each(edit totals: List<Fraction>, counts: [Fraction]) {
  for i, count in counts {
    if not count.is_zero() { totals[i] = totals[i].add(count) }
  }
}
