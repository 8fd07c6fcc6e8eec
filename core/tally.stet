// What it means for many trips to be counted rightly. These definitions are for claims, and are
// never compiled.
import ./balance { entering, leaving }
import ./flow { Flow }
import ./graph { Graph }
import ./meaning { minutes_from, reaches }
import ./plan { Plan }
import ./ratio { Ratio, whole }
import ./search
import ./timing
import ./trip { Trip }

pub spec fn plan_for(graph: Graph, trip: Trip) -> Plan? {
  if trip.destination < graph.node_count {
    search.confirmed_plan(graph, trip.destination)
  } else {
    none
  }
}

pub spec fn is_unserved(graph: Graph, trip: Trip) -> Bool {
  trip.travelers > 0 and plan_for(graph, trip) is some(plan) and not reaches(plan, trip.origin)
}

// What to count of the travelers who are served: those who set out from a node, those who are bound
// for one, or their expected times.
pub spec type Measure = setting_out(Int) | arriving(Int) | minutes

pub spec fn share(graph: Graph, trip: Trip, measure: Measure) -> Ratio {
  if trip.travelers == 0 or is_unserved(graph, trip) { return whole(0) }
  match measure {
    :setting_out(node) => whole(if trip.origin == node { trip.travelers } else { 0 })
    :arriving(node) => whole(if trip.destination == node { trip.travelers } else { 0 })
    :minutes => {
      plan = plan_for(graph, trip) else return whole(0)
      whole(trip.travelers).times(minutes_from(plan, trip.origin))
    }
  }
}

pub spec fn total(graph: Graph, trips: [Trip], measure: Measure) -> Ratio {
  subtotal(graph, trips, measure, graph.node_count, trips.size)
}

// Adds up those of the first `count` trips whose destinations are below `limit`.
pub spec fn subtotal(
  graph: Graph,
  trips: [Trip],
  measure: Measure,
  limit: Int,
  count: Int,
) -> Ratio {
  require count <= trips.size
  decreases count

  if count <= 0 { return whole(0) }
  before = subtotal(graph, trips, measure, limit, count - 1)
  trip = trips[count - 1]
  if trip.destination < limit { before.plus(share(graph, trip, measure)) } else { before }
}

// The flow and the waiting are just those of the trips whose destinations are below `limit`.
pub spec fn accounts_for(
  graph: Graph,
  trips: [Trip],
  limit: Int,
  flow: Flow,
  waiting: Ratio,
) -> Bool {
  flow.nodes.size == graph.node_count
    and flow.edges.size == graph.edges.size
    and waiting.plus(timing.moving(graph.edges, flow.edges, graph.edges.size))
      == subtotal(graph, trips, :minutes, limit, trips.size)
    and every node, here in flow.nodes {
      here.value() == subtotal(graph, trips, :setting_out(node), limit, trips.size)
          .plus(entering(graph, flow.edges, node))
        and here.value() == subtotal(graph, trips, :arriving(node), limit, trips.size)
          .plus(leaving(graph, flow.edges, node))
    }
}
