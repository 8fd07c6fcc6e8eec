// What it means for many trips to be counted rightly. These definitions are for claims, and are
// never compiled.
import ./balance { entering, leaving }
import ./graph { Graph }
import ./meaning { minutes_from, reaches }
import ./plan { Plan }
import ./ratio { Ratio, whole }
import ./search
import ./timing
import ./trip { Trip }

pub spec fn plan_for(graph: Graph, trip: Trip) -> Plan? {
  if trip.destination < graph.node_count {
    search.confirmed_plan(graph, trip.destination)
  } else {
    none
  }
}

pub spec fn is_unserved(graph: Graph, trip: Trip) -> Bool {
  trip.travelers > 0 and plan_for(graph, trip) is some(plan) and not reaches(plan, trip.origin)
}

// What to count of the travelers who are served: those who set out from a node, those who are bound
// for one, or their expected times.
pub spec type Measure = setting_out(Int) | arriving(Int) | minutes

pub spec fn share(graph: Graph, trip: Trip, measure: Measure) -> Ratio {
  if trip.travelers == 0 or is_unserved(graph, trip) { return whole(0) }
  match measure {
    :setting_out(node) => whole(if trip.origin == node { trip.travelers } else { 0 })
    :arriving(node) => whole(if trip.destination == node { trip.travelers } else { 0 })
    :minutes => {
      plan = plan_for(graph, trip) else return whole(0)
      whole(trip.travelers).times(minutes_from(plan, trip.origin))
    }
  }
}

pub spec fn total(graph: Graph, trips: [Trip], measure: Measure) -> Ratio {
  last = trips.last() else return whole(0)
  total(graph, trips[..trips.size - 1], measure).plus(share(graph, last, measure))
}

// The travelers at each node and on each edge, and the minutes that they spend waiting and moving.
pub spec data Figures { nodes: [Ratio], edges: [Ratio], waiting: Ratio, moving: Ratio }

// The figures are just those of these trips.
pub spec fn accounts_for(graph: Graph, trips: [Trip], figures: Figures) -> Bool {
  figures.nodes.size == graph.node_count
    and figures.edges.size == graph.edges.size
    and figures.moving == timing.moving(graph.edges, figures.edges, graph.edges.size)
    and figures.waiting.plus(figures.moving) == total(graph, trips, :minutes)
    and every node, here in figures.nodes {
      here == total(graph, trips, :setting_out(node)).plus(entering(graph, figures.edges, node))
        and here == total(graph, trips, :arriving(node)).plus(leaving(graph, figures.edges, node))
    }
}

pub spec fn Figures.are_zero(self) -> Bool {
  (every each in @nodes { each == whole(0) })
    and (every each in @edges { each == whole(0) })
    and @waiting == whole(0)
    and @moving == whole(0)
}

pub spec fn Figures.are_sums_of(self, a: Figures, b: Figures) -> Bool {
  are_added(@nodes, a.nodes, b.nodes)
    and are_added(@edges, a.edges, b.edges)
    and @waiting == a.waiting.plus(b.waiting)
    and @moving == a.moving.plus(b.moving)
}

// Each of `sums` is the item of `a` in its place, plus that of `b`.
pub spec fn are_added(sums: [Ratio], a: [Ratio], b: [Ratio]) -> Bool {
  a.size == sums.size and b.size == sums.size and every i, sum in sums { sum == a[i].plus(b[i]) }
}
