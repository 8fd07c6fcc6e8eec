// Lemmas about a traveler who is aboard a line.
import ./advice
import ./algebra
import ./graph { Graph }
import ./line { Line }
import ./meaning { accepts, is_best, minutes_by, minutes_from, rank_of, reaches }
import ./plan { Plan }
import ./ratio { Ratio, whole }

// The ride times from one stop to a later one, both counted along the line.
pub spec fn minutes_between(line: Line, on: Int, off: Int) -> Ratio {
  decreases off - on

  if on >= off or not (0 <= on < line.rides.size) { return whole(0) }
  line.rides[on].value().plus(minutes_between(line, on + 1, off))
}

// The time to the destination for a traveler who rides from one stop, and gets off at another.
pub spec fn minutes_aboard(line: Line, plan: Plan, on: Int, off: Int) -> Ratio {
  require 0 <= off < line.stops.size

  minutes_between(line, on, off).plus(minutes_from(plan, line.stops[off]))
}

// A traveler who follows the plan from a stretch comes to the line's exit, in the time that's said.
pub proof fn the_ride_ends_at_the_exit(graph: Graph, plan: Plan, line: Line, stretch: Int) {
  spec node = line.aboard(stretch)
  spec off = line.exit_from(plan, stretch)

  require is_best(graph, plan), line.is_in(graph), not line.has_node(plan.destination)
  require 0 <= stretch < line.rides.size, reaches(plan, node)
  decreases line.rides.size - stretch

  claim reaches(plan, line.stops[off]) and rank_of(plan, line.stops[off]) < rank_of(plan, node)
  claim line.rides[stretch].value().plus(minutes_from(plan, node))
    == minutes_aboard(line, plan, stretch, off)

  split_ride(line, plan, stretch, off)
  if off > stretch + 1 {
    advice.a_walk_takes_the_expected_time(graph, plan, line.staying_on(stretch))
    the_ride_ends_at_the_exit(graph, plan, line, stretch + 1)
  } else {
    advice.an_edge_is_accepted(graph, plan, node)
    prove meaning.accepted_at(graph.edges, plan, node, graph.edges.size)[0]
      == line.getting_off(stretch)
    advice.a_walk_takes_the_expected_time(graph, plan, line.getting_off(stretch))
  }
}

// Getting off at any other stop would be no quicker.
pub proof fn no_exit_is_quicker(graph: Graph, plan: Plan, line: Line, stretch: Int, off: Int) {
  spec node = line.aboard(stretch)

  require is_best(graph, plan), line.is_in(graph)
  require 0 <= stretch < off <= line.rides.size, reaches(plan, line.stops[off])
  decreases off - stretch

  claim reaches(plan, node)
  claim line.rides[stretch].value()
    .plus(minutes_from(plan, node))
    .at_most(minutes_aboard(line, plan, stretch, off))

  split_ride(line, plan, stretch, off)
  if off > stretch + 1 { no_exit_is_quicker(graph, plan, line, stretch + 1, off) }
  edge = graph.edges[
    if off > stretch + 1 { line.staying_on(stretch) } else { line.getting_off(stretch) }
  ]
  onward = minutes_aboard(line, plan, stretch + 1, off)
  algebra.order_is_transitive(minutes_from(plan, node), minutes_by(plan, edge), onward)
  algebra.adding_keeps_order(minutes_from(plan, node), onward, line.rides[stretch].value())
}

proof fn split_ride(line: Line, plan: Plan, on: Int, off: Int) {
  require 0 <= on < off <= line.rides.size
  claim minutes_aboard(line, plan, on, off)
    == line.rides[on].value().plus(minutes_aboard(line, plan, on + 1, off))

  algebra.regroup_sum(
    line.rides[on].value(),
    minutes_between(line, on + 1, off),
    minutes_from(plan, line.stops[off]),
  )
}
