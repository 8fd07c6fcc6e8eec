// Laws about several calls of the package. This file is only here for its proofs, and the package's
// users can't import it.
//
// The laws are under the numbers of their rules in README.md. A rule that's about just one call is
// claimed on that call, and its heading says where.
import ./core/advice
import ./core/algebra
import ./core/graph { Edge }
import ./core/meaning
import ./core/optimality
import ./core/ratio { Ratio, whole }
import ./core/riding
import ./core/tally
import ./hyperpath { Fraction, Frequency, Move, Network, Strategy, Way }

// Rule 1: what the advice accepts beats or ties waiting.

// Taking any move in a node's advice beats or ties waiting for the first of some other services and
// lines. That holds whichever they are: the others in the advice, all the rest, or any mix. They're
// given by their positions in the graph, where boarding a line is a service too.
pub fn a_move_beats_or_ties_waiting(strategy: Strategy, at: Str, others: [Int]) -> ProofOnly<Bool> {
  claim succeeds == strategy.network.nodes.has(at)
  claim if succeeds { result }

  graph = strategy.network.graph
  moves = strategy.advice(at)
  node = strategy.network.nodes.get(at) else panic("advice found it")
  var combined = Fraction(0), weighted = Fraction(0)
  for position, edge in graph.edges {
    invariant meaning.Sums { weight: combined.value(), minutes: weighted.value() }
      == meaning.waiting_sums(graph.edges, strategy.plan, others, node, position)

    if edge.from == node and others.has(position) and edge.mode is :service(frequency) {
      // Boarding a service that's a dead end could only make the wait worse.
      onward = strategy.plan.outlooks[edge.to]?.minutes else continue
      combined = combined.add(frequency)
      weighted = weighted.add(frequency.mul(edge.minutes.add(onward)))
    }
  }

  if combined.is_zero() { return proof_only(true) }  // None of them would ever come.
  wait = combined.inverse()
  by_waiting = Fraction(1).add(weighted).mul(wait)
  spec expected = meaning.minutes_from(strategy.plan, node)
  prove if meaning.reaches(strategy.plan, node) { expected.at_most(by_waiting.value()) } by {
    optimality.no_wait_is_quicker(graph, strategy.plan, others, node)
    algebra.dividing_keeps_order(
      expected,
      combined.value(),
      wait.value(),
      whole(1).plus(weighted.value()),
    )
  }

  spec positions = meaning.accepted_at(graph.edges, strategy.plan, node, graph.edges.size)
  spec var is_quick = true
  for i, move in moves {
    proof is_like_its_edge(strategy, node, move, positions[i])
    onward = strategy.expected_minutes(move.to) else return proof_only(false)
    spec by_taking = minutes_of(strategy.network, node, move).plus(onward.value())
    proof algebra.order_is_transitive(by_taking, expected, by_waiting.value())
    spec is_quick = is_quick and by_taking.at_most(by_waiting.value())
  }

  proof_only(is_quick)
}

// The law above is about `advice`. This one adds the same for a caller who goes by `chance`, and
// compares an edge with the node's own expected time: no edge that has a chance is slower than
// that.
pub fn an_accepted_edge_beats_or_ties(strategy: Strategy, id: Size, from: Str, to: Str) -> Bool {
  spec edges = strategy.network.graph.edges
  spec positions = strategy.network.positions

  proved require id < positions.size
  proved require strategy.network.nodes.get(from) == edges[positions[id]].from
  proved require strategy.network.nodes.get(to) == edges[positions[id]].to
  claim succeeds and result

  if strategy.chance(id).is_zero() { return true }
  here = strategy.expected_minutes(from) else return false
  there = strategy.expected_minutes(to) else return false
  strategy.network.graph.edges[strategy.network.positions[id]].minutes.add(there).compare(here) <= 0
}

// Rule 2: a node with a way to the destination has a time, and its chances add up to one. The
// claims on `Strategy.advice` say what it lists, and `the_advice_takes_the_expected_time` adds that
// up.

// An edge by its id, or a ride between two stops, which are counted along their line.
pub type Leg = edge(Size) | ride(line: Size, on: Size, off: Size)

// Nobody who has a way to the destination is told that there's none. The route is a list of legs,
// from the last to the first, and is followed for as long as they join up and run.
pub fn a_node_with_a_route_has_a_time(network: Network, destination: Str, route: [Leg]) -> Bool {
  claim succeeds == network.nodes.has(destination)
  claim if succeeds { result }

  strategy = network.strategy_to(destination)
  var here: Text = destination
  for leg in route {
    invariant network.nodes.has(here) and meaning.reaches(strategy.plan, network.nodes[here])

    match leg {
      :edge(id) => {
        edge = network.graph.edges[network.positions.get(id) else break]
        if network.nodes.get(here) != edge.to { break }
        if edge.mode is :service(frequency) and frequency.is_zero() { break }
        here = network.names[edge.from] else return false
      }
      :ride(number, on, off) => {
        line = network.lines.get(number) else break
        if not (on < off < line.stops.size) or network.nodes.get(here) != line.stops[off] { break }
        if line.frequency.is_zero() { break }
        proof riding.no_exit_is_quicker(network.graph, strategy.plan, line, on, off)
        here = network.names[line.stops[on]] else return false
      }
    }
  }

  strategy.expected_minutes(here) is not none
}

// The laws about advice never call `chance`. This one adds up what that call gives for every edge
// from a node, whether or not it's in the advice, along with the chances of the lines.
pub fn chances_add_up_to_one(network: Network, destination: Str, name: Str) -> ProofOnly<Bool> {
  claim succeeds == (network.nodes.has(name) and network.nodes.has(destination))
  claim if succeeds { result }

  strategy = network.strategy_to(destination)
  is_on_the_way = strategy.expected_minutes(name) is not none and name != destination
  node = network.nodes.get(name) else panic("expected_minutes found it")
  var total = Fraction(0)
  for position, edge in network.graph.edges {
    invariant total.value()
      == meaning.sums_at(network.graph.edges, strategy.plan, :by_chance, node, position).weight
    invariant is_on_the_way or total.value() == whole(0)

    proof algebra.zero_and_one(total.value())
    if edge.from != node { continue }
    total = total.add(match network.roles[position] {
      :edge(id) => strategy.chance(id)
      :line(_) => strategy.plan.chances[position]
    })
  }

  proof_only(total.value() == whole(if is_on_the_way { 1 } else { 0 }))
}

// Rule 3: adding to a network never makes a time worse.

pub fn adding_a_service_never_worsens_a_time(
  network: Network,
  origin: Str,
  destination: Str,
  from: Str,
  to: Str,
  travel_time: Duration,
  frequency: Frequency,
) -> ProofOnly<Bool> {
  claim succeeds == (network.nodes.has(origin) and network.nodes.has(destination))
  claim if succeeds { result }

  var larger = network
  _ = larger.add_service(from, to, travel_time, frequency) catch _ {}
  is_as_quick(larger, network, origin, destination)
}

pub fn adding_a_line_never_worsens_a_time(
  network: Network,
  origin: Str,
  destination: Str,
  name: Str,
  stops: [Str],
  rides: [Duration],
  frequency: Frequency,
) -> ProofOnly<Bool> {
  claim succeeds == (network.nodes.has(origin) and network.nodes.has(destination))
  claim if succeeds { result }

  var larger = network
  larger.add_line(name, stops, rides, frequency) catch _ {}
  is_as_quick(larger, network, origin, destination)
}

pub fn adding_a_walk_never_worsens_a_time(
  network: Network,
  origin: Str,
  destination: Str,
  from: Str,
  to: Str,
  travel_time: Duration,
) -> ProofOnly<Bool> {
  claim succeeds == (network.nodes.has(origin) and network.nodes.has(destination))
  claim if succeeds { result }

  var larger = network
  _ = larger.add_walk(from, to, travel_time) catch _ {}
  is_as_quick(larger, network, origin, destination)
}

fn is_as_quick(
  larger: Network,
  network: Network,
  origin: Str,
  destination: Str,
) -> ProofOnly<Bool> {
  proved require larger.includes(network)
  claim succeeds == (network.nodes.has(origin) and network.nodes.has(destination))
  claim if succeeds { result }

  earlier = network.strategy_to(destination)
  before = earlier.expected_minutes(origin)
  later = larger.strategy_to(destination)
  after = later.expected_minutes(origin)
  proof optimality.no_plan_is_quicker(
    larger.graph,
    later.plan,
    network.graph,
    earlier.plan,
    network.nodes[origin],
  )
  proof_only(is_no_worse(after, before))
}

// None stands for having no way to the destination.
spec fn is_no_worse(after: Fraction?, before: Fraction?) -> Bool {
  if before is some(limit) {
    after is some(minutes) and minutes.value().at_most(limit.value())
  }
}

// Rule 4: the expected time is what the advice takes, and no other advice is quicker. For other
// edges and lines, that's `no_plan_is_quicker`, in core/optimality.stet.

// The chances in a node's advice add up to one, and its expected time is its wait plus the average
// time by that advice. At the destination and where there's no way to it, there's no advice.
pub fn the_advice_takes_the_expected_time(strategy: Strategy, at: Str) -> ProofOnly<Bool> {
  spec graph = strategy.network.graph

  claim succeeds == strategy.network.nodes.has(at)
  claim if succeeds { result }

  moves = strategy.advice(at)
  (some(minutes), some(wait)) = (strategy.expected_minutes(at), strategy.wait_minutes(at))
    else return proof_only(moves.is_empty())

  spec node = strategy.network.nodes[at]
  if strategy.network.nodes.get(at) == strategy.plan.destination {
    return proof_only(moves.is_empty() and minutes.is_zero() and wait.is_zero())
  }

  spec positions = meaning.accepted_at(graph.edges, strategy.plan, node, graph.edges.size)
  spec var total = whole(0)
  spec var average = whole(0)
  for i, move in moves {
    invariant meaning.Sums { weight: total, minutes: average }
      == advice.sums_over(graph.edges, strategy.plan, positions, i)

    proof is_like_its_edge(strategy, node, move, positions[i])
    onward = strategy.expected_minutes(move.to) else return proof_only(false)
    spec by_move = minutes_of(strategy.network, node, move).plus(onward.value())
    spec total = total.plus(move.chance.value())
    spec average = average.plus(move.chance.value().times(by_move))
  }

  proof advice.accepted_edges_are_all(graph, strategy.plan, node, graph.edges.size)
  proof_only(total == whole(1) and minutes.value() == wait.value().plus(average))
}

// A walk is all of a node's advice, and there's no wait for it. The chance of a service or a line
// is its frequency times the wait. Since the chances add up to one, the wait is one over the
// combined frequency.
pub fn the_wait_fits_the_advice(strategy: Strategy, at: Str) -> ProofOnly<Bool> {
  claim succeeds == strategy.network.nodes.has(at)
  claim if succeeds { result }

  moves = strategy.advice(at)
  wait = strategy.wait_minutes(at) else return proof_only(moves.is_empty())
  spec graph = strategy.network.graph
  spec node = strategy.network.nodes[at]
  spec positions = meaning.accepted_at(graph.edges, strategy.plan, node, graph.edges.size)
  prove every i, move in moves {
    frequency_of(strategy.network, move.way) == rate_of(graph.edges[positions[i]])
      and if graph.edges[positions[i]].mode is :walk { moves.size == 1 }
  } by {
    is_like_its_edge(strategy, node, move, positions[i])
    if graph.edges[positions[i]].mode is :walk {
      advice.a_certain_edge_is_alone(graph, strategy.plan, node, positions[i])
    }
  }

  proof_only(
    every move in moves {
      if frequency_of(strategy.network, move.way) is some(frequency) {
        move.chance.value() != whole(0) and move.chance.value() == frequency.times(wait.value())
      } else {
        moves.size == 1 and wait.value() == whole(0)
      }
    }
  )
}

// Wherever a traveler gets on a line, the time that the strategy counts for that is at least as
// good as getting off at any later stop. So no advice is quicker by choosing other stops.
pub proof fn no_stop_is_better_to_get_off_at(
  strategy: Strategy,
  number: Size,
  on: Size,
  off: Size,
) {
  spec network = strategy.network

  require number < network.lines.size, on < off < network.lines[number].stops.size
  require meaning.reaches(strategy.plan, network.lines[number].stops[off])

  spec line = network.lines[number]
  spec boarding = network.graph.edges[line.getting_on(on)]
  claim boarding.from == line.stops[on] and rate_of(boarding) == line.frequency.value()
  claim meaning.reaches(strategy.plan, boarding.to)
  claim meaning.minutes_by(strategy.plan, boarding)
    .at_most(riding.minutes_aboard(line, strategy.plan, on, off))

  riding.no_exit_is_quicker(network.graph, strategy.plan, line, on, off)
}

// Rule 5: the advice never goes in a circle.

// Whichever move in the advice comes first, a traveler is never at the same node twice, and only
// runs out of advice at the destination.
pub fn the_advice_leads_to_the_destination(
  network: Network,
  origin: Str,
  destination: Str,
  picks: [Size],
) -> Bool {
  claim succeeds == (network.nodes.has(origin) and network.nodes.has(destination))
  claim if succeeds { result }

  strategy = network.strategy_to(destination)
  if strategy.expected_minutes(origin) is none { return true }
  var here: Text = origin, visited = List<Text>()
  for pick in picks {
    invariant network.nodes.has(here) and meaning.reaches(strategy.plan, network.nodes[here])
    invariant every name in visited {
      network.nodes.has(name)
        and meaning.rank_of(strategy.plan, network.nodes[name])
          > meaning.rank_of(strategy.plan, network.nodes[here])
    }

    if visited.has(here) { return false }
    moves = strategy.advice(here)
    proof advice.accepted_edges_are_all(
      network.graph,
      strategy.plan,
      network.nodes[here],
      network.graph.edges.size,
    )
    if moves.is_empty() { return here == destination }
    spec node = network.nodes[here]
    visited.push(here)
    move = moves[pick % moves.size]
    proof is_like_its_edge(strategy, node, move, strategy.accepted_at(node)[pick % moves.size])
    here = move.to
  }

  true
}

// Rule 6, that every traveler arrives, is claimed on `Strategy.loads` and `Strategy.spread`, in
// loads.stet.

// Rule 7, that a line's load adds up, is claimed on `Strategy.loads`, and on `Network.assign` in
// trips.stet.

// Rule 8: a table accounts for every traveler and every minute. That's claimed on `Network.assign`.

// The claims of `assign` judge each row by what its destination's strategy tells a caller: whether
// it's unserved, and otherwise how many set out and arrive, and their expected time.
pub fn a_row_goes_by_its_own_strategy(
  network: Network,
  origin: Str,
  destination: Str,
  count: Int,
) -> ProofOnly<Bool> {
  require count >= 0
  claim succeeds == (network.nodes.has(origin) and network.nodes.has(destination))
  claim if succeeds { result }

  minutes = network.strategy_to(destination).expected_minutes(origin)
  spec row = (origin, destination, count)
  spec served = whole(if minutes is none { 0 } else { count })
  spec time = if minutes is some(each) { each.value() } else { whole(0) }
  proof algebra.zero_and_one(time)
  proof_only(
    network.is_unserved(row) == (count > 0 and minutes is none)
      and network.trip_of(row) is some(trip)
      and tally.share(network.graph, trip, :setting_out(network.nodes[origin])) == served
      and tally.share(network.graph, trip, :arriving(network.nodes[destination])) == served
      and tally.share(network.graph, trip, :minutes) == served.times(time)
  )
}

// Rule 9, on whole travelers, is claimed on `LineLoad.rounded`, in whole_travelers.stet.

// Rule 10, that figures are exact, is claimed on the arithmetic in core/fraction.stet and
// core/sum.stet.

// This last law has no number.

// Whatever name or number a caller looks up in a strategy, they get an answer or a failure.
pub fn no_lookup_panics(strategy: Strategy, name: Str, id: Int) {
  claim never panics

  _ = strategy.expected_minutes(name) catch _ {}
  _ = strategy.wait_minutes(name) catch _ {}
  _ = strategy.choices(name) catch _ {}
  _ = strategy.advice(name) catch _ {}
  _ = strategy.chance(id) catch _ {}
}

// The laws about advice share these definitions, and one lemma.

// The time that a move from this node takes, by the times that were given for its edge or line.
spec fn minutes_of(network: Network, node: Int, move: Move) -> Ratio {
  match move.way {
    :edge(id) => {
      position = network.positions.get(id) else return whole(0)
      network.graph.edges[position].minutes.value()
    }
    :line(name) => {
      number = network.line_numbers.get(name) else return whole(0)
      line = network.lines[number]
      on = line.stops.find_where(stop => stop == node) else return whole(0)
      off = line.stops.find_last_where(stop => network.nodes.get(move.to) == stop)
        else return whole(0)
      riding.minutes_between(line, on, off)
    }
  }
}

// It's none for a walk.
spec fn frequency_of(network: Network, way: Way) -> Ratio? {
  match way {
    :edge(id) => {
      position = network.positions.get(id) else return none
      rate_of(network.graph.edges[position])
    }
    :line(name) => {
      number = network.line_numbers.get(name) else return none
      network.lines[number].frequency.value()
    }
  }
}

spec fn rate_of(edge: Edge) -> Ratio? {
  if edge.mode is :service(frequency) { frequency.value() } else { none }
}

// A move is just like its edge in the graph, though for a line that edge only goes to the next
// stop.
proof fn is_like_its_edge(strategy: Strategy, node: Int, move: Move, position: Int) {
  spec network = strategy.network
  spec plan = strategy.plan

  require hyperpath.is_named(network.names, node), strategy.accepted_at(node).has(position)
  require strategy.describes(move, position)

  claim frequency_of(network, move.way) == rate_of(network.graph.edges[position])
  claim network.nodes.get(move.to) is some(to)
    and meaning.reaches(plan, to)
    and meaning.rank_of(plan, to) < meaning.rank_of(plan, node)
    and minutes_of(network, node, move).plus(meaning.minutes_from(plan, to))
      == meaning.minutes_by(plan, network.graph.edges[position])

  :line(number) = network.roles[position] else return
  line = network.lines[number]
  on = line.stretch_boarded_by(position)
  prove 0 <= on < line.rides.size and line.stops[on] == node
  riding.the_ride_ends_at_the_exit(network.graph, plan, line, on)
  prove line.stops.find_where(stop => stop == node) == on
  prove line.stops.find_last_where(stop => network.nodes.get(move.to) == stop)
    == line.exit_from(plan, on)
  prove minutes_of(network, node, move)
    == riding.minutes_between(line, on, line.exit_from(plan, on))
}
