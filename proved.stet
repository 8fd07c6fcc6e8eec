// Laws about several calls of the package. This file is only here for its proofs, and the package's
// users can't import it.
import ./core/advice
import ./core/algebra
import ./core/meaning
import ./core/optimality
import ./core/ratio { whole }
import ./hyperpath { Fraction, Frequency, Network, Strategy }

pub fn chances_add_up_to_one(network: Network, destination: Str, name: Str) -> ProofOnly<Bool> {
  claim succeeds == (network.nodes.has(name) and network.nodes.has(destination))
  claim if succeeds { result }

  strategy = network.strategy_to(destination)
  is_on_the_way = strategy.expected_minutes(name) is not none and name != destination
  node = network.nodes.get(name) else panic("expected_minutes found it")
  var total = Fraction(0)
  for id, edge in network.graph.edges {
    invariant total.value()
      == meaning.sums_at(network.graph.edges, strategy.plan, :by_chance, node, id).weight
    invariant is_on_the_way or total.value() == whole(0)

    proof algebra.zero_and_one(total.value())
    if edge.from == node { total = total.add(strategy.chance(id)) }
  }

  proof_only(total.value() == whole(if is_on_the_way { 1 } else { 0 }))
}

// Nobody who has a way to the destination is told that there's none. The route is a list of edges,
// from the last to the first, and is followed for as long as they join up and run.
pub fn a_node_with_a_route_has_a_time(network: Network, destination: Str, route: [Size]) -> Bool {
  claim succeeds == network.nodes.has(destination)
  claim if succeeds { result }

  strategy = network.strategy_to(destination)
  var here: Text = destination
  for id in route {
    invariant network.nodes.has(here) and meaning.reaches(strategy.plan, network.nodes[here])

    edge = network.graph.edges.get(id) else break
    if network.nodes.get(here) != edge.to { break }
    if edge.mode is :service(frequency) and frequency.is_zero() { break }
    here = network.names[edge.from] else break
  }

  strategy.expected_minutes(here) is not none
}

// The chances in a node's choices add up to one, and its expected time is its wait plus the average
// time by those choices. At the destination and where there's no way to it, there are no choices.
pub fn the_choices_take_the_expected_time(strategy: Strategy, at: Str) -> ProofOnly<Bool> {
  spec graph = strategy.network.graph

  claim succeeds == strategy.network.nodes.has(at)
  claim if succeeds { result }

  choices = strategy.choices(at)
  (some(minutes), some(wait)) = (strategy.expected_minutes(at), strategy.wait_minutes(at))
    else return proof_only(choices.is_empty())

  spec node = strategy.network.nodes[at]
  if strategy.network.nodes.get(at) == strategy.plan.destination {
    return proof_only(choices.is_empty() and minutes.is_zero() and wait.is_zero())
  }

  spec ids = meaning.accepted_at(graph.edges, strategy.plan, node, graph.edges.size)
  var total = Fraction(0), average = Fraction(0)
  for i, choice in choices {
    invariant meaning.Sums { weight: total.value(), minutes: average.value() }
      == advice.sums_over(graph.edges, strategy.plan, ids, i)

    prove choice.edge == ids[i]
    onward = strategy.expected_minutes(choice.to) else return proof_only(false)
    total = total.add(choice.chance)
    average =
      average.add(choice.chance.mul(strategy.network.graph.edges[choice.edge].minutes.add(onward)))
  }

  proof advice.accepted_edges_are_all(graph, strategy.plan, node, graph.edges.size)
  proof_only(total.value() == whole(1) and minutes.value() == wait.value().plus(average.value()))
}

// A walk is a node's only choice, and there's no wait for it. A service's chance is its frequency
// times the wait. Since the chances add up to one, the wait is one over the combined frequency.
pub fn the_wait_fits_the_choices(strategy: Strategy, at: Str) -> ProofOnly<Bool> {
  claim succeeds == strategy.network.nodes.has(at)
  claim if succeeds { result }

  choices = strategy.choices(at)
  wait = strategy.wait_minutes(at) else return proof_only(choices.is_empty())
  spec graph = strategy.network.graph
  spec node = strategy.network.nodes[at]
  spec ids = meaning.accepted_at(graph.edges, strategy.plan, node, graph.edges.size)
  prove every i, choice in choices {
    choice.edge == ids[i] and if graph.edges[choice.edge].mode is :walk { choices.size == 1 }
  } by {
    if graph.edges[choice.edge].mode is :walk {
      prove choice.edge == ids[i]
      advice.a_certain_edge_is_alone(graph, strategy.plan, node, choice.edge)
    }
  }

  proof_only(
    every choice in choices {
      match graph.edges[choice.edge].mode {
        :walk => choices.size == 1 and wait.value() == whole(0)
        :service(frequency) => choice.chance.value() != whole(0)
          and choice.chance.value() == frequency.value().times(wait.value())
      }
    }
  )
}

// Whichever of the choices come first, a traveler is never at the same node twice, and only runs
// out of choices at the destination.
pub fn the_choices_lead_to_the_destination(
  network: Network,
  origin: Str,
  destination: Str,
  picks: [Size],
) -> Bool {
  claim succeeds == (network.nodes.has(origin) and network.nodes.has(destination))
  claim if succeeds { result }

  strategy = network.strategy_to(destination)
  if strategy.expected_minutes(origin) is none { return true }
  var here: Text = origin, visited = List<Text>()
  for pick in picks {
    invariant network.nodes.has(here) and meaning.reaches(strategy.plan, network.nodes[here])
    invariant every name in visited {
      network.nodes.has(name)
        and meaning.rank_of(strategy.plan, network.nodes[name])
          > meaning.rank_of(strategy.plan, network.nodes[here])
    }

    if visited.has(here) { return false }
    choices = strategy.choices(here)
    proof advice.accepted_edges_are_all(
      network.graph,
      strategy.plan,
      network.nodes[here],
      network.graph.edges.size,
    )
    if choices.is_empty() { return here == destination }
    visited.push(here)
    here = choices[pick % choices.size].to
  }

  true
}

pub fn an_accepted_edge_beats_or_ties(strategy: Strategy, id: Size, from: Str, to: Str) -> Bool {
  spec edges = strategy.network.graph.edges

  proved require id < edges.size
  proved require strategy.network.nodes.get(from) == edges[id].from
  proved require strategy.network.nodes.get(to) == edges[id].to
  claim succeeds and result

  if strategy.chance(id).is_zero() { return true }
  here = strategy.expected_minutes(from) else return false
  there = strategy.expected_minutes(to) else return false
  strategy.network.graph.edges[id].minutes.add(there).compare(here) <= 0
}

// Taking any of a node's choices beats or ties waiting for the first of some other services. That
// holds whichever they are: the node's other choices, all of its other services, or any mix.
pub fn a_choice_beats_or_ties_waiting(strategy: Strategy, at: Str, others: [Int]) -> Bool {
  claim succeeds == strategy.network.nodes.has(at)
  claim if succeeds { result }

  graph = strategy.network.graph
  choices = strategy.choices(at)
  node = strategy.network.nodes.get(at) else panic("choices found it")
  var combined = Fraction(0), weighted = Fraction(0)
  for id, edge in graph.edges {
    invariant meaning.Sums { weight: combined.value(), minutes: weighted.value() }
      == meaning.waiting_sums(graph.edges, strategy.plan, others, node, id)

    if edge.from == node and others.has(id) and edge.mode is :service(frequency) {
      // Boarding a service that's a dead end could only make the wait worse.
      onward = strategy.plan.outlooks[edge.to]?.minutes else continue
      combined = combined.add(frequency)
      weighted = weighted.add(frequency.mul(edge.minutes.add(onward)))
    }
  }

  if combined.is_zero() { return true }  // None of them would ever come.
  wait = combined.inverse()
  by_waiting = Fraction(1).add(weighted).mul(wait)
  spec expected = meaning.minutes_from(strategy.plan, node)
  prove if meaning.reaches(strategy.plan, node) { expected.at_most(by_waiting.value()) } by {
    optimality.no_wait_is_quicker(graph, strategy.plan, others, node)
    algebra.dividing_keeps_order(
      expected,
      combined.value(),
      wait.value(),
      whole(1).plus(weighted.value()),
    )
  }

  spec ids = meaning.accepted_at(graph.edges, strategy.plan, node, graph.edges.size)
  for i, choice in choices {
    prove choice.edge == ids[i]
    onward = strategy.expected_minutes(choice.to) else return false
    by_taking = graph.edges[choice.edge].minutes.add(onward)
    proof algebra.order_is_transitive(by_taking.value(), expected, by_waiting.value())
    if by_taking.compare(by_waiting) > 0 { return false }
  }

  true
}

// None stands for having no way to the destination.
spec fn is_no_worse(after: Fraction?, before: Fraction?) -> Bool {
  if before is some(limit) {
    after is some(minutes) and minutes.value().at_most(limit.value())
  }
}

pub fn adding_a_service_never_worsens_a_time(
  network: Network,
  origin: Str,
  destination: Str,
  from: Str,
  to: Str,
  travel_time: Duration,
  frequency: Frequency,
) -> ProofOnly<Bool> {
  claim succeeds == (network.nodes.has(origin) and network.nodes.has(destination))
  claim if succeeds { result }

  var larger = network
  _ = larger.add_service(from, to, travel_time, frequency) catch _ {}
  is_as_quick(larger, network, origin, destination)
}

pub fn adding_a_walk_never_worsens_a_time(
  network: Network,
  origin: Str,
  destination: Str,
  from: Str,
  to: Str,
  travel_time: Duration,
) -> ProofOnly<Bool> {
  claim succeeds == (network.nodes.has(origin) and network.nodes.has(destination))
  claim if succeeds { result }

  var larger = network
  _ = larger.add_walk(from, to, travel_time) catch _ {}
  is_as_quick(larger, network, origin, destination)
}

fn is_as_quick(
  larger: Network,
  network: Network,
  origin: Str,
  destination: Str,
) -> ProofOnly<Bool> {
  proved require larger.includes(network)
  claim succeeds == (network.nodes.has(origin) and network.nodes.has(destination))
  claim if succeeds { result }

  earlier = network.strategy_to(destination)
  before = earlier.expected_minutes(origin)
  later = larger.strategy_to(destination)
  after = later.expected_minutes(origin)
  proof optimality.no_plan_is_quicker(
    larger.graph,
    later.plan,
    network.graph,
    earlier.plan,
    network.nodes[origin],
  )
  proof_only(is_no_worse(after, before))
}

// Whatever name or number a caller looks up in a strategy, they get an answer or a failure.
pub fn no_lookup_panics(strategy: Strategy, name: Str, id: Int) {
  claim never panics

  _ = strategy.expected_minutes(name) catch _ {}
  _ = strategy.wait_minutes(name) catch _ {}
  _ = strategy.choices(name) catch _ {}
  _ = strategy.chance(id) catch _ {}
}
