// Laws about several calls of the package. This file is only here for its proofs, and the package's
// users can't import it.
import ./core/algebra
import ./core/meaning
import ./core/optimality
import ./core/ratio { whole }
import ./hyperpath { Fraction, Frequency, Network, Strategy }

pub fn chances_add_up_to_one(network: Network, destination: Str, name: Str) -> ProofOnly<Bool> {
  claim succeeds == (network.nodes.has(name) and network.nodes.has(destination))
  claim if succeeds { result }

  strategy = network.strategy_to(destination)
  is_on_the_way = strategy.expected_minutes(name) is not none and name != destination
  node = network.nodes.get(name) else panic("expected_minutes found it")
  var total = Fraction(0)
  for id, edge in network.graph.edges {
    invariant total.value()
      == meaning.sums_at(network.graph.edges, strategy.plan, :by_chance, node, id).weight
    invariant is_on_the_way or total.value() == whole(0)

    proof algebra.zero_and_one(total.value())
    if edge.from == node { total = total.add(strategy.chance(id)) }
  }

  proof_only(total.value() == whole(if is_on_the_way { 1 } else { 0 }))
}

pub fn an_accepted_edge_beats_or_ties(strategy: Strategy, id: Size, from: Str, to: Str) -> Bool {
  spec edges = strategy.network.graph.edges

  proved require id < edges.size
  proved require strategy.network.nodes.get(from) == edges[id].from
  proved require strategy.network.nodes.get(to) == edges[id].to
  claim succeeds and result

  if strategy.chance(id).is_zero() { return true }
  here = strategy.expected_minutes(from) else return false
  there = strategy.expected_minutes(to) else return false
  strategy.network.graph.edges[id].minutes.add(there).compare(here) <= 0
}

// None stands for having no way to the destination.
spec fn is_no_worse(after: Fraction?, before: Fraction?) -> Bool {
  if before is some(limit) {
    after is some(minutes) and minutes.value().at_most(limit.value())
  }
}

pub fn adding_a_service_never_worsens_a_time(
  network: Network,
  origin: Str,
  destination: Str,
  from: Str,
  to: Str,
  travel_time: Duration,
  frequency: Frequency,
) -> ProofOnly<Bool> {
  claim succeeds == (network.nodes.has(origin) and network.nodes.has(destination))
  claim if succeeds { result }

  var larger = network
  _ = larger.add_service(from, to, travel_time, frequency) catch _ {}
  is_as_quick(larger, network, origin, destination)
}

pub fn adding_a_walk_never_worsens_a_time(
  network: Network,
  origin: Str,
  destination: Str,
  from: Str,
  to: Str,
  travel_time: Duration,
) -> ProofOnly<Bool> {
  claim succeeds == (network.nodes.has(origin) and network.nodes.has(destination))
  claim if succeeds { result }

  var larger = network
  _ = larger.add_walk(from, to, travel_time) catch _ {}
  is_as_quick(larger, network, origin, destination)
}

fn is_as_quick(
  larger: Network,
  network: Network,
  origin: Str,
  destination: Str,
) -> ProofOnly<Bool> {
  proved require larger.includes(network)
  claim succeeds == (network.nodes.has(origin) and network.nodes.has(destination))
  claim if succeeds { result }

  earlier = network.strategy_to(destination)
  before = earlier.expected_minutes(origin)
  later = larger.strategy_to(destination)
  after = later.expected_minutes(origin)
  proof optimality.no_plan_is_quicker(
    larger.graph,
    later.plan,
    network.graph,
    earlier.plan,
    network.nodes[origin],
  )
  proof_only(is_no_worse(after, before))
}
