// Laws about several calls of the package. This file is only here for its proofs, and the package's
// users can't import it.
import ./core/optimality
import ./hyperpath { Fraction, Frequency, Network }

// None stands for having no way to the destination.
spec fn is_no_worse(after: Fraction?, before: Fraction?) -> Bool {
  if before is some(limit) {
    after is some(minutes) and minutes.value().at_most(limit.value())
  }
}

pub fn adding_a_service_never_worsens_a_time(
  network: Network,
  origin: Str,
  destination: Str,
  from: Str,
  to: Str,
  travel_time: Duration,
  frequency: Frequency,
) -> ProofOnly<Bool> {
  claim if succeeds { result }

  var larger = network
  larger.add_service(from, to, travel_time, frequency)
  is_as_quick(larger, network, origin, destination)
}

pub fn adding_a_walk_never_worsens_a_time(
  network: Network,
  origin: Str,
  destination: Str,
  from: Str,
  to: Str,
  travel_time: Duration,
) -> ProofOnly<Bool> {
  claim if succeeds { result }

  var larger = network
  larger.add_walk(from, to, travel_time)
  is_as_quick(larger, network, origin, destination)
}

fn is_as_quick(
  larger: Network,
  network: Network,
  origin: Str,
  destination: Str,
) -> ProofOnly<Bool> {
  proved require larger.includes(network)
  claim succeeds == (network.nodes.has(origin) and network.nodes.has(destination))
  claim if succeeds { result }

  earlier = network.strategy_to(destination)
  before = earlier.expected_minutes(origin)
  later = larger.strategy_to(destination)
  after = later.expected_minutes(origin)
  proof optimality.no_plan_is_quicker(
    larger.graph,
    later.plan,
    network.graph,
    earlier.plan,
    network.nodes[origin],
  )
  proof_only(is_no_worse(after, before))
}
