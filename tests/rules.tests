// The rules in NOTES.md, tried on many small networks.
import hyperpath { Strategy }
import ./model { Exact, exact, exact_of, first_to_come, is_no_worse, rides_from }
import ./samples { Link, Links, Node, dense_links, network_of, node_count }

test "a strategy keeps every rule" (links: Links, destination: Node) {
  expect_rules(links, destination)
}

test "a strategy keeps every rule in a dense network" { expect_rules(dense_links(each(0..400)), 0) }

test "adding an edge never makes a time worse" (seed: u32, extra: Link, destination: Node) {
  links = dense_links(seed)
  before = times_of(network_of(links).strategy_to("{destination}"))
  after = times_of(network_of(links + [extra]).strategy_to("{destination}"))
  for node in 0..node_count { expect is_no_worse(after[node], before[node]) }
}

fn times_of(strategy: Strategy) -> List<Exact?> {
  List.filled_by(node_count, node => strategy.expected_minutes("{node}").map(exact_of))
}

fn expect_rules(links: [Link], destination: Node) {
  strategy = network_of(links).strategy_to("{destination}")
  times = times_of(strategy)
  expect times == model.best_times(links, destination)
  expect_no_circles(strategy)

  for node in 0..node_count {
    choices = strategy.choices("{node}")
    var total = exact(0)
    for edge, link in links {
      if link.from != node { continue }
      chance = strategy.chance(edge)
      total = total.plus(exact_of(chance))
      listed =
        choices.filter(choice => choice.edge == edge).map(choice => (choice.to, choice.chance))
      expect listed == if chance.is_zero() { [] } else { [("{link.to}", chance)] }
    }

    is_on_the_way = node != destination and times[node] is not none
    expect total == exact(if is_on_the_way { 1 } else { 0 })

    if choices is [only] and links[only.edge].departures is none {
      link = links[only.edge]
      expect times[node] == times[link.to].map(onward => onward.plus(exact(link.minutes)))
      expect strategy.wait_minutes("{node}").map(exact_of) == exact(0)
    } else if is_on_the_way {
      expect_sound_waiting(links, strategy, node)
    }
  }
}

fn expect_sound_waiting(links: [Link], strategy: Strategy, node: Int) {
  times = times_of(strategy)
  rides = rides_from(links, times, node)
  accepted = rides.filter(ride => not strategy.chance(ride.edge).is_zero())
  departures = accepted.sum(ride => ride.departures)
  expect first_to_come(accepted) == times[node]
  expect strategy.wait_minutes("{node}").map(exact_of) == exact(6, departures)

  for ride in rides {
    others = accepted.filter(other => other.edge != ride.edge)
    beats_or_ties = is_no_worse(ride.minutes, first_to_come(others))
    if accepted.has(ride) {
      expect beats_or_ties
      expect exact_of(strategy.chance(ride.edge)) == exact(ride.departures, departures)
    } else if beats_or_ties {
      // Only a tie over an edge that takes no time may be passed over.
      expect ride.minutes == times[node] and links[ride.edge].minutes == 0
    }
  }
}

// With no circles, everybody has stopped after fewer moves than there are nodes.
fn expect_no_circles(strategy: Strategy) {
  var occupied = Set.of(List.filled_by(node_count, node => "{node}"))
  for _ in 0..node_count {
    var next = Set<Text>()
    for node in occupied { next.extend(strategy.choices(node).map(choice => choice.to)) }
    occupied = next
  }

  expect occupied.is_empty()
}
