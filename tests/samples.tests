// Small networks for tests. They have few nodes and few distinct numbers, so that loops, parallel
// edges, edges that take no time and ties are all common.
import hyperpath { Frequency, Network }
import random

pub const node_count = 6

pub type Node = Int where 0 <= it < node_count
pub type Small = Int where 0 <= it <= 4

// A walk has no frequency. A service has this many departures in each six minutes.
pub data Link { from: Node, to: Node, minutes: Small, departures: Small? }

pub type Links = List<Link> where it.size <= 24

// Generated lists are mostly sparse, so tests also try these, which are dense.
pub fn dense_links(seed: Int) -> List<Link> {
  var rng = random.new(seed)
  List.filled_by(8 + rng.below(16), _ => Link {
    from: rng.below(node_count),
    to: rng.below(node_count),
    minutes: rng.below(5),
    departures: if rng.below(5) == 0 { none } else { rng.below(5) },
  })
}

// Each link's edge has its position as its id, and each node is named by its number.
pub fn network_of(links: [Link]) -> Network {
  var network = Network.new()
  for link in links {
    (from, to, time) = ("{link.from}", "{link.to}", link.minutes * 1m)
    if link.departures is some(departures) {
      network.add_service(from, to, time, Frequency { departures, period: 6m })
    } else {
      network.add_walk(from, to, time)
    }
  }

  // These lead nowhere, but make sure that every node exists.
  for node in 0..node_count { network.add_walk("{node}", "dead end", 1m) }
  network
}
