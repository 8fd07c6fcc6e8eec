// Generated networks for tests.
import hyperpath { Frequency, Network, once_every, per_hour }
import random { Rng }

// A walk has no frequency.
pub data Link { from: Size, to: Size, time: Duration, frequency: Frequency? }

// A line. It's added just before the link at position `before`, or after them all.
pub data Route { stops: List<Size>, rides: List<Duration>, frequency: Frequency, before: Size }

pub data Sample { node_count: Size, links: List<Link>, routes: List<Route> = [] }

// Each link's edge has its position as its id, and each node and line is named by its number.
pub fn Sample.network(self) -> Network {
  var network = Network.new()
  for position in 0..=@links.size {
    for number, route in @routes {
      if min(route.before, @links.size) != position { continue }
      stops = route.stops.map(stop => "{stop}")
      network.add_line("{number}", stops, route.rides, route.frequency)
    }

    link = @links.get(position) else break
    (from, to) = ("{link.from}", "{link.to}")
    if link.frequency is some(frequency) {
      network.add_service(from, to, link.time, frequency)
    } else {
      network.add_walk(from, to, link.time)
    }
  }

  // These lead nowhere, but make sure that every node exists.
  for node in 0..@node_count { network.add_walk("{node}", "dead end", 1m) }
  network
}

pub fn number_in(name: Str) -> Size { name.to_int() else panic("names are numbers") }

pub fn Sample.plus(self, link: Link) -> Sample { Sample { ..self, links: @links + [link] } }

// Small networks have few nodes and few distinct numbers, so that loops, parallel edges, edges that
// take no time and ties are all common.

pub const small_node_count = 6

pub type Node = Int where 0 <= it < small_node_count
pub type Small = Int where 0 <= it <= 4

// A service has this many departures in each six minutes.
pub data SmallLink { from: Node, to: Node, minutes: Small, departures: Small? }

pub type SmallLinks = List<SmallLink> where it.size <= 24

pub fn SmallLink.link(self) -> Link {
  frequency = @departures.map(departures => Frequency { departures, period: 6m })
  Link { from: @from, to: @to, time: @minutes * 1m, frequency }
}

pub fn small(links: [SmallLink]) -> Sample {
  Sample { node_count: small_node_count, links: links.map(link => link.link()) }
}

// Generated lists are mostly sparse, so tests also try these, which are dense.
pub fn dense(seed: Int) -> Sample {
  var rng = random.new(seed)
  small(List.filled_by(8 + rng.below(16), _ => SmallLink {
    from: rng.below(small_node_count),
    to: rng.below(small_node_count),
    minutes: rng.below(5),
    departures: if rng.below(5) == 0 { none } else { rng.below(5) },
  }))
}

// The kinds of times and frequencies in a varied network.
pub type Numbers =
  | round    // Half minutes, and periods that differ but divide each other, so ties are common.
  | timed    // Times to the second and frequencies by the hour, as in a real city.
  | fine     // Times and periods to the microsecond, which make long fractions.
  | huge     // Times of millennia that differ by microseconds, so that floats can't order them.
  | extreme  // Anything from the least to the most that a call accepts, side by side.

// Most edges lead a short way toward node 0, so that journeys to it have many waits, and the rest
// lead anywhere.
pub fn varied(numbers: Numbers, seed: Int, most_nodes: Size = 24) -> Sample {
  var rng = random.new(seed), links = List<Link>()
  node_count = rng.between(1, most_nodes)
  for from in 0..node_count {
    for _ in 0..rng.between(1, 5) {
      to = if rng.below(3) == 0 { rng.below(node_count) } else { max(from - rng.between(1, 3), 0) }
      links.push(numbers.link(from, to, edit rng))
    }
  }

  rng.shuffle(edit links)
  Sample { node_count, links }
}

// A network with many lines and few other edges.
pub fn many_lines(numbers: Numbers, seed: Int) -> Sample {
  var rng = random.new(seed)
  node_count = rng.between(2, 9)
  links = List.filled_by(rng.below(node_count + 1), _ => {
    (from, to) = (rng.below(node_count), rng.below(node_count))
    numbers.link(from, to, edit rng)
  })

  routes = List.filled_by(rng.between(1, 6), _ => numbers.route(node_count, edit rng))
  Sample { node_count, links, routes }
}

// Every time is 0, 1 or 2 minutes, and every period is 1 or 2.
pub fn with_ties(seed: Int) -> Sample {
  var sample = many_lines(:round, seed), rng = random.new(seed)
  for edit link in sample.links { link.time = rng.below(3) * 1m }
  for edit route in sample.routes {
    route.frequency.period = rng.between(1, 2) * 1m
    for edit ride in route.rides { ride = rng.below(3) * 1m }
  }

  sample
}

// A third of these are rings.
pub fn Numbers.route(self, node_count: Size, edit rng: Rng) -> Route {
  var stops: List<Size> = List.filled_by(node_count, node => node)
  rng.shuffle(edit stops)
  stops.truncate(rng.between(2, node_count))
  if rng.below(3) == 0 { stops.push(stops[0]) }
  rides = List.filled_by(stops.size - 1, _ => if rng.below(6) == 0 { 0s } else { @time(edit rng) })
  frequency = if rng.below(12) == 0 { per_hour(0) } else { @frequency(edit rng) }
  Route { stops, rides, frequency, before: rng.below(node_count + 1) }
}

pub fn Numbers.link(self, from: Size, to: Size, edit rng: Rng) -> Link {
  time = if rng.below(6) == 0 { 0s } else { @time(edit rng) }
  frequency = match rng.below(16) {
    0..=2 => none
    3 => per_hour(0)
    else => @frequency(edit rng)
  }

  Link { from, to, time, frequency }
}

fn Numbers.time(self, edit rng: Rng) -> Duration {
  match self {
    :round => rng.below(9) * 30s
    :timed => rng.below(1_800) * 1s
    :fine => rng.below(1h.micros()) * 1us
    :huge => ((rng.below(2) << 59) + rng.below(8)) * 1us
    :extreme => any_size(60, edit rng) * 1us
  }
}

fn Numbers.frequency(self, edit rng: Rng) -> Frequency {
  match self {
    :round => Frequency { departures: rng.between(1, 2), period: (1 << rng.below(4)) * 1m }
    :timed => per_hour(rng.between(1, 30))
    :fine => once_every(rng.between(1, 1h.micros()) * 1us)
    :huge => Frequency { departures: rng.between(1, 3), period: rng.between(1, 12) * 1us }
    :extreme => Frequency {
      departures: any_size(62, edit rng),
      period: any_size(60, edit rng) * 1us,
    }
  }
}

// Returns a number from 1 to 2^bits, which is as likely to have few digits as many.
fn any_size(bits: Int, edit rng: Rng) -> Int {
  limit = 1 << rng.between(0, bits)
  rng.between(1, limit)
}
