// A slow and obvious model, with arithmetic of its own. It knows nothing of the method of Spiess
// and Florian, and just tries every set of services at every node.
import big { Nat }
import hyperpath { Fraction, Frequency }
import ./samples { Link, Route, Sample }

pub data Exact { top: Nat, bottom: Nat }

pub fn exact(top: Int, bottom: Int = 1) -> Exact {
  lowest(Nat.from_u64(u64(top)), Nat.from_u64(u64(bottom)))
}

pub fn exact_of(fraction: Fraction) -> Exact { lowest(fraction.numerator, fraction.denominator) }

pub fn in_minutes(time: Duration) -> Exact { exact(time.micros(), 60_000_000) }

fn per_minute(frequency: Frequency) -> Exact {
  exact(frequency.departures).over(in_minutes(frequency.period))
}

fn lowest(top: Nat, bottom: Nat) -> Exact {
  common = top.gcd(bottom)
  Exact {
    top: top.div_rem(common)?.quotient else panic("divided by zero"),
    bottom: bottom.div_rem(common)?.quotient else panic("divided by zero"),
  }
}

pub fn Exact.plus(self, other: Exact) -> Exact {
  lowest(@top.mul(other.bottom).add(other.top.mul(@bottom)), @bottom.mul(other.bottom))
}

pub fn Exact.times(self, other: Exact) -> Exact {
  lowest(@top.mul(other.top), @bottom.mul(other.bottom))
}

pub fn Exact.over(self, other: Exact) -> Exact {
  lowest(@top.mul(other.bottom), @bottom.mul(other.top))
}

pub fn Exact.at_most(self, other: Exact) -> Bool {
  @top.mul(other.bottom).compare(other.top.mul(@bottom)) <= 0
}

// Returns how much later this time is than the other, rounded down to a microsecond. It's none if
// this one is earlier, or if the difference is too long for a Duration.
pub fn Exact.time_after(self, other: Exact) -> Duration? {
  top = try @top.mul(other.bottom).checked_sub(other.top.mul(@bottom))
  micros = try top.mul(Nat.from_u64(60_000_000)).div_rem(@bottom.mul(other.bottom))?.quotient
  Duration.checked_from_micros(try Int.of(try micros.to_u64()))
}

// A service or a line, with its number, its departures a minute and its time all the way to the
// destination.
pub data Ride { number: Size, rate: Exact, minutes: Exact }

// The time to the destination for a traveler who takes this link now.
pub fn time_by(link: Link, times: [Exact?]) -> Exact? {
  times[link.to].map(onward => in_minutes(link.time).plus(onward))
}

// The services from a node that do run, and that lead to a node with a time.
pub fn rides_from(links: [Link], times: [Exact?], node: Int) -> List<Ride> {
  var rides = List<Ride>()
  for edge, link in links {
    if link.from == node and link.frequency is some(frequency) and frequency.departures > 0 {
      minutes = time_by(link, times) else continue
      rides.push(Ride { number: edge, rate: per_minute(frequency), minutes })
    }
  }

  rides
}

// The time to the destination for a traveler who gets on at one position and off at a later one.
pub fn time_aboard(route: Route, on: Int, off: Int, times: [Exact?]) -> Exact? {
  var time = try times[route.stops[off]]
  for ride in route.rides[on..off] { time = time.plus(in_minutes(ride)) }
  time
}

// The same for a traveler who gets off at the best stop.
pub fn best_aboard(route: Route, on: Int, times: [Exact?]) -> Exact? {
  least(List.filled_by(route.rides.size - on, i => time_aboard(route, on, on + 1 + i, times)))
}

// Where a line can be boarded at a node, which is never at its last stop.
pub fn boarding_at(route: Route, node: Int) -> Size? {
  route.stops[..route.rides.size].find_where(stop => stop == node)
}

// The positions where a traveler between two nodes gets on and off.
pub fn trip_on(route: Route, from: Int, to: Size) -> (Int, Int) {
  on = boarding_at(route, from) else panic("the line leaves from here")
  later = route.stops[on + 1..].find(to) else panic("the line goes on to there")
  (on, on + 1 + later)
}

// The lines from a node that do run, and that go on to a node with a time.
pub fn lines_from(routes: [Route], times: [Exact?], node: Int) -> List<Ride> {
  var rides = List<Ride>()
  for number, route in routes {
    on = boarding_at(route, node) else continue
    minutes = best_aboard(route, on, times) else continue
    if route.frequency.departures == 0 { continue }
    rides.push(Ride { number, rate: per_minute(route.frequency), minutes })
  }

  rides
}

pub fn total_rate(rides: [Ride]) -> Exact {
  var rate = exact(0)
  for ride in rides { rate = rate.plus(ride.rate) }
  rate
}

// The expected time if one boards whichever of these comes first, or none if there are none.
pub fn first_to_come(rides: [Ride]) -> Exact? {
  if rides.is_empty() { return none }
  rate = total_rate(rides)
  var time = exact(1).over(rate)
  for ride in rides { time = time.plus(ride.rate.over(rate).times(ride.minutes)) }

  time
}

// Each round allows journeys of one more edge or line.
pub fn best_times(sample: Sample, destination: Int) -> List<Exact?> {
  var times = List<Exact?>.filled(sample.node_count, none)
  times[destination] = exact(0)
  loop {
    next = List.filled_by(sample.node_count, node => best_from(sample, times, node))
    if next == times { return times }
    times = next
  }
}

fn best_from(sample: Sample, times: [Exact?], node: Int) -> Exact? {
  var options: List<Exact?> = [times[node]]
  for link in sample.links {
    if link.from == node and link.frequency is none { options.push(time_by(link, times)) }
  }

  // Copies of one service count as a single, more frequent one, which keeps the sets few.
  var sets: List<List<Ride>> = [[]]
  rides = rides_from(sample.links, times, node) + lines_from(sample.routes, times, node)
  for _, copies in rides.group_by(ride => "{ride.minutes}") {
    sets.append(sets.map(set => set + copies))
  }

  for set in sets { options.push(first_to_come(set)) }
  least(options)
}

fn least(options: [Exact?]) -> Exact? {
  var best: Exact? = none
  for option in options {
    if is_no_worse(option, best) { best = option }
  }

  best
}

// None stands for never arriving.
pub fn is_no_worse(time: Exact?, other: Exact?) -> Bool {
  limit = other else return true
  time is some(minutes) and minutes.at_most(limit)
}
