// Checks a strategy against the model and the rules in NOTES.md, with or without lines.
import hyperpath { Move, Strategy }
import ./model { Exact, Ride, exact, exact_of, first_to_come, is_no_worse, time_aboard, time_by }
import ./samples { Link, Route, Sample, number_in }

pub fn expect_rules(sample: Sample, destination: Size) {
  Sample { node_count, links, .. } = sample
  strategy = sample.network().strategy_to("{destination}")
  times = times_of(sample, strategy)
  expect times == model.best_times(sample, destination)
  expect_no_circles(strategy, node_count)

  for node in 0..node_count {
    moves = strategy.advice("{node}")
    wait = strategy.wait_minutes("{node}").map(exact_of)
    is_on_the_way = node != destination and times[node] is not none
    expect_same_edges(links, strategy, node)
    expect total_chance(moves) == exact(if is_on_the_way { 1 } else { 0 })

    if not is_on_the_way {
      expect moves.is_empty() and wait == times[node]  // Zero or none.
    } else if only_walk(links, moves) is some(id) {
      expect times[node] == time_by(links[id], times) and wait == exact(0)

      // A walk that takes time and ties is never passed over, except for an earlier one.
      if first_tying_walk(links, times, node) is some(first) { expect id <= first }
    } else {
      expect first_tying_walk(links, times, node) is none
      expect_sound_waiting(sample, strategy, times, node)
      expect_no_service_missed(links, moves, times, node)
      expect_best_use_of_lines(sample.routes, moves, times, node)
    }
  }
}

pub fn expect_no_worse(sample: Sample, larger: Sample, destination: Size) {
  before = times_of(sample, sample.network().strategy_to("{destination}"))
  after = times_of(larger, larger.network().strategy_to("{destination}"))
  for node in 0..sample.node_count { expect is_no_worse(after[node], before[node]) }
}

// With no circles, everybody has stopped after fewer moves than there are nodes.
pub fn expect_no_circles(strategy: Strategy, node_count: Size) {
  var occupied = Set.of(List.filled_by(node_count, node => "{node}"))
  for _ in 0..node_count {
    var next = Set<Text>()
    for node in occupied { next.extend(strategy.advice(node).map(move => move.to)) }
    occupied = next
  }

  expect occupied.is_empty()
}

fn times_of(sample: Sample, strategy: Strategy) -> List<Exact?> {
  List.filled_by(sample.node_count, node => strategy.expected_minutes("{node}").map(exact_of))
}

// `advice`, `choices` and `chance` all say the same of a node's edges.
fn expect_same_edges(links: [Link], strategy: Strategy, node: Int) {
  choices = strategy.choices("{node}")
  expect strategy.advice("{node}").filter(move => move.way is :edge(_))
    == choices.map(choice => Move { way: :edge(choice.edge), to: choice.to, chance: choice.chance })
  expect choices.map(choice => choice.edge).is_sorted()
  expect choices.all(choice => links[choice.edge].from == node)

  for id, link in links {
    if link.from != node { continue }
    chance = strategy.chance(id)
    listed = choices.filter(choice => choice.edge == id).map(choice => (choice.to, choice.chance))
    expect listed == if chance.is_zero() { [] } else { [("{link.to}", chance)] }
  }
}

fn total_chance(moves: [Move]) -> Exact {
  var total = exact(0)
  for move in moves { total = total.plus(exact_of(move.chance)) }
  total
}

// Returns the walk's id, if the advice is just one walk.
fn only_walk(links: [Link], moves: [Move]) -> Size? {
  if moves is [only] and only.way is :edge(id) and links[id].frequency is none { id } else { none }
}

// Returns the first of a node's walks that takes time and is a best way to leave it.
fn first_tying_walk(links: [Link], times: [Exact?], node: Int) -> Size? {
  links.find_where(link => {
    link.from == node
      and link.frequency is none
      and link.time > 0s
      and time_by(link, times) == times[node]
  })
}

// The time, the wait and the chances are those of the accepted services and lines, and each of
// those beats or ties waiting for the others.
fn expect_sound_waiting(sample: Sample, strategy: Strategy, times: [Exact?], node: Int) {
  services = model.rides_from(sample.links, times, node)
  lines = model.lines_from(sample.routes, times, node)
  moves = strategy.advice("{node}")
  accepted: List<Ride> = moves.map(move => match move.way {
    :edge(id) => services.first_where(ride => ride.number == id) else panic("the service runs")
    :line(name) => lines.first_where(ride => name == "{ride.number}") else panic("the line runs")
  })

  rate = model.total_rate(accepted)
  expect first_to_come(accepted) == times[node]
  expect strategy.wait_minutes("{node}").map(exact_of) == exact(1).over(rate)
  for i, move in moves {
    expect exact_of(move.chance) == accepted[i].rate.over(rate)
    expect is_no_worse(accepted[i].minutes, first_to_come(accepted[..i] + accepted[i + 1..]))
  }
}

// Only a tie over an edge that takes no time may be passed over, and not if it leads on by a walk
// that takes time.
fn expect_no_service_missed(links: [Link], moves: [Move], times: [Exact?], node: Int) {
  for ride in model.rides_from(links, times, node) {
    is_accepted = moves.any(move => move.way == :edge(ride.number))
    if not is_accepted and is_no_worse(ride.minutes, times[node]) {
      expect ride.minutes == times[node] and links[ride.number].time == 0s
      expect first_tying_walk(links, times, links[ride.number].to) is none
    }
  }
}

// Travelers get off at a best stop. A tie over boarding or staying aboard may only be passed over
// if the ride to the next stop takes no time.
fn expect_best_use_of_lines(routes: [Route], moves: [Move], times: [Exact?], node: Int) {
  for ride in model.lines_from(routes, times, node) {
    route = routes[ride.number]
    if moves.first_where(move => move.way == :line("{ride.number}")) is some(move) {
      (on, off) = model.trip_on(route, node, number_in(move.to))
      expect time_aboard(route, on, off, times) == ride.minutes
      if off < route.rides.size and route.rides[off] > 0s {
        expect not is_no_worse(model.best_aboard(route, off, times), times[route.stops[off]])
      }
    } else if is_no_worse(ride.minutes, times[node]) {
      expect ride.minutes == times[node]
      expect model.boarding_at(route, node).map(on => route.rides[on]) == 0s
    }
  }
}
