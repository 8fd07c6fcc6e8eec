// The rules in NOTES.md, tried on many generated networks that have lines.
import hyperpath { Fraction, Move, Strategy }
import random
import ./model { Exact, Ride, exact, exact_of, is_no_worse, time_aboard, time_by }
import ./rules { times_of }
import ./samples { Numbers, Route, Sample, town, with_ties }

test "the advice keeps every rule in a network with lines" (numbers: Numbers, seed: u32) {
  expect_rules(town(numbers, seed))
}

test "the advice keeps every rule where lines often tie" { expect_rules(with_ties(each(0..600))) }

test "adding a line never makes a time worse" (numbers: Numbers, seed: u32) {
  sample = town(numbers, seed)
  var rng = random.new(seed + 1)
  larger = Sample { ..sample, routes: sample.routes + [numbers.route(sample.node_count, edit rng)] }
  before = times_of(sample, sample.network().strategy_to("0"))
  after = times_of(larger, larger.network().strategy_to("0"))
  for node in 0..sample.node_count { expect is_no_worse(after[node], before[node]) }
}

test "the lines' loads are those of travelers who follow the advice" (numbers: Numbers, seed: u32) {
  expect_loads(town(numbers, seed), seed)
  expect_loads(with_ties(seed), seed)
}

fn number_in(name: Str) -> Size { name.to_int() else panic("names are numbers") }

// The positions where a traveler gets on and off.
fn trip_on(route: Route, from: Int, to: Str) -> (Int, Int) {
  on = model.boarding_at(route, from) else panic("the line leaves from here")
  later = route.stops[on + 1..].find(number_in(to)) else panic("the line goes on to there")
  (on, on + 1 + later)
}

fn expect_rules(sample: Sample) {
  strategy = sample.network().strategy_to("0")
  times = times_of(sample, strategy)
  expect times == model.best_times(sample, 0)

  var occupied = Set.of(List.filled_by(sample.node_count, node => "{node}"))
  for _ in 0..sample.node_count {
    var next = Set<Text>()
    for node in occupied { next.extend(strategy.advice(node).map(move => move.to)) }
    occupied = next
  }

  expect occupied.is_empty()  // Nobody goes in circles.

  for node in 0..sample.node_count {
    moves = strategy.advice("{node}")
    expect moves.filter(move => move.way is :edge(_))
      == strategy.choices("{node}")
        .map(choice => Move { way: :edge(choice.edge), to: choice.to, chance: choice.chance })

    if node == 0 or times[node] is none {
      expect moves.is_empty()
    } else if moves is [only] and only.way is :edge(id) and sample.links[id].frequency is none {
      expect only.chance == Fraction(1) and times[node] == time_by(sample.links[id], times)
    } else {
      expect_sound_waiting(sample, strategy, times, node)
    }
  }
}

fn expect_sound_waiting(sample: Sample, strategy: Strategy, times: [Exact?], node: Int) {
  services = model.rides_from(sample.links, times, node)
  lines = model.lines_from(sample.routes, times, node)
  moves = strategy.advice("{node}")
  accepted: List<Ride> = moves.map(move => match move.way {
    :edge(id) => services.first_where(ride => ride.number == id) else panic("the service runs")
    :line(name) => lines.first_where(ride => name == "{ride.number}") else panic("the line runs")
  })

  rate = model.total_rate(accepted)
  expect model.first_to_come(accepted) == times[node]
  expect strategy.wait_minutes("{node}").map(exact_of) == exact(1).over(rate)
  for i, move in moves {
    expect exact_of(move.chance) == accepted[i].rate.over(rate)
    expect is_no_worse(accepted[i].minutes, model.first_to_come(accepted[..i] + accepted[i + 1..]))
  }

  // Either kind of tie may only be passed over if the ride to the next stop takes no time.
  for ride in lines {
    route = sample.routes[ride.number]
    if moves.first_where(move => move.way == :line("{ride.number}")) is some(move) {
      (on, off) = trip_on(route, node, move.to)
      expect time_aboard(route, on, off, times) == ride.minutes
      if off < route.rides.size and route.rides[off] > 0s {
        expect not is_no_worse(model.best_aboard(route, off, times), times[route.stops[off]])
      }
    } else if is_no_worse(ride.minutes, times[node]) {
      expect ride.minutes == times[node]
      expect model.boarding_at(route, node).map(on => route.rides[on]) == 0s
    }
  }
}

// Shares out each node's count by its advice, which has to give every other figure.
fn expect_loads(sample: Sample, seed: Int) {
  strategy = sample.network().strategy_to("0")
  names = List.filled_by(sample.node_count, node => "{node}")
  var rng = random.new(seed), travelers = List<(Str, Int)>()
  for name in names {
    travelers.push((name, if strategy.expected_minutes(name) is none { 0 } else { rng.below(99) }))
  }

  loads = strategy.loads(travelers)
  expect loads.by_node["0"] == Fraction(travelers.sum(((_, count)) => count))

  var entered = travelers.map(((_, count)) => Fraction(count))
  var by_edge = List.filled(sample.links.size + sample.node_count, Fraction(0))
  var by_line = sample.routes.map(route => hyperpath.LineLoad {
    on: List.filled(route.stops.size, Fraction(0)),
    off: List.filled(route.stops.size, Fraction(0)),
    riding: List.filled(route.rides.size, Fraction(0)),
  })

  for node, name in names {
    for move in strategy.advice(name) {
      taking = loads.by_node[name].mul(move.chance)
      entered[number_in(move.to)] = entered[number_in(move.to)].add(taking)
      match move.way {
        :edge(id) => by_edge[id] = taking
        :line(line) => {
          (on, off) = trip_on(sample.routes[number_in(line)], node, move.to)
          edit load = by_line[number_in(line)]
          load.on[on] = load.on[on].add(taking)
          load.off[off] = load.off[off].add(taking)
          for i in on..off { load.riding[i] = load.riding[i].add(taking) }
        }
      }
    }
  }

  expect loads.by_edge == by_edge
  expect loads.by_node.size == names.size + 1 and names.map(name => loads.by_node[name]) == entered
  expect loads.by_line.size == by_line.size
  for number, load in by_line { expect loads.by_line["{number}"] == load }
}
