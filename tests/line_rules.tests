// The rules in NOTES.md, tried on many generated networks that have lines.
import hyperpath { Fraction }
import random
import ./checks { expect_no_worse, expect_rules }
import ./model { trip_on }
import ./samples { Numbers, Sample, many_lines, number_in, with_ties }

test "the advice keeps every rule in a network with lines" (numbers: Numbers, seed: u32) {
  expect_rules(many_lines(numbers, seed), 0)
}

test "the advice keeps every rule where lines often tie" {
  expect_rules(with_ties(each(0..600)), 0)
}

test "adding a line never makes a time worse" (numbers: Numbers, seed: u32) {
  sample = many_lines(numbers, seed)
  var rng = random.new(seed + 1)
  larger = Sample { ..sample, routes: sample.routes + [numbers.route(sample.node_count, edit rng)] }
  expect_no_worse(sample, larger, 0)
}

test "the lines' loads are those of travelers who follow the advice" (numbers: Numbers, seed: u32) {
  expect_loads(many_lines(numbers, seed), seed)
  expect_loads(with_ties(seed), seed)
}

// Shares out each node's count by its advice, which has to give every other figure.
fn expect_loads(sample: Sample, seed: Int) {
  strategy = sample.network().strategy_to("0")
  names = List.filled_by(sample.node_count, node => "{node}")
  var rng = random.new(seed), travelers = List<(Str, Int)>()
  for name in names {
    travelers.push((name, if strategy.expected_minutes(name) is none { 0 } else { rng.below(99) }))
  }

  loads = strategy.loads(travelers)
  expect loads.by_node["0"] == Fraction(travelers.sum(((_, count)) => count))

  var entered = travelers.map(((_, count)) => Fraction(count))
  var by_edge = List.filled(sample.links.size + sample.node_count, Fraction(0))
  var by_line = sample.routes.map(route => hyperpath.LineLoad {
    on: List.filled(route.stops.size, Fraction(0)),
    off: List.filled(route.stops.size, Fraction(0)),
    riding: List.filled(route.rides.size, Fraction(0)),
  })

  for node, name in names {
    for move in strategy.advice(name) {
      taking = loads.by_node[name].mul(move.chance)
      entered[number_in(move.to)] = entered[number_in(move.to)].add(taking)
      match move.way {
        :edge(id) => by_edge[id] = taking
        :line(line) => {
          (on, off) = trip_on(sample.routes[number_in(line)], node, number_in(move.to))
          edit load = by_line[number_in(line)]
          load.on[on] = load.on[on].add(taking)
          load.off[off] = load.off[off].add(taking)
          for i in on..off { load.riding[i] = load.riding[i].add(taking) }
        }
      }
    }
  }

  expect loads.by_edge == by_edge
  expect loads.by_node.size == names.size + 1 and names.map(name => loads.by_node[name]) == entered
  expect loads.by_line.size == by_line.size
  for number, load in by_line { expect loads.by_line["{number}"] == load }
}
