import hyperpath { BadOrigin, Fraction, Spread, UnknownNode }
import random
import ./model { exact, exact_of, in_minutes }
import ./paper
import ./samples { Node, Numbers, Sample, dense, small_node_count, varied }

test "travelers spread out as they do in the paper" {
  spread = paper.network().strategy_to("B").spread([("A", 12)])
  expect spread.by_edge == [6, 6, 0, 0, 6, 0, 0, 1, 1, 5].map(count => Fraction(count))
  expect spread.by_node.get("X") == Fraction(0)
  expect spread.by_node.get("Y") == Fraction(6)
  expect spread.by_node.get("B") == Fraction(12)
}

test "one traveler's spread is the chance that the journey uses each edge" {
  expect paper.network().strategy_to("B").spread([("A", 1)]).by_edge[9] == Fraction(5, 12)
}

test "a program can still take a spread apart, and build one" {
  strategy = paper.with_lines().strategy_to("B")
  Spread { by_edge, by_node } = strategy.spread([("A", 12)])
  loads = strategy.loads([("A", 12)])
  expect Spread { by_edge, by_node } == Spread { by_edge: loads.by_edge, by_node: loads.by_node }
}

test "an origin that's listed twice counts twice, even past the largest Int" {
  most = Int.max_value()
  spread = paper.network().strategy_to("B").spread([("A", most), ("B", 0), ("A", most)])
  expect spread.by_edge[0] == Fraction(most)
}

test "travelers who can't be placed are refused, and not dropped" {
  strategy = paper.network().strategy_to("X")
  expect strategy.spread([("A", 1), ("Y", 1)]) fails BadOrigin.cut_off("Y")
  expect strategy.spread([("A", 2), ("A", -1)]) fails BadOrigin.negative_travelers("A")
  expect strategy.spread([("Z", 0)]) fails UnknownNode { name: "Z" }
  expect strategy.spread([("Y", 0)]) == strategy.spread([])
}

test "everybody arrives, and their journeys take the expected time" (
  seed: u32,
  counts: [u8; small_node_count],
  destination: Node,
) {
  expect_arrival(dense(seed), counts.map(count => Int(count)), destination)
}

test "everybody arrives in a varied network too" (numbers: Numbers, seed: u32) {
  sample = varied(numbers, seed)
  var rng = random.new(seed)
  expect_arrival(
    sample,
    List.filled_by(sample.node_count, _ => rng.below(3) * rng.below(1 << 50)),
    0,
  )
}

// Sends each node's count of travelers from there, unless it's cut off.
fn expect_arrival(sample: Sample, counts: [Int], destination: Size) {
  Sample { node_count, links, .. } = sample
  strategy = sample.network().strategy_to("{destination}")
  names = List.filled_by(node_count, node => "{node}")
  var travelers = List<(Str, Int)>(), promised = exact(0)
  for node, name in names {
    time = strategy.expected_minutes(name) else continue
    travelers.push((name, counts[node]))
    promised = promised.plus(exact(counts[node]).times(exact_of(time)))
  }

  spread = strategy.spread(travelers)
  expect spread.by_node.get(names[destination]) == Fraction(travelers.sum(((_, count)) => count))

  var spent = exact(0)
  for node, name in names {
    here = exact_of(spread.by_node.get(name) else panic("every node is listed"))
    wait = strategy.wait_minutes(name) else {
      expect here == exact(0)
      continue
    }

    spent = spent.plus(here.times(exact_of(wait)))
    var entered = exact(counts[node])
    for edge, link in links {
      taking = exact_of(spread.by_edge[edge])
      if link.to == node { entered = entered.plus(taking) }
      if link.from == node {
        expect taking == here.times(exact_of(strategy.chance(edge)))
        spent = spent.plus(taking.times(in_minutes(link.time)))
      }
    }

    expect entered == here
  }

  expect spent == promised
}
