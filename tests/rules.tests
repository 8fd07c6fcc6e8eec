// The rules in NOTES.md, tried on many generated networks.
import hyperpath { Choice, Strategy, once_every }
import random
import ./model { Exact, exact, exact_of, first_to_come, is_no_worse, rides_from, time_by }
import ./samples { Link, Node, Numbers, Sample, SmallLink, SmallLinks, dense, small, varied }

test "a strategy keeps every rule" (links: SmallLinks, destination: Node) {
  expect_rules(small(links), destination)
}

test "a strategy keeps every rule in a dense network" { expect_rules(dense(each(0..400)), 0) }

test "a strategy keeps every rule in a varied network" (numbers: Numbers, seed: u32) {
  expect_rules(varied(numbers, seed), 0)
}

test "a strategy keeps every rule where edges tie or nearly do" (numbers: Numbers, seed: u32) {
  expect_rules(with_near_ties(numbers, seed), 0)
}

test "a strategy keeps every rule in each way of joining two nodes and the destination" {
  var lists: List<List<Link>> = [[]]
  for (from, to) in [(1, 0), (1, 2), (2, 0), (2, 1)] {
    var longer = lists
    for time in [0s, 1m, 2m] {
      for frequency in [none, some(once_every(1m))] {
        longer.append(lists.map(links => links + [Link { from, to, time, frequency }]))
      }
    }

    lists = longer
  }

  is_reversed = each(false, true)
  for links in lists {
    expect_rules(
      Sample { node_count: 3, links: if is_reversed { links.reversed() } else { links } },
      0,
    )
  }
}

// The model is too slow for these, but `strategy_to` panics unless its answer is the best.
test "the search passes its check in networks of hundreds of nodes" {
  set_time_limit(120s)
  sample = varied(each(Numbers.all), each(0..8), most_nodes: 500)
  strategy = sample.network().strategy_to("{each(0, sample.node_count / 2)}")
  expect_no_circles(strategy, sample.node_count)
}

test "adding an edge never makes a time worse" (seed: u32, extra: SmallLink, destination: Node) {
  expect_no_worse(dense(seed), extra.link(), destination)
}

test "adding an edge never makes a time worse in a varied network" (numbers: Numbers, seed: u32) {
  sample = varied(numbers, seed)
  var rng = random.new(seed)
  (from, to) = (rng.below(sample.node_count), rng.below(sample.node_count))
  expect_no_worse(sample, numbers.link(from, to, edit rng), 0)
}

// Random times seldom tie. So this adds edges whose time is the one that would tie, as nearly as
// whole microseconds allow, or a microsecond to either side of that.
fn with_near_ties(numbers: Numbers, seed: Int) -> Sample {
  var sample = varied(numbers, seed), rng = random.new(seed)
  times = model.best_times(sample, 0)
  for _ in 0..2 * sample.node_count {
    (from, to) = (rng.below(sample.node_count), rng.below(sample.node_count))
    (some(here), some(there)) = (times[from], times[to]) else continue
    tie = here.time_after(there) else continue
    time = max(tie + rng.between(-1, 1) * 1us, 0s)
    sample = sample.plus(Link { ..numbers.link(from, to, edit rng), time })
  }

  sample
}

fn expect_no_worse(sample: Sample, extra: Link, destination: Size) {
  before = times_of(sample, sample.network().strategy_to("{destination}"))
  after = times_of(sample, sample.plus(extra).network().strategy_to("{destination}"))
  for node in 0..sample.node_count { expect is_no_worse(after[node], before[node]) }
}

pub fn times_of(sample: Sample, strategy: Strategy) -> List<Exact?> {
  List.filled_by(sample.node_count, node => strategy.expected_minutes("{node}").map(exact_of))
}

fn expect_rules(sample: Sample, destination: Size) {
  Sample { node_count, links, .. } = sample
  strategy = sample.network().strategy_to("{destination}")
  times = times_of(sample, strategy)
  expect times == model.best_times(sample, destination)
  expect_no_circles(strategy, node_count)

  for node in 0..node_count {
    choices = strategy.choices("{node}")
    expect choices.map(choice => choice.edge).is_sorted()
    expect choices.all(choice => links[choice.edge].from == node)
    var total = exact(0)
    for edge, link in links {
      if link.from != node { continue }
      chance = strategy.chance(edge)
      total = total.plus(exact_of(chance))
      listed =
        choices.filter(choice => choice.edge == edge).map(choice => (choice.to, choice.chance))
      expect listed == if chance.is_zero() { [] } else { [("{link.to}", chance)] }
    }

    is_on_the_way = node != destination and times[node] is not none
    expect total == exact(if is_on_the_way { 1 } else { 0 })

    if choices is [only] and links[only.edge].frequency is none {
      expect times[node] == time_by(links[only.edge], times)
      expect strategy.wait_minutes("{node}").map(exact_of) == exact(0)
    } else if is_on_the_way {
      expect_sound_waiting(links, strategy, times, node)
    } else {
      expect strategy.wait_minutes("{node}").map(exact_of) == times[node]  // Zero or none.
    }

    if is_on_the_way { expect_first_tying_walk(links, choices, times, node) }
  }
}

fn expect_sound_waiting(links: [Link], strategy: Strategy, times: [Exact?], node: Int) {
  rides = rides_from(links, times, node)
  accepted = rides.filter(ride => not strategy.chance(ride.number).is_zero())
  rate = model.total_rate(accepted)
  expect first_to_come(accepted) == times[node]
  expect strategy.wait_minutes("{node}").map(exact_of) == exact(1).over(rate)

  for ride in rides {
    others = accepted.filter(other => other.number != ride.number)
    beats_or_ties = is_no_worse(ride.minutes, first_to_come(others))
    if accepted.has(ride) {
      expect beats_or_ties
      expect exact_of(strategy.chance(ride.number)) == ride.rate.over(rate)
    } else if beats_or_ties {
      // Only a tie over an edge that takes no time may be passed over, and not if it boards a line
      // that's worth riding.
      expect ride.minutes == times[node] and links[ride.number].time == 0s
      expect first_tying_walk(links, times, links[ride.number].to) is none
    }
  }
}

// Returns the first of a node's walks that takes time and is a best way to leave it.
fn first_tying_walk(links: [Link], times: [Exact?], node: Int) -> Size? {
  links.find_where(link => {
    link.from == node
      and link.frequency is none
      and link.time > 0s
      and time_by(link, times) == times[node]
  })
}

// A walk that takes time and ties is never passed over, except for an earlier one.
fn expect_first_tying_walk(links: [Link], choices: [Choice], times: [Exact?], node: Int) {
  if first_tying_walk(links, times, node) is some(first) {
    expect choices is [only] and links[only.edge].frequency is none and only.edge <= first
  }
}

// With no circles, everybody has stopped after fewer moves than there are nodes.
fn expect_no_circles(strategy: Strategy, node_count: Size) {
  var occupied = Set.of(List.filled_by(node_count, node => "{node}"))
  for _ in 0..node_count {
    var next = Set<Text>()
    for node in occupied { next.extend(strategy.choices(node).map(choice => choice.to)) }
    occupied = next
  }

  expect occupied.is_empty()
}
