// The rules in NOTES.md, tried on many generated networks.
import hyperpath { once_every }
import random
import ./checks { expect_no_circles, expect_no_worse, expect_rules }
import ./model
import ./samples { Link, Node, Numbers, Sample, SmallLink, SmallLinks, dense, small, varied }

test "a strategy keeps every rule" (links: SmallLinks, destination: Node) {
  expect_rules(small(links), destination)
}

test "a strategy keeps every rule in a dense network" { expect_rules(dense(each(0..400)), 0) }

test "a strategy keeps every rule in a varied network" (numbers: Numbers, seed: u32) {
  expect_rules(varied(numbers, seed), 0)
}

test "a strategy keeps every rule where edges tie or nearly do" (numbers: Numbers, seed: u32) {
  expect_rules(with_near_ties(numbers, seed), 0)
}

test "a strategy keeps every rule in each way of joining two nodes and the destination" {
  var lists: List<List<Link>> = [[]]
  for (from, to) in [(1, 0), (1, 2), (2, 0), (2, 1)] {
    var longer = lists
    for time in [0s, 1m, 2m] {
      for frequency in [none, some(once_every(1m))] {
        longer.append(lists.map(links => links + [Link { from, to, time, frequency }]))
      }
    }

    lists = longer
  }

  is_reversed = each(false, true)
  for links in lists {
    expect_rules(
      Sample { node_count: 3, links: if is_reversed { links.reversed() } else { links } },
      0,
    )
  }
}

// The model is too slow for these, but `strategy_to` panics unless its answer is the best.
test "the search passes its check in networks of hundreds of nodes" {
  set_time_limit(120s)
  sample = varied(each(Numbers.all), each(0..8), most_nodes: 500)
  strategy = sample.network().strategy_to("{each(0, sample.node_count / 2)}")
  expect_no_circles(strategy, sample.node_count)
}

test "adding an edge never makes a time worse" (seed: u32, extra: SmallLink, destination: Node) {
  sample = dense(seed)
  expect_no_worse(sample, sample.plus(extra.link()), destination)
}

test "adding an edge never makes a time worse in a varied network" (numbers: Numbers, seed: u32) {
  sample = varied(numbers, seed)
  var rng = random.new(seed)
  (from, to) = (rng.below(sample.node_count), rng.below(sample.node_count))
  expect_no_worse(sample, sample.plus(numbers.link(from, to, edit rng)), 0)
}

// Random times seldom tie. So this adds edges whose time is the one that would tie, as nearly as
// whole microseconds allow, or a microsecond to either side of that.
fn with_near_ties(numbers: Numbers, seed: Int) -> Sample {
  var sample = varied(numbers, seed), rng = random.new(seed)
  times = model.best_times(sample, 0)
  for _ in 0..2 * sample.node_count {
    (from, to) = (rng.below(sample.node_count), rng.below(sample.node_count))
    (some(here), some(there)) = (times[from], times[to]) else continue
    tie = here.time_after(there) else continue
    time = max(tie + rng.between(-1, 1) * 1us, 0s)
    sample = sample.plus(Link { ..numbers.link(from, to, edit rng), time })
  }

  sample
}
