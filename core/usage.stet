// How much travelers use a graph: where they go, how long they spend and how often they board.
import ./algebra
import ./balance { values }
import ./flow { Flow }
import ./fraction { Fraction, Sum }
import ./graph { Edge, Graph }
import ./plan { Plan }
import ./ratio { Ratio, whole }
import ./tally { Figures }
import ./timing { moving }

// Waiting, riding and walking are in minutes.
pub data Usage {
  flow: Flow,
  waiting: Fraction,
  riding: Fraction,
  walking: Fraction,
  boardings: Fraction,
}

// Works out the minutes and boardings of a flow that follows one plan. That's far quicker than for
// a sum of flows, whose counts are much longer. `is_on_foot` says of each edge whether its minutes
// count as walking or as riding.
pub fn of_flow(graph: Graph, is_on_foot: [Bool], plan: Plan, take flow: Flow) -> Usage {
  proved require flow.nodes.size == plan.outlooks.size
  proved require flow.edges.size == graph.edges.size and is_on_foot.size == graph.edges.size
  claim result.flow == old flow
  claim result.waiting.value() == timing.waiting(plan, result.flow.nodes, plan.outlooks.size)
  claim result.figures().moving == moving(graph.edges, result.flow.taking(), graph.edges.size)

  (waiting, boardings) = waiting_and_boardings(plan, flow.nodes)
  (riding, walking) = riding_and_walking(graph.edges, is_on_foot, flow.edges)
  Usage { flow, waiting, riding, walking, boardings }
}

// Everybody who waits at a node boards there, and nobody boards without waiting. One plan's counts
// all come from the same chances, so their denominators have much in common.
fn waiting_and_boardings(plan: Plan, present: [Fraction]) -> (Fraction, Fraction) {
  require present.size == plan.outlooks.size
  claim result.0.value() == timing.waiting(plan, present, present.size)

  var minutes = Sum(:at_the_end), boardings = Sum(:at_the_end)
  for node, here in present {
    invariant minutes.value() == timing.waiting(plan, present, node)

    proof algebra.zero_and_one(here.value())
    proof algebra.zero_and_one(minutes.value())
    if plan.outlooks[node] is some(outlook) and not outlook.wait.is_zero() {
      minutes.add(here.mul(outlook.wait))
      boardings.add(here)
    }
  }

  (minutes.total(), boardings.total())
}

fn riding_and_walking(
  edges: [Edge],
  is_on_foot: [Bool],
  taking: [Fraction],
) -> (Fraction, Fraction) {
  require is_on_foot.size == edges.size, taking.size == edges.size
  claim result.0.value().plus(result.1.value()) == moving(edges, values(taking), edges.size)

  var riding = Sum(:at_the_end), walking = Sum(:at_the_end)
  for position, edge in edges {
    invariant riding.value().plus(walking.value()) == moving(edges, values(taking), position)

    proof algebra.zero_and_one(edge.minutes.value())
    proof algebra.zero_and_one(taking[position].value())
    proof algebra.commute(whole(0), edge.minutes.value())
    proof algebra.zero_and_one(moving(edges, values(taking), position))
    if taking[position].is_zero() or edge.minutes.is_zero() { continue }
    minutes = taking[position].mul(edge.minutes)
    proof algebra.regroup_sum(riding.value(), walking.value(), minutes.value())
    proof algebra.regroup_sum(riding.value(), minutes.value(), walking.value())
    if is_on_foot[position] { walking.add(minutes) } else { riding.add(minutes) }
  }

  (riding.total(), walking.total())
}

// The usages of several plans, while they're being added up.
pub type UsageSum {
  nodes: List<Sum>,
  edges: List<Sum>,
  waiting: Sum,
  riding: Sum,
  walking: Sum,
  boardings: Sum,
}

pub fn UsageSum.new(graph: Graph) -> UsageSum {
  claim result.figures().nodes.size == graph.node_count
  claim result.figures().edges.size == graph.edges.size
  claim result.figures().are_zero()

  // Each plan has chances of its own, so their denominators have little in common.
  zero = Sum(:after_each_join)
  UsageSum {
    nodes: List.filled(graph.node_count, zero),
    edges: List.filled(graph.edges.size, zero),
    waiting: zero,
    riding: zero,
    walking: zero,
    boardings: zero,
  }
}

pub fn UsageSum.add(edit self, usage: Usage) {
  proved require @figures().nodes.size == usage.flow.nodes.size
  proved require @figures().edges.size == usage.flow.edges.size
  claim @figures().are_sums_of((old self).figures(), usage.figures())

  proof algebra.swap_middle(
    @riding.value(),
    @walking.value(),
    usage.riding.value(),
    usage.walking.value(),
  )
  add_each(edit @nodes, usage.flow.nodes)
  add_each(edit @edges, usage.flow.edges)
  @waiting.add(usage.waiting)
  @riding.add(usage.riding)
  @walking.add(usage.walking)
  @boardings.add(usage.boardings)
}

pub fn UsageSum.total(take self) -> Usage {
  claim result.figures() == (old self).figures()

  UsageSum { nodes, edges, waiting, riding, walking, boardings } = take self
  Usage {
    flow: Flow { nodes: total_each(nodes), edges: total_each(edges) },
    waiting: waiting.total(),
    riding: riding.total(),
    walking: walking.total(),
    boardings: boardings.total(),
  }
}

fn add_each(edit sums: List<Sum>, counts: [Fraction]) {
  require sums.size == counts.size
  claim tally.are_added(so_far(sums), so_far(old sums), values(counts))

  for at, count in counts {
    // Just the counts before this one have been added.
    invariant sums.size == counts.size and every i, sum in sums {
      before = (old sums)[i].value()
      sum.value() == if i < at { before.plus(counts[i].value()) } else { before }
    }

    proof algebra.zero_and_one(sums[at].value())
    if not count.is_zero() { sums[at].add(count) }
  }
}

// This uses the sums up, so that their digits are never held twice.
fn total_each(take sums: List<Sum>) -> List<Fraction> {
  claim values(result) == so_far(old sums)

  var totals = List<Fraction>()
  for at, sum in take sums {
    // Each sum so far has its total.
    invariant totals.size == at
      and every i, total in totals { total.value() == (old sums)[i].value() }

    totals.push(sum.total())
  }

  totals
}

// Claims read a usage and a sum of them in the same way, as figures.

pub spec fn Usage.figures(self) -> Figures {
  Figures {
    nodes: values(@flow.nodes),
    edges: @flow.taking(),
    waiting: @waiting.value(),
    moving: @riding.value().plus(@walking.value()),
  }
}

pub spec fn UsageSum.figures(self) -> Figures {
  Figures {
    nodes: so_far(@nodes),
    edges: so_far(@edges),
    waiting: @waiting.value(),
    moving: @riding.value().plus(@walking.value()),
  }
}

spec fn so_far(sums: [Sum]) -> [Ratio] {
  opaque

  claim result.size == sums.size and every i, value in result { value == sums[i].value() }

  sums.map(sum => sum.value())
}
