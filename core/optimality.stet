// Proves that a plan which no one node can improve is at least as quick, from every node, as any
// other plan on the same edges or on fewer of them.
//
// The proof goes by induction on the other plan's ranks. At a node, say that the best plan takes v
// minutes, and the other waits for w and takes u. The other's chances are at most w times their
// frequencies, so its edges save at most w times what the best plan's quicker services would:
//
//     sum of chance * (v - minutes)  <=  w * sum of frequency * (v - minutes)  <=  w
//
// The left side is v - (u - w), so v <= u. Ratios have no subtraction, so `saves_no_more` has each
// negative term on the other side.
import ./algebra
import ./graph { Edge, Graph }
import ./meaning {
  Sums, accepts, can_be_taken, cannot_be_improved, is_accurate, is_best, is_no_shortcut, minutes_by,
  minutes_from, rank_of, reaches, sums_at, wait_at, waiting_sums, weight_of,
}
import ./plan { Plan }
import ./ratio { Ratio, whole }

pub spec fn is_no_worse(best: Plan, other: Plan, node: Int) -> Bool {
  if reaches(other, node) {
    reaches(best, node) and minutes_from(best, node).at_most(minutes_from(other, node))
  }
}

pub proof fn no_plan_is_quicker(graph: Graph, best: Plan, smaller: Graph, other: Plan, node: Int) {
  require is_best(graph, best), is_accurate(smaller, other)
  require smaller.edges.is_prefix_of(graph.edges), other.destination == best.destination
  decreases rank_of(other, node)
  claim is_no_worse(best, other, node)

  if not reaches(other, node) { return }
  if node == other.destination { return }

  prove every position, edge in graph.edges {
    if edge.from == node and accepts(other, position) {
      can_be_taken(other, edge, position) and is_no_worse(best, other, edge.to)
    }
  } by {
    if edge.from == node and accepts(other, position) {
      no_plan_is_quicker(graph, best, smaller, other, edge.to)
    }
  }

  later_edges_add_nothing(graph.edges, smaller.edges, other, node, graph.edges.size)
  compare_sums(graph.edges, best, other, node, graph.edges.size)
  algebra.zero_and_one(minutes_from(best, node))
  conclude(
    minutes_from(best, node),
    wait_at(other, node),
    sums_at(graph.edges, other, :by_chance, node, graph.edges.size),
    sums_at(graph.edges, best, :quicker_services, node, graph.edges.size),
  )
}

proof fn later_edges_add_nothing(
  edges: [Edge],
  smaller: [Edge],
  plan: Plan,
  node: Int,
  count: Int,
) {
  require smaller.is_prefix_of(edges), plan.chances.size == smaller.size, count <= edges.size
  decreases count
  claim sums_at(edges, plan, :by_chance, node, count)
    == sums_at(smaller, plan, :by_chance, node, min(count, smaller.size))

  if count > 0 {
    later_edges_add_nothing(edges, smaller, plan, node, count - 1)
  }
}

spec fn saves_no_more(v: Ratio, w: Ratio, taken: Sums, quicker: Sums) -> Bool {
  v.times(taken.weight)
    .plus(w.times(quicker.minutes))
    .at_most(taken.minutes.plus(w.times(v.times(quicker.weight))))
}

// What a node's edges are known to satisfy, once the nodes that they lead to have been dealt with.
spec fn is_ready(best: Plan, other: Plan, edge: Edge, position: Int) -> Bool {
  is_no_shortcut(best, edge)
    and if accepts(other, position) {
      can_be_taken(other, edge, position) and is_no_worse(best, other, edge.to)
    }
}

proof fn compare_sums(edges: [Edge], best: Plan, other: Plan, node: Int, count: Int) {
  spec taken = sums_at(edges, other, :by_chance, node, count)
  spec quicker = sums_at(edges, best, :quicker_services, node, count)

  require count <= edges.size
  require every position, edge in edges {
    if edge.from == node { is_ready(best, other, edge, position) }
  }

  decreases count

  claim taken.weight == whole(0) or reaches(best, node)
  claim saves_no_more(minutes_from(best, node), wait_at(other, node), taken, quicker)

  (v, w) = (minutes_from(best, node), wait_at(other, node))
  if count <= 0 {
    algebra.zero_and_one(v)
    return
  }

  compare_sums(edges, best, other, node, count - 1)
  edge = edges[count - 1]
  if edge.from != node { return }
  compare_shares(best, other, edge, count - 1)
  add_share(edges, other, :by_chance, count - 1)
  add_share(edges, best, :quicker_services, count - 1)
  add_comparisons(
    v,
    w,
    sums_at(edges, other, :by_chance, node, count - 1),
    sums_at(edges, best, :quicker_services, node, count - 1),
    share_of(other, :by_chance, edge, count - 1),
    share_of(best, :quicker_services, edge, count - 1),
  )
}

spec fn share_of(plan: Plan, weighting: meaning.Weighting, edge: Edge, position: Int) -> Sums {
  weight = weight_of(plan, weighting, edge, position)
  Sums { weight, minutes: weight.times(minutes_by(plan, edge)) }
}

spec fn joined(a: Sums, b: Sums) -> Sums {
  Sums { weight: a.weight.plus(b.weight), minutes: a.minutes.plus(b.minutes) }
}

proof fn add_share(edges: [Edge], plan: Plan, weighting: meaning.Weighting, position: Int) {
  require 0 <= position < edges.size

  spec before = sums_at(edges, plan, weighting, edges[position].from, position)
  claim sums_at(edges, plan, weighting, edges[position].from, position + 1)
    == joined(before, share_of(plan, weighting, edges[position], position))

  algebra.zero_and_one(before.weight)
  algebra.zero_and_one(before.minutes)
  algebra.zero_and_one(minutes_by(plan, edges[position]))
}

proof fn compare_shares(best: Plan, other: Plan, edge: Edge, position: Int) {
  spec taken = share_of(other, :by_chance, edge, position)
  spec quicker = share_of(best, :quicker_services, edge, position)

  require is_ready(best, other, edge, position)

  claim taken.weight == whole(0) or reaches(best, edge.from)
  claim saves_no_more(minutes_from(best, edge.from), wait_at(other, edge.from), taken, quicker)

  (v, w) = (minutes_from(best, edge.from), wait_at(other, edge.from))
  algebra.zero_and_one(w)
  algebra.commute(w, whole(0))
  algebra.adding_keeps_order(
    minutes_from(best, edge.to),
    minutes_from(other, edge.to),
    edge.minutes.value(),
  )
  compare_terms(v, w, taken.weight, minutes_by(other, edge), quicker.weight, minutes_by(best, edge))
}

// The other plan takes an edge with some chance, and needs `slow` minutes by it. The best plan
// needs `fast`, and counts the edge's frequency only if that's below v.
proof fn compare_terms(
  v: Ratio,
  w: Ratio,
  chance: Ratio,
  slow: Ratio,
  frequency: Ratio,
  fast: Ratio,
) {
  require w.top >= 0, chance.top >= 0, frequency.top >= 0
  require chance == whole(0) or fast.at_most(slow)
  require frequency == whole(0) or fast.at_most(v)
  require chance == whole(0)
    or chance == frequency.times(w)
    or (frequency == whole(0) and v.at_most(fast))
  claim saves_no_more(
    v,
    w,
    Sums { weight: chance, minutes: chance.times(slow) },
    Sums { weight: frequency, minutes: frequency.times(fast) },
  )

  if chance != whole(0) and chance == frequency.times(w) {
    // Both plans count this service, and the other plan's time by it is no better.
    algebra.multiplying_keeps_order(chance, fast, slow)
    algebra.regroup_product(w, frequency, v)
    algebra.adding_keeps_order(chance.times(fast), chance.times(slow), chance.times(v))
  } else {
    // The edge saves the other plan nothing.
    if chance != whole(0) { algebra.order_is_transitive(v, fast, slow) }
    weigh(frequency, fast, v)
    algebra.add_inequalities(
      chance.times(v),
      chance.times(slow),
      w.times(frequency.times(fast)),
      w.times(frequency.times(v)),
    )
  }
}

proof fn weigh(weight: Ratio, x: Ratio, y: Ratio) {
  require weight.top >= 0, weight == whole(0) or x.at_most(y)
  claim weight.times(x).at_most(weight.times(y))

  if weight != whole(0) { algebra.multiplying_keeps_order(weight, x, y) }
}

proof fn add_comparisons(v: Ratio, w: Ratio, a: Sums, b: Sums, c: Sums, d: Sums) {
  require saves_no_more(v, w, a, b), saves_no_more(v, w, c, d)
  claim saves_no_more(v, w, joined(a, c), joined(b, d))

  algebra.distribute(v, a.weight, c.weight)
  algebra.distribute(w, b.minutes, d.minutes)
  algebra.distribute(v, b.weight, d.weight)
  algebra.distribute(w, v.times(b.weight), v.times(d.weight))
  algebra.swap_middle(v.times(a.weight), v.times(c.weight), w.times(b.minutes), w.times(d.minutes))
  algebra.swap_middle(a.minutes, c.minutes, w.times(v.times(b.weight)), w.times(v.times(d.weight)))
  algebra.add_inequalities(
    v.times(a.weight).plus(w.times(b.minutes)),
    a.minutes.plus(w.times(v.times(b.weight))),
    v.times(c.weight).plus(w.times(d.minutes)),
    c.minutes.plus(w.times(v.times(d.weight))),
  )
}

proof fn conclude(v: Ratio, w: Ratio, taken: Sums, quicker: Sums) {
  require w.top >= 0, saves_no_more(v, w, taken, quicker)
  require v.times(quicker.weight).at_most(whole(1).plus(quicker.minutes))
  claim v.times(taken.weight).at_most(w.plus(taken.minutes))

  left = v.times(taken.weight)
  extra = w.times(quicker.minutes)
  middle = w.times(v.times(quicker.weight))
  algebra.zero_and_one(w)
  algebra.multiplying_keeps_order(w, v.times(quicker.weight), whole(1).plus(quicker.minutes))
  algebra.distribute(w, whole(1), quicker.minutes)
  algebra.adding_keeps_order(middle, w.plus(extra), taken.minutes)
  algebra.order_is_transitive(
    left.plus(extra),
    taken.minutes.plus(middle),
    taken.minutes.plus(w.plus(extra)),
  )
  algebra.regroup_sum(taken.minutes, w, extra)
  algebra.adding_keeps_order(left, taken.minutes.plus(w), extra)
}

// Waiting for a set of services takes (1 + sums.minutes) / sums.weight, and that's never less than
// the node's expected time. The argument is the one above, with frequencies for chances and w = 1.
pub proof fn no_wait_is_quicker(graph: Graph, best: Plan, services: [Int], node: Int) {
  spec sums = waiting_sums(graph.edges, best, services, node, graph.edges.size)

  require is_best(graph, best), reaches(best, node)

  claim minutes_from(best, node).times(sums.weight).at_most(whole(1).plus(sums.minutes))

  compare_waits(graph.edges, best, services, node, graph.edges.size)
  quicker = sums_at(graph.edges, best, :quicker_services, node, graph.edges.size)
  conclude(minutes_from(best, node), whole(1), sums, quicker)
}

proof fn compare_waits(edges: [Edge], best: Plan, services: [Int], node: Int, count: Int) {
  require count <= edges.size, reaches(best, node)
  decreases count
  claim saves_no_more(
    minutes_from(best, node),
    whole(1),
    waiting_sums(edges, best, services, node, count),
    sums_at(edges, best, :quicker_services, node, count),
  )

  v = minutes_from(best, node)
  if count <= 0 { return }

  compare_waits(edges, best, services, node, count - 1)
  edge = edges[count - 1]
  if edge.from != node { return }
  minutes = minutes_by(best, edge)
  before = waiting_sums(edges, best, services, node, count - 1)
  weight = if edge.mode is :service(frequency)
      and services.has(count - 1)
      and reaches(best, edge.to) {
    frequency.value()
  } else {
    whole(0)
  }

  share = Sums { weight, minutes: weight.times(minutes) }
  prove waiting_sums(edges, best, services, node, count) == joined(before, share) by {
    algebra.zero_and_one(before.weight)
    algebra.zero_and_one(before.minutes)
    algebra.zero_and_one(minutes)
  }

  quicker = share_of(best, :quicker_services, edge, count - 1)
  algebra.zero_and_one(quicker.weight)
  compare_terms(v, whole(1), weight, minutes, quicker.weight, minutes)
  add_share(edges, best, :quicker_services, count - 1)
  add_comparisons(
    v,
    whole(1),
    before,
    sums_at(edges, best, :quicker_services, node, count - 1),
    share,
    quicker,
  )
}
