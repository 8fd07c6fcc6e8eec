// Lemmas about how the totals change as travelers are placed.
part of trip

proof fn place_nobody(plan: Plan, starting: [Fraction]) {
  require starting.size == plan.outlooks.size, every each in starting { each.value() == whole(0) }
  claim is_placed(plan, [], starting)

  conservation.total_of_nobody(starting, starting.size)
  promise_nothing(plan, starting, starting.size)
}

proof fn promise_nothing(plan: Plan, starting: [Fraction], count: Int) {
  require every each in starting { each.value() == whole(0) }
  decreases count
  claim promised(plan, starting, count) == whole(0)

  if count > 0 { promise_nothing(plan, starting, count - 1) }
}

proof fn place_last(plan: Plan, trips: [Trip], before: [Fraction], after: [Fraction]) {
  require trips.size > 0

  spec earlier = trips[..trips.size - 1]
  spec last = trips[trips.size - 1]

  require is_placed(plan, earlier, before), after.size == before.size, last.origin < after.size
  require every node, here in after {
    count = before[node].value()
    here.value()
      == if node == last.origin and reaches(plan, node) {
        count.plus(whole(last.travelers))
      } else {
        count
      }
  }

  claim is_placed(plan, trips, after)

  added = last.served_by(plan)
  algebra.zero_and_one(before[last.origin].value())
  conservation.add_to_total(before, after, last.origin, whole(added), after.size)
  add_to_promise(plan, before, after, last.origin, whole(added), after.size)
  algebra.add_wholes(served(plan, earlier), added)
  algebra.add_wholes(served_from(plan, earlier, last.origin), added)
}

proof fn add_to_promise(
  plan: Plan,
  before: [Fraction],
  after: [Fraction],
  at: Int,
  added: Ratio,
  count: Int,
) {
  spec extra = added.times(minutes_from(plan, at))

  require after.size == before.size, count <= before.size, 0 <= at
  require every i, each in after {
    each.value() == if i == at { before[i].value().plus(added) } else { before[i].value() }
  }

  decreases count

  claim promised(plan, after, count)
    == if at < count {
      promised(plan, before, count).plus(extra)
    } else {
      promised(plan, before, count)
    }

  if count <= 0 { return }
  add_to_promise(plan, before, after, at, added, count - 1)
  minutes = minutes_from(plan, count - 1)
  (so_far, last) = (promised(plan, before, count - 1), before[count - 1].value().times(minutes))
  algebra.distribute(minutes, before[count - 1].value(), added)
  algebra.commute(minutes, before[count - 1].value().plus(added))
  algebra.regroup_sum(so_far, extra, last)
  algebra.regroup_sum(so_far, last, extra)
}
