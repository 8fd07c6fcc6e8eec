// Puts travelers at their origins, ready to follow a plan.
part proofs/trip

import big { Nat }
import ./algebra
import ./balance
import ./conservation
import ./fraction { Fraction }
import ./meaning { minutes_from, reaches }
import ./plan { Plan }
import ./ratio { Ratio, whole }
import ./timing { promised }

pub data Trip { origin: Size, destination: Size, travelers: Int } where travelers >= 0

// Returns the number of travelers who set out from each node. Nobody leaves one that's cut off.
pub fn place(plan: Plan, trips: [Trip]) -> List<Fraction> {
  proved require every trip in trips { trip.origin < plan.outlooks.size }
  claim is_placed(plan, trips, result)

  var starting = List.filled(plan.outlooks.size, Fraction(0))
  proof place_nobody(plan, starting)
  for at, trip in trips {
    // `starting` has just the trips so far, and `place_last` extends that by one.
    invariant is_placed(plan, trips[..at], starting)

    spec before = starting
    if plan.outlooks[trip.origin] is not none {
      // This is quicker than `Fraction.new`, which looks for something to cancel.
      travelers = fraction.of_whole(Nat.from_u64(u64(trip.travelers)))
      starting[trip.origin] = starting[trip.origin].add(travelers)
    }

    proof place_last(plan, trips[..at + 1], before, starting)
  }

  starting
}

// The claims on placing are written in terms of these definitions, which are never compiled.

pub spec fn is_placed(plan: Plan, trips: [Trip], starting: [Fraction]) -> Bool {
  starting.size == plan.outlooks.size
    and balance.total(starting, starting.size) == whole(served(plan, trips))
    and promised(plan, starting, starting.size) == minutes_ahead(plan, trips)
    and every node, here in starting {
      here.value() == whole(served_from(plan, trips, node))
        and (reaches(plan, node) or here.value() == whole(0))
    }
}

// A trip's travelers, unless they have no way to go.
pub spec fn Trip.served_by(self, plan: Plan) -> Int {
  if reaches(plan, @origin) { @travelers } else { 0 }
}

pub spec fn served(plan: Plan, trips: [Trip]) -> Int { trips.sum(trip => trip.served_by(plan)) }

pub spec fn served_from(plan: Plan, trips: [Trip], node: Int) -> Int {
  trips.sum(trip => if trip.origin == node { trip.served_by(plan) } else { 0 })
}

// The expected times of all who are served.
pub spec fn minutes_ahead(plan: Plan, trips: [Trip]) -> Ratio {
  last = trips.last() else return whole(0)
  minutes_ahead(plan, trips[..trips.size - 1])
    .plus(whole(last.served_by(plan)).times(minutes_from(plan, last.origin)))
}
