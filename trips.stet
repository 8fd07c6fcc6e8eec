// Tables of trips, between many origins and many destinations.
part of hyperpath

// Where the travelers of a whole table go. The totals are over all who are served.
pub data Assignment {
  loads: Loads,
  waiting_minutes: Fraction,
  riding_minutes: Fraction,  // On lines and service edges.
  walking_minutes: Fraction,
  boardings: Fraction,  // Taking a service edge is one too.
  unserved: List<(Text, Text, Int)>,
}

// `row` is a position in the table, counted from 0.
pub data BadTrip { row: Size, reason: TripProblem }

pub type TripProblem = unknown_node(Text) | negative_travelers

BadTrip is Shown {
  fn text(self) -> Text {
    match @reason {
      :unknown_node(name) => "row {@row} of the table: the network has no node named {name}"
      :negative_travelers => "row {@row} of the table has a negative number of travelers"
    }
  }
}

// Loads a table onto the network. Each row has an origin, a destination and a number of travelers,
// who follow their own destination's best strategy. Rows whose travelers have no way to go load
// nothing, and are returned as unserved, in order.
pub fn Network.assign(self, rows: [(Str, Str, Int)]) -> Assignment fails BadTrip {
  claim succeeds == every row in rows { @is_good_row(row) }
  claim if succeeds { @is_listed_in(result.loads) }
  claim if succeeds {
    every _, load in result.loads.by_line { load.is_balanced() }
  }

  // Just the rows whose travelers have no way to go are unserved.
  claim if succeeds { result.unserved == rows.filter(row => @is_unserved(row)) }

  // The others all set out and arrive, and nobody is made up or lost at any node on the way.
  claim if succeeds {
    every name, node in @nodes {
      result.loads.count_at(name) == tally.total(@graph, @trips(rows), :setting_out(node))
          .plus(@entering(result.loads, node))
        and result.loads.count_at(name)
          == tally.total(@graph, @trips(rows), :arriving(node)).plus(@leaving(result.loads, node))
    }
  }

  // They spend just their expected times.
  claim if succeeds {
    result.waiting_minutes.value()
        .plus(result.riding_minutes.value().plus(result.walking_minutes.value()))
      == tally.total(@graph, @trips(rows), :minutes)
  }

  trips = @trips(rows)
  is_on_foot = List.filled_by(@roles.size, position => @is_on_foot(position))
  assignment.Outcome { usage, is_unserved } = assignment.assign(@graph, is_on_foot, trips)
  var unserved = List<(Text, Text, Int)>()
  for row, (origin, destination, count) in rows {
    if is_unserved[row] { unserved.push((origin, destination, count)) }
  }

  proof nobody_starts_aboard(self, trips, usage)
  Usage { flow: counted, waiting, riding, walking, boardings } = take usage
  spec final = counted
  loads = @loads_of(counted)
  proof balances_carry_over(self, final, loads)
  Assignment {
    loads,
    waiting_minutes: waiting,
    riding_minutes: riding,
    walking_minutes: walking,
    boardings,
    unserved,
  }
}

fn Network.trips(self, rows: [(Str, Str, Int)]) -> List<Trip> fails BadTrip {
  claim succeeds == every row in rows { @is_good_row(row) }
  claim if succeeds {
    result.size == rows.size and every i, trip in result { @trip_of(rows[i]) == some(trip) }
  }

  var trips = List<Trip>()
  for row, (from, to, travelers) in rows {
    origin = @nodes.get(from) else fail BadTrip { row, reason: :unknown_node(from) }
    destination = @nodes.get(to) else fail BadTrip { row, reason: :unknown_node(to) }
    if travelers < 0 { fail BadTrip { row, reason: :negative_travelers } }
    trips.push(Trip { origin, destination, travelers })
  }

  trips
}

// Staying aboard a line is a walk in the graph too, but its minutes count as riding.
fn Network.is_on_foot(self, position: EdgePosition) -> Bool {
  require position < @roles.size

  @graph.edges[position].mode is :walk and @roles[position] is :edge(_)
}

// The claims on tables are written in terms of these definitions, and those in core/tally.stet.

spec fn Network.is_good_row(self, row: (Str, Str, Int)) -> Bool {
  @nodes.has(row.0) and @nodes.has(row.1) and row.2 >= 0
}

internal spec fn Network.trip_of(self, row: (Str, Str, Int)) -> Trip? {
  (some(origin), some(destination)) = (@nodes.get(row.0), @nodes.get(row.1)) else return none
  if 0 <= row.2 <= Int.max_value() { Trip { origin, destination, travelers: row.2 } } else { none }
}

internal spec fn Network.is_unserved(self, row: (Str, Str, Int)) -> Bool {
  @trip_of(row) is some(trip) and tally.is_unserved(@graph, trip)
}
