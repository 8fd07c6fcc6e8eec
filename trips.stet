// Tables of trips, between many origins and many destinations.
part of hyperpath

// Where the travelers of a whole table go. The totals are over all who are served.
pub data Assignment {
  loads: Loads,
  waiting_minutes: Fraction,
  riding_minutes: Fraction,  // On lines and service edges.
  walking_minutes: Fraction,
  boardings: Fraction,  // Taking a service edge is one too.
  unserved: List<(Text, Text, Int)>,
}

// `row` is a position in the table, counted from 0.
pub data BadTrip { row: Size, reason: TripProblem }

pub type TripProblem = unknown_node(Text) | negative_travelers

BadTrip is Shown {
  fn text(self) -> Text {
    match @reason {
      :unknown_node(name) => "row {@row} of the table: {UnknownNode { name }}"
      :negative_travelers => "row {@row} of the table has a negative number of travelers"
    }
  }
}

// Loads a table onto the network. Each row has an origin, a destination and a number of travelers,
// who follow their own destination's best strategy. Rows whose travelers have no way to go load
// nothing, and are returned as unserved, in order.
pub fn Network.assign(self, rows: [(Str, Str, Int)]) -> Assignment fails BadTrip {
  assignment.Outcome { flow: counted, waiting, is_unserved } =
    assignment.assign(@graph, @trips(rows))
  var unserved = List<(Text, Text, Int)>()
  for row, (origin, destination, count) in rows {
    if is_unserved[row] { unserved.push((origin, destination, count)) }
  }

  var riding = Fraction(0), walking = Fraction(0), boardings = Fraction(0)
  for id, edge in @graph.edges {
    taking = counted.edges[id]
    if edge.mode is :service(_) { boardings = boardings.add(taking) }
    if edge.mode is :walk and @roles[id] is :edge(_) {
      walking = walking.add(taking.mul(edge.minutes))
    } else {
      riding = riding.add(taking.mul(edge.minutes))
    }
  }

  Assignment {
    loads: @loads_of(counted),
    waiting_minutes: waiting,
    riding_minutes: riding,
    walking_minutes: walking,
    boardings,
    unserved,
  }
}

fn Network.trips(self, rows: [(Str, Str, Int)]) -> List<Trip> fails BadTrip {
  var trips = List<Trip>()
  for row, (from, to, travelers) in rows {
    origin = @nodes.get(from) else fail BadTrip { row, reason: :unknown_node(from) }
    destination = @nodes.get(to) else fail BadTrip { row, reason: :unknown_node(to) }
    if travelers < 0 { fail BadTrip { row, reason: :negative_travelers } }
    trips.push(Trip { origin, destination, travelers })
  }

  trips
}
