// Lines, which travelers can stay aboard from stop to stop.
part of hyperpath

pub type BadLine =
  | name_taken
  | too_few_stops
  | missing_ride_time
  | extra_ride_time
  | negative_ride_time
  | negative_departures
  | period_not_positive
  | repeated_stop(Text)

BadLine is Shown {
  fn text(self) -> Text {
    match self {
      :name_taken => "another line has that name"
      :too_few_stops => "a line needs at least two stops"
      :missing_ride_time => "a line needs a ride time from each stop to the next"
      :extra_ride_time => "a line can't have a ride time after its last stop"
      :negative_ride_time => "a ride time can't be negative"
      :negative_departures => "a line can't have a negative number of departures"
      :period_not_positive => "a frequency's period has to be longer than zero"
      :repeated_stop(name) => "a line can't call at {name} again"
    }
  }
}

// Adds a one-way line whose vehicles arrive at random. `rides` has the time from each stop to the
// next. No stop may repeat, except that a line of three or more may end where it began, and
// everybody gets off at the last stop even then. If it's refused, the network is unchanged.
pub fn Network.add_line(edit self, name: Str, stops: [Str], rides: [Duration], frequency: Frequency)
    fails BadLine {
  claim succeeds == (not (old self).line_numbers.has(name) and is_valid(stops, rides, frequency))
  claim if fails { identical(self, old self) }

  // It adds no edge id, and no node but its stops.
  claim @includes(old self) and @positions == old @positions
  claim if succeeds {
    every other: Text {
      @nodes.has(other) == ((old self).nodes.has(other) or stops.has(other))
    }
  }

  claim if succeeds {
    @lines.last() is some(line)
      and @lines == old @lines + [line]
      and line.name == name
      and @is_as_given(line, stops, rides, frequency)
  }

  if @line_numbers.has(name) { fail :name_taken }
  if stops.size < 2 { fail :too_few_stops }
  if rides.size < stops.size - 1 { fail :missing_ride_time }
  if rides.size > stops.size - 1 { fail :extra_ride_time }
  if rides.any(ride => ride < 0s) { fail :negative_ride_time }
  if frequency.departures < 0 { fail :negative_departures }
  if frequency.period <= 0s { fail :period_not_positive }
  is_ring = stops.size >= 3 and stops[0] == stops[stops.size - 1]
  if find_repeat(if is_ring { stops[1..] } else { stops }) is some(stop) {
    fail :repeated_stop(stop)
  }

  var nodes = List<Size>()
  for at, stop in stops {
    invariant @has_just_more_nodes(old self) and nodes.size == at
    invariant every i, node in nodes { @nodes.get(stops[i]) == node }
    invariant every other: Text {
      @nodes.has(other) == ((old self).nodes.has(other) or stops[..at].has(other))
    }

    nodes.push(@find_or_add_node(stop))
  }

  @lay(Line {
    name,
    stops: nodes,
    rides: rides.map(ride => in_minutes(ride)),
    frequency: frequency.per_minute(),
    first_node: @graph.node_count,
    first_edge: @graph.edges.size,
  })
}

fn find_repeat(stops: [Str]) -> Text? {
  claim (result is none) == every j in 0..stops.size {
    every i in 0..j { stops[i] != stops[j] }
  }

  var seen = Set<Text>()
  for at, stop in stops {
    invariant every name: Text { seen.has(name) == stops[..at].has(name) }

    if seen.has(stop) { return stop }
    seen.add(stop)
  }

  none
}

fn Network.lay(edit self, take line: Line) {
  proved require line.first_node == @graph.node_count and line.first_edge == @graph.edges.size
  proved require not @line_numbers.has(line.name) and has_no_repeats(line.stops)
  proved require every stop in line.stops { is_named(@names, stop) }
  claim @includes(old self) and identical(@nodes, old @nodes) and @positions == old @positions
  claim @lines == old @lines + [old line]

  line.add_to(edit @graph)
  @names.grow_to(@graph.node_count, none)
  @roles.grow_to(@graph.edges.size, :line(@lines.size))
  @line_numbers[line.name] = @lines.size
  @lines.push(line)
}

// Expected numbers of travelers on one line. `on` and `off` go stop by stop, and `riding` has the
// load from each stop to the next. A ring's first stop is its last too, so it's there twice.
pub data LineLoad { on: List<Fraction>, off: List<Fraction>, riding: List<Fraction> }

fn load_of(line: Line, counted: Flow) -> LineLoad {
  proved require line.first_node + line.rides.size <= counted.nodes.size
  proved require line.first_edge + 3 * line.rides.size - 1 <= counted.edges.size
  claim result.is_read_from(line, counted)

  stretches = line.rides.size
  var on = List.filled_by(stretches, i => counted.edges[line.getting_on(i)])
  var off = List.filled_by(stretches, i => counted.edges[line.getting_off(i)])
  on.push(Fraction(0))
  off.insert(0, Fraction(0))
  LineLoad { on, off, riding: List.filled_by(stretches, i => counted.nodes[line.aboard(i)]) }
}

fn Network.by_line(self, counted: Flow) -> Map<Text, LineLoad> {
  require counted.nodes.size == @names.size, counted.edges.size == @roles.size
  claim every name: Text { result.has(name) == @line_numbers.has(name) }
  claim every line in @lines {
    result.get(line.name) is some(load) and load.is_read_from(line, counted)
  }

  var named = Map<Text, LineLoad>()
  for number, line in @lines {
    invariant every name: Text {
      named.has(name) == (@line_numbers.get(name) is some(other) and other < number)
    }

    invariant every other in @lines[..number] {
      named.get(other.name) is some(load) and load.is_read_from(other, counted)
    }

    named[line.name] = load_of(line, counted)
  }

  named
}

// The claims on lines are written in terms of these definitions, which are never compiled.

spec fn is_valid(stops: [Str], rides: [Duration], frequency: Frequency) -> Bool {
  stops.size >= 2
    and has_no_repeats(stops)
    and rides.size == stops.size - 1
    and (every ride in rides { ride >= 0s })
    and frequency.departures >= 0
    and frequency.period > 0s
}

spec fn Network.is_as_given(
  self,
  line: Line,
  stops: [Str],
  rides: [Duration],
  frequency: Frequency,
) -> Bool {
  line.stops.size == stops.size
    and line.rides.size == rides.size
    and (every i, stop in stops { @nodes.get(stop) == line.stops[i] })
    and (every i, ride in rides {
      line.rides[i].value() == ratio.quotient(ride.micros(), 1m.micros())
    })
    and line.frequency.value()
      .is_quotient(frequency.departures * 1m.micros(), frequency.period.micros())
}

spec fn names_just_the_stops(names: [Text?], line: Line) -> Bool {
  has_no_repeats(line.stops)
    and (every stop in line.stops { is_named(names, stop) })
    and every node, name in names { name is none or not line.has_node(node) }
}

// The load leaving each stop is the load arriving, less those who get off, plus those who get on.
// The loads before the first stop and after the last are read as zero.
spec fn LineLoad.is_balanced(self) -> Bool {
  @on.size == @riding.size + 1
    and @off.size == @riding.size + 1
    and value_at(@off, 0) == whole(0)
    and value_at(@on, @riding.size) == whole(0)
    and every stop in 0..@on.size {
      value_at(@riding, stop).plus(@off[stop].value())
        == value_at(@riding, stop - 1).plus(@on[stop].value())
    }
}
