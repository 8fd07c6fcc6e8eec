// Adding lines, which travelers can stay aboard from stop to stop.
part of hyperpath

pub type BadLine =
  | name_taken
  | too_few_stops
  | missing_ride_time
  | extra_ride_time
  | negative_ride_time
  | negative_departures
  | period_not_positive
  | repeated_stop(Text)

BadLine is Shown {
  fn text(self) -> Text {
    match self {
      :name_taken => "another line has that name"
      :too_few_stops => "a line needs at least two stops"
      :missing_ride_time => "a line needs a ride time from each stop to the next"
      :extra_ride_time => "a line can't have a ride time after its last stop"
      :negative_ride_time => "a ride time can't be negative"
      :negative_departures => "a line can't have a negative number of departures"
      :period_not_positive => "a frequency's period has to be longer than zero"
      :repeated_stop(name) => "a line can't call at {name} again"
    }
  }
}

// Adds a one-way line whose vehicles arrive at random. `rides` has the time from each stop to the
// next. No stop may repeat, except that a line of three or more may end where it began, and
// everybody gets off at the last stop even then. If it's refused, the network is unchanged.
pub fn Network.add_line(edit self, name: Str, stops: [Str], rides: [Duration], frequency: Frequency)
    fails BadLine {
  claim succeeds == (not (old self).line_numbers.has(name) and is_valid(stops, rides, frequency))
  claim if fails { identical(self, old self) }

  // It adds no edge id, and no node but its stops.
  claim @includes(old self) and @positions == old @positions
  claim if succeeds {
    every other: Text {
      @nodes.has(other) == ((old self).nodes.has(other) or stops.has(other))
    }
  }

  claim if succeeds {
    @lines.last() is some(line)
      and @lines == old @lines + [line]
      and line.name == name
      and @is_as_given(line, stops, rides, frequency)
  }

  if @line_numbers.has(name) { fail :name_taken }
  if stops.size < 2 { fail :too_few_stops }
  if rides.size < stops.size - 1 { fail :missing_ride_time }
  if rides.size > stops.size - 1 { fail :extra_ride_time }
  if rides.any(ride => ride < 0s) { fail :negative_ride_time }
  if frequency.departures < 0 { fail :negative_departures }
  if frequency.period <= 0s { fail :period_not_positive }
  is_ring = stops.size >= 3 and stops[0] == stops[stops.size - 1]
  if find_repeat(if is_ring { stops[1..] } else { stops }) is some(stop) {
    fail :repeated_stop(stop)
  }

  var nodes = List<Size>()
  for at, stop in stops {
    invariant @has_just_more_nodes(old self) and nodes.size == at
    invariant every i, node in nodes { @nodes.get(stops[i]) == node }
    invariant every other: Text {
      @nodes.has(other) == ((old self).nodes.has(other) or stops[..at].has(other))
    }

    nodes.push(@find_or_add_node(stop))
  }

  @lay(Line(name, nodes, rides.map(ride => in_minutes(ride)), frequency.per_minute(), @graph))
}

fn find_repeat(stops: [Str]) -> Text? {
  claim (result is none) == every j in 0..stops.size {
    every i in 0..j { stops[i] != stops[j] }
  }

  var seen = Set<Text>()
  for at, stop in stops {
    invariant every name: Text { seen.has(name) == stops[..at].has(name) }

    if seen.has(stop) { return stop }
    seen.add(stop)
  }

  none
}

fn Network.lay(edit self, take line: Line) {
  proved require line.comes_next_in(@graph)
  proved require not @line_numbers.has(line.name) and has_no_repeats(line.stops)
  proved require every stop in line.stops { is_named(@names, stop) }
  claim @includes(old self) and identical(@nodes, old @nodes) and @positions == old @positions
  claim @lines == old @lines + [old line]

  line.add_to(edit @graph)
  @names.grow_to(@graph.node_count, none)
  @roles.grow_to(@graph.edges.size, :line(@lines.size))
  @line_numbers[line.name] = @lines.size
  @lines.push(line)
}

// The claims on lines are written in terms of these definitions, which are never compiled.

spec fn is_valid(stops: [Str], rides: [Duration], frequency: Frequency) -> Bool {
  stops.size >= 2
    and has_no_repeats(stops)
    and rides.size == stops.size - 1
    and (every ride in rides { ride >= 0s })
    and frequency.departures >= 0
    and frequency.period > 0s
}

spec fn Network.is_as_given(
  self,
  line: Line,
  stops: [Str],
  rides: [Duration],
  frequency: Frequency,
) -> Bool {
  line.stops.size == stops.size
    and line.rides.size == rides.size
    and (every i, stop in stops { @nodes.get(stop) == line.stops[i] })
    and (every i, ride in rides {
      line.rides[i].value() == ratio.quotient(ride.micros(), 1m.micros())
    })
    and line.frequency.value()
      .is_quotient(frequency.departures * 1m.micros(), frequency.period.micros())
}

spec fn names_just_the_stops(names: [Text?], line: Line) -> Bool {
  has_no_repeats(line.stops)
    and (every stop in line.stops { is_named(names, stop) })
    and every node, name in names { name is none or not line.has_node(node) }
}
