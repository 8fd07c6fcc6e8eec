// Lines, which travelers can stay aboard from stop to stop.
part of hyperpath

pub type BadLine =
  | name_taken
  | too_few_stops
  | missing_ride_time
  | extra_ride_time
  | negative_ride_time
  | negative_departures
  | period_not_positive
  | repeated_stop(Text)

BadLine is Shown {
  fn text(self) -> Text {
    match self {
      :name_taken => "another line has that name"
      :too_few_stops => "a line needs at least two stops"
      :missing_ride_time => "a line needs a ride time from each stop to the next"
      :extra_ride_time => "a line can't have a ride time after its last stop"
      :negative_ride_time => "a ride time can't be negative"
      :negative_departures => "a line can't have a negative number of departures"
      :period_not_positive => "a frequency's period has to be longer than zero"
      :repeated_stop(name) => "a line can't call at {name} again"
    }
  }
}

// Adds a one-way line whose vehicles arrive at random. `rides` has the time from each stop to the
// next. No stop may repeat, except that a line of three or more may end where it began, and
// everybody gets off at the last stop even then. If it's refused, the network is unchanged.
pub fn Network.add_line(edit self, name: Str, stops: [Str], rides: [Duration], frequency: Frequency)
    fails BadLine {
  claim succeeds == (not (old self).line_numbers.has(name) and is_valid(stops, rides, frequency))
  claim if fails { identical(self, old self) }

  // It adds no edge id, and no node but its stops.
  claim @includes(old self) and @positions == old @positions
  claim if succeeds {
    every other: Text {
      @nodes.has(other) == ((old self).nodes.has(other) or stops.has(other))
    }
  }

  claim if succeeds {
    @lines.last() is some(line)
      and @lines == old @lines + [line]
      and line.name == name
      and @is_as_given(line, stops, rides, frequency)
  }

  if @line_numbers.has(name) { fail :name_taken }
  if stops.size < 2 { fail :too_few_stops }
  if rides.size < stops.size - 1 { fail :missing_ride_time }
  if rides.size > stops.size - 1 { fail :extra_ride_time }
  if rides.any(ride => ride < 0s) { fail :negative_ride_time }
  if frequency.departures < 0 { fail :negative_departures }
  if frequency.period <= 0s { fail :period_not_positive }
  is_ring = stops.size >= 3 and stops[0] == stops[stops.size - 1]
  if find_repeat(if is_ring { stops[1..] } else { stops }) is some(stop) {
    fail :repeated_stop(stop)
  }

  var nodes = List<Size>()
  for at, stop in stops {
    invariant @has_just_more_nodes(old self) and nodes.size == at
    invariant every i, node in nodes { @nodes.get(stops[i]) == node }
    invariant every other: Text {
      @nodes.has(other) == ((old self).nodes.has(other) or stops[..at].has(other))
    }

    nodes.push(@find_or_add_node(stop))
  }

  @lay(Line {
    name,
    stops: nodes,
    rides: rides.map(ride => in_minutes(ride)),
    frequency: frequency.per_minute(),
    first_node: @graph.node_count,
    first_edge: @graph.edges.size,
  })
}

fn find_repeat(stops: [Str]) -> Text? {
  claim (result is none) == every j in 0..stops.size {
    every i in 0..j { stops[i] != stops[j] }
  }

  var seen = Set<Text>()
  for at, stop in stops {
    invariant every name: Text { seen.has(name) == stops[..at].has(name) }

    if seen.has(stop) { return stop }
    seen.add(stop)
  }

  none
}

fn Network.lay(edit self, take line: Line) {
  proved require line.first_node == @graph.node_count and line.first_edge == @graph.edges.size
  proved require not @line_numbers.has(line.name) and has_no_repeats(line.stops)
  proved require every stop in line.stops { is_named(@names, stop) }
  claim @includes(old self) and identical(@nodes, old @nodes) and @positions == old @positions
  claim @lines == old @lines + [old line]

  line.add_to(edit @graph)
  @names.grow_to(@graph.node_count, none)
  @roles.grow_to(@graph.edges.size, :line(@lines.size))
  @line_numbers[line.name] = @lines.size
  @lines.push(line)
}

// Expected numbers of travelers on one line. `on` and `off` go stop by stop, and `riding` has the
// load from each stop to the next. A ring's first stop is its last too, so it's there twice.
pub data LineLoad { on: List<Fraction>, off: List<Fraction>, riding: List<Fraction> }

// Returns this load in whole travelers. Each figure is rounded to the nearest, and a half goes up.
// But the number on or the number off is rounded the other way if that one move makes its stop add
// up. A load that was built by hand, and doesn't balance, may still not add up.
pub fn LineLoad.rounded(self) -> LineLoad {
  require @on.size == @riding.size + 1, @off.size == @riding.size + 1
  claim are_whole_and_near(result.on, @on) and are_whole_and_near(result.off, @off)
  claim are_whole_and_near(result.riding, @riding)
  claim every i, load in @riding {
    count_in(result.riding, i) == rounding.nearest_to(load.value())
  }

  claim every stop in 0..@on.size { result.keeps_to_the_nearest(self, stop) }

  // Rounding neither loses a traveler nor makes one up.
  claim if @is_balanced() { result.is_balanced() }

  var whole_load = LineLoad { on: [], off: [], riding: [] }, arriving = Nat.zero()
  for stop in 0..@on.size {
    invariant are_whole_and_near(whole_load.on, @on[..stop])
      and are_whole_and_near(whole_load.off, @off[..stop])
    invariant are_whole_and_near(whole_load.riding, @riding[..min(stop, @riding.size)])
    invariant every i in 0..whole_load.riding.size {
      count_in(whole_load.riding, i) == rounding.nearest_to(@riding[i].value())
    }

    invariant arriving.value() == count_in(whole_load.riding, stop - 1)
    invariant every i in 0..stop { whole_load.keeps_to_the_nearest(self, i) }
    invariant every i in 0..stop {
      if @is_balanced() { whole_load.adds_up_at(i) }
    }

    is_last = stop == @riding.size
    leaving = if is_last { Nat.zero() } else { rounding.nearest(@riding[stop]) }
    (on, off) = rounding.on_and_off(@on[stop], @off[stop], arriving, leaving)
    prove if @is_balanced() {
      leaving.value() + off.value() == arriving.value() + on.value()
    } by {
      rounding.the_change_is_near(
        value_at(@riding, stop - 1),
        value_at(@riding, stop),
        @on[stop].value(),
        @off[stop].value(),
      )
    }

    whole_load.on.push(fraction.of_whole(on))
    whole_load.off.push(fraction.of_whole(off))
    if not is_last { whole_load.riding.push(fraction.of_whole(leaving)) }
    arriving = leaving
  }

  prove if @is_balanced() { whole_load.is_balanced() } by { whole_counts_balance(whole_load, self) }
  whole_load
}

fn load_of(line: Line, counted: Flow) -> LineLoad {
  proved require line.first_node + line.rides.size <= counted.nodes.size
  proved require line.first_edge + 3 * line.rides.size - 1 <= counted.edges.size
  claim result.is_read_from(line, counted)

  stretches = line.rides.size
  var on = List.filled_by(stretches, i => counted.edges[line.getting_on(i)])
  var off = List.filled_by(stretches, i => counted.edges[line.getting_off(i)])
  on.push(Fraction(0))
  off.insert(0, Fraction(0))
  LineLoad { on, off, riding: List.filled_by(stretches, i => counted.nodes[line.aboard(i)]) }
}

fn Network.by_line(self, counted: Flow) -> Map<Text, LineLoad> {
  require counted.nodes.size == @names.size, counted.edges.size == @roles.size
  claim every name: Text { result.has(name) == @line_numbers.has(name) }
  claim every line in @lines {
    result.get(line.name) is some(load) and load.is_read_from(line, counted)
  }

  var named = Map<Text, LineLoad>()
  for number, line in @lines {
    invariant every name: Text {
      named.has(name) == (@line_numbers.get(name) is some(other) and other < number)
    }

    invariant every other in @lines[..number] {
      named.get(other.name) is some(load) and load.is_read_from(other, counted)
    }

    named[line.name] = load_of(line, counted)
  }

  named
}

// The claims on lines are written in terms of these definitions, which are never compiled.

spec fn is_valid(stops: [Str], rides: [Duration], frequency: Frequency) -> Bool {
  stops.size >= 2
    and has_no_repeats(stops)
    and rides.size == stops.size - 1
    and (every ride in rides { ride >= 0s })
    and frequency.departures >= 0
    and frequency.period > 0s
}

spec fn Network.is_as_given(
  self,
  line: Line,
  stops: [Str],
  rides: [Duration],
  frequency: Frequency,
) -> Bool {
  line.stops.size == stops.size
    and line.rides.size == rides.size
    and (every i, stop in stops { @nodes.get(stop) == line.stops[i] })
    and (every i, ride in rides {
      line.rides[i].value() == ratio.quotient(ride.micros(), 1m.micros())
    })
    and line.frequency.value()
      .is_quotient(frequency.departures * 1m.micros(), frequency.period.micros())
}

spec fn names_just_the_stops(names: [Text?], line: Line) -> Bool {
  has_no_repeats(line.stops)
    and (every stop in line.stops { is_named(names, stop) })
    and every node, name in names { name is none or not line.has_node(node) }
}

// The load leaving each stop is the load arriving, less those who get off, plus those who get on.
// The loads before the first stop and after the last are read as zero.
spec fn LineLoad.is_balanced(self) -> Bool {
  @on.size == @riding.size + 1
    and @off.size == @riding.size + 1
    and value_at(@off, 0) == whole(0)
    and value_at(@on, @riding.size) == whole(0)
    and every stop in 0..@on.size {
      value_at(@riding, stop).plus(@off[stop].value())
        == value_at(@riding, stop - 1).plus(@on[stop].value())
    }
}

// Each figure is a whole number that's less than one away from the exact one in its place.
spec fn are_whole_and_near(figures: [Fraction], exact: [Fraction]) -> Bool {
  figures.size == exact.size and every i, figure in figures {
    figure.denominator.value() == 1 and rounding.is_near(figure.numerator.value(), exact[i].value())
  }
}

// A whole figure as a number. Like `value_at`, it's zero past either end.
spec fn count_in(figures: [Fraction], at: Int) -> Int {
  if 0 <= at < figures.size { figures[at].numerator.value() } else { 0 }
}

spec fn LineLoad.keeps_to_the_nearest(self, exact: LineLoad, stop: Int) -> Bool {
  rounding.keeps_to_the_nearest(
    value_at(exact.on, stop),
    value_at(exact.off, stop),
    count_in(@on, stop),
    count_in(@off, stop),
    count_in(@riding, stop) - count_in(@riding, stop - 1),
  )
}
