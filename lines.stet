// Lines, which travelers can stay aboard from stop to stop.
part of hyperpath

pub type BadLine =
  | name_taken
  | too_few_stops
  | missing_ride_time
  | extra_ride_time
  | negative_ride_time
  | negative_departures
  | period_not_positive
  | repeated_stop(Text)

BadLine is Shown {
  fn text(self) -> Text {
    match self {
      :name_taken => "another line has that name"
      :too_few_stops => "a line needs at least two stops"
      :missing_ride_time => "a line needs a ride time from each stop to the next"
      :extra_ride_time => "a line can't have a ride time after its last stop"
      :negative_ride_time => "a ride time can't be negative"
      :negative_departures => "a line can't have a negative number of departures"
      :period_not_positive => "a frequency's period has to be longer than zero"
      :repeated_stop(name) => "a line can't call at {name} again"
    }
  }
}

// Adds a one-way line whose vehicles arrive at random. `rides` has the time from each stop to the
// next. No stop may repeat, except that a line of three or more may end where it began, and
// everybody gets off at the last stop even then. If it's refused, the network is unchanged.
pub fn Network.add_line(edit self, name: Str, stops: [Str], rides: [Duration], frequency: Frequency)
    fails BadLine {
  if @line_numbers.has(name) { fail :name_taken }
  if stops.size < 2 { fail :too_few_stops }
  if rides.size < stops.size - 1 { fail :missing_ride_time }
  if rides.size > stops.size - 1 { fail :extra_ride_time }
  if rides.any(ride => ride < 0s) { fail :negative_ride_time }
  if frequency.departures < 0 { fail :negative_departures }
  if frequency.period <= 0s { fail :period_not_positive }
  is_ring = stops.size >= 3 and stops[0] == stops[stops.size - 1]
  if find_repeat(if is_ring { stops[1..] } else { stops }) is some(stop) {
    fail :repeated_stop(stop)
  }

  var nodes = List<Size>()
  for stop in stops { nodes.push(@find_or_add_node(stop)) }

  @lay(Line {
    name,
    stops: nodes,
    rides: rides.map(ride => in_minutes(ride)),
    frequency: frequency.per_minute(),
    first_node: @graph.node_count,
    first_edge: @graph.edges.size,
  })
}

fn find_repeat(stops: [Str]) -> Text? {
  var seen = Set<Text>()
  for stop in stops {
    if seen.has(stop) { return stop }
    seen.add(stop)
  }

  none
}

fn Network.lay(edit self, take line: Line) {
  line.add_to(edit @graph)
  @names.grow_to(@graph.node_count, none)
  @roles.grow_to(@graph.edges.size, :line(@lines.size))
  @line_numbers[line.name] = @lines.size
  @lines.push(line)
}

// Expected numbers of travelers on one line. `on` and `off` go stop by stop, and `riding` has the
// load from each stop to the next. A ring's first stop is its last too, so it's there twice.
pub data LineLoad { on: List<Fraction>, off: List<Fraction>, riding: List<Fraction> }

fn load_of(line: Line, counted: Flow) -> LineLoad {
  stretches = line.rides.size
  var on = List.filled_by(stretches, i => counted.edges[line.getting_on(i)])
  var off = List.filled_by(stretches, i => counted.edges[line.getting_off(i)])
  on.push(Fraction(0))
  off.insert(0, Fraction(0))
  LineLoad { on, off, riding: List.filled_by(stretches, i => counted.nodes[line.aboard(i)]) }
}

fn Network.by_line(self, counted: Flow) -> Map<Text, LineLoad> {
  var named = Map<Text, LineLoad>()
  for line in @lines { named[line.name] = load_of(line, counted) }
  named
}
