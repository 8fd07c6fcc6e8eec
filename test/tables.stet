// Large trip tables, and a way to time them. The scripts here and in slow/ share these.
import hyperpath { Assignment, Frequency, Network, once_every }
import random { Rng }

pub const travelers = 3

// That many travelers go from every stop to each destination.
pub data Table { network: Network, stops: List<Text>, destinations: List<Text> }

// How finely the lines' periods are given.
pub type Periods = whole_minutes | whole_seconds | as_divided

fn Periods.frequency(self, period: Duration) -> Frequency {
  step = match self {
    :whole_minutes => 1m
    :whole_seconds => 1s
    :as_divided => 1us
  }

  once_every(period.micros() / step.micros() * step)
}

// There's a line for every four stops, and each calls at 40 of them, chosen at random. Every stop
// is a destination.
pub fn town(size: Size, periods: Periods, seed: Int) -> Table {
  var network = Network.new(), rng = random.new(seed)
  names = List.filled_by(size, i => "{i}")
  for line in 0..size / 4 {
    var stops = copy names
    rng.shuffle(edit stops)
    rides = ride_times(40, edit rng)
    period = if periods is :as_divided { divided(edit rng) } else { rng.between(180, 1800) * 1s }
    network.add_line("{line}", stops[..40], rides, periods.frequency(period))
  }

  Table { network, stops: names, destinations: names }
}

// Every street of a square grid has a line in each direction. One corner is the only destination.
pub fn city(size: Size, periods: Periods, seed: Int) -> Table {
  var network = Network.new(), rng = random.new(seed), names = List<Text>()
  for street in 0..size {
    across = List.filled_by(size, i => "{street},{i}")
    down = List.filled_by(size, i => "{i},{street}")
    names.extend(across)
    for number, stops in [across, across.reversed(), down, down.reversed()] {
      rides = ride_times(size, edit rng)
      network.add_line("{street}/{number}", stops, rides, periods.frequency(divided(edit rng)))
    }
  }

  Table { network, stops: names, destinations: ["0,0"] }
}

fn ride_times(stops: Size, edit rng: Rng) -> List<Duration> {
  List.filled_by(stops - 1, _ => rng.between(45, 180) * 1s)
}

// A day's hours of service, divided by its trips.
fn divided(edit rng: Rng) -> Duration { rng.between(960, 1200) * 1m / rng.between(40, 300) }

// How long a table took, and how long a strategy and its loads took for each destination in turn.
pub data Timing { answer: Assignment, as_table: Duration, one_by_one: Duration }

pub fn Table.time(self) -> Timing {
  var rows = List<(Str, Str, Int)>()
  for from in @stops {
    for to in @destinations { rows.push((from, to, travelers)) }
  }

  start = Clock.monotonic()
  answer = @network.assign(rows)
  assigned = Clock.monotonic()
  for to in @destinations {
    _ = @network.strategy_to(to).loads(@stops.map(from => (from[..], travelers)))
  }

  Timing { answer, as_table: assigned - start, one_by_one: Clock.monotonic() - assigned }
}

pub Timing is Shown {
  fn text(self) -> Text {
    "table in {@as_table.ms()} ms, one by one in {@one_by_one.ms()} ms"
  }
}
