// A table's sums mustn't take far longer than finding what they add up. This draws towns, which
// have many destinations, and cities, which have many stops, with every kind of period.
import ./tables { Periods, Table, city, town }

// A table may take this many times as long as a strategy and a spread for each destination.
const most = 8

fn main() -> u8 {
  var status: u8 = 0
  for seed, periods in Periods.all {
    for (title, table) in [("town", town(80, periods, seed)), ("city", city(100, periods, seed))] {
      if not keeps_pace("{title}, {periods.name}", table) { status = 1 }
    }
  }

  status
}

// Other work on the machine can spoil a timing, so a table gets three tries.
fn keeps_pace(title: Str, table: Table) -> Bool {
  for _ in 0..3 {
    timing = table.time()
    Console.print("{title}: {timing}")
    if timing.as_table <= timing.one_by_one * most { return true }
  }

  Console.print("  too slow: over {most} times as long")
  false
}
