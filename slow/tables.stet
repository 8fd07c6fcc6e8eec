// Times the four tables in README.md, and checks their totals. It takes too long for the tests, so
// run it by hand: `stet build slow/tables.stet -o tmp/tables && tmp/tables`.
import ../test/tables { Table, city, town }

// The totals are waiting, riding and boardings. The table may take `most` times as long as its
// strategies and spreads.
data Case { title: Text, table: Table, totals: [Text; 3], most: Int }

fn main() -> u8 {
  cases = [
    Case {
      title: "The town, periods to the second",
      table: town(400, :whole_seconds, 1),
      totals: ["5600110.016598", "4671918.408332", "1263777.893990"],
      most: 15,
    },
    Case {
      title: "The city, periods as divided",
      table: city(200, :as_divided, 1),
      totals: ["2612062.271466", "40748891.461958", "577531.599945"],
      most: 10,
    },
    Case {
      title: "The city, periods to the second",
      table: city(200, :whole_seconds, 1),
      totals: ["2613779.213982", "40742649.412478", "579201.520700"],
      most: 5,
    },
    Case {
      title: "The town, periods in whole minutes",
      table: town(400, :whole_minutes, 1),
      totals: ["5339979.077212", "4594925.699742", "1272781.218581"],
      most: 3,
    },
  ]

  var status: u8 = 0
  for case in cases {
    timing = case.table.time()
    answer = timing.answer
    Console.print("{case.title}: {timing}")

    totals = [answer.waiting_minutes, answer.riding_minutes, answer.boardings].map(
      total => total.to_fixed(6)
    )
    if totals != case.totals or not answer.walking_minutes.is_zero() {
      Console.print("  wrong totals: {totals}, and walking {answer.walking_minutes.to_fixed(6)}")
      status = 1
    }

    if timing.as_table > timing.one_by_one * case.most {
      Console.print("  too slow: over {case.most} times as long")
      status = 1
    }
  }

  status
}
