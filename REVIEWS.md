# Reviews

## 2027-01-09, at 34a93c4
No wrong answer or unexpected panic was found. There's one bug, in speed.

### Bug: a town's table can take nine minutes, where its spreads take 18 s
The input is a town of 400 stops and 100 lines of 40 stops each, with a row for every pair:

```stet
var network = Network.new(), rng = random.new(1)
names = List.filled_by(400, i => "{i}")
for line in 0..100 {
  var stops = copy names
  rng.shuffle(edit stops)
  rides = List.filled_by(39, _ => rng.between(45, 180) * 1s)
  period = rng.between(180, 1800) / step * step * 1s  // `step` is 60 or 1.
  network.add_line("{line}", stops[..40], rides, once_every(period))
}

var rows = List<(Str, Str, Int)>()
for from in names {
  for to in names { rows.push((from, to, 3)) }
}

answer = network.assign(rows)
```

**What's right.** README.md says that a town of this size takes "about 4 s, or as long as a strategy
and a spread for each destination", as the ticket on lines asked. Its one exception is periods to
the second, with "tens of thousands of digits" and "over twice as long". The last ticket accepts
that case "as README.md describes it".

**What it did,** in a program from `stet build`:

| Periods | `strategy_to` and `loads` for each destination | `assign` | Digits in the denominator of `waiting_minutes` |
|-|-|-|-|
| Whole minutes (`step` 60) | 10 s | 43 s | 48,883 |
| To the second (`step` 1) | 18 s | 516 s | 502,081 |

So whole minutes, which the exception doesn't cover, take four times as long as promised. Periods to
the second take nearly 30 times as long, with ten times the digits that the owner was told of.

Other random towns of 400 stops and 100 lines did the same. With periods to the second, lines of 20,
30 and 40 stops took 36, 140 and 571 s, against 6, 9 and 14 s. Lines of 30 stops that follow a
street grid took 62 s against 17 s. Frequencies from `per_hour` kept pace with the spreads in every
town. This review didn't show that exact sums of this length can be had in seconds. If they can't,
the owner should decide again with these figures.

### For the owner to decide
These are all documented, and all were tried.
- **A rounded figure can be almost a whole traveler out** (the open question in NOTES.md). Red calls
  at A, B, C, with rides of 5, once every 60. There are services A to C, of 10, once every 60, and B
  to C, of 5, once every 3. The table A to C 1, B to C 20 has 20/21 get on Red at B, and the sheet
  says 0. The ticket's rule gives 1, on a sheet where 2 get on and 1 gets off.
- **The order of adding edges can change a line's load,** where a ride takes no time. Red goes from
  A to B in 0, and services go from A to C and from B to C in 10, all once every 10. The table A to
  C 100 puts 50 on Red if the service from B was added first, and nobody if it was added last. The
  owner has accepted that such a tie may be passed over.
- **`choices` and `spread` leave lines out with no warning.** Where only a line leaves A,
  `choices("A")` is empty, just as if A were cut off. The owner has settled this too.

### What was tried
- 20,000 random networks of up to 9 nodes, through a program that imports the package, against an
  exact model written separately in Python. They had lines, rings, many ties, times of zero, lines
  with no departures, odd names, and the largest times, frequencies and counts. Every time, chance,
  stop to get off at, spread, table and rounded figure agreed, as did the documented tie rules,
  `to_float` and `to_fixed`.
- A line of 50,000 stops, 5,000 lines, 50,000 tied services at one node, a ring of 50,000 walks of
  no time, a tied grid of 10,000 nodes and a table of a million rows. Each took under 2 s.
- The README's three examples, refused lines, names, ids and counts, and a strategy whose network
  changed afterward.
- Each thing that README.md calls proved was read against its claims, and none says more than they
  do. `stet release` passes.
