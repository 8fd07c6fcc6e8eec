# Reviews

## 2027-01-09, at 34a93c4
No wrong answer or unexpected panic was found. There's one bug, in speed.

### Bug: a town's table can take nine minutes, where its spreads take 18 s
The input is a town of 400 stops and 100 lines of 40 stops each, with a row for every pair:

```stet
var network = Network.new(), rng = random.new(1)
names = List.filled_by(400, i => "{i}")
for line in 0..100 {
  var stops = copy names
  rng.shuffle(edit stops)
  rides = List.filled_by(39, _ => rng.between(45, 180) * 1s)
  period = rng.between(180, 1800) / step * step * 1s  // `step` is 60 or 1.
  network.add_line("{line}", stops[..40], rides, once_every(period))
}

var rows = List<(Str, Str, Int)>()
for from in names {
  for to in names { rows.push((from, to, 3)) }
}

answer = network.assign(rows)
```

**What's right.** README.md says that a town of this size takes "about 4 s, or as long as a strategy
and a spread for each destination", as the ticket on lines asked. Its one exception is periods to
the second, with "tens of thousands of digits" and "over twice as long". The last ticket accepts
that case "as README.md describes it".

**What it did,** in a program from `stet build`:

| Periods | `strategy_to` and `loads` for each destination | `assign` | Digits in the denominator of `waiting_minutes` |
|-|-|-|-|
| Whole minutes (`step` 60) | 10 s | 43 s | 48,883 |
| To the second (`step` 1) | 18 s | 516 s | 502,081 |

So whole minutes, which the exception doesn't cover, take four times as long as promised. Periods to
the second take nearly 30 times as long, with ten times the digits that the owner was told of.

Other random towns of 400 stops and 100 lines did the same. With periods to the second, lines of 20,
30 and 40 stops took 36, 140 and 571 s, against 6, 9 and 14 s. Lines of 30 stops that follow a
street grid took 62 s against 17 s. Frequencies from `per_hour` kept pace with the spreads in every
town. This review didn't show that exact sums of this length can be had in seconds. If they can't,
the owner should decide again with these figures.

### For the owner to decide
These are all documented, and all were tried.
- **A rounded figure can be almost a whole traveler out** (the open question in NOTES.md). Red calls
  at A, B, C, with rides of 5, once every 60. There are services A to C, of 10, once every 60, and B
  to C, of 5, once every 3. The table A to C 1, B to C 20 has 20/21 get on Red at B, and the sheet
  says 0. The ticket's rule gives 1, on a sheet where 2 get on and 1 gets off.
- **The order of adding edges can change a line's load,** where a ride takes no time. Red goes from
  A to B in 0, and services go from A to C and from B to C in 10, all once every 10. The table A to
  C 100 puts 50 on Red if the service from B was added first, and nobody if it was added last. The
  owner has accepted that such a tie may be passed over.
- **`choices` and `spread` leave lines out with no warning.** Where only a line leaves A,
  `choices("A")` is empty, just as if A were cut off. The owner has settled this too.

### What was tried
- 20,000 random networks of up to 9 nodes, through a program that imports the package, against an
  exact model written separately in Python. They had lines, rings, many ties, times of zero, lines
  with no departures, odd names, and the largest times, frequencies and counts. Every time, chance,
  stop to get off at, spread, table and rounded figure agreed, as did the documented tie rules,
  `to_float` and `to_fixed`.
- A line of 50,000 stops, 5,000 lines, 50,000 tied services at one node, a ring of 50,000 walks of
  no time, a tied grid of 10,000 nodes and a table of a million rows. Each took under 2 s.
- The README's three examples, refused lines, names, ids and counts, and a strategy whose network
  changed afterward.
- Each thing that README.md calls proved was read against its claims, and none says more than they
  do. `stet release` passes.

## 2027-01-09, at 9e69040
This second review looked where the first didn't. It found no wrong answer, no panic and no new bug.
The bug in speed above is still open, and reaches further than it says.

### The slow table needs only one destination
The input is a city of 40,000 stops, a quarter of the largest in README.md. Each line's period is
its hours of service divided by its trips, as a planner might work it out:

```stet
var network = Network.new(), rng = random.new(1), names = List<Text>()
for street in 0..200 {
  across = List.filled_by(200, i => "{street},{i}")
  down = List.filled_by(200, i => "{i},{street}")
  names.extend(across)
  for k, stops in [across, across.reversed(), down, down.reversed()] {
    rides = List.filled_by(199, _ => rng.between(45, 180) * 1s)
    period = rng.between(960, 1200) * 1m / rng.between(40, 300)
    network.add_line("{street}/{k}", stops, rides, once_every(period))
  }
}

answer = network.assign(names.map(name => (name[..], "0,0"[..], 3)))
```

**What's right.** From README.md, a user would expect one search, and about the time of one strategy
and one spread, or "over twice" that. It doesn't mention periods that are finer than a second.

**What it did,** in a program from `stet build`:

| Periods | `strategy_to` and `loads` | The same totals, added up by the caller | `assign` |
|-|-|-|-|
| Cut to whole minutes | 2.1 s | 0.2 s more | 3.4 s |
| Cut to whole seconds | 2.4 s | 2.8 s more | 13 s |
| As divided, to the microsecond | 2.5 s | 69 s more | 218 s |

So `assign` took 85 times as long as the calls that give the very same loads. The caller added up
the waiting, riding and boardings over a common denominator, and got identical fractions in a third
of the time. That's still not seconds, and `waiting_minutes` has a denominator of 215,967 digits, so
this belongs with the owner's decision above. The README's own grid of 22,500 nodes, with periods to
the second and one destination, took 117 s for `assign`, against 35 s for a strategy and its loads.

### For the owner to decide
- **`rounded` doesn't refuse a load that doesn't add up.** One built by hand with on 5/2, 0, off 0,
  22/3 and a load of 1/3 comes back as on 2, 0, off 0, 7 and a load of 0. The half went down, and
  the sheet still doesn't add up. README.md only offers the call for loads from `loads` and
  `assign`, which always do.

### What was tried
All of it went through programs that import the package.
- 2,000 random networks of up to 70 nodes, with rings, twin lines, ways back and times of zero. Each
  time, chance, table and rounded sheet agreed with exact sums made separately in Python. The tie
  rules were checked as README.md words them, and held in some 9,000 ties with waiting, 4,000 over
  where to get off and 160 between walks.
- 6,000 pairs of fractions of up to thousands of digits, chosen to be hard for `gcd` and for floats:
  runs of carries, large common factors, exact halves, and values at both ends of a float's range.
  Lowest terms, sums, products, order, `to_float` and `to_fixed` all agreed with Python.
- `rounded` at a middle stop, with every number arriving and getting on up to 2, and every number
  getting off, in each denominator up to 12. In all 29,938 cases it moved the figure that README.md
  says, and never had more get off than were aboard.
- "Existing programs need no change." One program, built against 5d376b3 (before lines) and against
  this commit, printed the same ids, choices, spreads and failures for 5,000 networks.
- Sixteen tasks loading tables on one network, and a copied network that then gained another line,
  gave the right answers. `advice` at every stop of a line of 20,000 took 0.3 s.
- Tables of 40 destinations in cities of 10,000 stops, with periods in whole minutes or from
  `per_hour`, took under twice as long as 40 strategies and spreads would. A city of 160,000 stops
  took 11 s for a strategy, and 1.9 GB at most.
