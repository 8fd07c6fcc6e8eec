# hyperpath

Take whichever comes first. Without a timetable, the best plan is often to board the first of
several acceptable services. Given a network whose services are known only by their frequencies,
this Stet package works out which ones to accept at each node, by the method of Spiess and Florian.
It gives expected times, the chance of taking each edge or line, how travelers spread out, and how
full each line gets. All of them are exact fractions, so a tie is a tie and chances add up to
exactly one. Counts are averages, so one traveler can be half on each of two services.

## Using it
Add it to a program with `stet add PATH/TO/THIS/FOLDER transit/hyperpath`.

```stet
import transit/hyperpath { Network, once_every, per_hour }

fn main() {
  var network = Network.new()
  express = network.add_service("Home", "Office", 20m, once_every(20m))
  network.add_service("Home", "Market", 25m, per_hour(6))
  network.add_walk("Market", "Office", 4m)

  strategy = network.strategy_to("Office")
  if strategy.expected_minutes("Home") is some(minutes) {
    Console.print("{minutes.to_fixed(1)} minutes")  // 32.7 minutes, against 40 by express alone
  }

  Console.print("{strategy.chance(express)}")  // 1/3
  Console.print("{strategy.spread([("Home", 90)]).by_edge[express]}")  // 30
}
```

demo/main.stet is a longer example. Build it with `stet build demo/main.stet -o tmp/demo`.

### Lines and trip tables
```stet
import transit/hyperpath { Network, once_every }

fn main() {
  var network = Network.new()
  network.add_line("Red", ["A", "B", "C"], [5m, 5m], once_every(10m))
  network.add_service("A", "C", 12m, once_every(20m))
  network.add_walk("C", "D", 3m)

  for move in network.strategy_to("D").advice("A") {
    match move.way {
      :line(name) => Console.print("{name} to {move.to}: {move.chance}")  // Red to C: 2/3
      :edge(id) => Console.print("edge {id} to {move.to}: {move.chance}")  // edge 0 to C: 1/3
    }
  }

  answer = network.assign([("A", "D", 30), ("B", "C", 4), ("D", "A", 5)])
  red = answer.loads.by_line["Red"]
  Console.print("{red.on} {red.off} {red.riding}")  // [20, 4, 0] [0, 0, 24] [20, 24]
  Console.print("{answer.waiting_minutes} {answer.boardings}")  // 240 34
  for (from, to, count) in answer.unserved {
    Console.print("{count} can't get from {from} to {to}")  // 5 can't get from D to A
  }
}
```

**A line can't call at a stop twice,** except that one of three or more stops may end where it
began. Everybody gets off at the last stop even then, so on the ring A, B, C, A, a traveler from C
to B gets off at A and waits again. Add the way back as a line of its own.

### A line's load in whole travelers
```stet
import transit/hyperpath { Network, once_every }

fn main() {
  var network = Network.new()
  network.add_line("Red", ["A", "B", "C"], [5m, 5m], once_every(10m))
  network.add_service("A", "C", 12m, once_every(20m))

  exact = network.assign([("A", "C", 2), ("A", "B", 3), ("B", "C", 4)]).loads.by_line["Red"]
  sheet = exact.rounded()
  Console.print("{sheet.on} {sheet.off} {sheet.riding}")  // [4, 4, 0] [0, 3, 5] [4, 5]
  Console.print("{exact.riding}")  // [13/3, 16/3]
}
```

`rounded` takes a line's load from `loads` or `assign`, and returns one of the same shape whose
fractions are all whole, however large. Each figure goes to the nearest whole number, and a half
goes up.

**The one exception keeps the sheet adding up.** If 5/2 get on at A, 5/2 get on at B and all 5 get
off at C, the nearest figures would have 6 get on and 5 get off. So at a stop where the nearest
figures wouldn't add up, either the number on or the number off is rounded the other way, and here 3
get on at A and 2 at B. If either would do, it's the one that ends up closer to its exact figure, or
at a tie, the one that goes up. The load on a stretch is always the nearest, a whole figure never
changes, and every figure is less than one traveler from the exact one.

You can also round a `LineLoad` that you built yourself. If its counts don't add up, it isn't
refused, and **its sheet may not add up either.** A figure only leaves the nearest if that one move
makes its stop add up. If neither figure's would, both stay at the nearest.

### Calls
| Call | What it does |
|-|-|
| `network.add_service(from, to, time, frequency)` | Adds a one-way service, and returns its edge's id. Ids count from 0. |
| `network.add_walk(from, to, time)` | Adds a one-way edge that's always available. |
| `network.add_line(name, stops, rides, frequency)` | Adds a one-way line, with a ride time from each stop to the next. Its stops are ordinary nodes, and it uses up no edge ids. |
| `once_every(7m)`, `per_hour(8)`, `Frequency { departures: 5, period: 2h }` | Make a frequency. A service or a line with no departures is never taken. |
| `network.strategy_to(destination)` | Finds the best strategy from every node at once. |
| `strategy.expected_minutes(node)` | The time to the destination, waits included, or none if there's no way there. |
| `strategy.wait_minutes(node)` | The wait at just that node. |
| `strategy.advice(node)` | The edges and lines to accept there, in the order in which they were added. Each has where it leads or where to get off, and its chance. |
| `strategy.choices(node)` | Just the edges among those. Where lines are accepted too, these chances add up to less than one. It and `spread` will always leave lines out, since no version may break an existing program. |
| `strategy.chance(edge)` | The chance of leaving by an edge, for a traveler who is at its start. |
| `strategy.spread([(origin, travelers), …])` | The expected number of travelers on each edge and at each node. For one traveler, that's the chance that the journey uses each. |
| `strategy.loads([(origin, travelers), …])` | The same spread, with `by_line` too. For each line by name, that has `on` and `off` for each stop, and `riding` for each stretch. |
| `network.assign([(origin, destination, travelers), …])` | Sends each row by its own destination's best strategy. It gives their summed `loads`, the totals `waiting_minutes`, `riding_minutes`, `walking_minutes` and `boardings`, and the `unserved` rows. |
| `load.rounded()` | One of the loads in `by_line`, in whole travelers. |

A `Fraction` prints as `111/4`, and has `to_float()`, `to_fixed(places)`, `compare`, `add`, `mul`,
`inverse`, `numerator` and `denominator`.

These calls fail on a negative time or count, a period that isn't positive, a name that no edge or
line has as a node, an id that no edge has, and, except in a table, travelers who have no way to the
destination. A line is also refused if another has its name, it has fewer than two stops, a ride
time is missing or extra, or a stop repeats. A table's failure gives the row, counted from 0, and
what's wrong with it. A strategy only knows the network as it was when `strategy_to` was called, so
it takes no line that was added afterward, and refuses such a node or edge. Whenever it refuses a
name, it says "the network had no node named C when the strategy was asked for".

Asking for a value that can't exist panics instead: a negative `Fraction`, a denominator of zero,
the `inverse` of zero, a negative number of places in `to_fixed`, or `rounded` of a `LineLoad` that
you built yourself, whose `on` and `off` aren't each one longer than its `riding`.

## The model
- Services arrive at random, so one that comes every 10 minutes is a wait of 10 minutes on average,
  and not 5.
- Each service edge has its own wait. A traveler waits for a line in the same way, together with the
  stop's other lines and services, and then stays aboard with no further wait. Riding through a stop
  doesn't add to that node's count.
- A traveler either walks at once or waits for services. A walk that ties with waiting is taken,
  and of several equal walks, the first that was added. A service that ties with waiting for the
  others is accepted. But a tie over an edge that takes no time may be passed over, so that nobody
  goes in circles. A traveler who waits is still told to take a service of no time that ties, if
  it leads on by a walk that takes time.
- A line that ties with waiting for the others is accepted, and staying aboard wins a tie with
  getting off. Either tie may be passed over if the ride to the next stop takes no time.
- In a table, taking a service edge is one boarding, and its time is riding. Pairs may repeat.
  Travelers who start at their destination count at that node and nowhere else. Rows with no way to
  their destination load nothing, and are unserved, in the table's order, unless they have no
  travelers.

## Speed
A strategy for a city of 10,000 stops (50,000 nodes and 158,000 edges) takes about 0.4 s, and for
one 16 times as large, 7 s. Exact fractions grow with the number of waits along a journey, and with
how much the frequencies differ. A grid of 22,500 nodes, with a wait at each and every period chosen
to the second, takes 16 s. Rounding periods to whole minutes keeps the fractions shorter.

A table takes one search for each destination that has travelers, and then has to add up what they
give. With 400 stops on a street grid, 100 lines, periods in whole minutes and a row for every pair,
that's about 4 s. **Some tables take much longer than their strategies and spreads:**

| Input | A strategy and a spread for each destination | The table |
|-|-|-|
| The town, periods to the second | 12 s | 66 s |
| The city, periods as divided | 1.6 s | 6.6 s |
| The city, periods to the second | 1.2 s | 1.4 s |
| The town, periods in whole minutes | 8 s | 16 s |

The town has 400 stops, 100 lines of 40 stops that cross at random, and a row for every pair. The
city has a grid of 40,000 stops, 800 lines, and a row from every stop to one destination. To time
them on your own machine, run `stet build slow/tables.stet -o tmp/tables && tmp/tables`.

**What makes a table slow is many different, finely given periods.** Each mix of lines that somebody
waits for brings its own denominator, and an exact total needs them all. The town's waiting has half
a million digits with periods to the second. It's worse with more destinations, more lines at a stop
and more changes in a journey, while the number of travelers hardly matters.

Periods finer than a second are the worst, and they're easy to make by accident. Dividing hours of
service by trips, as in `once_every(17h / 131)`, gives a period to the microsecond. That's what "as
divided" means above. With such periods the town takes about 150 s, and a city of 160,000 stops
about 70 s.

**To keep a table quick,** do one of these. The package never rounds a period for you.
- Count every line's departures over the same period, with `per_hour(8)` or
  `Frequency { departures: 131, period: 18h }`. That's the quickest. The town then takes 10 s and
  the city 2 s, little more than their strategies and spreads.
- Round periods to whole minutes, or at least to whole seconds. That changes the answers a little.
- If the lines' hours differ and mustn't be rounded, write
  `Frequency { departures: 131, period: 17h }` instead of dividing. The town then takes about 45 s.

## What's proved
**Checked on every call.** The search isn't proved to find the best strategy. Instead `strategy_to`
and `assign` check each of its answers, and would panic rather than use a wrong one. The rules below
are proved of every answer that passes.

**Proved of every strategy,** as told by `advice`, `chance`, `wait_minutes` and `expected_minutes`.
A line's time is the sum of its ride times up to the stop in the advice. `choices` is proved to be
the advice without its lines, so where there are lines, it isn't enough to travel by.
1. Taking any edge or line in a node's advice beats or ties waiting for the other services and lines
   there, whichever of them one would wait for.
2. Every node with a way to the destination has an expected time, and its chances add up to exactly
   one. At the destination, and where there's no way to it, they're all zero. `advice` lists just
   the edges and lines that have a chance, in order, each with that chance and where it leads or
   where to get off.
3. Adding a service, a walk or a line never makes an expected time worse, or cuts a node off.
4. A node's expected time is its wait plus the average time by its advice. The advice is either one
   walk with no wait, or services and lines, each with a chance of its frequency times the wait. No
   other choice of edges, lines and stops to get off at, without circles, is quicker.
5. A traveler who has an expected time and follows the advice is never at the same node twice, not
   counting stops that they ride through, and only runs out of advice at the destination.
6. In `spread` and `loads`, the count at the destination is exactly the number who set out. Every
   node counts just those who start there, come in by an edge or get off a line, and except at the
   destination they all leave, by the strategy's chances.

**Proved of lines' loads and of tables:**

7. In `loads` and `assign`, a line's load leaving a stop is its load arriving, less those who get
   off, plus those who get on. It starts and ends empty.
8. A table's unserved rows are just those that have travelers and no expected time, in order. Of the
   other travelers, none is lost or made up at any node, and as many end there as are bound for it.
   Waiting, riding and walking add up to exactly their expected times. Which edges and lines they're
   counted on is only tested.
9. Every figure from `rounded` is whole, and less than one traveler from the exact one. A load that
   met rule 7 still does. Every figure is the nearest, with a half going up, unless rounding the
   number on or the number off the other way makes a stop add up that otherwise wouldn't. Then just
   one of the two is moved, and the stop adds up. That holds of a load that was built by hand too.
10. Adding, multiplying, inverting and comparing fractions is exact, given the claims of Stet's
    `big`. So are the long sums in a table.

The claims on each call, including rules 6 to 9, are in hyperpath.stet, lines.stet and trips.stet.
Rules 1 to 5 are in proved.stet, and the proof that no other way is quicker is in
core/optimality.stet.

**Also proved:**
- Each call fails in exactly the cases that are listed above. An edge or a line is stored as it was
  given, and a refused one changes nothing. A line adds no edge id, and no name but its stops.
- `expected_minutes`, `wait_minutes`, `advice`, `choices` and `chance` never panic, whatever name or
  number they're given.
- The search always ends, and no index or division in the package's own code can panic. That leaves
  the check above, and a few checks on the answers of `big`, whose `gcd` is only tested.

**Only tested:**
- That the search always passes the check, so that neither call panics. Networks of up to 24
  nodes are compared with a model that tries the sets of services one by one. Their times and
  frequencies range from round ones to the extremes that a call accepts, and some are made to tie or
  to miss by a microsecond. Those with lines have up to 9 nodes and 6 lines. Larger ones, of up
  to 50,000 nodes, only have to pass the check.
- How ties are broken.
- That the travelers in a line's load get off at the stops that their advice names.
- That a table's loads are the sum of its rows' spreads, how its minutes divide into waiting, riding
  and walking, and its boardings.
- Which of a stop's two figures `rounded` moves, and that for a load from `loads` or `assign`, it
  never has more get off than were aboard.
- That a table of a small town or city takes at most eight times as long as its strategies and
  spreads.
- Which failure a call gives and its message, and what `once_every` and `per_hour` make.
- That fractions are in lowest terms, so that `==` compares their values, and that they print and
  round to floats and decimals correctly.
