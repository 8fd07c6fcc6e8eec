# hyperpath

This Stet package tells travelers what to board in a transit network that has no timetable, and
works out how full each line gets when they follow that advice.

If you only know how often each line comes, the best plan is often to take whichever of several
lines comes first. The package finds which ones to accept at each stop, by the method of Spiess and
Florian. It gives the expected time to the destination, the chance of taking each line, and the
loads that a whole table of trips puts on the network. Every answer is an exact fraction, so a tie
is a tie and chances add up to exactly one.

## From lines to advice and loads
Add the package to your program with `stet add PATH/TO/THIS/FOLDER transit/hyperpath`. This example
builds a network, asks for advice, and then loads a table of trips onto it.

```stet
import transit/hyperpath { Network, once_every, per_hour }

fn main() {
  // A line has its stops, the ride time from each stop to the next, and a frequency.
  var network = Network.new()
  network.add_line("Red", ["Home", "Market", "Station"], [5m, 5m], once_every(10m))
  network.add_line("Blue", ["Home", "Station"], [12m], per_hour(3))
  network.add_walk("Station", "Office", 3m)

  // A strategy has the advice for every stop, on the way to one destination.
  strategy = network.strategy_to("Office")
  if strategy.expected_minutes("Home") is some(minutes) {
    Console.print("From Home, expect {minutes.to_fixed(1)} minutes. Take the first of:")
  }

  for move in strategy.advice("Home") {
    match move.way {
      :line(name) => Console.print("  {name} to {move.to}, with a chance of {move.chance}")
      :edge(id) => Console.print("  edge {id} to {move.to}, with a chance of {move.chance}")
    }
  }

  // Each row of a table has an origin, a destination and a number of travelers.
  answer = network.assign([("Home", "Office", 50), ("Market", "Station", 4), ("Office", "Home", 5)])
  for name, load in answer.loads.by_line {
    Console.print("{name} carries {load.riding}, or {load.rounded().riding} in whole travelers.")
  }

  Console.print("Travelers wait for {answer.waiting_minutes.to_fixed(1)} minutes in all.")
  for (from, to, count) in answer.unserved {
    Console.print("{count} travelers can't get from {from} to {to}.")
  }
}
```

It prints this:

```text
From Home, expect 20.3 minutes. Take the first of:
  Red to Station, with a chance of 2/3
  Blue to Station, with a chance of 1/3
Red carries [100/3, 112/3], or [33, 37] in whole travelers.
Blue carries [50/3], or [17] in whole travelers.
Travelers wait for 373.3 minutes in all.
5 travelers can't get from Office to Home.
```

Blue is slower than Red, but it's still better to board it than to keep waiting. A line has a load
for each stretch from one stop to the next. Loads are averages, so they needn't be whole.

Every place in a network is a *node*, and exists once something has named it. Besides lines, nodes
can be joined by *edges*, which are known by their ids. An edge is either a *walk*, which is always
available, or a *service*, which is waited for like a line but makes just one hop. Lines and edges
all go one way, so add the way back separately.

To run the example in this folder, use `stet run demo/lines.stet`. demo/main.stet is another, which
has only services and walks.

## What's proved, checked and tested
### Checked on every call
The search isn't proved to find the best strategy. Instead, `strategy_to` and `assign` check each
strategy that it finds, and would panic rather than use a wrong one. The rules below are proved of
every strategy that passes that check.

### Proved
Rules 1 to 5 are about what `advice`, `chance`, `wait_minutes` and `expected_minutes` say. In them,
a line's time is the sum of its ride times up to the stop in the advice. proved.stet has each rule's
laws under its number, or says which call claims it.

1. **The advice is worth taking.** Taking any edge or line in a node's advice beats or ties waiting
   for the other services and lines there, whichever of them one would wait for.
2. **The chances add up.** Every node with a way to the destination has an expected time, and its
   chances add up to exactly one. At the destination, and where there's no way to it, they're all
   zero. `advice` lists just the edges and lines that have a chance, in order, each with that chance
   and where it leads or where to get off.
3. **Adding never hurts.** Adding a service, a walk or a line never makes an expected time worse, or
   cuts a node off.
4. **The time is true, and it's the best.** A node's expected time is its wait plus the average time
   by its advice. The advice is either one walk with no wait, or services and lines, each with a
   chance of its frequency times the wait. No other choice of edges, lines and stops to get off at,
   without circles, is quicker.
5. **Nobody goes in circles.** A traveler who has an expected time and follows the advice is never
   at the same node twice, not counting stops that they ride through. They only run out of advice at
   the destination.
6. **Everybody arrives.** In `spread` and `loads`, the count at the destination is exactly the
   number who set out. Every node counts just those who start there, come in by an edge or get off a
   line. Except at the destination they all leave, by the strategy's chances.
7. **A line's load adds up.** In `loads` and `assign`, a line's load leaving a stop is its load
   arriving, less those who get off, plus those who get on. It starts and ends empty.
8. **A table accounts for everybody.** Its unserved rows are just those that have travelers and no
   expected time, in order. Of the other travelers, none is lost or made up at any node, and as many
   end there as are bound for it. Waiting, riding and walking add up to exactly their expected
   times. Which edges and lines they're counted on is only tested.
9. **Whole travelers stay close.** Every figure from `rounded` is whole, and less than one traveler
   from the exact one. A load that met rule 7 still does. Every figure is the nearest, with a half
   going up, unless rounding the number on or the number off the other way makes a stop add up that
   otherwise wouldn't. Then just one of the two is moved, and the stop adds up. That holds of a load
   that was built by hand too.
10. **The arithmetic is exact.** Adding, multiplying, inverting and comparing fractions is exact,
    given the claims of Stet's `big`. So are the long sums in a table.

These are proved too:
- Each call fails in exactly the cases that are listed under [Failures](#failures).
- An edge or a line is stored as it was given, and a refused one changes nothing. A line adds no
  edge id, and no name but its stops.
- `choices` is the advice without its lines.
- `expected_minutes`, `wait_minutes`, `advice`, `choices` and `chance` never panic, whatever name or
  number they're given.
- The search always ends, and no index or division in the package's own code can panic. That leaves
  the check above, and a few checks on the answers of `big`, whose `gcd` is only tested.

### Only tested
- The search always passes its check, so that neither call panics. Networks of up to 24 nodes are
  compared with a model that tries the sets of services one by one. Their times and frequencies
  range from round ones to the extremes that a call accepts, and some are made to tie or to miss by
  a microsecond. Those with lines have up to 9 nodes and 6 lines. Larger ones, of up to 50,000
  nodes, only have to pass the check.
- Ties are broken as described under [Ties](#ties).
- The travelers in a line's load get off at the stops that their advice names.
- A table's loads are the sum of its rows' spreads. Its minutes are rightly divided into waiting,
  riding and walking, and its boardings are rightly counted.
- `rounded` moves the right one of a stop's two figures. For a load from `loads` or `assign`, it
  never has more get off than were aboard.
- On small versions of the town and the city under [Speed](#speed), a table takes at most eight
  times as long as its strategies and spreads.
- A call that fails gives the right failure and message, and `once_every` and `per_hour` make the
  right frequencies.
- Fractions are in lowest terms, so that `==` compares their values. They print and round to floats
  and decimals correctly.

## The calls
| Call | What it does |
|-|-|
| `network.add_line(name, stops, rides, frequency)` | Adds a line, with a ride time from each stop to the next. Its stops are ordinary nodes, and it uses up no edge ids. |
| `network.add_service(from, to, time, frequency)` | Adds a service, and returns its edge's id. Ids count from 0. |
| `network.add_walk(from, to, time)` | Adds a walk, and returns its edge's id. |
| `once_every(7m)`, `per_hour(8)`, `Frequency { departures: 5, period: 2h }` | Each makes a frequency. A service or a line with no departures is never taken. |
| `network.strategy_to(destination)` | Finds the best strategy from every node at once. |
| `strategy.advice(node)` | Lists the edges and lines to accept there, in the order in which they were added. Each has where it leads or where to get off, and its chance. |
| `strategy.expected_minutes(node)` | Gives the time to the destination, waits included, or none if there's no way there. |
| `strategy.wait_minutes(node)` | Gives the wait at just that node. |
| `strategy.chance(edge)` | Gives the chance of leaving by an edge, for a traveler who is at its start. |
| `strategy.loads([(origin, travelers), …])` | Spreads travelers over the network, and gives the expected numbers `by_edge`, `by_node` and `by_line`. For one traveler, those are the chances that the journey uses each. A line has `on` and `off` for each stop, and `riding` for each stretch. |
| `network.assign([(origin, destination, travelers), …])` | Sends each row by its own destination's best strategy. It gives their summed `loads`, the totals `waiting_minutes`, `riding_minutes`, `walking_minutes` and `boardings`, and the `unserved` rows. |
| `load.rounded()` | Gives one of the loads in `by_line` in whole travelers. |
| `strategy.choices(node)` | Lists just the edges in the advice. |
| `strategy.spread([(origin, travelers), …])` | Gives just the `by_edge` and `by_node` of `loads`. |

**`choices` and `spread` leave lines out.** They always will, since no version may break an existing
program. Where a line is accepted, the chances in `choices` add up to less than one, so it isn't
enough to travel by.

A `Fraction` prints as `111/4`, and has `to_float()`, `to_fixed(places)`, `compare`, `add`, `mul`,
`inverse`, `numerator` and `denominator`.

## How travelers behave
- Vehicles arrive at random, so one that comes every 10 minutes is a wait of 10 minutes on average,
  and not 5.
- At each node, a traveler either walks at once, or waits for its services and lines together.
- Each service has its own wait, but a traveler stays aboard a line with no further wait. Riding
  through a stop doesn't add to that node's count.
- Everybody gets off at a line's last stop. So on the ring A, B, C, A, a traveler from C to B gets
  off at A and waits again.

### Ties
- A service or a line that ties with waiting for the others is accepted.
- A walk that ties with waiting is taken. Of several equal walks, it's the first that was added.
- Staying aboard wins a tie with getting off.

So that nobody goes in circles, a tie may be passed over where a step takes no time:
- A tie over a walk or a service of no time may be passed over. But a traveler who waits is still
  told to take such a service if it leads on by a walk that takes time.
- A tie over boarding a line or staying aboard may be passed over if the ride to the next stop takes
  no time.

### Tables
- Taking a service is one boarding, and its time counts as riding.
- The same origin and destination may be in several rows.
- Travelers who start at their destination count at that node and nowhere else.
- A row with no way to its destination loads nothing. If it has travelers, it's listed as unserved,
  in the table's order.

### Whole travelers
`rounded` takes a line's load from `loads` or `assign`, and returns one of the same shape whose
fractions are all whole, however large. Each figure goes to the nearest whole number, and a half
goes up.

**The one exception keeps the sheet adding up.** If 5/2 get on at A, 5/2 get on at B and all 5 get
off at C, the nearest figures would have 6 get on and 5 get off. So at a stop where the nearest
figures wouldn't add up, either the number on or the number off is rounded the other way, and here 3
get on at A and 2 at B. If either would do, it's the one that ends up closer to its exact figure, or
at a tie, the one that goes up. The load on a stretch is always the nearest, and a whole figure
never changes.

You can also round a `LineLoad` that you built yourself. If its counts don't add up, it isn't
refused, and **its sheet may not add up either.** A figure only leaves the nearest if that one move
makes its stop add up. If neither figure's would, both stay at the nearest.

## Failures
A line, a service or a walk is refused if:
- a time or the number of departures is negative;
- its period isn't positive.

A line is also refused if:
- another line has its name;
- it has fewer than two stops;
- a ride time is missing or extra;
- it calls at a stop twice, except that a line of three or more stops may end where it began.

The other calls fail if:
- a name isn't a node of any edge or line;
- no edge has the id;
- a number of travelers is negative;
- travelers in `loads` or `spread` have no way to the destination. A table lists them as unserved
  instead.

A table's failure gives the row, counted from 0, and what's wrong with it.

**A strategy only knows the network as it was** when `strategy_to` was called. It takes no line or
edge that was added afterward, and refuses such a node or id. Whenever it refuses a name, it says
"the network had no node named C when the strategy was asked for". Its "travelers from Y have no way
to the destination" is about that earlier network too.

Asking for a value that can't exist panics instead of failing. That happens for:
- a negative `Fraction`, a denominator of zero, or the `inverse` of zero;
- a negative number of places in `to_fixed`;
- `rounded` of a `LineLoad` that you built yourself, whose `on` and `off` aren't each one longer
  than its `riding`.

## Speed
Exact fractions grow with the number of waits along a journey, and with how much the frequencies
differ. These are the times for one strategy:

| Network | A strategy |
|-|-|
| Streets with 10,000 stops, built of services and walks (50,000 nodes and 158,000 edges) | 0.4 s |
| The same streets, 16 times as large | 7 s |
| A grid of 22,500 nodes, with a wait at each and every period chosen to the second | 16 s |

A table takes one search for each destination that has travelers, and then has to add up what they
give. For streets with 400 stops, 100 lines, periods in whole minutes and a row for every pair,
that's about 4 s.

**Some tables take much longer than their strategies and spreads.** Two examples show it:
- *The town* has 400 stops, 100 lines of 40 stops that cross at random, and a row for every pair.
- *The city* has a grid of 40,000 stops, 800 lines, and a row from every stop to one destination.

| Input | A strategy and a spread for each destination | The table |
|-|-|-|
| The town, periods to the second | 12 s | 66 s |
| The city, periods as divided | 1.6 s | 6.6 s |
| The city, periods to the second | 1.2 s | 1.4 s |
| The town, periods in whole minutes | 8 s | 16 s |

To time these four on your own machine, run
`stet build slow/tables.stet -o tmp/tables && tmp/tables`.

**What makes a table slow is many different, finely given periods.** Each mix of lines that somebody
waits for brings its own denominator, and an exact total needs them all. The town's waiting has half
a million digits with periods to the second. It's worse with more destinations, more lines at a stop
and more changes in a journey, while the number of travelers hardly matters.

Periods finer than a second are the worst, and they're easy to make by accident. Dividing hours of
service by trips, as in `once_every(17h / 131)`, gives a period to the microsecond. That's what "as
divided" means above. With such periods the town takes about 150 s. The city takes about 70 s if
it's enlarged to 160,000 stops.

**To keep a table quick,** do one of these. The package never rounds a period for you.
- Count every line's departures over the same period, with `per_hour(8)` or
  `Frequency { departures: 131, period: 18h }`. That's the quickest. The town then takes 10 s and
  the city 2 s, little more than their strategies and spreads.
- Round periods to whole minutes, or at least to whole seconds. That keeps a strategy's fractions
  shorter too, but it changes the answers a little.
- If the lines' hours differ and mustn't be rounded, write
  `Frequency { departures: 131, period: 17h }` instead of dividing. The town then takes about 45 s.

## Finding your way in the code
- hyperpath.stet is what callers import. Its parts have the calls and their claims: network.stet,
  lines.stet, strategy.stet, loads.stet, trips.stet and whole_travelers.stet.
- core/ does the calculations, on a graph of numbered nodes and edges.
- proved.stet has the laws about several calls, and each proofs/ folder has lemmas.
- tests/ has worked examples, generated networks and the slow model. test/ has scripts that run
  large networks, and slow/ has one to run by hand.
