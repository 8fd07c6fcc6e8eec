# hyperpath

Take whichever comes first. Without a timetable, the best plan is often to board the first of
several acceptable services. Given a network whose services are known only by their frequencies,
this Stet package works out which ones to accept at each node, by the method of Spiess and Florian.
It gives expected times, the chance of taking each edge, and how travelers spread out. All of them
are exact fractions, so a tie is a tie and chances add up to exactly one.

## Using it
Add it to a program with `stet add PATH/TO/THIS/FOLDER transit/hyperpath`.

```stet
import transit/hyperpath { Network, once_every, per_hour }

fn main() {
  var network = Network.new()
  express = network.add_service("Home", "Office", 20m, once_every(20m))
  network.add_service("Home", "Market", 25m, per_hour(6))
  network.add_walk("Market", "Office", 4m)

  strategy = network.strategy_to("Office")
  if strategy.expected_minutes("Home") is some(minutes) {
    Console.print("{minutes.to_fixed(1)} minutes")  // 32.7 minutes, against 40 by express alone
  }

  Console.print("{strategy.chance(express)}")  // 1/3
  Console.print("{strategy.spread([("Home", 90)]).by_edge[express]}")  // 30
}
```

demo/main.stet is a longer example. Build it with `stet build demo/main.stet -o tmp/demo`.

| Call | What it does |
|-|-|
| `network.add_service(from, to, time, frequency)` | Adds a one-way service, and returns its edge's id. Ids count from 0. |
| `network.add_walk(from, to, time)` | Adds a one-way edge that's always available. |
| `once_every(7m)`, `per_hour(8)`, `Frequency { departures: 5, period: 2h }` | Make a frequency. A service with no departures is never taken. |
| `network.strategy_to(destination)` | Finds the best strategy from every node at once. |
| `strategy.expected_minutes(node)` | The time to the destination, waits included, or none if there's no way there. |
| `strategy.wait_minutes(node)` | The wait at just that node. |
| `strategy.choices(node)` | The edges to accept there, with where each leads and its chance. |
| `strategy.chance(edge)` | The chance of leaving by an edge, for a traveler who is at its start. |
| `strategy.spread([(origin, travelers), …])` | The expected number of travelers on each edge and at each node. For one traveler, that's the chance that the journey uses each. |

A `Fraction` prints as `111/4`, and has `to_float()`, `to_fixed(places)`, `compare`, `add`, `mul`,
`inverse`, `numerator` and `denominator`.

These calls fail on a negative time or count, a period that isn't positive, a name that no edge has,
an id that no edge has, and travelers who have no way to the destination. A strategy only knows the
network as it was when `strategy_to` was called, so it also refuses a node or an edge that was added
afterward. Asking for a value that can't exist panics instead: a negative `Fraction`, a denominator of
zero, the `inverse` of zero, or a negative number of places in `to_fixed`.

## The model
- Services arrive at random, so one that comes every 10 minutes is a wait of 10 minutes on average,
  and not 5.
- Each service edge has its own wait. For a line that travelers can stay aboard, give it a node of
  its own at each stop. Board by a service that takes no time, and ride and get off by walks.
- A traveler either walks at once or waits for services. A walk that ties with waiting is taken,
  and of several equal walks, the first that was added. A service that ties with waiting for the
  others is accepted. But a tie over an edge that takes no time may be passed over, so that nobody
  goes in circles. A traveler who waits is still told to board a line if its ride takes time and
  ties, though the boarding itself takes none.

## Speed
A strategy for a city of 10,000 stops (50,000 nodes and 158,000 edges) takes about 0.4 s, and for
one 16 times as large, 7 s. Exact fractions grow with the number of waits along a journey, and with
how much the frequencies differ. A grid of 22,500 nodes, with a wait at each and every period chosen
to the second, takes 16 s. Rounding periods to whole minutes keeps the fractions shorter.

## What's proved
**Checked on every call.** The search isn't proved to find the best strategy. Instead `strategy_to`
checks its answer, and would panic rather than return a wrong one.

**Proved of every strategy that it returns,** and so of what `choices`, `chance`, `wait_minutes` and
`expected_minutes` say:
1. Taking any of a node's choices beats or ties waiting for the other services there, whichever of
   them one would wait for.
2. Every node from which walks and running services lead to the destination has an expected time.
   The chances add up to exactly one at each node that has one, except the destination. Elsewhere
   they're all zero. `choices` lists just the edges whose chance isn't zero, in order, each with
   that chance and the name of the node where it ends.
3. Adding a service or a walk never makes an expected time worse, or cuts a node off.
4. A node's expected time is its wait plus the average time by its choices. Those are one walk with
   no wait, or services that each have a chance of their frequency times the wait. No other way of
   choosing edges without circles is quicker, or arrives from a node that's said to be cut off.
5. A traveler who has an expected time and follows the choices is never at the same node twice, and
   only runs out of choices at the destination.
6. In `spread`, the count at the destination is exactly the number who set out. Every node counts
   just those who start there or come in, and except at the destination they all leave, by the
   strategy's chances.

The claims on each call, including rule 6, are in hyperpath.stet. Rules 1 to 5 are in proved.stet,
and the proof that no other way is quicker is in core/optimality.stet.

**Also proved:**
- Each call fails in exactly the cases that are listed above. An edge is stored as it was given, and
  a refused edge changes nothing.
- `expected_minutes`, `wait_minutes`, `choices` and `chance` never panic, whatever name or number
  they're given.
- Adding, multiplying, inverting and comparing fractions is exact, given the claims of Stet's `big`.
- The search always ends, and no index or division in the package's own code can panic. That leaves
  the check above, and a few checks on the answers of `big`, whose `gcd` is only tested.

**Only tested:**
- That the search always passes the check, so that `strategy_to` doesn't panic. Networks of up to 24
  nodes are compared with a model that tries the sets of services one by one. Their times and
  frequencies range from round ones to the extremes that a call accepts, and some are made to tie or
  to miss by a microsecond. Larger ones, of up to 50,000 nodes, only have to pass the check.
- How ties are broken.
- Which failure a call gives and its message, and what `once_every` and `per_hour` make.
- That fractions are in lowest terms, so that `==` compares their values, and that they print and
  round correctly.
