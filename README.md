# hyperpath

Take whichever comes first. Without a timetable, the best plan is often to board the first of
several acceptable services. Given a network whose services are known only by their frequencies,
this Stet package works out which ones to accept at each node, by the method of Spiess and Florian.
It gives expected times, the chance of taking each edge, and how travelers spread out. All of them
are exact fractions, so a tie is a tie and chances add up to exactly one.

## Using it
Add it to a program with `stet add PATH/TO/THIS/FOLDER transit/hyperpath`.

```stet
import transit/hyperpath { Network, once_every, per_hour }

fn main() {
  var network = Network.new()
  express = network.add_service("Home", "Office", 20m, once_every(20m))
  network.add_service("Home", "Market", 25m, per_hour(6))
  network.add_walk("Market", "Office", 4m)

  strategy = network.strategy_to("Office")
  if strategy.expected_minutes("Home") is some(minutes) {
    Console.print("{minutes.to_fixed(1)} minutes")  // 32.7 minutes, against 40 by express alone
  }

  Console.print("{strategy.chance(express)}")  // 1/3
  Console.print("{strategy.spread([("Home", 90)]).by_edge[express]}")  // 30
}
```

demo/main.stet is a longer example. Build it with `stet build demo/main.stet -o tmp/demo`.

| Call | What it does |
|-|-|
| `network.add_service(from, to, time, frequency)` | Adds a one-way service, and returns its edge's id. Ids count from 0. |
| `network.add_walk(from, to, time)` | Adds a one-way edge that's always available. |
| `once_every(7m)`, `per_hour(8)`, `Frequency { departures: 5, period: 2h }` | Make a frequency. A service with no departures is never taken. |
| `network.strategy_to(destination)` | Finds the best strategy from every node at once. |
| `strategy.expected_minutes(node)` | The time to the destination, waits included, or none if there's no way there. |
| `strategy.wait_minutes(node)` | The wait at just that node. |
| `strategy.choices(node)` | The edges to accept there, with where each leads and its chance. |
| `strategy.chance(edge)` | The chance of leaving by an edge, for a traveler who is at its start. |
| `strategy.spread([(origin, travelers), …])` | The expected number of travelers on each edge and at each node. For one traveler, that's the chance that the journey uses each. |

A `Fraction` prints as `111/4`, and has `to_float()`, `to_fixed(places)`, `compare`, `add`, `mul`,
`inverse`, `numerator` and `denominator`.

These calls fail on a negative time or count, a period that isn't positive, a name that no edge has,
an id that no edge has, and travelers who have no way to the destination. A strategy only knows the
network as it was when `strategy_to` was called, so it also refuses a node or an edge that was added
afterward.

## The model
- Services arrive at random, so one that comes every 10 minutes is a wait of 10 minutes on average,
  and not 5.
- Each service edge has its own wait. For a line that travelers can stay aboard, give it a node of
  its own at each stop. Board by a service that takes no time, and ride and get off by walks.
- A traveler either walks at once or waits for services. A walk that ties with waiting is taken,
  and of several equal walks, the first that was added. A service that ties with waiting for the
  others is accepted. But any tie over an edge that takes no time may be passed over, so that
  nobody goes in circles.

## Speed
A strategy for a city of 10,000 stops (50,000 nodes and 158,000 edges) takes about 0.4 s, and for
one 16 times as large, 7 s. Exact fractions grow with the number of waits along a journey, and with
how much the frequencies differ. A grid of 22,500 nodes, with a wait at each and every period chosen
to the second, takes 16 s. Rounding periods to whole minutes keeps the fractions shorter.

## What's proved
The search itself isn't proved. Instead its answer is **checked on every call** of `strategy_to`,
which would panic rather than return a wrong one. It's proved that in any strategy that passes:
- Taking an accepted edge is at least as quick as its node's expected time, which for a service is
  the same as beating or tying a wait for the others.
- The chances add up to exactly one at each node that has an expected time, except the destination.
  Elsewhere they're all zero.
- Adding a service or a walk never makes an expected time worse, or cuts a node off.
- The times are those of following the advice, which never goes in a circle. No other way of
  choosing edges without circles is quicker, or arrives from a node that's said to be cut off.

The first three are in proved.stet, and the last is in core/meaning.stet and core/optimality.stet.
It's also proved that adding, multiplying and comparing fractions is exact, that an edge is stored
as it was given, and that a refused edge changes nothing.

These are only tested, mostly on generated networks and against a model that tries the sets of
services one by one: that the search always passes the check, how ties are broken, the lists from
`choices`, all of `spread` (including that everybody arrives), and that fractions are in lowest
terms and print and round correctly.
