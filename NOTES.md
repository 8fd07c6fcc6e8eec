# Notes

## Open questions
- The ticket on lines has the advice include lines and a spread give their loads, and also says that
  existing programs need no change. A new field in `Choice` or `Spread` would stop a program from
  compiling if it takes one apart, as in `Spread { by_edge, by_node } = …`. So `choices` and
  `spread` keep their types, and two new calls, `advice` and `loads`, give the same with the lines
  as well. Should the old calls take over the new answers, in a version that may break such
  programs?

## Rules that must always hold
1. I'm only told to board a service or a line if that beats or ties waiting for the others.
2. Wherever I can reach the destination from, my chances of leaving by each edge and line add up to
   exactly one. At the destination, and where there's no way to it, I take none.
3. Adding a service or a line never makes my expected time worse.
4. The expected time that I'm given is what following the advice takes, and no other advice is
   quicker.
5. The advice never sends me around in a circle. Riding through a stop isn't being there.
6. Every traveler who sets out arrives. None is lost or made up on the way.
7. On every line, the load leaving a stop is the load arriving, less those who get off, plus those
   who get on. A line starts and ends empty.
8. Every traveler in a table arrives or is listed as unserved. Waiting, riding and walking add up to
   exactly the served travelers' expected times.

## Other rules
- Names are compared exactly, so "Home", "home" and "Home " are three nodes. The same goes for
  lines, and a line may have the name of a node.
- A tie over an edge that takes no time may be passed over even where there's no loop, and whether
  it is can depend on the order in which edges were added.
- The stops of a line that has no departures are still nodes, and the line is listed with no load.
- If a table has several bad rows, the failure is about the first.
