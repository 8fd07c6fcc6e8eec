# Notes

## Open questions
None.

## Rules that must always hold
1. I'm only told to board a service or a line if that beats or ties waiting for the others.
2. Wherever I can reach the destination from, my chances of leaving by each edge and line add up to
   exactly one. At the destination, and where there's no way to it, I take none.
3. Adding a service or a line never makes my expected time worse.
4. The expected time that I'm given is what following the advice takes, and no other advice is
   quicker.
5. The advice never sends me around in a circle. Riding through a stop isn't being there.
6. Every traveler who sets out arrives. None is lost or made up on the way.
7. On every line, the load leaving a stop is the load arriving, less those who get off, plus those
   who get on. A line starts and ends empty. That goes for its load in whole travelers too,
   unless the load was built by hand and didn't add up.
8. Every traveler in a table arrives or is listed as unserved. Waiting, riding and walking add up to
   exactly the served travelers' expected times.
9. Every figure of a line's load in whole travelers is less than one traveler away from the exact
   one.
10. Rounding a line's load leaves its exact figures as they were.
11. A whole figure is the nearest, unless moving it makes its stop add up.
12. Every figure in a table is exact. Nothing is rounded or refused to make it quicker, periods
    included.

## Other rules
- Names are compared exactly, so "Home", "home" and "Home " are three nodes. The same goes for
  lines, and a line may have the name of a node.
- A tie over an edge that takes no time may be passed over even where there's no loop, and whether
  it is can depend on the order in which edges were added.
- The stops of a line that has no departures are still nodes, and the line is listed with no load.
- If a table has several bad rows, the failure is about the first.
- `choices` and `spread` leave lines out for good, since no version may break an existing program.
