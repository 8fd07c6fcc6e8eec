# Notes

## Open questions
None.

## Rules that must always hold
README.md gives these the same numbers.

1. I'm only told to board a service or a line if that beats or ties waiting for the others.
2. Wherever I can reach the destination from, my chances of leaving by each edge and line add up to
   exactly one. At the destination, and where there's no way to it, I take none.
3. Adding a service, a walk or a line never makes my expected time worse.
4. The expected time that I'm given is what following the advice takes, and no other advice is
   quicker.
5. The advice never sends me around in a circle. Riding through a stop isn't being there.
6. Every traveler who sets out arrives. None is lost or made up on the way.
7. On every line, the load leaving a stop is the load arriving, less those who get off, plus those
   who get on. A line starts and ends empty.
8. Every traveler in a table arrives or is listed as unserved. Waiting, riding and walking add up to
   exactly the served travelers' expected times.
9. In a line's load in whole travelers, every figure is less than one traveler from the exact one,
   and is the nearest unless moving it makes its stop add up. Rule 7 still holds of it, unless the
   load was built by hand and didn't add up. The exact figures stay as they were.
10. Every figure in a table is exact. Nothing is rounded or refused to make it quicker, periods
    included.

## Other rules
- Names are compared exactly, so "Home", "home" and "Home " are three nodes. The same goes for
  lines, and a line may have the name of a node.
- A tie over an edge that takes no time may be passed over even where there's no loop, and whether
  it is can depend on the order in which edges were added.
- The stops of a line that has no departures are still nodes, and the line is listed with no load.
- If several rows of a table or origins of a spread are bad, the failure is about the first. Within
  one, a bad name comes before a negative number, and that comes before having no way to go.
- A service with a bad time and a bad frequency is refused for its frequency, but such a line is
  refused for its ride.
