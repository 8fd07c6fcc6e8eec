# Notes

## Open questions
- SPEC.md accepts a service "only if" it beats or ties waiting for the others, and doesn't say that
  every tie has to be accepted. Accepting them all can send travelers around a loop of edges that
  take no time, such as boarding a bus and stepping straight off it. So a tie is accepted, except
  that one over an edge that takes no time may be passed over. That can happen where there's no
  loop too, and then depends on the order in which edges were added. Say that A and C each have the
  same service to B, and A has an equally frequent one to C that takes no time. Half of A's
  travelers go by C if C was named before A, and none do otherwise. Their time is the same. Should
  such a tie always be accepted unless it's on a loop?
- SPEC.md doesn't say whether travelers spread out in whole numbers. They don't here: the counts
  are exact averages, so one traveler can be half on each of two services.

## Rules that must always hold
1. I'm only told to board a service if that beats or ties waiting for the others.
2. Wherever I can reach the destination from, my chances of leaving by each edge add up to exactly
   one. At the destination, and where there's no way to it, I take no edge.
3. Adding a service never makes my expected time worse.
4. The expected time that I'm given is what following the advice takes, and no other advice is
   quicker.
5. The advice never sends me around in a circle.
6. Every traveler who sets out arrives. None is lost or made up on the way.

## Other rules
- Names are compared exactly, so "Home", "home" and "Home " are three nodes.
