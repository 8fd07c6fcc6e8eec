import ./graph { Mode }
import ./plan { Outlook }

fn graph_of(edges: [(Size, Size, Int, Mode)]) -> Graph {
  var built = Graph.new()
  for _ in 0..3 { _ = built.add_node() }
  for (from, to, minutes, mode) in edges {
    _ = built.add_edge(Edge { from, to, minutes: Fraction(minutes), mode })
  }

  built
}

fn outlook(minutes: Int, wait: Int, rank: Size) -> Outlook? {
  Outlook { minutes: Fraction(minutes), wait: Fraction(wait), rank }
}

// A plan for getting to node 0, with its chances given in halves.
fn plan_of(first: Outlook?, second: Outlook?, halves: [Int]) -> Plan {
  chances = halves.map(count => Fraction(count, 2))
  Plan { destination: 0, outlooks: [outlook(0, 0, 0), first, second], chances }
}

fn two_services(slow_minutes: Int) -> Graph {
  every_ten = Mode.service(Fraction(1, 10))
  graph_of([(1, 0, 2, every_ten), (1, 0, slow_minutes, every_ten)])
}

test "the best plan is confirmed, and at a tie so is either one" {
  expect confirms(two_services(4), plan_of(outlook(8, 5, 1), none, [1, 1]))
  expect confirms(two_services(14), plan_of(outlook(12, 10, 1), none, [2, 0]))
  expect confirms(two_services(12), plan_of(outlook(12, 5, 1), none, [1, 1]))
  expect confirms(two_services(12), plan_of(outlook(12, 10, 1), none, [2, 0]))
}

test "a plan whose numbers are right is refused if there's a better one" {
  expect not confirms(two_services(4), plan_of(outlook(12, 10, 1), none, [2, 0]))
  expect not confirms(two_services(14), plan_of(outlook(13, 5, 1), none, [1, 1]))
  expect not confirms(two_services(4), plan_of(none, none, [0, 0]))
}

test "a plan whose numbers are wrong is refused" {
  expect not confirms(two_services(4), plan_of(outlook(7, 5, 1), none, [1, 1]))
  expect not confirms(two_services(4), plan_of(outlook(7, 4, 1), none, [1, 1]))
  expect not confirms(two_services(14), plan_of(outlook(6, 5, 1), none, [1, 0]))
  expect not confirms(two_services(4), plan_of(outlook(8, 5, 1), outlook(0, 0, 2), [1, 1]))
  expect not confirms(two_services(4), plan_of(outlook(8, 5, 1), none, [1, 1, 0]))
}

test "a plan that goes in a circle is refused, though its sums come out" {
  circle = graph_of([(1, 2, 0, :walk), (2, 1, 0, :walk)])
  expect confirms(circle, plan_of(none, none, [0, 0]))
  expect not confirms(circle, plan_of(outlook(3, 0, each(1, 2, 3)), outlook(3, 0, 2), [2, 2]))
}

test "a walk is best unless a service is quicker even with the wait" {
  walking = plan_of(outlook(12, 0, 1), none, [2, 0])
  every_ten = Mode.service(Fraction(1, 10))
  expect confirms(graph_of([(1, 0, 12, :walk), (1, 0, each(2, 3), every_ten)]), walking)
  expect not confirms(graph_of([(1, 0, 12, :walk), (1, 0, 1, every_ten)]), walking)
  expect not confirms(graph_of([(1, 0, 12, :walk), (1, 0, 11, :walk)]), walking)
}

test "a plan that splits travelers between two equal walks is refused" {
  twins = graph_of([(1, 0, 12, :walk), (1, 0, 12, :walk)])
  expect confirms(twins, plan_of(outlook(12, 0, 1), none, each([2, 0], [0, 2])))
  expect not confirms(twins, plan_of(outlook(12, 0, 1), none, [1, 1]))
}

test "a plan with a wait at the destination is refused" {
  plan = Plan { destination: 0, outlooks: [outlook(0, 5, 0), none, none], chances: [] }
  expect not confirms(graph_of([]), plan)
}

test "a plan that takes an edge from or to a node that's cut off is refused" {
  expect not confirms(graph_of([(1, 2, 1, :walk)]), plan_of(none, none, [2]))
  astray = graph_of([(1, 0, 12, :walk), (1, 2, 1, :walk)])
  expect not confirms(astray, plan_of(outlook(12, 0, 1), none, [2, 2]))
}
