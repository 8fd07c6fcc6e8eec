// The method of Spiess and Florian (1989).
//
// Like Dijkstra's algorithm, it works backward from the destination in order of time. Once a node's
// time is final, the node is *settled*, and each edge into it is offered to the node where that
// edge starts. A node accepts every offer that comes up before its own expected time does, since
// such an offer beats or ties waiting for the services that it has so far.
import ./check
import ./fraction { Fraction }
import ./graph { Graph }
import ./meaning
import ./plan { Outlook, Plan }

// An event's minutes are the time to the destination, by that edge or from that node.
type Event { minutes: Fraction, nearest_float: F64, action: Action }
type Action = offer(Size) | settle(Size)

// The services that a node has accepted so far. Its expected time is `weighted_minutes` divided by
// `frequency`.
type Accepted {
  services: List<(Size, Fraction)> = [],  // Each has its edge and its frequency.
  frequency: Fraction = Fraction(0),
  weighted_minutes: Fraction = Fraction(1),  // Each service adds its frequency times its time.
}

type Search {
  incoming: List<List<Size>>,
  accepted: List<Accepted>,
  events: Heap<Event> = Heap(),
  settled_count: Size = 0,
  plan: Plan,
}

// Returns the best plan, once it has been checked. It's only none if the search has a bug.
pub fn confirmed_plan(graph: Graph, destination: Size) -> Plan? {
  require destination < graph.node_count
  claim if result is some(plan) {
    plan.destination == destination and meaning.is_best(graph, plan)
  }

  plan = best_plan(graph, destination)
  if check.confirms(graph, plan) { plan } else { none }
}

fn best_plan(graph: Graph, destination: Size) -> Plan {
  require destination < graph.node_count
  claim result.destination == destination
  claim terminates

  var search = Search.new(graph, destination)
  search.settle(graph, destination, Fraction(0), Fraction(0))
  while search.events.pop(comes_first) is some(event) {
    decreases (search.unsettled(), search.pending())

    match event.action {
      :offer(edge) => search.offer(graph, edge, event.minutes)
      :settle(node) => search.stop_accepting(graph, node, event.minutes)
    }
  }

  take search.plan
}

fn Search.new(graph: Graph, destination: Size) -> Search {
  claim result.fits(graph) and result.plan.destination == destination

  var incoming = List.filled(graph.node_count, List<Size>())
  for position, edge in graph.edges { incoming[edge.to].push(position) }

  plan = Plan {
    destination,
    outlooks: List<Outlook?>.filled(graph.node_count, none),
    chances: List.filled(graph.edges.size, Fraction(0)),
  }

  Search { incoming, accepted: List.filled(graph.node_count, Accepted {}), plan }
}

fn Search.schedule(edit self, take minutes: Fraction, action: Action) {
  @events.push(Event { nearest_float: minutes.to_float(), minutes, action }, comes_first)
}

// At equal times, offers go before nodes are settled, so that ties are accepted.
fn comes_first(a: Event, b: Event) -> Bool {
  // Rounding can make two times equal, but never swaps them.
  if a.nearest_float != b.nearest_float { return a.nearest_float < b.nearest_float }
  order = a.minutes.compare(b.minutes)
  if order != 0 { order < 0 } else { a.action.tie_break() < b.action.tie_break() }
}

fn Action.tie_break(self) -> (Int, Int) {
  match self {
    :offer(edge) => (0, edge)
    :settle(node) => (1, node)
  }
}

fn Search.is_settled(self, node: Size) -> Bool {
  require node < @plan.outlooks.size

  @plan.outlooks[node] is not none
}

fn Search.offer(edit self, graph: Graph, position: Size, minutes: Fraction) {
  proved require @fits(graph) and position < graph.edges.size
  claim @fits(graph) and @plan.destination == old @plan.destination
  claim @unsettled() < (old self).unsettled()
    or (@unsettled() == (old self).unsettled() and @pending() <= (old self).pending() + 1)

  edge = graph.edges[position]
  if @is_settled(edge.from) { return }
  match edge.mode {
    // Nobody waits for a service once there's a walk that's as good, and no later offer is better.
    :walk => {
      @plan.chances[position] = Fraction(1)
      @settle(graph, edge.from, minutes, Fraction(0))
    }
    :service(frequency) => if not frequency.is_zero() {
      edit accepted = @accepted[edge.from]
      accepted.services.push((position, frequency))
      accepted.frequency = accepted.frequency.add(frequency)
      accepted.weighted_minutes = accepted.weighted_minutes.add(frequency.mul(minutes))
      expected = accepted.weighted_minutes.mul(accepted.frequency.inverse())
      @schedule(expected, :settle(edge.from))
    }
  }
}

// A node has one of these events for each service that it accepted. Its time only ever falls, so
// the first to come up is the right one.
fn Search.stop_accepting(edit self, graph: Graph, node: Size, minutes: Fraction) {
  proved require @fits(graph) and @can_settle(node)
  claim @fits(graph) and @plan.destination == old @plan.destination
  claim @unsettled() < (old self).unsettled() or identical(self, old self)

  if @is_settled(node) { return }
  wait = @accepted[node].frequency.inverse()
  for (position, frequency) in @accepted[node].services {
    @plan.chances[position] = frequency.mul(wait)
  }

  @settle(graph, node, minutes, wait)
}

fn Search.settle(edit self, graph: Graph, node: Size, minutes: Fraction, take wait: Fraction) {
  proved require @fits(graph) and node < graph.node_count
  claim @fits(graph) and @plan.destination == old @plan.destination
  claim if (old self).plan.outlooks[node] is none { @unsettled() < (old self).unsettled() }

  @plan.outlooks[node] = Outlook { minutes, wait, rank: @settled_count }
  @settled_count += 1
  @accepted[node] = Accepted {}
  for position in copy @incoming[node] {
    edge = graph.edges[position]
    if @is_settled(edge.from) { continue }
    @schedule(edge.minutes.add(minutes), :offer(position))
  }
}

// Every node and edge that the search refers to is one of the graph's.
spec fn Search.fits(self, graph: Graph) -> Bool {
  @plan.outlooks.size == graph.node_count
    and @plan.chances.size == graph.edges.size
    and @incoming.size == graph.node_count
    and @accepted.size == graph.node_count
    and (every positions in @incoming {
      every position in positions { position < graph.edges.size }
    })
    and (every each in @accepted {
      every (position, _) in each.services { position < graph.edges.size }
    })
    and every event in @events.items() {
      match event.action {
        :offer(position) => position < graph.edges.size
        :settle(node) => @can_settle(node)
      }
    }
}

// A node isn't settled by waiting until it has a service to wait for.
spec fn Search.can_settle(self, node: Size) -> Bool {
  node < @plan.outlooks.size
    and node < @accepted.size
    and (@plan.outlooks[node] is not none or not @accepted[node].frequency.is_zero())
}

// The search ends because each event either settles a node, or leaves less work in the queue. An
// offer counts double, since it may add an event to settle its node.

spec fn Search.unsettled(self) -> Int { @plan.outlooks.count(outlook => outlook is none) }

spec fn Search.pending(self) -> Int {
  @events.items().sum(event => if event.action is :offer(_) { 2 } else { 1 })
}
