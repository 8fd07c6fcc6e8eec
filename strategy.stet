// The best strategy for one destination, and what it tells a traveler at each node.
part of hyperpath

// Which edges to accept at every node, on the way to one destination. It doesn't see edges or lines
// that are added to its network afterward.
pub type Strategy {
  internal readonly network: Network,
  internal readonly plan: Plan,
  accepted: List<List<EdgePosition>>,  // For each node.
}
  claim meaning.is_best(@network.graph, @plan)
  claim is_named(@network.names, @plan.destination)
  claim @accepted.size == @network.graph.node_count
  claim every node, positions in @accepted {
    positions == meaning.accepted_at(@network.graph.edges, @plan, node, @network.graph.edges.size)
  }

// No edge or line of the network named this node when the strategy was asked for.
pub data UnknownNode { name: Text }

UnknownNode is Shown {
  fn text(self) -> Text {
    "the network had no node named {@name} when the strategy was asked for"
  }
}

// The network had no edge with this id when the strategy was found.
pub data UnknownEdge { id: Int }

UnknownEdge is Shown {
  fn text(self) -> Text { "the network had no edge {@id} when this strategy was found" }
}

fn Network.node(self, name: Str) -> Size fails UnknownNode {
  @nodes.get(name) else fail UnknownNode { name }
}

// Finds the strategy that has the least expected time from every node.
pub fn Network.strategy_to(self, destination: Str) -> Strategy fails UnknownNode {
  claim succeeds == @nodes.has(destination)
  claim if succeeds {
    identical(result.network, self) and result.plan.destination == @nodes[destination]
  }

  claim if succeeds {
    search.confirmed_plan(@graph, @nodes[destination]) == some(result.plan)
  }

  plan =
    search.confirmed_plan(@graph, @node(destination)) else panic("the search finds the best plan")
  Strategy { network: self, accepted: plan.accepted_edges(@graph), plan }
}

// Returns the expected time to the destination, waits included, or none if there's no way there.
pub fn Strategy.expected_minutes(self, from: Str) -> Fraction? fails UnknownNode {
  claim succeeds == @network.nodes.has(from)
  claim if succeeds {
    identical(result, @plan.outlooks[@network.nodes[from]]?.minutes)
  }

  @plan.outlooks[@network.node(from)]?.minutes
}

// Returns the expected wait at just this node, or none if there's no way to the destination.
pub fn Strategy.wait_minutes(self, at: Str) -> Fraction? fails UnknownNode {
  claim succeeds == @network.nodes.has(at)
  claim if succeeds { identical(result, @plan.outlooks[@network.nodes[at]]?.wait) }

  @plan.outlooks[@network.node(at)]?.wait
}

// Returns the chance that a traveler who is where this edge starts leaves by it. It fails for
// an edge that was added afterward, since a chance of zero would say that it isn't worth taking.
// It takes any Int, since turning one into an EdgeId could panic before it was refused.
pub fn Strategy.chance(self, edge: Int) -> Fraction fails UnknownEdge {
  claim succeeds == (0 <= edge < @network.positions.size)
  claim if succeeds {
    result.value() == meaning.chance_of(@plan, @network.positions[edge])
  }

  @plan.chances[@network.positions.get(edge) else fail UnknownEdge { id: edge }]
}

// An edge to accept, where it leads, and the chance that it's the one that the traveler leaves by.
pub data Choice { edge: EdgeId, to: Text, chance: Fraction }

// Returns the edges to accept at a node, in the order in which they were added: either one walk, or
// services of which the traveler boards the first to come. There are none at the destination, or
// where there's no way to it. This leaves out the lines to accept, which `advice` has too.
pub fn Strategy.choices(self, at: Str) -> List<Choice> fails UnknownNode {
  spec edges = @network.graph.edges

  claim succeeds == @network.nodes.has(at)
  claim if succeeds {
    result.map(choice => @network.positions[choice.edge])
      == @accepted_at(@network.nodes[at]).filter(position => @network.roles[position] is :edge(_))
  }

  claim if succeeds {
    every choice in result {
      @network.positions.get(choice.edge) is some(position)
        and @network.nodes.get(choice.to) == edges[position].to
        and choice.chance.value() == meaning.chance_of(@plan, position)
    }
  }

  positions = @accepted[@network.node(at)]
  var choices = List<Choice>()
  for i, position in positions {
    invariant choices.map(choice => @network.positions[choice.edge])
      == positions[..i].filter(other => @network.roles[other] is :edge(_))

    :edge(id) = @network.roles[position] else continue
    to = @network.name_of(@network.graph.edges[position].to)
    choices.push(Choice { edge: id, to, chance: @plan.chances[position] })
  }

  choices
}

// An edge by its id, or a line by its name.
pub type Way = edge(EdgeId) | line(Text)

// An edge or a line to accept, where it leads or where to get off, and the chance that it's the one
// that the traveler leaves by.
pub data Move { way: Way, to: Text, chance: Fraction }

// Returns the edges and lines to accept at a node, in the order in which they were added: either
// one walk, or services and lines of which the traveler boards the first to come. There are none at
// the destination, or where there's no way to it.
pub fn Strategy.advice(self, at: Str) -> List<Move> fails UnknownNode {
  claim succeeds == @network.nodes.has(at)
  claim if succeeds {
    positions = @accepted_at(@network.nodes[at])
    result.size == positions.size and every i, move in result { @describes(move, positions[i]) }
  }

  @accepted[@network.node(at)].map(position => @move_by(position))
}

fn Strategy.move_by(self, position: EdgePosition) -> Move {
  proved require position < @network.roles.size
    and is_named(@network.names, @network.graph.edges[position].from)
  claim @describes(result, position)

  (way, to) = match @network.roles[position] {
    :edge(id) => (Way.edge(id), @network.graph.edges[position].to)
    :line(number) => {
      line = @network.lines[number]
      (Way.line(line.name), line.stops[line.exit(@plan, line.stretch_boarded_by(position))])
    }
  }

  Move { way, to: @network.name_of(to), chance: @plan.chances[position] }
}

// The claims above are written in terms of these definitions, which are never compiled.

internal spec fn Strategy.accepted_at(self, node: Int) -> [Int] {
  meaning.accepted_at(@network.graph.edges, @plan, node, @network.graph.edges.size)
}

// Whether a move is what a caller is told about this edge of the graph.
internal spec fn Strategy.describes(self, move: Move, position: Int) -> Bool {
  role = @network.roles.get(position) else return false
  to = @network.nodes.get(move.to) else return false
  move.chance.value() == meaning.chance_of(@plan, position) and match role {
    :edge(id) => move.way == :edge(id) and to == @network.graph.edges[position].to
    :line(number) => {
      line = @network.lines[number]
      move.way is :line(name)
        and name == line.name
        and line.stops.get(line.exit_from(@plan, line.stretch_boarded_by(position))) == to
    }
  }
}
