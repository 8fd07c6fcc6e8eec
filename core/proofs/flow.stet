// Lemmas about how the travelers who enter a node change as edges are filled in.
part of flow

proof fn start(graph: Graph, starting: [Fraction], flow: Flow) {
  require starting.size == graph.node_count, flow.nodes == starting
  require flow.edges.size == graph.edges.size, every each in flow.edges { each.value() == whole(0) }
  claim counts_everybody(graph, starting, flow)

  prove every node, here in flow.nodes {
    here.value() == starting[node].value().plus(entering(graph, flow.taking(), node))
  } by {
    nobody_enters(graph.edges, flow.taking(), node, graph.edges.size)
    algebra.zero_and_one(here.value())
  }
}

// Travelers are put on an empty edge, and added to the node where it ends.
proof fn take_edge(graph: Graph, starting: [Fraction], before: Flow, after: Flow, position: Int) {
  require counts_everybody(graph, starting, before), 0 <= position < graph.edges.size
  require after.edges.size == before.edges.size, after.nodes.size == before.nodes.size
  require before.edges[position].value() == whole(0)
  require every other, taking in after.edges {
    other == position or taking.value() == before.edges[other].value()
  }

  require every node, here in after.nodes {
    earlier = before.nodes[node].value()
    here.value()
      == if node == graph.edges[position].to {
        earlier.plus(after.edges[position].value())
      } else {
        earlier
      }
  }

  claim counts_everybody(graph, starting, after)

  prove every node, here in after.nodes {
    here.value() == starting[node].value().plus(entering(graph, after.taking(), node))
  } by {
    fill_edge(graph.edges, before.taking(), after.taking(), position, node, graph.edges.size)
    algebra.regroup_sum(
      starting[node].value(),
      entering(graph, before.taking(), node),
      after.edges[position].value(),
    )
  }
}

proof fn nobody_enters(edges: [Edge], taking: [Ratio], node: Int, count: Int) {
  require count <= edges.size, every each in taking { each == whole(0) }
  decreases count
  claim passing(edges, taking, :to, node, node + 1, count) == whole(0)

  if count > 0 { nobody_enters(edges, taking, node, count - 1) }
}

proof fn fill_edge(
  edges: [Edge],
  before: [Ratio],
  after: [Ratio],
  position: Int,
  node: Int,
  count: Int,
) {
  spec earlier = passing(edges, before, :to, node, node + 1, count)

  require count <= edges.size, 0 <= position < edges.size
  require before.size == edges.size, after.size == edges.size, before[position] == whole(0)
  require every other in 0..edges.size { other == position or after[other] == before[other] }

  decreases count

  claim passing(edges, after, :to, node, node + 1, count)
    == if position < count and edges[position].to == node {
      earlier.plus(after[position])
    } else {
      earlier
    }

  if count <= 0 { return }
  fill_edge(edges, before, after, position, node, count - 1)
  so_far = passing(edges, before, :to, node, node + 1, count - 1)
  (added, last) = (after[position], before[count - 1])
  algebra.zero_and_one(so_far)
  algebra.regroup_sum(so_far, added, last)
  algebra.regroup_sum(so_far, last, added)
}
