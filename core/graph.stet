// A network as the calculations see it. Nodes and edges are numbered from 0, and times are in
// minutes.
import ./fraction { Fraction }

// A service holds its frequency, in departures a minute.
pub type Mode = walk | service(Fraction)

pub data Edge { from: Size, to: Size, minutes: Fraction, mode: Mode }

// Where an edge is among its graph's edges. It differs from the id that a caller has for that edge,
// since a line takes up positions and no ids.
pub type EdgePosition = Size

pub type Graph { pub readonly node_count: Size, pub readonly edges: List<Edge> }
  claim every edge in @edges { edge.from < @node_count and edge.to < @node_count }

pub fn Graph.new() -> Graph { Graph { node_count: 0, edges: [] } }

pub fn Graph.add_node(edit self) -> Size {
  @node_count += 1
  @node_count - 1
}

pub fn Graph.add_edge(edit self, take edge: Edge) -> EdgePosition {
  require edge.from < @node_count, edge.to < @node_count

  @edges.push(edge)
  @edges.size - 1
}
