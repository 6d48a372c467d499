// The rules about a graph's edges as a whole.
import ./layout { GraphKind }
import ./parts { Edge, has_ends_within, is_connected }
import ./sequences

// The numbers are positions in the list of edges.
pub type Flaw = self_loop(Size) | repeat(Size, earlier: Size) | cycle(Size) | disconnected

// No edge joins a vertex to itself, or the same two vertices as another.
pub spec fn is_simple(edges: [Edge]) -> Bool {
  every at, edge in edges {
    edge.0 != edge.1 and every earlier in 0..at {
      edges[earlier] != edge and edges[earlier] != (edge.1, edge.0)
    }
  }
}

// A tree is a connected graph with one edge fewer than its vertices. The caller counts the edges.
pub fn first_flaw(kind: GraphKind, vertices: Int, edges: [Edge]) -> Flaw? {
  proved require vertices >= 0 and has_ends_within(edges, vertices)
  claim (result is none)
    == (is_simple(edges) and (kind == :simple or is_connected(edges, vertices)))

  if edges.find_where(((from, to)) => from == to) is some(at) { return :self_loop(at) }

  undirected = edges.map(((from, to)) => (min(from, to), max(from, to)))
  if sequences.first_repeat(undirected) is some((at, earlier)) { return :repeat(at, earlier) }

  if not kind.is_connected { return none }

  // This comes first, so that a short file can't ask for memory for a huge number of vertices.
  proof parts.needs_enough_edges(edges, vertices)
  if edges.size < vertices - 1 { return :disconnected }

  found = parts.survey(edges, vertices)
  if found.is_connected { return none }
  if kind == :tree and found.first_cycle is some(at) { :cycle(at) } else { :disconnected }
}
