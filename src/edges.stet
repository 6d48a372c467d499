// The rules about a graph's edges as a whole.
import graph { UnionFind }
import ./layout { GraphKind }
import ./sequences

pub type Edge = (Int, Int)

// The numbers are positions in the list of edges.
pub type Flaw = self_loop(Size) | repeat(Size, earlier: Size) | cycle(Size) | disconnected

// Each end has to be from 1 to `vertices`, and a tree has to have the right number of edges.
pub fn first_flaw(kind: GraphKind, vertices: Int, edges: [Edge]) -> Flaw? {
  if edges.find_where(((from, to)) => from == to) is some(at) { return :self_loop(at) }

  undirected = edges.map(((from, to)) => (min(from, to), max(from, to)))
  if sequences.first_repeat(undirected) is some((at, earlier)) { return :repeat(at, earlier) }

  if not kind.is_connected { return none }

  // This comes first, so that a short file can't ask for memory for a huge number of vertices.
  if edges.size < vertices - 1 { return :disconnected }

  var parts = UnionFind(), part_count = vertices
  for at, (from, to) in edges {
    if parts.union(from, to) { part_count -= 1 } else if kind == :tree { return :cycle(at) }
  }

  if part_count > 1 { :disconnected } else { none }
}
