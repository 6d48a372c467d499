// Finds whether a graph is connected, by merging its parts one edge at a time.
part proofs/parts

pub type Edge = (Int, Int)

pub spec fn has_ends_within(edges: [Edge], vertices: Int) -> Bool {
  every edge in edges { 1 <= edge.0 <= vertices and 1 <= edge.1 <= vertices }
}

// A graph is connected if it can't be cut in two: however the vertices are colored, if every edge
// has one color at both ends, then all the vertices have one color. Index 0 isn't a vertex.
pub spec fn is_connected(edges: [Edge], vertices: Int) -> Bool {
  every coloring: Coloring {
    if coloring.colors.size == vertices + 1 and cuts_no_edge(coloring.colors, edges) {
      every vertex in 1..=vertices { coloring.colors[vertex] == coloring.colors[1] }
    }
  }
}

pub spec data Coloring { colors: List<Int> }

pub spec fn cuts_no_edge(colors: [Int], edges: [Edge]) -> Bool {
  every edge in edges { colors.get(edge.0) == colors.get(edge.1) }
}

// `first_cycle` is the position of the first edge whose ends were connected already.
pub data Survey { is_connected: Bool, first_cycle: Size? }

// Its parts are a union-find, with the least vertex of each as its root.
pub fn survey(edges: [Edge], vertices: Size) -> Survey {
  proved require has_ends_within(edges, vertices)
  claim result.is_connected == is_connected(edges, vertices)

  var parents = List.filled_by(vertices + 1, vertex => vertex), first_cycle: Size? = none
  for at, (from, to) in edges {
    // Following parents leads to the least vertex that the edges so far connect each one to.
    invariant leads_to(parents, labels(edges[..at], vertices))

    spec before = labels(edges[..at], vertices)
    a = find_root(edit parents, from, proof_only(before))
    b = find_root(edit parents, to, proof_only(before))
    if a == b { first_cycle = first_cycle else at }
    parents[max(a, b)] = min(a, b)
  }

  proof connected_by_labels(edges, vertices)
  var has_one_root = true
  for vertex in 2..vertices + 1 {
    invariant has_one_root == every other in 2..vertex { parents[other] != other }

    if parents[vertex] == vertex { has_one_root = false }
  }

  Survey { is_connected: has_one_root, first_cycle }
}

// Each vertex points to a smaller one in its part, or to itself if it's the least. This halves the
// path as it goes, to keep later searches short.
fn find_root(edit parents: List<Int>, start: Int, roots: ProofOnly<List<Int>>) -> Int {
  proved require leads_to(parents, roots) and 0 <= start < parents.size
  claim leads_to(parents, roots) and result == roots[start]

  var vertex = start
  while parents[vertex] != vertex {
    parents[vertex] = parents[parents[vertex]]
    vertex = parents[vertex]
  }

  vertex
}
