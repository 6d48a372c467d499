// Labels each vertex with the least one in its part, and ties those labels to being connected.
part of parts

spec fn labels(edges: [Edge], vertices: Int) -> [Int] {
  edge = edges.last() else return range_list(0, vertices + 1)
  before = labels(edges[..edges.size - 1], vertices)
  (a, b) = (before.get(edge.0) else 0, before.get(edge.1) else 0)
  before.map(label => if label == max(a, b) { min(a, b) } else { label })
}

// Says that following parents from any vertex ends at its root.
spec fn leads_to(parents: [Int], roots: [Int]) -> Bool {
  parents.size == roots.size and every vertex, parent in parents {
    0 <= parent <= vertex
      and roots[parent] == roots[vertex]
      and (parent == vertex) == (roots[vertex] == vertex)
      and 0 <= roots[vertex] <= vertex
      and roots[roots[vertex]] == roots[vertex]
  }
}

proof fn labels_are_roots(edges: [Edge], vertices: Int) {
  require vertices >= 0, has_ends_within(edges, vertices)

  spec found = labels(edges, vertices)
  claim found.size == vertices + 1 and cuts_no_edge(found, edges)
  claim every vertex in 1..=vertices {
    1 <= found[vertex] <= vertex and found[found[vertex]] == found[vertex]
  }

  if edges.size > 0 { labels_are_roots(edges[..edges.size - 1], vertices) }
}

proof fn labels_keep_colors(edges: [Edge], vertices: Int, colors: [Int]) {
  require vertices >= 0, has_ends_within(edges, vertices)
  require colors.size == vertices + 1, cuts_no_edge(colors, edges)
  claim every vertex in 1..=vertices {
    colors.get(labels(edges, vertices).get(vertex) else 0) == colors[vertex]
  }

  if edges.size > 0 {
    labels_keep_colors(edges[..edges.size - 1], vertices, colors)
  }
}

proof fn connected_by_labels(edges: [Edge], vertices: Int) {
  require vertices >= 0, has_ends_within(edges, vertices)

  spec found = labels(edges, vertices)
  claim is_connected(edges, vertices)
    == every vertex in 2..=vertices { found.get(vertex) != vertex }

  labels_are_roots(edges, vertices)
  if every vertex in 2..=vertices { found.get(vertex) != vertex } {
    prove every coloring: Coloring {
      if coloring.colors.size == vertices + 1 and cuts_no_edge(coloring.colors, edges) {
        every vertex in 1..=vertices { coloring.colors[vertex] == coloring.colors[1] }
      }
    } by {
      labels_keep_colors(edges, vertices, coloring.colors)
    }
  }
}

// Each edge takes away at most one part.
pub proof fn needs_enough_edges(edges: [Edge], vertices: Int) {
  require vertices >= 0, has_ends_within(edges, vertices)
  claim if is_connected(edges, vertices) { edges.size >= vertices - 1 }

  connected_by_labels(edges, vertices)
  few_roots_lost(edges, vertices)
}

spec fn root_count(found: [Int], vertices: Int) -> Int {
  range_list(2, vertices + 1).count(vertex => found.get(vertex) == vertex)
}

proof fn few_roots_lost(edges: [Edge], vertices: Int) {
  require vertices >= 0, has_ends_within(edges, vertices)
  claim root_count(labels(edges, vertices), vertices) >= vertices - 1 - edges.size

  if edges.last() is some(edge) {
    few_roots_lost(edges[..edges.size - 1], vertices)
    labels_are_roots(edges[..edges.size - 1], vertices)
    spec before = labels(edges[..edges.size - 1], vertices)
    one_root_lost(before, labels(edges, vertices), max(before[edge.0], before[edge.1]), vertices)
  }
}

proof fn one_root_lost(before: [Int], after: [Int], lost: Int, vertices: Int) {
  require every vertex in 2..=vertices {
    if before.get(vertex) == vertex and vertex != lost { after.get(vertex) == vertex }
  }

  claim root_count(after, vertices) >= root_count(before, vertices) - Int(2 <= lost <= vertices)
  decreases vertices

  if vertices >= 2 { one_root_lost(before, after, lost, vertices - 1) }
}
