// Spreads out from vertex 1, one edge at a time.
fn reaches_all(vertices: Int, edges: [Edge]) -> Bool {
  var reached = Set.of([1])
  for _ in 0..vertices {
    for (from, to) in edges {
      if reached.has(from) or reached.has(to) { reached.extend([from, to]) }
    }
  }

  reached.size == vertices
}

test "every graph on five vertices is judged as a plain search would" {
  var pairs = List<Edge>()
  for from in 1..=5 {
    for to in 1..from {
      pairs.push(if to % 2 == 0 { (from, to) } else { (to, from) })
    }
  }

  var trees = 0
  for choice in 0..1024 {
    var edges = List<Edge>()
    for at, pair in pairs {
      if ((choice >> at) & 1) == 1 { edges.push(pair) }
    }

    expect first_flaw(:simple, 5, edges) is none
    expect (first_flaw(:connected, 5, edges) is none) == reaches_all(5, edges)
    if edges.size == 4 and first_flaw(:tree, 5, edges) is none {
      expect reaches_all(5, edges)
      trees += 1
    }
  }

  expect trees == 125  // This is Cayley's formula.
}
