import ./graph { measure }

// The corners of a simplex, in order, given the corners of everything that could be a face of it.
fn corners_of(faces: [Size], corners: [List<Size>]) -> List<Size> {
  expect Set.of(faces).size == faces.size
  Set.of(faces.flat_map(face => corners[face])).keys().sorted()
}

test "every triangle and tetrahedron is built once, with its last edge" (lengths: [u8; 49]) {
  graph = Graph.new(7, measure(7, 5.0, 99, (a, b) => F64(lengths[a * 7 + b] % 8)))
  ends: List<List<Size>> = graph.edges.map(edge => [edge.a, edge.b])
  var complex = Complex.new(graph), triangles = List<List<Size>>(), tetrahedra = List<List<Size>>()
  for count in 1..=ends.size {
    complex.add_edge(graph, edges => triangles.push(corners_of(edges, ends)))
    complex.add_tetrahedra(graph, faces => tetrahedra.push(corners_of(faces, triangles)))
    expect triangles.sorted() == cliques(3, ends[..count])
    expect tetrahedra.sorted() == cliques(4, ends[..count])
  }
}

// Every set of this many of the seven items in which all pairs are joined, in sorted order.
fn cliques(size: Size, pairs: [List<Size>]) -> List<List<Size>> {
  if size == 2 { return pairs.sorted() }
  var found = List<List<Size>>()
  for smaller in cliques(size - 1, pairs) {
    for item in 0..7 {
      if smaller.all(other => pairs.has([other, item])) { found.push(smaller + [item]) }
    }
  }

  found
}
