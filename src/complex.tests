// Seven items, of whose pairs about three in four are joined, with many ties.
fn graph_from(lengths: [u8; 49]) -> Graph {
  var edges = List<Edge>()
  for a in 0..7 {
    for b in a + 1..7 {
      length = lengths[a * 7 + b] % 8
      if length <= 5 { edges.push(Edge { a, b, length: F64(length) }) }
    }
  }

  Graph.new(7, edges.sorted_by(edge => edge.length))
}

// The corners of a simplex, in order, given the corners of everything that could be a face of it.
fn corners_of(faces: [Size], corners: [List<Size>]) -> List<Size> {
  expect Set.of(faces).size == faces.size
  Set.of(faces.flat_map(face => corners[face])).keys().sorted()
}

test "every triangle and tetrahedron is built once, with its last edge" (lengths: [u8; 49]) {
  graph = graph_from(lengths)
  ends: List<List<Size>> = graph.edges.map(edge => [edge.a, edge.b])
  var complex = Complex.new(graph), triangles = List<List<Size>>()
  var visited = Set<List<Size>>(), redundant = 0
  for edge in 0..ends.size {
    complex.add_edge(graph)
    for new in complex.fan { triangles.push(corners_of([edge, new.to_a, new.to_b], ends)) }
    expect triangles.sorted() == all_joined(3, ends[..edge + 1])

    added = complex.add_tetrahedra(graph)
    redundant += added.redundant
    for faces in added.boundaries { expect visited.add(corners_of(faces, triangles)) }

    tetrahedra = all_joined(4, ends[..edge + 1])
    expect visited.size + redundant == tetrahedra.size
    expect with_fifths(visited, all_joined(5, ends[..edge + 1])) == Set.of(tetrahedra)
  }
}

// Adds the fifth tetrahedron of any five items that have four, until there are no more to add.
fn with_fifths(take tetrahedra: Set<List<Size>>, fives: [List<Size>]) -> Set<List<Size>> {
  loop {
    count = tetrahedra.size
    for five in fives {
      faces = five.map(omitted => five.filter(item => item != omitted))
      if faces.count(face => tetrahedra.has(face)) == 4 { tetrahedra.extend(faces) }
    }

    if tetrahedra.size == count { return tetrahedra }
  }
}

// Every set of this many of the seven items in which all pairs are joined, in sorted order.
fn all_joined(size: Size, pairs: [List<Size>]) -> List<List<Size>> {
  if size == 2 { return pairs.sorted() }
  var found = List<List<Size>>()
  for smaller in all_joined(size - 1, pairs) {
    for item in 0..7 {
      if smaller.all(other => pairs.has([other, item])) { found.push(smaller + [item]) }
    }
  }

  found
}
