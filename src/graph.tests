fn on_a_line(places: [F64], max_scale: Scale) -> List<Edge> {
  measure(places.size, max_scale, 99, (a, b) => (places[a] - places[b]).abs())
}

test "edges come shortest first, up to and including the limit" {
  expect on_a_line([0.0, 3.0, 4.0], 3.0)
    == [Edge { a: 1, b: 2, length: 1.0 }, Edge { a: 0, b: 1, length: 3.0 }]
}

test "only the shortest edges are kept" (lengths: [u8; 64]) {
  all = measure(8, 200.0, 99, (a, b) => F64(lengths[a * 8 + b]))
  for count in 0..30 {
    expect measure(8, 200.0, count, (a, b) => F64(lengths[a * 8 + b])) == all.first_items(count)
  }
}

test "each pair is measured once, with the earlier item first" {
  var asked = List<(Size, Size)>()
  _ = measure(3, 1.0, 99, (a, b) => {
    asked.push((a, b))
    1.0
  })

  expect asked == [(0, 1), (0, 2), (1, 2)]
}

test "items that are infinitely far apart are never joined" {
  expect measure(2, F64.infinity(), 99, (_, _) => F64.infinity()).is_empty()
}

test "a distance that's negative or NaN is refused" {
  bad = each(-1.0, F64.nan(), -F64.infinity())
  expect measure(3, 5.0, 99, (a, _) => if a == 1 { bad } else { 1.0 }) fails BadDistance {
    first: 1,
    second: 2,
    ..,
  }
}

test "an item's earlier links leave out the edge itself" {
  graph = Graph.new(3, on_a_line([0.0, 3.0, 4.0], 9.0))
  expect graph.links_before(0, 1).is_empty()
  expect graph.links_before(1, 2) == [Link { item: 2, edge: 0 }, Link { item: 0, edge: 1 }]
}
