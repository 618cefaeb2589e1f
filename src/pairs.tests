import ../holes { Limits }

fn room_for(item_count: Size, edge_count: Size, max_scale: Scale) -> Budget {
  limits = Limits { max_scale, max_simplices: item_count + edge_count, max_dimension: 1 }
  Budget { item_count, limits }
}

test "edges come shortest first, up to and including the limit" {
  places = [0.0, 3.0, 4.0]
  expect measure(room_for(3, 99, 3.0), (a, b) => (places[a] - places[b]).abs()).edges
    == [Edge { a: 1, b: 2, length: 1.0 }, Edge { a: 0, b: 1, length: 3.0 }]
}

test "only the shortest edges are kept, up to the first that doesn't fit" (lengths: [u8; 64]) {
  all = measure(room_for(8, 99, 200.0), (a, b) => F64(lengths[a * 8 + b])).edges
  for count in 0..30 {
    kept = measure(room_for(8, count, 200.0), (a, b) => F64(lengths[a * 8 + b]))
    expect kept.edges == all.first_items(count + 1)
    expect kept.refusal?.scale == all.get(count)?.length
  }
}

test "dropping edges along the way leaves what dropping them at the end would" (
  lengths: [u8; 256],
  room: u8,
  has_ties: Bool,
) {
  table = lengths.map(length => F64(if has_ties { length % 4 } else { length }))
  limits = Limits { max_scale: 200.0, max_simplices: 16 + Int(room), max_dimension: each(2, 3) }
  budget = Budget { item_count: 16, limits }
  var edges = measure(room_for(16, 999, 200.0), (a, b) => table[a * 16 + b]).edges
  refusal = tally.trim(edit edges, budget)
  expect measure(budget, (a, b) => table[a * 16 + b]) == Measured { edges, refusal }
}

test "each pair is measured once, with the earlier item first" {
  var asked = List<(Size, Size)>()
  _ = measure(room_for(3, 99, 1.0), (a, b) => {
    asked.push((a, b))
    1.0
  })

  expect asked == [(0, 1), (0, 2), (1, 2)]
}

test "items that are infinitely far apart are never joined" {
  expect measure(room_for(2, 99, F64.infinity()), (_, _) => F64.infinity()).edges.is_empty()
}

test "a distance that's negative or NaN is refused" {
  bad = each(-1.0, F64.nan(), -F64.infinity())
  expect measure(room_for(3, 99, 5.0), (a, _) => if a == 1 { bad } else { 1.0 }) fails BadDistance {
    first: 1,
    second: 2,
    ..,
  }
}
