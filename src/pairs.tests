test "only the shortest edges are kept" (lengths: [u8; 64]) {
  all = measure(8, 200.0, 99, (a, b) => F64(lengths[a * 8 + b]))
  for count in 0..30 {
    expect measure(8, 200.0, count, (a, b) => F64(lengths[a * 8 + b])) == all.first_items(count)
  }
}

test "each pair is measured once, with the earlier item first" {
  var asked = List<(Size, Size)>()
  _ = measure(3, 1.0, 99, (a, b) => {
    asked.push((a, b))
    1.0
  })

  expect asked == [(0, 1), (0, 2), (1, 2)]
}

test "items that are infinitely far apart are never joined" {
  expect measure(2, F64.infinity(), 99, (_, _) => F64.infinity()).is_empty()
}

test "a distance that's negative or NaN is refused" {
  bad = each(-1.0, F64.nan(), -F64.infinity())
  expect measure(3, 5.0, 99, (a, _) => if a == 1 { bad } else { 1.0 }) fails BadDistance {
    first: 1,
    second: 2,
    ..,
  }
}
