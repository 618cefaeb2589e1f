import holes { Barcode, Limits, MaxDimension }
import ./shapes { plenty }

fn on_a_line(places: [F64], max_scale: F64, max_dimension: MaxDimension = 3) -> Barcode {
  limits = Limits { max_scale, max_simplices: plenty, max_dimension }
  holes.find(places, (a, b) => (a - b).abs(), limits)
}

test "the groups are those at the scale, or at the limit if it's past that" {
  barcode = on_a_line([0.0, 1.0, 3.0, 10.0, 11.0, 30.0], 15.0, each(1, 3))
  expect barcode.groups(1.0) == [[0, 1], [2], [3, 4], [5]]
  expect barcode.groups(each(15.0, 100.0, F64.infinity())) == [[0, 1, 2, 3, 4], [5]]
}

test "copies of an item share a group from the start" {
  expect on_a_line([0.0, 2.0, 4.0, 4.0], 10.0).groups(each(0.0, -0.0)) == [[0], [1], [2, 3]]
}

test "there are no groups where no cluster is alive" {
  expect on_a_line([0.0, 1.0], 10.0).groups(each(-1.0, -F64.from_bits(1), F64.nan())).is_empty()
  expect on_a_line([], 10.0).groups(each(-1.0, 0.0, 100.0)).is_empty()
}
