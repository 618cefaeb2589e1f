import holes { Limits, MaxDimension, TooLarge }
import ./support/calls { built_at, every_outline, find_in_table }
import ./support/model { Model }
import ./support/model_checks { check_with_model }
import ./support/shapes { distance, numbers, rectangle }

test "the size limit counts every simplex, and may be met exactly" {
  _ = holes.find(rectangle, distance, Limits { max_scale: 9.0, max_simplices: 15 })
  expect holes.find(rectangle, distance, Limits {
    max_scale: 9.0,
    max_simplices: 14,
  }) fails TooLarge { max_simplices: 14, .. }

  expect "{TooLarge { max_simplices: 14, scale: 5.0 }}"
    == "at scale 5 there are more simplices than max_simplices, which is 14"
}

test "too many items are refused before any are measured" {
  limits = Limits { max_scale: 9.0, max_simplices: 3 }
  expect holes.find(rectangle, (_, _) => panic("measured"), limits) fails TooLarge {
    max_simplices: 3,
    ..,
  }
}

fn size_at(model: Model, limits: Limits, scale: F64) -> Int {
  numbers(limits.max_dimension + 1).sum(dimension => model.simplices(dimension, scale).size)
}

test "it fails just when the data is too large, and names the largest scale that fits" (
  lengths: [u8; 64],
  max_simplices: u8,
  max_dimension: MaxDimension,
) {
  model = Model.new(8, (a, b) => F64(lengths[a * 8 + b] % 12))
  limits = Limits { max_scale: 10.0, max_simplices, max_dimension }
  _ = find_in_table(model.distances, limits) catch TooLarge(e) {
    expect e.scale <= 10.0 and size_at(model, limits, e.scale) > max_simplices
    expect (e.fitting_scale() is none) == (size_at(model, limits, 0.0) > max_simplices)
    if e.fitting_scale() is some(max_scale) {
      _ = find_in_table(model.distances, Limits { ..limits, max_scale })
    }

    return
  }

  expect size_at(model, limits, 10.0) <= max_simplices
}

// The scale limit that stopping early should give, or none if the data should be refused.
fn furthest_scale(model: Model, limits: Limits) -> F64? {
  if size_at(model, limits, limits.max_scale) <= limits.max_simplices { return limits.max_scale }

  // These include each item's distance from itself, which is 0.
  var lengths = model.distances.flat_map(row => row).sorted_by(length => length)
  lengths.dedup()
  lengths.last_where(length => size_at(model, limits, length) <= limits.max_simplices)
}

// The model's distances have to be whole numbers.
fn check_stopping(model: Model, limits: Limits) {
  max_scale = furthest_scale(model, limits) else {
    expect find_in_table(model.distances, limits) fails TooLarge(e) and e.scale == 0.0
    return
  }

  var asked = Set<(Int, Int)>()
  barcode = holes.find(numbers(model.distances.size), (a, b) => {
    expect asked.add((a, b))
    model.distances[a][b]
  }, limits)

  expect barcode.limits == Limits { ..limits, max_scale }
  expect built_at(barcode, F64.infinity()).sum() <= limits.max_simplices
  expect barcode.groups(F64.infinity()) == barcode.groups(max_scale)
  check_with_model(model, barcode, max_scale.to_int() else panic("the distances are finite"))

  again = find_in_table(model.distances, Limits { ..limits, max_scale, stop_early: false })
  expect barcode.features == again.features and every_outline(barcode) == every_outline(again)
  expect barcode.outlasting(2.0) == again.outlasting(2.0)
}

test "stopping early gives the whole barcode at the furthest scale that fits" (
  lengths: [u8; 64],
  max_simplices: u8,
  max_dimension: MaxDimension,
) {
  model = Model.new(8, (a, b) => F64(lengths[a * 8 + b] % 12))
  check_stopping(model, Limits { max_scale: 10.0, max_simplices, max_dimension, stop_early: true })
}

// With 8 items there are at most 162 simplices.
test "stopping early agrees with the definition at every size limit" {
  set_time_limit(120s)
  model = Model.at_random(1, 8, each(4, 20))
  max_dimension = each(1..4)
  for max_simplices in 0..=162 {
    check_stopping(model, Limits {
      max_scale: 20.0,
      max_simplices,
      max_dimension,
      stop_early: true,
    })
  }
}
