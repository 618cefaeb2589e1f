import holes { Limits, MaxDimension, TooLarge }
import ./support/calls { find_in_table }
import ./support/model { Model }
import ./support/shapes { distance, rectangle }

test "the size limit counts every simplex, and may be met exactly" {
  _ = holes.find(rectangle, distance, Limits { max_scale: 9.0, max_simplices: 15 })
  expect holes.find(rectangle, distance, Limits {
    max_scale: 9.0,
    max_simplices: 14,
  }) fails TooLarge { max_simplices: 14, .. }

  expect "{TooLarge { max_simplices: 14, scale: 5.0 }}"
    == "at scale 5 there are more simplices than max_simplices, which is 14"
}

test "too many items are refused before any are measured" {
  limits = Limits { max_scale: 9.0, max_simplices: 3 }
  expect holes.find(rectangle, (_, _) => panic("measured"), limits) fails TooLarge {
    max_simplices: 3,
    ..,
  }
}

test "it fails just when the data is too large, and names the largest scale that fits" (
  lengths: [u8; 64],
  max_simplices: u8,
  max_dimension: MaxDimension,
) {
  model = Model.new(8, (a, b) => F64(lengths[a * 8 + b] % 12))
  limits = Limits { max_scale: 10.0, max_simplices, max_dimension }
  _ = find_in_table(model.distances, limits) catch TooLarge(e) {
    expect e.scale <= 10.0 and model.size(max_dimension, e.scale) > max_simplices
    expect (e.fitting_scale() is none) == (model.size(max_dimension, 0.0) > max_simplices)
    if e.fitting_scale() is some(max_scale) {
      _ = find_in_table(model.distances, Limits { ..limits, max_scale })
    }

    return
  }

  expect model.size(max_dimension, 10.0) <= max_simplices
}
