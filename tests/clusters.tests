import holes { Barcode, Death, Limits, MaxDimension, Outline }
import ./support/calls { every_outline, plenty }

fn on_a_line(places: [F64], max_scale: F64, max_dimension: MaxDimension = 3) -> Barcode {
  limits = Limits { max_scale, max_simplices: plenty, max_dimension }
  holes.find(places, (a, b) => (a - b).abs(), limits)
}

fn clusters_of(barcode: Barcode) -> List<(Outline, Death)> {
  outlines = every_outline(barcode)
  List.filled_by(outlines.size, at => (outlines[at], barcode.features[at].death))
}

test "a cluster has the members that it had just before its death, or at the limit" {
  expect clusters_of(on_a_line([0.0, 1.0, 3.0, 10.0, 11.0, 30.0], 15.0, each(1, 3))) == [
    (:members([1]), :at(1.0)),
    (:members([4]), :at(1.0)),
    (:members([2]), :at(2.0)),
    (:members([3, 4]), :at(7.0)),
    (:members([0, 1, 2, 3, 4]), :open_ended),
    (:members([5]), :open_ended),
  ]
}

// Items 0 and 1 are joined first, which would make them as many as the copies, and earlier.
test "of several that merge at one scale, the largest lives on" {
  expect clusters_of(on_a_line([0.0, 2.0, 4.0, 4.0], 10.0))
    == [(:members([0]), :at(2.0)), (:members([1]), :at(2.0)), (:members([0, 1, 2, 3]), :open_ended)]
}

test "outlines and groups measure nothing more" {
  var measured = 0
  barcode = holes.find(
    [0.0, 1.0, 3.0, 10.0, 11.0, 30.0],
    (a, b) => {
      measured += 1
      (a - b).abs()
    },
    Limits { max_scale: 15.0, max_simplices: plenty },
  )

  _ = every_outline(barcode)
  for scale in [1.0, 100.0, -1.0] { _ = barcode.groups(scale) }
  expect measured == 15
}

test "outlines come in the order that they're asked for" {
  barcode = on_a_line([0.0, 1.0, 3.0, 10.0, 11.0, 30.0], 15.0)
  expect barcode.positions_outlasting(2.0) == [3, 4, 5]
  expect barcode.outlines([5, 3, 5]) == [:members([5]), :members([3, 4]), :members([5])]
  expect barcode.outlines([]).is_empty()
}

test "the groups are those at the scale, or at the limit if it's past that" {
  barcode = on_a_line([0.0, 1.0, 3.0, 10.0, 11.0, 30.0], 15.0, each(1, 3))
  expect barcode.groups(1.0) == [[0, 1], [2], [3, 4], [5]]
  expect barcode.groups(each(15.0, 100.0, F64.infinity())) == [[0, 1, 2, 3, 4], [5]]
}

test "copies of an item share a group from the start" {
  expect on_a_line([0.0, 2.0, 4.0, 4.0], 10.0).groups(each(0.0, -0.0)) == [[0], [1], [2, 3]]
}

test "there are no groups where no cluster is alive" {
  expect on_a_line([0.0, 1.0], 10.0).groups(each(-1.0, -F64.from_bits(1), F64.nan())).is_empty()
  expect on_a_line([], 10.0).groups(each(-1.0, 0.0, 100.0)).is_empty()
}
