import holes
import ./support/calls { every_outline, find_on_line, outlined, up_to }

test "a cluster has the members that it had just before its death, or at the limit" {
  barcode = find_on_line([0.0, 1.0, 3.0, 10.0, 11.0, 30.0], up_to(15.0, each(1, 3)))
  expect outlined(barcode, :cluster) == [
    (0.0, :at(1.0), :members([1])),
    (0.0, :at(1.0), :members([4])),
    (0.0, :at(2.0), :members([2])),
    (0.0, :at(7.0), :members([3, 4])),
    (0.0, :open_ended, :members([0, 1, 2, 3, 4])),
    (0.0, :open_ended, :members([5])),
  ]
}

// Items 0 and 1 are joined first, which would make them as many as the copies, and earlier.
test "of several that merge at one scale, the largest lives on" {
  expect outlined(find_on_line([0.0, 2.0, 4.0, 4.0], up_to(10.0)), :cluster) == [
    (0.0, :at(2.0), :members([0])),
    (0.0, :at(2.0), :members([1])),
    (0.0, :open_ended, :members([0, 1, 2, 3])),
  ]
}

test "outlines and groups measure nothing more" {
  var measured = 0
  barcode = holes.find([0.0, 1.0, 3.0, 10.0, 11.0, 30.0], (a, b) => {
    measured += 1
    (a - b).abs()
  }, up_to(15.0))

  _ = every_outline(barcode)
  for scale in [1.0, 100.0, -1.0] { _ = barcode.groups(scale) }
  expect measured == 15
}

test "outlines come in the order that they're asked for" {
  barcode = find_on_line([0.0, 1.0, 3.0, 10.0, 11.0, 30.0], up_to(15.0))
  expect barcode.positions_outlasting(2.0) == [3, 4, 5]
  expect barcode.outlines([5, 3, 5]) == [:members([5]), :members([3, 4]), :members([5])]
  expect barcode.outlines([]).is_empty()
}

test "the groups are those at the scale, or at the limit if it's past that" {
  barcode = find_on_line([0.0, 1.0, 3.0, 10.0, 11.0, 30.0], up_to(15.0, each(1, 3)))
  expect barcode.groups(1.0) == [[0, 1], [2], [3, 4], [5]]
  expect barcode.groups(each(15.0, 100.0, F64.infinity())) == [[0, 1, 2, 3, 4], [5]]
}

test "copies of an item share a group from the start" {
  expect find_on_line([0.0, 2.0, 4.0, 4.0], up_to(10.0)).groups(each(0.0, -0.0))
    == [[0], [1], [2, 3]]
}

test "there are no groups where no cluster is alive" {
  expect find_on_line([0.0, 1.0], up_to(10.0))
    .groups(each(-1.0, -F64.from_bits(1), F64.nan()))
    .is_empty()
  expect find_on_line([], up_to(10.0)).groups(each(-1.0, 0.0, 100.0)).is_empty()
}
