// Stopping early, first on data that's small enough to work out by hand, and then against the
// model.

import holes { BadDistance, Barcode, Death, Feature, Limits, MaxDimension, TooLarge }
import ./support/calls { built_at, every_outline, find_in_table, find_on_line }
import ./support/model { Model }
import ./support/model_checks { check_with_model }
import ./support/shapes { distance, numbers, octahedron_faces, rectangle }

const line: List<F64> = [0.0, 1.0, 3.0, 7.0]

fn room_for(max_simplices: Size, max_dimension: MaxDimension = 3) -> Limits {
  Limits { max_scale: 10.0, max_simplices, max_dimension, stop_early: true }
}

test "it stops before the edge that doesn't fit, and measures no pair again" {
  var measured = 0
  barcode = holes.find(line, (a, b) => {
    measured += 1
    (a - b).abs()
  }, room_for(7))

  expect barcode.limits == Limits { ..room_for(7), max_scale: 2.0 }
  expect built_at(barcode, 100.0) == [4, 2, 0, 0]
  expect barcode.features.map(feature => feature.death)
    == [:at(1.0), :at(2.0), :open_ended, :open_ended]
  expect every_outline(barcode)
    == [:members([1]), :members([2]), :members([0, 1, 2]), :members([3])]
  expect barcode.groups(100.0) == [[0, 1, 2], [3]]
  expect measured == 6
}

test "stopping early is off unless it's turned on" {
  limits = Limits { max_scale: 10.0, max_simplices: 7 }
  expect find_on_line(line, limits) fails TooLarge(e)
    and e == TooLarge { max_simplices: 7, scale: 3.0 }
}

test "it goes as far as the size limit allows, which may be met exactly" {
  exact = find_on_line(line, room_for(8))
  expect exact.limits.max_scale == 3.0 and built_at(exact, 100.0) == [4, 3, 1, 0]

  further = find_on_line(line, room_for(14))
  expect further.limits.max_scale == 6.0 and built_at(further, 100.0) == [4, 5, 2, 0]
  expect further.features[2].death == :at(4.0) and further.outlines([2]) == [:members([3])]
}

test "the scale limit stays as it was given if everything fits" {
  limits = Limits { ..room_for(15), max_scale: each(10.0, F64.infinity()) }
  barcode = find_on_line(line, limits)
  expect barcode.limits == limits and built_at(barcode, 100.0) == [4, 6, 4, 1]
}

test "with room for just the items, it stops at 0" {
  barcode = find_on_line(line, room_for(4))
  expect barcode.limits.max_scale == 0.0
  expect barcode.features
    == List.filled(4, Feature { kind: :cluster, birth: 0.0, death: :open_ended, cycle: [] })
}

test "too many items are still refused before any are measured" {
  expect holes.find(line, (_, _) => panic("measured"), room_for(3)) fails TooLarge(e)
    and e == TooLarge { max_simplices: 3, scale: 0.0 }
}

test "only the dimensions that are built take up room" {
  expect find_on_line(line, room_for(7, 1)).limits == Limits { ..room_for(7, 1), max_scale: 3.0 }
  expect find_on_line(line, room_for(14, 2)).limits == room_for(14, 2)
}

test "a bad distance is reported, even past where it would stop" {
  expect holes.find(
    numbers(4),
    (a, b) => if a == 2 and b == 3 { -1.0 } else { line[b] - line[a] },
    room_for(4),
  ) fails BadDistance(bad) and bad == BadDistance { first: 2, second: 3, distance: -1.0 }
}

test "a loop that's alive where it stops is open-ended, and the threshold goes by that scale" {
  lengths = [[0.0, 1.0, 5.0, 4.0], [1.0, 0.0, 2.0, 6.0], [5.0, 2.0, 0.0, 3.0]]
  open = holes.find(numbers(4), (a, b) => lengths[a][b], room_for(10))
  ring = Feature { kind: :loop, birth: 4.0, death: :open_ended, cycle: [0, 3, 2, 1, 0] }
  expect open.limits.max_scale == 4.0 and open.features[4..] == [ring]
  expect open.outlines([4]) == [:rings([[0, 3, 2, 1, 0]])]
  expect open.outlasting(2.5).map(feature => (feature.kind, feature.death))
    == [(:cluster, :at(3.0)), (:cluster, :open_ended)]
  expect open.positions_outlasting(2.5) == [2, 3]

  filled = holes.find(numbers(4), (a, b) => lengths[a][b], room_for(11))
  expect filled.limits.max_scale == 5.0
  expect filled.features[4..] == [Feature { ..ring, death: :at(5.0) }]
}

test "a threshold past where it stopped keeps nothing" {
  barcode = find_on_line(line, room_for(7))
  expect barcode.limits.max_scale == 2.0
  expect barcode.positions_outlasting(2.0) == [2, 3]
  expect barcode.outlasting(2.0)
    == List.filled(2, Feature { kind: :cluster, birth: 0.0, death: :open_ended, cycle: [] })
  expect barcode.positions_outlasting(2.5).is_empty() and barcode.outlasting(2.5).is_empty()
}

// Items 0 and 1 are 1 apart, items 2 and 3 are 2 apart, and no others are ever joined.
fn two_pairs(max_simplices: Size, stop_early: Bool) -> Barcode {
  holes.find(
    numbers(4),
    (a, b) => if (a, b) == (0, 1) { 1.0 } else if (a, b) == (2, 3) { 2.0 } else { F64.infinity() },
    Limits { max_scale: F64.infinity(), max_simplices, stop_early },
  )
}

test "pairs that are never joined take up no room, even with no scale limit" {
  whole = two_pairs(6, stop_early: true)
  expect whole.limits.max_scale == F64.infinity()
  expect whole.groups(F64.infinity()) == [[0, 1], [2, 3]]

  stopped = two_pairs(5, stop_early: true)
  expect stopped.limits.max_scale == 1.0
  expect stopped.groups(F64.infinity()) == [[0, 1], [2], [3]]

  expect two_pairs(5, stop_early: false) fails TooLarge(e)
    and e == TooLarge { max_simplices: 5, scale: 2.0 }
}

test "a void stays open until there's room for all that its last edge completes" {
  max_simplices = each(34, 35)
  barcode = holes.find(
    numbers(6),
    (a, b) => if a / 2 == b / 2 { F64(2 + a / 2) } else { 1.0 },
    room_for(max_simplices),
  )

  void = Feature { kind: :void, birth: 1.0, death: :open_ended, cycle: [] }
  if max_simplices == 34 {
    expect barcode.limits.max_scale == 1.0 and built_at(barcode, 100.0).sum() == 26
    expect barcode.features[6..] == [void]
  } else {
    expect barcode.limits.max_scale == 2.0 and built_at(barcode, 100.0).sum() == 35
    expect barcode.features[6..] == [Feature { ..void, death: :at(2.0) }]
  }

  expect barcode.outlines([6]) == [:shell(octahedron_faces)]
}

test "edges of equal length are added together or not at all" {
  // One edge would fit, but at scale 1 the data has one cluster, and not two.
  even = find_on_line([0.0, 1.0, 2.0], room_for(4))
  expect even.limits.max_scale == 0.0 and built_at(even, 100.0) == [3, 0, 0, 0]
  unbounded = find_on_line([0.0, 1.0, 2.0], Limits { ..room_for(4), max_scale: F64.infinity() })
  expect unbounded.limits.max_scale == 0.0
  expect unbounded.features.map(feature => feature.death) == List.filled(3, Death.open_ended)

  // One diagonal would fit. With a limit of 5, nothing would then show that it had stopped early.
  limits = Limits { ..room_for(each(11..15)), max_scale: each(5.0, 10.0) }
  sides = holes.find(rectangle, distance, limits)
  expect sides.limits.max_scale == 4.0 and built_at(sides, 100.0) == [4, 4, 0, 0]
}

test "copies of an item that don't fit at scale 0 are still refused" {
  places = [0.0, 0.0, 0.0, 5.0]
  expect find_on_line(places, room_for(each(4..8))) fails TooLarge(e) and e.scale == 0.0

  barcode = find_on_line(places, room_for(8))
  expect barcode.limits.max_scale == 0.0 and barcode.groups(0.0) == [[0, 1, 2], [3]]
}

test "80 copies among 1,000 items are refused at a size limit of a million" {
  places = numbers(1_000).map(item => F64(max(item - 79, 0)))
  limits = Limits { ..room_for(1_000_000), max_scale: F64.infinity() }
  expect find_on_line(places, limits) fails TooLarge(e) and e.scale == 0.0
}

// The scale limit that stopping early should give, or none if the data should be refused.
fn furthest_scale(model: Model, limits: Limits) -> F64? {
  if model.size(limits.max_dimension, limits.max_scale) <= limits.max_simplices {
    return limits.max_scale
  }

  // These include each item's distance from itself, which is 0.
  var lengths = model.distances.flat_map(row => row).sorted_by(length => length)
  lengths.dedup()
  lengths.last_where(length => model.size(limits.max_dimension, length) <= limits.max_simplices)
}

// The model's distances have to be whole numbers.
fn check_stopping(model: Model, limits: Limits) {
  max_scale = furthest_scale(model, limits) else {
    expect find_in_table(model.distances, limits) fails TooLarge(e) and e.scale == 0.0
    return
  }

  var asked = Set<(Int, Int)>()
  barcode = holes.find(numbers(model.distances.size), (a, b) => {
    expect asked.add((a, b))
    model.distances[a][b]
  }, limits)

  expect barcode.limits == Limits { ..limits, max_scale }
  expect built_at(barcode, F64.infinity()).sum() <= limits.max_simplices
  expect barcode.groups(F64.infinity()) == barcode.groups(max_scale)
  check_with_model(model, barcode, max_scale.to_int() else panic("the distances are finite"))

  again = find_in_table(model.distances, Limits { ..limits, max_scale, stop_early: false })
  expect barcode.features == again.features and every_outline(barcode) == every_outline(again)
  expect barcode.outlasting(2.0) == again.outlasting(2.0)
}

test "stopping early gives the whole barcode at the furthest scale that fits" (
  lengths: [u8; 64],
  max_simplices: u8,
  max_dimension: MaxDimension,
) {
  model = Model.new(8, (a, b) => F64(lengths[a * 8 + b] % 12))
  check_stopping(model, Limits { max_scale: 10.0, max_simplices, max_dimension, stop_early: true })
}

// With 8 items there are at most 162 simplices.
test "stopping early agrees with the definition at every size limit" {
  set_time_limit(120s)
  model = Model.at_random(1, 8, each(4, 20))
  max_dimension = each(1..4)
  for max_simplices in 0..=162 {
    check_stopping(model, Limits {
      max_scale: 20.0,
      max_simplices,
      max_dimension,
      stop_early: true,
    })
  }
}
