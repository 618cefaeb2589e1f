import holes { BadDistance, Barcode, Death, Kind, Limits }
import random
import ./support/calls { built_at, cycles_of, up_to }
import ./support/shapes { Point, around, distance, numbers, octahedron, rectangle }

fn lives(barcode: Barcode, kind: Kind) -> List<(F64, Death)> {
  barcode.features.filter(f => f.kind == kind).map(f => (f.birth, f.death))
}

test "a rectangle has a loop until its diagonals are joined" {
  barcode = holes.find(rectangle, distance, up_to(F64.infinity()))
  expect lives(barcode, :cluster)
    == [(0.0, :at(3.0)), (0.0, :at(3.0)), (0.0, :at(4.0)), (0.0, :open_ended)]
  expect lives(barcode, :loop) == [(4.0, :at(5.0))]
  expect lives(barcode, :void).is_empty()
  expect [3.9, 4.0, 4.9, 5.0].map(scale => barcode.count_alive(:loop, scale)) == [0, 1, 1, 0]
}

test "each loop's cycle goes around its own hole" {
  // A taller rectangle shares the side from item 0 to item 1.
  points = rectangle + [Point { x: 0.0, y: -4.5 }, Point { x: 3.0, y: -4.5 }]
  expect cycles_of(holes.find(points, distance, up_to(9.0))) == [[1, 2, 3, 0, 1], [1, 5, 4, 0, 1]]
}

test "an octahedron has a void until its opposite corners are joined" {
  barcode = holes.find(octahedron, distance, up_to(9.0))
  expect lives(barcode, :loop).is_empty()
  expect lives(barcode, :void) == [(2.0.sqrt(), :at(2.0))]
}

// Adamaszek, "Clique complexes and graph powers": a ring of 3k turns into k - 1 spheres at scale k.
test "an even ring has the features that theory gives it" {
  barcode = holes.find(numbers(30), (a, b) => around(30, a, b), up_to(15.0))
  expect lives(barcode, :loop) == [(1.0, :at(10.0))]
  expect lives(barcode, :void) == List.filled(9, (10.0, Death.at(11.0)))
}

test "a torus has two loops and a void" {
  barcode = holes.find(
    numbers(100),
    (a, b) => max(around(10, a / 10, b / 10), around(10, a % 10, b % 10)),
    up_to(2.0),
  )

  expect lives(barcode, :loop) == [(1.0, :open_ended), (1.0, :open_ended)]
  expect lives(barcode, :void) == [(1.0, :open_ended)]
}

// Over the rationals it would have neither. The items are the simplices of its triangulation with
// six corners, and each is joined to its faces.
test "modulo two, a projective plane has a loop and a void" {
  var cells = Set<List<u8>>()
  for name in "123 134 145 156 126 235 346 245 356 246".words() {
    (a, b, c) = (name[0], name[1], name[2])
    cells.extend([[a], [b], [c], [a, b], [a, c], [b, c], [a, b, c]])
  }

  barcode = holes.find(
    cells.keys().sorted_by(cell => cell.size),
    (small, large) => if small.all(corner => large.has(corner)) { 1.0 } else { 2.0 },
    up_to(1.0),
  )

  expect Kind.all.map(kind => barcode.count_alive(kind, 1.0)) == [1, 1, 1]

  // The shell has no inside, and is the whole surface.
  expect barcode.outlines([barcode.features.size - 1]) is [:shell(triangles)]
    and triangles.size == barcode.count_simplices(2, 1.0)
}

test "a feature is open-ended just when it's alive at the scale limit" {
  expect lives(holes.find(rectangle, distance, up_to(3.9)), :loop).is_empty()
  expect lives(holes.find(rectangle, distance, up_to(4.0)), :loop) == [(4.0, :open_ended)]
  expect lives(holes.find(rectangle, distance, up_to(4.9)), :loop) == [(4.0, :open_ended)]
  expect lives(holes.find(rectangle, distance, up_to(5.0)), :loop) == [(4.0, :at(5.0))]
}

test "no items have no features" {
  barcode = holes.find(List<Point>(), distance, up_to(1.0))
  expect barcode.features.is_empty() and barcode.count_simplices(0, 1.0) == 0
}

test "five copies of an item are one cluster, with a tetrahedron left over" {
  barcode = holes.find(numbers(5), (_, _) => -0.0, up_to(0.0))
  expect barcode.features.size == 1 and lives(barcode, :cluster) == [(0.0, :open_ended)]
  expect built_at(barcode, 0.0) == [5, 10, 10, 5]
  expect barcode.count_leftovers(0.0) == 1
}

test "the leftovers are simplices of the highest dimension that's built" {
  (max_dimension, leftovers) = each((1, [0, 1, 3]), (2, [0, 0, 1]), (3, [0, 0, 0]))
  limits = Limits { max_scale: 10.0, max_simplices: 1_000, max_dimension }
  barcode = holes.find(rectangle, distance, limits)
  expect [3.0, 4.0, 5.0].map(scale => barcode.count_leftovers(scale)) == leftovers
  expect lives(barcode, :loop) == if max_dimension == 1 { [] } else { [(4.0, :at(5.0))] }
  expect lives(barcode, :void).is_empty()
}

test "counts past the scale limit are those at the limit, and below 0 or at NaN they're 0" {
  barcode = holes.find(rectangle, distance, Limits { max_scale: 4.5, max_simplices: 1_000 })
  for scale in [100.0, F64.infinity()] {
    expect Kind.all.map(kind => barcode.count_alive(kind, scale)) == [1, 1, 0]
    expect built_at(barcode, scale) == [4, 4, 0, 0]
    expect barcode.count_leftovers(scale) == 0
  }

  for scale in [-1.0, F64.nan()] {
    expect Kind.all.map(kind => barcode.count_alive(kind, scale)) == [0, 0, 0]
    expect built_at(barcode, scale) == [0, 0, 0, 0]
    expect barcode.count_leftovers(scale) == 0
  }
}

// Most of the distances tie, so another order of the items is another order of the simplices.
test "the order of the items changes no birth or death" {
  var rng = random.new(each(0..3)), items = numbers(40)
  lengths = List.filled_by(40 * 40, _ => F64(1 + rng.below(20)))
  barcodes = List.filled_by(2, _ => {
    rng.shuffle(edit items)
    holes.find(items, (a, b) => lengths[min(a, b) * 40 + max(a, b)], up_to(20.0))
  })

  expect lives(barcodes[0], :void).size > 30
  for kind in Kind.all { expect lives(barcodes[0], kind) == lives(barcodes[1], kind) }
}

// Each edge here has more triangles than the 64 that the shortcut for tetrahedra keeps track of.
test "many copies of an item change no feature" {
  crowded = holes.find(List.filled(70, octahedron[5]) + octahedron, distance, up_to(9.0))
  plain = holes.find(octahedron, distance, up_to(9.0))
  for kind in Kind.all { expect lives(crowded, kind) == lives(plain, kind) }
  expect crowded.count_simplices(3, 9.0) == 76 * 75 * 74 * 73 / 24
}

test "a bad distance is refused, with the items that have it" {
  points = rectangle + [Point { x: F64.nan() }]
  expect holes.find(points, distance, up_to(1.0)) fails BadDistance { first: 0, second: 4, .. }
  expect "{BadDistance { first: 0, second: 4, distance: -1.5 }}"
    == "the distance between items 0 and 4 is -1.5, but has to be 0 or more"
}

test "of two bad distances, the first to be measured is reported" {
  limits = Limits { max_scale: 10.0, max_simplices: 1_000, stop_early: each(false, true) }
  var measured = 0
  expect holes.find(numbers(4), (a, b) => {
    measured += 1
    if (a, b) == (0, 3) { -2.0 } else if (a, b) == (1, 2) { -1.0 } else { 1.0 }
  }, limits) fails BadDistance(bad) and bad == BadDistance { first: 0, second: 3, distance: -2.0 }

  expect measured == 3
}

data NoRoute { to: Text }

test "the distance function's own failure reaches the caller" {
  expect holes.find(["Oban", "Skye"], (_, to) => fail NoRoute { to }, up_to(1.0)) fails NoRoute {
    to: "Skye",
  }
}

test "its own failure reaches the caller even once the data is too large" {
  limits = Limits { max_scale: 10.0, max_simplices: 10, stop_early: each(false, true) }
  expect holes.find(numbers(10), (a, b) => {
    if (a, b) == (8, 9) { fail NoRoute { to: "the last" } }
    1.0
  }, limits) fails NoRoute { to: "the last" }
}
