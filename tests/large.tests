// Data that's too large for the model. The shortcut for tetrahedra treats an edge's first 64
// triangles differently from the rest, so most of these have edges with more than that.

import holes
import random
import ./support/calls { up_to }
import ./support/shapes { Point, around, distance, numbers, table_of }
import ./support/textbook { Life }
import ./support/textbook_checks { check_with_textbook, lives_in }

type Seed = Int where 0 <= it <= 1_000_000

// The most triangles that come with one edge, counting only those whose other edges are shorter.
fn widest_fan(distances: [List<F64>], max_scale: F64) -> Int {
  var widest = 0
  for a, from_a in distances {
    for b, length in from_a[..a] {
      if length > max_scale { continue }
      fan = numbers(distances.size).count(c => max(from_a[c], distances[b][c]) < length)
      widest = max(widest, fan)
    }
  }

  widest
}

// A few hubs are near to nearly all of a sparse tangle, and are joined to each other late. So each
// loop in the tangle makes a void between two hubs, which only their edge's tetrahedra can end.
test "hubs in a tangle have the textbook's features" (seed: Seed, has_ties: Bool) {
  set_time_limit(120s)
  var rng = random.new(seed), is_hub = numbers(110).map(item => item < 4)
  rng.shuffle(edit is_hub)
  distances = table_of(is_hub.size, (a, b) => {
    length = match Int(is_hub[a]) + Int(is_hub[b]) {
      0 => 90.0 * rng.float()
      1 => 8.0 * rng.float()
      else => 7.5 + 2.0 * rng.float()
    }

    if has_ties { length.ceil() } else { length }
  })

  expect widest_fan(distances, 10.0) > 80
  expect check_with_textbook(distances, 10.0)
      .count(life => life.dimension == 2 and life.death <= 10.0)
    > 64
}

// Items 0 and 1 are hubs, which reach a dense core first and then a sparse rim. So the triangles on
// the hubs' edge run out of the core and into the rim at about the 64th.
test "a void is ended by an edge's late triangles" {
  set_time_limit(120s)
  core = each(62, 63, 64, 65, 66)
  var rng = random.new(core)
  distances = table_of(2 + core + 20, (a, b) => {
    if b == 1 { return 9.0 }
    if a < 2 {
      return if b < 2 + core { 1.0 + rng.float() } else { 2.0 + rng.float() }
    }

    rng.float() * if b < 2 + core { 30.0 } else if a < 2 + core { 100.0 } else { 30.0 }
  })

  expect widest_fan(distances, 9.0) == core + 20
  expect check_with_textbook(distances, 9.0).any(life => life.dimension == 2 and life.death == 9.0)
}

// So many holes are alive at once that a dying one's first cycle goes around several older ones.
test "a tangle has the textbook's features" {
  set_time_limit(120s)
  var rng = random.new(each(0..5))
  lengths = each(20, 1_000)
  lives =
    check_with_textbook(table_of(45, (_, _) => F64(1 + rng.below(lengths)) / F64(lengths)), 0.55)
  expect lives.count(life => life.dimension == 2 and life.death <= 0.55) > 50
}

test "a cloud of points has the textbook's features" (seed: Seed) {
  set_time_limit(120s)
  var rng = random.new(seed)
  points = List.filled_by(150, _ => Point { x: rng.float(), y: rng.float(), z: rng.float() })
  lives = check_with_textbook(table_of(points.size, (a, b) => distance(points[a], points[b])), 0.3)
  expect lives.count(life => life.dimension == 1) > 10
}

// Adamaszek, "Clique complexes and graph powers". An edge of length 67 has up to 70 triangles.
test "a large ring has the features that theory gives it" {
  set_time_limit(120s)
  var items = numbers(198), rng = random.new(1)
  rng.shuffle(edit items)
  lives = lives_in(holes.find(items, (a, b) => around(198, a, b), up_to(67.0)))
  expect lives.filter(life => life.dimension > 0)
    == [Life { dimension: 1, birth: 1.0, death: 66.0 }]
      + List.filled(65, Life { dimension: 2, birth: 66.0, death: 67.0 })
}

// Nine voids are born together at 10, and die together at 11.
test "a ring's equal voids are outlined as different holes" {
  var items = numbers(30), rng = random.new(each(0..3))
  rng.shuffle(edit items)
  distances = table_of(30, (a, b) => around(30, items[a], items[b]))
  expect check_with_textbook(distances, each(10.0, 11.0)).count(life => life.dimension == 2) == 9
}
