import holes { Barcode, Outline }
import random
import ./support/calls { cycles_of, find_among, find_in_table, outlined, up_to }
import ./support/outline_checks { pieces_of }
import ./support/shapes { Point, along, distance, table_of }

// A ring may start anywhere and run either way, and rings may come in any order.
fn has_rings(outline: Outline, expected: [List<Size>]) -> Bool {
  :rings(rings) = outline else return false
  edges_by_ring(rings) == edges_by_ring(expected)
}

fn edges_by_ring(rings: [List<Size>]) -> List<List<List<Size>>> {
  rings.map(ring => pieces_of(:rings([ring])).sorted()).sorted()
}

// The edge from 0 to 3 splits a ring of seven into a square, and a pentagon that's filled first.
fn split_ring(max_scale: F64) -> Barcode {
  pairs = along([0, 1, 2, 3, 4, 5, 6, 0], 1.0) + along([0, 3], 2.0) + along([0, 4, 6, 3, 5, 0], 3.0)
  find_among(7, pairs, 9.0, up_to(max_scale))
}

test "a loop's outline is the side that's filled at its death" {
  barcode = split_ring(10.0)
  expect cycles_of(barcode) == [[5, 6, 0, 1, 2, 3, 4, 5], [0, 3, 2, 1, 0]]

  [whole, (birth, death, outline)] = outlined(barcode, :loop) else panic("two loops")
  expect whole == (1.0, :at(9.0), :rings([[5, 6, 0, 1, 2, 3, 4, 5]]))
  expect (birth, death) == (2.0, :at(3.0))
  expect has_rings(outline, [[0, 3, 4, 5, 6, 0]])
}

test "an open-ended loop's outline is its example cycle" {
  barcode = split_ring(2.5)
  expect cycles_of(barcode)[1] == [0, 3, 2, 1, 0]
  expect outlined(barcode, :loop)[1] == (2.0, :open_ended, :rings([[0, 3, 2, 1, 0]]))
}

test "a loop that dies by joining an older one has both their rings" {
  pairs = along([0, 1, 2, 3, 0], 1.0)
    + along([4, 5, 6, 7, 4], 2.0)
    + along([0, 4, 1, 5, 2, 6, 3, 7, 0], 3.0)
  barcode = find_among(8, pairs, F64.infinity(), up_to(10.0, each(2, 3)))
  expect cycles_of(barcode)[0] == [2, 3, 0, 1, 2]

  [older, (birth, death, outline)] = outlined(barcode, :loop) else panic("two loops")
  expect older == (1.0, :open_ended, :rings([[2, 3, 0, 1, 2]]))
  expect (birth, death) == (2.0, :at(3.0))
  expect has_rings(outline, [[0, 1, 2, 3, 0], [4, 5, 6, 7, 4]])
}

// The fewest steps from a to b, by edges that were added before the one between them.
fn steps_before(distances: [List<F64>], a: Size, b: Size) -> Int {
  newest = (distances[a][b], min(a, b), max(a, b))
  var reached = Set.of([a]), steps = 0
  while not reached.has(b) {
    for from in reached.keys() {
      for to, length in distances[from] {
        if (length, min(from, to), max(from, to)) < newest { _ = reached.add(to) }
      }
    }

    steps += 1
  }

  steps
}

// Items 0 and 1 may be hubs, so that one end of an edge has far more within reach than the other.
test "a loop's cycle has as few edges as any that its newest edge closes" (
  seed: u16,
  has_hubs: Bool,
  has_ties: Bool,
) {
  set_time_limit(120s)
  var rng = random.new(seed)
  rarity = 6 + rng.below(10)
  distances = table_of(40, (a, _) => {
    if rng.below(if has_hubs and a < 2 { 3 } else { rarity }) > 0 { return F64.infinity() }
    if has_ties { 1.0 } else { rng.float() }
  })

  for cycle in cycles_of(find_in_table(distances, up_to(1.0))) {
    expect cycle.size == steps_before(distances, cycle[0], cycle[1]) + 2
  }
}

// Their centers and radii. A smaller pore closes sooner.
const pores: List<(Point, F64)> = [
  (Point { x: 4.0, y: 4.0 }, 1.6),
  (Point { x: 11.0, y: 4.0 }, 2.1),
  (Point { x: 4.0, y: 11.0 }, 2.6),
  (Point { x: 11.0, y: 11.0 }, 3.1),
]

// Whether a ray from a place crosses the outline an odd number of times.
fn goes_around(outline: Outline, points: [Point], place: Point) -> Bool {
  crossings = pieces_of(outline).count(edge => {
    (a, b) = (points[edge[0]], points[edge[1]])
    (a.y > place.y) != (b.y > place.y)
      and a.x + (b.x - a.x) * (place.y - a.y) / (b.y - a.y) > place.x
  })

  crossings % 2 == 1
}

test "on a sheet with four pores, an outline goes around the one that closed, and none still open" {
  set_time_limit(120s)
  var misleading = 0
  for seed in 0..20 {
    var rng = random.new(seed)
    points = List
      .filled_by(500, _ => Point { x: 15.0 * rng.float(), y: 15.0 * rng.float() })
      .filter(point => pores.all(((center, radius)) => distance(point, center) > radius))
    barcode = holes.find(points, distance, up_to(6.5, max_dimension: 2))

    // The pores are the last four loops to die, smallest first.
    last = List
      .filled_by(barcode.features.size, position => Size(position))
      .filter(position => barcode.features[position].kind == :loop)
      .sorted_by(position => if barcode.features[position].death is :at(scale) {
        scale
      } else {
        9.0
      })

    for at, position in last.last_items(4) {
      outline = barcode.outlines([position])[0]
      expect goes_around(outline, points, pores[at].0)
      expect not pores[at + 1..].any(((center, _)) => goes_around(outline, points, center))
      if not goes_around(:rings([barcode.features[position].cycle]), points, pores[at].0) {
        misleading += 1
      }
    }
  }

  expect misleading > 0
}
