import holes { Barcode, Death, Limits, MaxDimension, Outline }
import ./outlines { pieces_of }
import ./shapes { along, every_outline, find_among }

fn loops_of(barcode: Barcode) -> List<(F64, Death, List<Size>, Outline)> {
  var loops = List<(F64, Death, List<Size>, Outline)>()
  for position, outline in every_outline(barcode) {
    feature = barcode.features[position]
    if feature.kind == :loop {
      loops.push((feature.birth, feature.death, feature.cycle, outline))
    }
  }

  loops
}

// A ring may start anywhere and run either way, and rings may come in any order.
fn has_rings(outline: Outline, expected: [List<Size>]) -> Bool {
  :rings(rings) = outline else return false
  edges_by_ring(rings) == edges_by_ring(expected)
}

fn edges_by_ring(rings: [List<Size>]) -> List<List<List<Size>>> {
  rings.map(ring => pieces_of(:rings([ring])).sorted()).sorted()
}

// The edge from 0 to 3 splits a ring of seven into a square, and a pentagon that's filled first.
fn split_ring(max_scale: F64) -> Barcode {
  pairs = along([0, 1, 2, 3, 4, 5, 6, 0], 1.0) + along([0, 3], 2.0) + along([0, 4, 6, 3, 5, 0], 3.0)
  find_among(7, pairs, 9.0, max_scale)
}

test "a loop's outline is the side that's filled at its death" {
  [whole, (birth, death, cycle, outline)] = loops_of(split_ring(10.0)) else panic("two loops")
  expect whole == (1.0, :at(9.0), [5, 6, 0, 1, 2, 3, 4, 5], :rings([[5, 6, 0, 1, 2, 3, 4, 5]]))
  expect (birth, death, cycle) == (2.0, :at(3.0), [0, 3, 2, 1, 0])
  expect has_rings(outline, [[0, 3, 4, 5, 6, 0]])
}

test "an open-ended loop's outline is its example cycle" {
  expect loops_of(split_ring(2.5))[1]
    == (2.0, :open_ended, [0, 3, 2, 1, 0], :rings([[0, 3, 2, 1, 0]]))
}

test "a loop that dies by joining an older one has both their rings" {
  pairs = along([0, 1, 2, 3, 0], 1.0)
    + along([4, 5, 6, 7, 4], 2.0)
    + along([0, 4, 1, 5, 2, 6, 3, 7, 0], 3.0)
  barcode = find_among(8, pairs, F64.infinity(), 10.0, each(2, 3))
  [older, (birth, death, _, outline)] = loops_of(barcode) else panic("two loops")
  expect older == (1.0, :open_ended, [2, 3, 0, 1, 2], :rings([[2, 3, 0, 1, 2]]))
  expect (birth, death) == (2.0, :at(3.0))
  expect has_rings(outline, [[0, 1, 2, 3, 0], [4, 5, 6, 7, 4]])
}
