import random
import ./matrix { Matrix }

// The edge between items a < b, of seven, has the number 7 * a + b.
fn face_of(a: Size, b: Size, c: Size) -> Face {
  Face { corners: [a, b, c], sides: [7 * a + b, 7 * a + c, 7 * b + c] }
}

test "three sides of a tetrahedron close the fourth, and other patches are left out" {
  var patches = Patches.new()
  for face in [face_of(1, 2, 3), face_of(2, 3, 4), face_of(0, 2, 3), face_of(0, 1, 3)] {
    patches.add(face)
  }

  expect patches.close([face_of(0, 1, 2)]) == [[0, 1, 2], [0, 1, 3], [0, 2, 3], [1, 2, 3]]
}

test "any triangles that start voids are closed by patches alone" (seed: u16) {
  var rng = random.new(seed), faces = List<Face>()
  for c in 0..7 {
    for b in 0..c {
      for a in 0..b { faces.push(face_of(a, b, c)) }
    }
  }

  rng.shuffle(edit faces)
  var loops = Matrix.new(), patches = Patches.new(), picked = List<Face>(), skipped = List<Face>()
  for _ in 0..49 { _ = loops.add_row(starts_feature: true) }
  for face in faces {
    if loops.add_column(face.sides) is not none {
      patches.add(face)
    } else if rng.below(3) == 0 {
      picked.push(face)
    } else {
      skipped.push(face)
    }
  }

  shell = patches.close(picked)
  expect shell.is_sorted() and Set.of(shell).size == shell.size
  expect picked.all(face => shell.has(face.corners))
  expect not skipped.any(face => shell.has(face.corners))

  sides = shell.flat_map(corners => face_of(corners[0], corners[1], corners[2]).sides)
  expect sides.all(side => sides.count(other => other == side) % 2 == 0)
}
