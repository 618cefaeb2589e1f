import holes { Barcode, Death, Limits, Outline }
import ./support/calls { every_outline, find_among, plenty }
import ./support/shapes { along, distance, numbers, octahedron }

fn voids_of(barcode: Barcode) -> List<(F64, Death, Outline)> {
  var voids = List<(F64, Death, Outline)>()
  for position, outline in every_outline(barcode) {
    feature = barcode.features[position]
    if feature.kind == :void { voids.push((feature.birth, feature.death, outline)) }
  }

  voids
}

const octahedron_faces: List<[Size; 3]> = [
  [0, 2, 4],
  [0, 2, 5],
  [0, 3, 4],
  [0, 3, 5],
  [1, 2, 4],
  [1, 2, 5],
  [1, 3, 4],
  [1, 3, 5],
]

test "an octahedron's void is outlined by its faces" {
  barcode = holes.find(octahedron, distance, Limits { max_scale: 10.0, max_simplices: plenty })
  expect voids_of(barcode) == [(2.0.sqrt(), :at(2.0), :shell(octahedron_faces))]
}

test "an open-ended void has a shell, which doesn't count against the size limit" {
  limits = Limits { max_scale: 1.5, max_simplices: each(26, plenty) }
  expect voids_of(holes.find(octahedron, distance, limits))
    == [(2.0.sqrt(), :open_ended, :shell(octahedron_faces))]
}

test "equal voids each have their own shell, whether they're picked together or alone" {
  barcode = holes.find(
    numbers(12),
    (a, b) => {
      if a / 6 == b / 6 { distance(octahedron[a % 6], octahedron[b % 6]) } else { F64.infinity() }
    },
    Limits { max_scale: 10.0, max_simplices: plenty },
  )

  (first, second) = (barcode.features.size - 2, barcode.features.size - 1)
  expect barcode.count_alive(:void, 1.5) == 2
    and barcode.features[first] == barcode.features[second]

  copies: List<[Size; 3]> = octahedron_faces.map(face => [face[0] + 6, face[1] + 6, face[2] + 6])
  both = barcode.outlines([first, second])
  expect both == [:shell(octahedron_faces), :shell(copies)]
  expect barcode.outlines([first]) + barcode.outlines([second]) == both
}

// Items 4, 5 and 6 are each the tip of a cone on one square, and item 6 is later joined to another.
fn three_cones(joined_to_6: Int) -> Barcode {
  var pairs = along([0, 1, 2, 3, 0], 1.0) + along([joined_to_6, 6], 3.0)
  for corner in 0..4 {
    pairs += along([4, corner, 5], 1.0) + along([corner, 6], 2.0)
  }

  find_among(7, pairs, 9.0, 10.0)
}

fn between_cones(one: Size, other: Size) -> Outline {
  :shell([
    [0, 1, one],
    [0, 1, other],
    [0, 3, one],
    [0, 3, other],
    [1, 2, one],
    [1, 2, other],
    [2, 3, one],
    [2, 3, other],
  ])
}

test "a void's shell is the one that's filled at its death" {
  tip = each(4, 5)
  expect voids_of(three_cones(tip))
    == [(1.0, :at(9.0), between_cones(4, 5)), (2.0, :at(3.0), between_cones(tip, 6))]
}
