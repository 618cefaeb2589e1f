import holes { Barcode, Limits, Outline }
import ./support/calls { find_among, outlined, plenty, up_to }
import ./support/shapes { along, distance, numbers, octahedron, octahedron_faces }

test "an octahedron's void is outlined by its faces" {
  barcode = holes.find(octahedron, distance, up_to(10.0))
  expect outlined(barcode, :void) == [(2.0.sqrt(), :at(2.0), :shell(octahedron_faces))]
}

test "an open-ended void has a shell, which doesn't count against the size limit" {
  limits = Limits { max_scale: 1.5, max_simplices: each(26, plenty) }
  expect outlined(holes.find(octahedron, distance, limits), :void)
    == [(2.0.sqrt(), :open_ended, :shell(octahedron_faces))]
}

test "equal voids each have their own shell, whether they're picked together or alone" {
  barcode = holes.find(numbers(12), (a, b) => {
    if a / 6 == b / 6 { distance(octahedron[a % 6], octahedron[b % 6]) } else { F64.infinity() }
  }, up_to(10.0))

  (first, second) = (barcode.features.size - 2, barcode.features.size - 1)
  expect barcode.count_alive(:void, 1.5) == 2
    and barcode.features[first] == barcode.features[second]

  copies: List<[Size; 3]> = octahedron_faces.map(face => [face[0] + 6, face[1] + 6, face[2] + 6])
  both = barcode.outlines([first, second])
  expect both == [:shell(octahedron_faces), :shell(copies)]
  expect barcode.outlines([first]) + barcode.outlines([second]) == both
}

// Items 4, 5 and 6 are each the tip of a cone on one square, and item 6 is later joined to another.
fn three_cones(joined_to_6: Int) -> Barcode {
  var pairs = along([0, 1, 2, 3, 0], 1.0) + along([joined_to_6, 6], 3.0)
  for corner in 0..4 {
    pairs += along([4, corner, 5], 1.0) + along([corner, 6], 2.0)
  }

  find_among(7, pairs, 9.0, up_to(10.0))
}

fn between_cones(one: Size, other: Size) -> Outline {
  :shell([
    [0, 1, one],
    [0, 1, other],
    [0, 3, one],
    [0, 3, other],
    [1, 2, one],
    [1, 2, other],
    [2, 3, one],
    [2, 3, other],
  ])
}

test "a void's shell is the one that's filled at its death" {
  tip = each(4, 5)
  expect outlined(three_cones(tip), :void)
    == [(1.0, :at(9.0), between_cones(4, 5)), (2.0, :at(3.0), between_cones(tip, 6))]
}
