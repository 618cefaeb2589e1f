type Item = Int where 0 <= it <= 7

fn steps_of(cycles: [List<Size>]) -> List<(Size, Size)> {
  cycles.flat_map(cycle => List.filled_by(cycle.size - 1, at => {
    (min(cycle[at], cycle[at + 1]), max(cycle[at], cycle[at + 1]))
  }))
}

test "a side that two cycles share is left out" {
  expect sum_of([[0, 1, 2, 3, 0], [0, 1, 4, 5, 0]]) == [[0, 3, 2, 1, 4, 5, 0]]
}

test "cycles that only touch stay apart" {
  expect sum_of([[1, 2, 0, 3, 1], [0, 4, 5, 6, 0]]).map(ring => ring.size) == [5, 5]
}

test "the rings take each odd step once, and visit no item twice" (tours: List<List<Item>>) {
  cycles = tours
    .map(tour => Set.of(tour.map(item => Size(item))).keys())
    .filter(items => items.size >= 3)
    .map(items => items + [items[0]])
  steps = steps_of(cycles)

  rings = sum_of(cycles.map(cycle => cycle[..]))
  expect steps_of(rings).sorted()
    == Set.of(steps).keys().filter(step => steps.count(other => other == step) % 2 == 1).sorted()
  for ring in rings {
    expect ring.first() == ring.last() and Set.of(ring).size == ring.size - 1
  }
}
