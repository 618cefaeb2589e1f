// Adds cycles together, modulo two, and splits their sum into rings.

// A cycle or a ring lists its items in order, with the first repeated at the end. The rings take
// each step that the cycles take an odd number of times, once, and no ring visits an item twice.
pub fn sum_of(cycles: [[Size]]) -> List<List<Size>> {
  var exits = Map<Size, List<Size>>()
  for cycle in cycles {
    for at in 1..cycle.size { toggle_step(edit exits, cycle[at - 1], cycle[at]) }
  }

  // Each item has an even number of exits, so a walk can only get stuck where it started.
  var rings = List<List<Size>>()
  for start in exits.keys() {
    var here = start, path: List<Size> = [start], places = Map.of_pairs([(start, Size(0))])
    while exits[here].first() is some(next) {
      toggle_step(edit exits, here, next)
      if places.get(next) is some(place) {
        around = path.split_off(place + 1)
        for item in around { _ = places.swap_remove(item) }
        rings.push([next] + around + [next])
      } else {
        places[next] = path.size
        path.push(next)
      }

      here = next
    }

    if here != start { panic("a sum of cycles is closed") }
  }

  rings
}

fn toggle_step(edit exits: Map<Size, List<Size>>, a: Size, b: Size) {
  for (from, to) in [(a, b), (b, a)] {
    edit others = exits.get_or_insert(from, [])
    if others.find(to) is some(at) { _ = others.swap_remove(at) } else { others.push(to) }
  }
}
