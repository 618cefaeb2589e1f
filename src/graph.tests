import ./pairs
import ./tally { Budget }

fn on_a_line(places: [F64], max_scale: Scale) -> List<Edge> {
  budget = Budget { item_count: places.size, max_dimension: 1, max_simplices: 99 }
  pairs.measure(budget, max_scale, (a, b) => (places[a] - places[b]).abs()).edges
}

test "edges come shortest first, up to and including the limit" {
  expect on_a_line([0.0, 3.0, 4.0], 3.0)
    == [Edge { a: 1, b: 2, length: 1.0 }, Edge { a: 0, b: 1, length: 3.0 }]
}

test "an item's earlier links leave out the edge itself" {
  graph = Graph.new(3, on_a_line([0.0, 3.0, 4.0], 9.0))
  expect graph.links_before(0, 1).is_empty()
  expect graph.links_before(1, 2) == [Link { item: 2, edge: 0 }, Link { item: 0, edge: 1 }]
}
