test "an item's earlier links leave out the edge itself" {
  graph = Graph.new(3, [
    Edge { a: 1, b: 2, length: 1.0 },
    Edge { a: 0, b: 1, length: 3.0 },
    Edge { a: 0, b: 2, length: 4.0 },
  ])

  expect graph.links_before(0, 1).is_empty()
  expect graph.links_before(1, 2) == [Link { item: 2, edge: 0 }, Link { item: 0, edge: 1 }]
}
