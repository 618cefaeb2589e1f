// What one more edge does to an item's links, and to the number of simplices.

part of graph

// An item's links lead to each of its neighbors once.
pub proof fn lists_neighbors(graph: Graph, item: Int, count: Int, degree: Int) {
  require graph.has_degree(item, count, degree)

  spec links = graph.links[item][..degree]
  claim links.all_distinct(link => link.item)
  claim every link in links {
    link.item < graph.links.size and are_joined(graph.edges, count, link.item, item)
  }

  claim every other in 0..graph.links.size {
    if are_joined(graph.edges, count, other, item) {
      any link in links { link.item == other }
    }
  }
}

pub proof fn degree_grows(graph: Graph, item: Int, edge: Int, degree: Int) {
  require graph.has_degree(item, edge, degree), 0 <= edge < graph.edges.size
  require graph.edges[edge].a == item or graph.edges[edge].b == item

  claim graph.has_degree(item, edge + 1, degree + 1)
}

// The last of `count` edges makes a triangle with each of its apexes, and a tetrahedron with each
// two that are joined.
pub proof fn edge_completes(graph: Graph, count: Int, apexes: [Int], dimension: Int) {
  require graph.are_apexes(count - 1, apexes), dimension >= 1

  claim graph.simplices(dimension, count)
    == graph.simplices(dimension, count - 1) + graph.cliques_among(dimension - 1, apexes, count)

  edge = count - 1
  items = range_list(0, graph.links.size)
  prove every item in 0..graph.links.size { items[item] == item and items.has(item) }
  cliques.one_more_edge(
    dimension + 1,
    items,
    graph.edges[edge].a,
    graph.edges[edge].b,
    apexes,
    (a, b) => are_joined(graph.edges, edge, a, b),
    (a, b) => are_joined(graph.edges, count, a, b),
  )
}

pub proof fn starts_empty(graph: Graph, dimension: Int) {
  require dimension >= 1

  claim graph.simplices(dimension, 0) == 0

  count = 0
  cliques.none_without_edges(
    dimension + 1,
    range_list(0, graph.links.size),
    (a, b) => are_joined(graph.edges, count, a, b),
  )
}

pub proof fn items_and_edges(graph: Graph, count: Int) {
  require 0 <= count <= graph.edges.size
  decreases count

  claim graph.simplices(0, count) == graph.links.size and graph.simplices(1, count) == count

  if count == 0 {
    starts_empty(graph, 1)
  } else {
    edge = graph.edges[count - 1]
    items = range_list(0, graph.links.size)
    prove every item in 0..graph.links.size { items[item] == item and items.has(item) }
    beside_a = cliques.beside(edge.a, items, (a, b) => are_joined(graph.edges, count - 1, a, b))
    apexes = cliques.beside(edge.b, beside_a, (a, b) => are_joined(graph.edges, count - 1, a, b))
    edge_completes(graph, count, apexes, 1)
    items_and_edges(graph, count - 1)
  }
}
