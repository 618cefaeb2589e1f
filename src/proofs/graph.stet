// What one more edge does to an item's links, and to the number of simplices.

part of graph

// An item's links lead to each of its neighbors once.
pub proof fn lists_neighbors(graph: Graph, item: Int, count: Int, degree: Int) {
  require graph.has_degree(item, count, degree)

  spec links = graph.links[item][..degree]
  claim links.all_distinct(link => link.item)
  claim every link in links {
    link.item < graph.links.size and are_joined(graph.edges, count, link.item, item)
  }

  claim every other in 0..graph.links.size {
    if are_joined(graph.edges, count, other, item) {
      any link in links { link.item == other }
    }
  }
}

pub proof fn degree_grows(graph: Graph, item: Int, edge: Int, degree: Int) {
  require graph.has_degree(item, edge, degree), 0 <= edge < graph.edges.size
  require graph.edges[edge].a == item or graph.edges[edge].b == item

  claim graph.has_degree(item, edge + 1, degree + 1)
}

// The last of `count` edges makes a triangle with each of its apexes, and a tetrahedron with each
// two that are joined.
pub proof fn edge_completes(
  item_count: Int,
  edges: [Edge],
  count: Int,
  apexes: [Int],
  dimension: Int,
) {
  require is_simple(edges, item_count), are_apexes_in(item_count, edges, count - 1, apexes)
  require dimension >= 1

  claim simplices_of(item_count, edges, dimension, count)
    == simplices_of(item_count, edges, dimension, count - 1)
      + cliques_of(edges, dimension - 1, apexes, count)

  edge = count - 1
  items = range_list(0, item_count)
  prove every item in 0..item_count { items[item] == item and items.has(item) }
  cliques.one_more_edge(
    dimension + 1,
    items,
    edges[edge].a,
    edges[edge].b,
    apexes,
    (a, b) => are_joined(edges, edge, a, b),
    (a, b) => are_joined(edges, count, a, b),
  )
}

pub proof fn starts_empty(item_count: Int, edges: [Edge], dimension: Int) {
  require dimension >= 1

  claim simplices_of(item_count, edges, dimension, 0) == 0

  // The prover can find this itself, but it's the reason.
  count = 0
  cliques.none_without_edges(
    dimension + 1,
    range_list(0, item_count),
    (a, b) => are_joined(edges, count, a, b),
  )
}

pub spec fn apexes_of(item_count: Int, edges: [Edge], edge: Int) -> [Int] {
  require 0 <= edge < edges.size

  claim are_apexes_in(item_count, edges, edge, result)

  items = range_list(0, item_count)
  prove every item in 0..item_count { items[item] == item and items.has(item) }
  beside_a = cliques.beside(edges[edge].a, items, (a, b) => are_joined(edges, edge, a, b))
  cliques.beside(edges[edge].b, beside_a, (a, b) => are_joined(edges, edge, a, b))
}

pub proof fn items_and_edges(item_count: Size, edges: [Edge], count: Int) {
  require is_simple(edges, item_count), 0 <= count <= edges.size
  decreases count

  claim simplices_of(item_count, edges, 0, count) == item_count
  claim simplices_of(item_count, edges, 1, count) == count

  if count == 0 {
    starts_empty(item_count, edges, 1)
  } else {
    edge_completes(item_count, edges, count, apexes_of(item_count, edges, count - 1), 1)
    items_and_edges(item_count, edges, count - 1)
  }
}
