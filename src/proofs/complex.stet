// Why the tetrahedra that are found on an edge are as many as it completes.

part of complex

// With the earlier apexes marked, an apex's links to marked items are its joins to those apexes.
proof fn joins_are_counted(
  graph: Graph,
  edge_count: Int,
  degree: Int,
  marks: [Size?],
  corners: [Int],
  i: Int,
) {
  require 0 <= i < corners.size,
    cliques.is_set(corners),
    every item in corners { 0 <= item < marks.size }
  require graph.has_degree(corners[i], edge_count, degree)
  require marks.size == graph.links.size, are_marked(marks, corners[..i])

  claim cliques_of(graph.edges, 2, corners[..i + 1], edge_count)
    == cliques_of(graph.edges, 2, corners[..i], edge_count)
      + graph.links[corners[i]][..degree].count(link => is_marked(marks, link.item))

  lists_neighbors(graph, corners[i], edge_count, degree)
  marked = graph.links[corners[i]][..degree].filter(link => is_marked(marks, link.item))
  found = marked.map(link => Int(link.item))
  joined =
    cliques.beside(corners[i], corners[..i], (a, b) => are_joined(graph.edges, edge_count, a, b))
  prove every item in found { joined.has(item) }
  pigeonhole(found, item => item, joined)
  pigeonhole(joined, item => item, found)
}

// A fence stays closed if none of the newest edge's triangles crosses it, since the fan has them
// all.
pub proof fn stays_closed(complex: Complex, graph: Graph, fence: Fence) {
  spec edge = complex.edge_count - 1

  require complex.has_fan_of(graph), fence.is_closed(graph, edge)
  require every triangle in complex.fan {
    not fence.is_crossed([edge, triangle.to_a, triangle.to_b])
  }

  claim fence.is_closed(graph, complex.edge_count)

  (a, b) = (graph.edges[edge].a, graph.edges[edge].b)
  between_is_weight(fence, graph, edge, a, b)
  prove every triangle in complex.fan {
    (
      fence.between(graph, a, b) + fence.between(graph, a, triangle.apex)
        + fence.between(graph, b, triangle.apex)
    ) % 2 == 0
  } by {
    between_is_weight(fence, graph, triangle.to_a, a, triangle.apex)
    between_is_weight(fence, graph, triangle.to_b, b, triangle.apex)
  }

  closes_over_edge(fence, graph, edge, apexes(complex.fan))
}
