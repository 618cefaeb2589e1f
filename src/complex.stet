// Builds the triangles and tetrahedra of a Vietoris-Rips complex, an edge at a time.
//
// A simplex appears with the last of its edges. So taking the edges in order of distance gives all
// the simplices in that order, with no need to sort them, or to keep the tetrahedra. Each simplex
// is given as its boundary: the numbers of its faces. Triangles are numbered as they're built.

import ./graph { Graph }

// A triangle on the newest edge: its third corner, and the edges from there to the ends a and b.
data Triangle { apex: Size, to_a: Size, to_b: Size }

pub type Complex {
  // The number of the first triangle that came with each edge.
  first_triangle: List<Size> = [],
  // The `to_a` of every triangle. These rise within the triangles that came with one edge.
  sides: List<Size> = [],
  // The triangles that came with the newest edge.
  fan: List<Triangle> = [],
  // Scratch space for each item, which is all none between calls.
  marks: List<Size?>,
}

pub fn Complex.new(graph: Graph) -> Complex {
  Complex { marks: List.filled(graph.item_count(), none) }
}

// Adds the graph's next edge, and visits each triangle that it completes.
pub fn Complex.add_edge(edit self, graph: Graph, visit: fn([Size; 3])) {
  edge = @first_triangle.size
  @first_triangle.push(@sides.size)
  @fan.clear()

  from_b = graph.links_before(graph.edges[edge].b, edge)
  for link in from_b { @marks[link.item] = link.edge }
  for link in graph.links_before(graph.edges[edge].a, edge) {
    to_b = @marks[link.item] else continue
    @fan.push(Triangle { apex: link.item, to_a: link.edge, to_b })
    @sides.push(link.edge)
    visit([edge, link.edge, to_b])
  }

  for link in from_b { @marks[link.item] = none }
}

// Visits each tetrahedron that the newest edge completes. There's one wherever the apexes of two of
// its triangles are joined.
pub fn Complex.add_tetrahedra(edit self, graph: Graph, visit: fn([Size; 4])) {
  require not @first_triangle.is_empty()

  edge = @first_triangle.size - 1
  first = @first_triangle[edge]
  for i, triangle in @fan {
    for link in graph.links_before(triangle.apex, edge) {
      j = @marks[link.item] else continue
      at_a = @find_triangle(graph, [link.edge, triangle.to_a, @fan[j].to_a])
      at_b = @find_triangle(graph, [link.edge, triangle.to_b, @fan[j].to_b])
      visit([first + i, first + j, at_a, at_b])
    }

    @marks[triangle.apex] = i
  }

  for triangle in @fan { @marks[triangle.apex] = none }
}

// Returns the number of the triangle that has these edges.
fn Complex.find_triangle(self, graph: Graph, edges: [Size; 3]) -> Size {
  last = max(edges[0], max(edges[1], edges[2]))
  a = graph.edges[last].a
  to_a = edges.first_where(edge => edge != last and graph.edges[edge].touches(a))
    else panic("two edges meet at each corner of a triangle")

  from = @first_triangle[last]
  from + @sides[from..@first_triangle[last + 1]].partition_point(side => side < to_a)
}
