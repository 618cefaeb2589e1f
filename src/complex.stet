// Builds the triangles and tetrahedra of a Vietoris-Rips complex, an edge at a time.
//
// A simplex appears with the last of its edges. So taking the edges in order of distance gives all
// the simplices in that order, with no need to sort them, or to keep the tetrahedra. Each simplex
// is given as its boundary: the numbers of its faces. Triangles are numbered as they're built.

import ./graph { Edge, Graph }

// A triangle on the newest edge: its third corner, and the edges from there to the ends a and b.
// `partners` has a bit for each earlier triangle, of the fan's first 64, that it makes a
// tetrahedron with.
data Triangle { apex: Size, to_a: Size, to_b: Size, partners: u64 = 0 }

pub type Complex {
  // How many of each item's links have been added.
  degrees: List<Size>,
  // The triangles that came with the newest edge.
  fan: List<Triangle> = [],
  // These two index the triangles, which only tetrahedra need. One has the number of each fan's
  // first triangle, and the other has every triangle's `to_a`, which rises within a fan.
  first_triangle: List<Size> = [],
  sides: List<Size> = [],
  // Scratch space for each item, which is all none between calls.
  marks: List<Size?>,
}

pub fn Complex.new(graph: Graph) -> Complex {
  count = graph.item_count()
  Complex { degrees: List.filled(count, 0), marks: List.filled(count, none) }
}

// Adds the graph's next edge, and visits each triangle that it completes.
pub fn Complex.add_edge(edit self, graph: Graph, edge: Size, visit: fn([Size; 3])) {
  Edge { a, b, .. } = graph.edges[edge]
  @fan.clear()

  from_b = graph.links[b][..@degrees[b]]
  for link in from_b { @marks[link.item] = link.edge }
  for link in graph.links[a][..@degrees[a]] {
    to_b = @marks[link.item] else continue
    @fan.push(Triangle { apex: link.item, to_a: link.edge, to_b })
    visit([edge, link.edge, to_b])
  }

  for link in from_b { @marks[link.item] = none }
  @degrees[a] += 1
  @degrees[b] += 1
}

// Builds the tetrahedra that the newest edge completes. There's one wherever the apexes of two of
// its triangles are joined. This has to be called after every edge, or else after none.
//
// Nearly all are the last to be built of the five tetrahedra on some five items. The boundary of
// such a one is the sum of the other four, so it can't end a feature. This returns how many of
// those there were, and visits only the rest.
pub fn Complex.add_tetrahedra(edit self, graph: Graph, visit: fn([Size; 4])) -> Size {
  first = @sides.size
  @first_triangle.push(first)

  var redundant = 0, joins = List<(Size, Size)>()
  for i in 0..@fan.size {
    Triangle { apex, to_a, to_b, .. } = @fan[i]
    var partners: u64 = 0
    joins.clear()
    for link in graph.links[apex][..@degrees[apex]] {
      j = @marks[link.item] else continue
      joins.push((j, link.edge))
      if j < 64 { partners |= u64(1) << j }
    }

    for (j, edge) in joins {
      // The apex of a partner that they share is the fifth item.
      if (partners & @fan[j].partners) != 0 {
        redundant += 1
      } else {
        at_a = @find_triangle(graph, [edge, to_a, @fan[j].to_a])
        at_b = @find_triangle(graph, [edge, to_b, @fan[j].to_b])
        visit([first + i, first + j, at_a, at_b])
      }
    }

    @fan[i].partners = partners
    @marks[apex] = i
    @sides.push(to_a)
  }

  for triangle in @fan { @marks[triangle.apex] = none }
  redundant
}

// Returns the number of the triangle that has these edges.
fn Complex.find_triangle(self, graph: Graph, edges: [Size; 3]) -> Size {
  last = max(edges[0], max(edges[1], edges[2]))
  a = graph.edges[last].a
  to_a = edges.first_where(edge => edge != last and graph.edges[edge].touches(a))
    else panic("two edges meet at each corner of a triangle")

  from = @first_triangle[last]
  from + @sides[from..@first_triangle[last + 1]].partition_point(side => side < to_a)
}
