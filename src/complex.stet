// Builds the triangles and tetrahedra of a Vietoris-Rips complex, an edge at a time.
//
// A simplex appears with the last of its edges. So taking the edges in order of distance gives all
// the simplices in that order, with no need to sort them, or to keep the tetrahedra. Each simplex
// is given as its boundary: the numbers of its faces. Triangles are numbered as they're built.

part proofs/complex

import ./cliques
import ./fence { Fence, between_is_weight, closes_over_edge }
import ./graph {
  Edge, Graph, are_apexes_in, are_joined, cliques_of, degree_grows, edge_completes, lists_neighbors,
  simplices_of,
}

// A triangle on the newest edge: its third corner, and the edges from there to the ends a and b.
// `partners` has a bit for each earlier triangle, of the fan's first 64, that it makes a
// tetrahedron with.
pub data Triangle { apex: Size, to_a: Size, to_b: Size, partners: u64 = 0 }

// The tetrahedra on the newest edge. Those that are known to end no feature are only counted.
pub data Tetrahedra { boundaries: List<[Size; 4]> = [], redundant: Size = 0 }

pub type Complex {
  // How many of the graph's edges, and of each item's links, have been added.
  pub readonly edge_count: Size = 0,
  degrees: List<Size>,
  // The triangles that came with the newest edge.
  pub readonly fan: List<Triangle> = [],
  // These two index the triangles, which only tetrahedra need. One has the number of each fan's
  // first triangle, and the other has every triangle's `to_a`, which rises within a fan.
  first_triangle: List<Size> = [],
  sides: List<Size> = [],
  // Scratch space for each item, which is all none between calls.
  marks: List<Size?>,
}

pub fn Complex.new(graph: Graph) -> Complex {
  claim result.edge_count == 0 and result.is_part_of(graph)

  count = graph.item_count()
  Complex { degrees: List.filled(count, 0), marks: List.filled(count, none) }
}

// Adds the graph's next edge, and leaves the triangles that it completes in `fan`.
pub fn Complex.add_edge(edit self, graph: Graph) {
  proved require @is_part_of(graph)

  claim @edge_count == old @edge_count + 1 and @is_part_of(graph) and @has_fan_of(graph)
  claim @fan.size
    == simplices_of(graph.links.size, graph.edges, 2, @edge_count)
      - simplices_of(graph.links.size, graph.edges, 2, @edge_count - 1)

  Edge { a, b, .. } = graph.edges[@edge_count]
  @fan.clear()

  from_a = graph.links[a][..@degrees[a]]
  from_b = graph.links[b][..@degrees[b]]
  proof lists_neighbors(graph, a, @edge_count, @degrees[a])
  proof lists_neighbors(graph, b, @edge_count, @degrees[b])
  for at, link in from_b {
    invariant every item, mark in @marks {
      (mark is not none) == any i in 0..at { from_b[i].item == item }
    }

    invariant every item, mark in @marks {
      if mark is some(side) { side < graph.edges.size and graph.edges[side].joins(b, item) }
    }

    @marks[link.item] = link.edge
  }

  for at, link in from_a {
    invariant @fan.all_distinct(triangle => triangle.apex)
    invariant every triangle in @fan {
      triangle.apex < @marks.size
        and @marks[triangle.apex] is not none
        and any i in 0..at { from_a[i].item == triangle.apex }
    }

    invariant every i in 0..at {
      @marks[from_a[i].item] is none or any triangle in @fan { triangle.apex == from_a[i].item }
    }

    to_b = @marks[link.item] else continue
    @fan.push(Triangle { apex: link.item, to_a: link.edge, to_b })
  }

  proof edge_completes(graph.links.size, graph.edges, @edge_count + 1, apexes(@fan), 2)

  for at, link in from_b {
    invariant every item, mark in @marks {
      mark is none or any i in at..from_b.size { from_b[i].item == item }
    }

    @marks[link.item] = none
  }

  // The new edge is the next link at both of its ends.
  proof {
    degree_grows(graph, a, @edge_count, @degrees[a])
    degree_grows(graph, b, @edge_count, @degrees[b])
  }

  @degrees[a] += 1
  @degrees[b] += 1
  @edge_count += 1
}

// Builds the tetrahedra that the newest edge completes. There's one wherever the apexes of two of
// its triangles are joined. This has to be called after every edge, or else after none.
//
// Nearly all are the last to be built of the five tetrahedra on some five items. The boundary of
// such a one is the sum of the other four, so it's redundant: it can't end a feature.
pub fn Complex.add_tetrahedra(edit self, graph: Graph) -> Tetrahedra {
  proved require @is_part_of(graph) and @has_fan_of(graph)

  claim @edge_count == old @edge_count and @is_part_of(graph)
  claim result.boundaries.size + result.redundant
    == simplices_of(graph.links.size, graph.edges, 3, @edge_count)
      - simplices_of(graph.links.size, graph.edges, 3, @edge_count - 1)

  spec corners = apexes(@fan)
  spec edge_count = @edge_count
  first = @sides.size
  @first_triangle.push(first)

  var boundaries = List<[Size; 4]>(), redundant: Size = 0, joins = List<(Size, Size)>()
  for i in 0..@fan.size {
    // Just the earlier apexes are marked.
    invariant @marks.size == graph.links.size and are_marked(@marks, corners[..i])
    invariant boundaries.size + redundant == cliques_of(graph.edges, 2, corners[..i], edge_count)

    Triangle { apex, to_a, to_b, .. } = @fan[i]
    links = graph.links[apex][..@degrees[apex]]
    var partners: u64 = 0
    joins.clear()
    for at, link in links {
      invariant joins.size == links[..at].count(seen => is_marked(@marks, seen.item))

      j = @marks[link.item] else continue
      joins.push((j, link.edge))
      if j < 64 { partners |= u64(1) << j }
    }

    proof joins_are_counted(graph, edge_count, @degrees[apex], @marks, corners, i)
    spec so_far = boundaries.size + redundant
    for at, (j, edge) in joins {
      invariant boundaries.size + redundant == so_far + at

      // The apex of a partner that they share is the fifth item.
      if (partners & @fan[j].partners) != 0 {
        redundant += 1
      } else {
        at_a = @find_triangle(graph, [edge, to_a, @fan[j].to_a])
        at_b = @find_triangle(graph, [edge, to_b, @fan[j].to_b])
        boundaries.push([first + i, first + j, at_a, at_b])
      }
    }

    @fan[i].partners = partners
    @marks[apex] = i
    @sides.push(to_a)
  }

  proof edge_completes(graph.links.size, graph.edges, edge_count, corners, 3)
  for at, triangle in @fan {
    invariant every item, mark in @marks {
      mark is none or any i in at..corners.size { corners[i] == item }
    }

    @marks[triangle.apex] = none
  }

  Tetrahedra { boundaries, redundant }
}

// Returns the number of the triangle that has these edges.
fn Complex.find_triangle(self, graph: Graph, edges: [Size; 3]) -> Size {
  last = max(edges[0], max(edges[1], edges[2]))
  a = graph.edges[last].a
  to_a = edges.first_where(edge => edge != last and graph.edges[edge].touches(a))
    else panic("two edges meet at each corner of a triangle")

  from = @first_triangle[last]
  sides = @sides[from..@first_triangle[last + 1]]
  at = sides.partition_point(side => side < to_a)
  if sides[at] != to_a { panic("a tetrahedron's faces are built before it") }
  from + at
}

// The claims above are written in these terms.

// It has the graph's first `edge_count` edges, and its scratch space is clean.
pub spec fn Complex.is_part_of(self, graph: Graph) -> Bool {
  @degrees.size == graph.links.size
    and @marks.size == graph.links.size
    and (every mark in @marks { mark is none })
    and every item, degree in @degrees { graph.has_degree(item, @edge_count, degree) }
}

pub spec fn Complex.has_fan_of(self, graph: Graph) -> Bool {
  are_apexes_in(graph.links.size, graph.edges, @edge_count - 1, apexes(@fan))
    and every triangle in @fan { has_sides(triangle, graph, graph.edges[@edge_count - 1]) }
}

spec fn has_sides(triangle: Triangle, graph: Graph, base: Edge) -> Bool {
  graph.edges.get(triangle.to_a) is some(to_a)
    and graph.edges.get(triangle.to_b) is some(to_b)
    and to_a.joins(base.a, triangle.apex)
    and to_b.joins(base.b, triangle.apex)
}

spec fn apexes(fan: [Triangle]) -> [Int] { fan.map(triangle => Int(triangle.apex)) }

spec fn is_marked(marks: [Size?], item: Int) -> Bool {
  0 <= item < marks.size and marks[item] is not none
}

spec fn are_marked(marks: [Size?], items: [Int]) -> Bool {
  every item, mark in marks { (mark is not none) == items.has(item) }
}
