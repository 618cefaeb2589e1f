// Says what simplices, groups and holes the data has at each scale, straight from its distances,
// and proves that the graph of its shortest edges has the same. None of it is ever run.
//
// A `table` has a row for each item. For a < b, their distance is `table[a][b]`.

import ./budget { TooLarge }
import ./chains
import ./cliques
import ./cycles { is_cycle }
import ./fence { has_hole }
import ./graph { Edge, Graph, are_joined, is_near, is_simple, simplices_of }
import ./pairs { accounts_for, has_edge }
import ./paths

// The number of sets of `dimension + 1` items in which no two are further apart than the scale.
pub spec fn simplices(table: [List<F64>], dimension: Int, scale: F64) -> Int {
  opaque

  claim result >= 0
  claim if dimension == 0 { result == table.size }

  cliques.count(dimension + 1, range_list(0, table.size), (a, b) => are_near(table, a, b, scale))
}

// The same, for all the dimensions up to one.
pub spec fn size_up_to(table: [List<F64>], max_dimension: Int, scale: F64) -> Int {
  simplices(table, 0, scale)
    + simplices(table, 1, scale)
    + (if max_dimension >= 2 { simplices(table, 2, scale) } else { 0 })
    + if max_dimension >= 3 { simplices(table, 3, scale) } else { 0 }
}

// The cycle goes around a hole: no triangles that the data has at this scale fill it in.
pub spec fn is_around_a_hole(table: [List<F64>], cycle: [Size], scale: F64) -> Bool {
  every triangles: List<[Size; 3]> {
    if every corners in triangles { is_triangle(table, corners, scale) } {
      not chains.is_filled_by(cycle, triangles)
    }
  }
}

// Two items share a group just if edges that the data has at this scale connect them.
pub spec fn are_groups(table: [List<F64>], groups: [List<Size>], scale: F64) -> Bool {
  paths.are_groups(groups, table.size, (a, b) => is_edge(table, a, b, scale))
}

spec fn is_edge(table: [List<F64>], a: Int, b: Int, scale: F64) -> Bool {
  max(a, b) < table.size and are_near(table, a, b, scale)
}

spec fn is_triangle(table: [List<F64>], corners: [Size; 3], scale: F64) -> Bool {
  corners[0] < corners[1] < corners[2] < table.size
    and are_near(table, corners[0], corners[1], scale)
    and are_near(table, corners[1], corners[2], scale)
    and are_near(table, corners[0], corners[2], scale)
}

spec fn are_near(table: [List<F64>], a: Int, b: Int, scale: F64) -> Bool {
  a != b and length_in(table, min(a, b), max(a, b)) is some(length) and is_near(length, scale)
}

pub spec fn length_in(table: [List<F64>], a: Int, b: Int) -> F64? {
  if 0 <= a < table.size and 0 <= b < table[a].size { table[a][b] } else { none }
}

// Some two items are just this far apart.
pub spec fn has_length(table: [List<F64>], length: F64) -> Bool {
  any b in 0..table.size {
    any a in 0..b { length_in(table, a, b) is some(found) and found == length }
  }
}

// Each edge is as long as its pair's distance, and is within the scale limit.
pub spec fn are_real(edges: [Edge], table: [List<F64>], max_scale: F64) -> Bool {
  every edge in edges {
    length_in(table, edge.a, edge.b) is some(length)
      and length == edge.length
      and is_near(length, max_scale)
  }
}

// Every distance is good, and every pair that's near enough at this scale has its edge.
pub spec fn are_complete(edges: [Edge], table: [List<F64>], scale: F64) -> Bool {
  every b in 0..table.size {
    every a in 0..b {
      length_in(table, a, b) is some(length)
        and length >= 0.0
        and (not is_near(length, scale) or has_edge(edges, a, b, length))
    }
  }
}

// The graph has the table's items, and just its edges within the scale limit.
pub spec fn is_graph_of(graph: Graph, table: [List<F64>], max_scale: F64) -> Bool {
  graph.links.size == table.size
    and are_real(graph.edges, table, max_scale)
    and are_complete(graph.edges, table, max_scale)
}

// These are the edges that `pairs.measure` leaves of this table when it refuses it. They're
// complete below the refusal's scale.
pub spec fn are_cut_at(
  refusal: TooLarge,
  edges: [Edge],
  table: [List<F64>],
  max_scale: F64,
) -> Bool {
  are_real(edges, table, max_scale) and every b in 0..table.size {
    every a in 0..b {
      length_in(table, a, b) is some(length)
        and accounts_for(edges, max_scale, refusal, a, b, length)
    }
  }
}

// If the first `count` edges are present at a scale, they make no simplex that the data doesn't
// have.
pub proof fn none_is_invented(
  edges: [Edge],
  count: Int,
  table: [List<F64>],
  max_scale: F64,
  dimension: Int,
  scale: F64,
) {
  require are_real(edges, table, max_scale), is_simple(edges, table.size)
  require every number, edge in edges { number >= count or edge.length <= scale }

  claim simplices_of(table.size, edges, dimension, count) <= simplices(table, dimension, scale)

  items = range_list(0, table.size)
  cliques.grows(
    dimension + 1,
    items,
    (a, b) => are_joined(edges, count, a, b),
    items,
    (a, b) => are_near(table, a, b, scale),
  )
}

// If no other edge is present, and none was left out, they make all that it has.
pub proof fn none_is_missed(
  edges: [Edge],
  count: Int,
  table: [List<F64>],
  dimension: Int,
  scale: F64,
) {
  require are_complete(edges, table, scale)
  require every number, edge in edges { number < count or not edge.length <= scale }

  claim simplices(table, dimension, scale) <= simplices_of(table.size, edges, dimension, count)

  items = range_list(0, table.size)
  cliques.grows(
    dimension + 1,
    items,
    (a, b) => are_near(table, a, b, scale),
    items,
    (a, b) => are_joined(edges, count, a, b),
  )
}

// A hole in the data's graph is one in the data.
pub proof fn hole_is_real(
  graph: Graph,
  table: [List<F64>],
  max_scale: F64,
  scale: F64,
  edge: Int,
  cycle: [Size],
) {
  require is_graph_of(graph, table, max_scale), scale <= max_scale
  require is_cycle(cycle, graph.edges, edge), has_hole(graph, edge, graph.edges_at(scale))

  claim is_around_a_hole(table, cycle, scale)

  near_pairs_are_joined(graph, table, max_scale, scale)
  prove every triangles: List<[Size; 3]> {
    if every corners in triangles { is_triangle(table, corners, scale) } {
      not chains.is_filled_by(cycle, triangles)
    }
  } by {
    chains.hole_is_not_filled(graph, edge, graph.edges_at(scale), cycle, triangles)
  }
}

// So are its groups.
pub proof fn groups_are_real(
  graph: Graph,
  table: [List<F64>],
  max_scale: F64,
  scale: F64,
  groups: [List<Size>],
) {
  spec count = graph.edges_at(scale)

  require is_graph_of(graph, table, max_scale), scale <= max_scale
  require paths.are_groups(groups, table.size, (a, b) => are_joined(graph.edges, count, a, b))

  claim are_groups(table, groups, scale)

  prove every x: Int {
    every y: Int {
      are_joined(graph.edges, count, x, y) == is_edge(table, x, y, scale)
    }
  }

  prove every x: Int {
    every y: Int {
      paths.connects(x, y, (a, b) => are_joined(graph.edges, count, a, b))
        == paths.connects(x, y, (a, b) => is_edge(table, a, b, scale))
    }
  } by {
    paths.grows(
      x,
      y,
      (a, b) => are_joined(graph.edges, count, a, b),
      (a, b) => is_edge(table, a, b, scale),
    )

    // The prover can find this direction itself, but the argument needs both.
    paths.grows(
      x,
      y,
      (a, b) => is_edge(table, a, b, scale),
      (a, b) => are_joined(graph.edges, count, a, b),
    )
  }
}

proof fn near_pairs_are_joined(graph: Graph, table: [List<F64>], max_scale: F64, scale: F64) {
  require is_graph_of(graph, table, max_scale), scale <= max_scale

  claim every b in 0..table.size {
    every a in 0..b {
      if are_near(table, a, b, scale) { are_joined(graph.edges, graph.edges_at(scale), a, b) }
    }
  }
}
