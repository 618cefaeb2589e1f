// Says what simplices, groups and holes the data has at each scale, straight from its distances,
// and proves that the graph of its shortest edges has the same. None of it is ever run.
//
// A `table` has a row for each item. For a < b, their distance is `table[a][b]`.

import ./chains
import ./cliques
import ./cycles { is_cycle }
import ./fence { has_hole }
import ./graph { Graph, are_joined, is_near }
import ./pairs { accounts_for }
import ./paths

// The number of sets of `dimension + 1` items in which no two are further apart than the scale.
pub spec fn simplices(table: [List<F64>], dimension: Int, scale: F64) -> Int {
  opaque

  claim result >= 0
  claim if dimension == 0 { result == table.size }

  cliques.count(dimension + 1, range_list(0, table.size), (a, b) => are_near(table, a, b, scale))
}

// The same, for all the dimensions up to one.
pub spec fn size_up_to(table: [List<F64>], max_dimension: Int, scale: F64) -> Int {
  simplices(table, 0, scale)
    + simplices(table, 1, scale)
    + (if max_dimension >= 2 { simplices(table, 2, scale) } else { 0 })
    + if max_dimension >= 3 { simplices(table, 3, scale) } else { 0 }
}

// The cycle goes around a hole: no triangles that the data has at this scale fill it in.
pub spec fn is_around_a_hole(table: [List<F64>], cycle: [Size], scale: F64) -> Bool {
  every triangles: List<[Size; 3]> {
    if every corners in triangles { is_triangle(table, corners, scale) } {
      not chains.is_filled_by(cycle, triangles)
    }
  }
}

// Two items share a group just if edges that the data has at this scale connect them.
pub spec fn are_groups(table: [List<F64>], groups: [List<Size>], scale: F64) -> Bool {
  paths.are_groups(groups, table.size, (a, b) => is_edge(table, a, b, scale))
}

spec fn is_edge(table: [List<F64>], a: Int, b: Int, scale: F64) -> Bool {
  max(a, b) < table.size and are_near(table, a, b, scale)
}

spec fn is_triangle(table: [List<F64>], corners: [Size; 3], scale: F64) -> Bool {
  corners[0] < corners[1] < corners[2] < table.size
    and are_near(table, corners[0], corners[1], scale)
    and are_near(table, corners[1], corners[2], scale)
    and are_near(table, corners[0], corners[2], scale)
}

spec fn are_near(table: [List<F64>], a: Int, b: Int, scale: F64) -> Bool {
  a != b and length_in(table, min(a, b), max(a, b)) is some(length) and is_near(length, scale)
}

pub spec fn length_in(table: [List<F64>], a: Int, b: Int) -> F64? {
  if 0 <= a < table.size and 0 <= b < table[a].size { table[a][b] } else { none }
}

// Some two items are just this far apart.
pub spec fn has_length(table: [List<F64>], length: F64) -> Bool {
  any b in 0..table.size {
    any a in 0..b { length_in(table, a, b) is some(found) and found == length }
  }
}

// The graph's edges are what `pairs.measure` finds in this table. They're all those within the
// scale limit, or if they were cut off, the shortest of those.
pub spec fn is_measured(graph: Graph, table: [List<F64>], max_scale: F64, is_cut: Bool) -> Bool {
  graph.links.size == table.size
    and (every edge in graph.edges {
      length_in(table, edge.a, edge.b) is some(length)
        and length == edge.length
        and is_near(length, max_scale)
    })
    and every b in 0..table.size {
      every a in 0..b {
        length_in(table, a, b) is some(length)
          and accounts_for(graph.edges, max_scale, is_cut, a, b, length)
      }
    }
}

// Edges that are present at a scale make no simplex that the data doesn't have.
pub proof fn none_is_invented(
  graph: Graph,
  table: [List<F64>],
  max_scale: F64,
  is_cut: Bool,
  dimension: Int,
  count: Int,
  scale: F64,
) {
  require is_measured(graph, table, max_scale, is_cut), count <= graph.edges_at(scale)

  claim graph.simplices(dimension, count) <= simplices(table, dimension, scale)

  items = range_list(0, table.size)
  cliques.grows(
    dimension + 1,
    items,
    (a, b) => are_joined(graph.edges, count, a, b),
    items,
    (a, b) => are_near(table, a, b, scale),
  )
}

// They make all that it has, unless they were cut off at or before that scale.
pub proof fn none_is_missed(
  graph: Graph,
  table: [List<F64>],
  max_scale: F64,
  is_cut: Bool,
  dimension: Int,
  scale: F64,
) {
  require is_measured(graph, table, max_scale, is_cut), scale <= max_scale
  require not is_cut or graph.edges_at(scale) < graph.edges.size

  claim graph.simplices(dimension, graph.edges_at(scale)) == simplices(table, dimension, scale)

  count = graph.edges_at(scale)
  none_is_invented(graph, table, max_scale, is_cut, dimension, count, scale)
  items = range_list(0, table.size)
  cliques.grows(
    dimension + 1,
    items,
    (a, b) => are_near(table, a, b, scale),
    items,
    (a, b) => are_joined(graph.edges, count, a, b),
  )
}

// A hole in the graph is one in the data, if no edges were cut off.
pub proof fn hole_is_real(
  graph: Graph,
  table: [List<F64>],
  max_scale: F64,
  scale: F64,
  edge: Int,
  cycle: [Size],
) {
  require is_measured(graph, table, max_scale, false), scale <= max_scale
  require is_cycle(cycle, graph.edges, edge), has_hole(graph, edge, graph.edges_at(scale))

  claim is_around_a_hole(table, cycle, scale)

  near_pairs_are_joined(graph, table, max_scale, scale)
  prove every triangles: List<[Size; 3]> {
    if every corners in triangles { is_triangle(table, corners, scale) } {
      not chains.is_filled_by(cycle, triangles)
    }
  } by {
    chains.hole_is_not_filled(graph, edge, graph.edges_at(scale), cycle, triangles)
  }
}

// So are its groups.
pub proof fn groups_are_real(
  graph: Graph,
  table: [List<F64>],
  max_scale: F64,
  scale: F64,
  groups: [List<Size>],
) {
  spec count = graph.edges_at(scale)

  require is_measured(graph, table, max_scale, false), scale <= max_scale
  require paths.are_groups(groups, table.size, (a, b) => are_joined(graph.edges, count, a, b))

  claim are_groups(table, groups, scale)

  prove every x: Int {
    every y: Int {
      are_joined(graph.edges, count, x, y) == is_edge(table, x, y, scale)
    }
  }

  prove every x: Int {
    every y: Int {
      paths.connects(x, y, (a, b) => are_joined(graph.edges, count, a, b))
        == paths.connects(x, y, (a, b) => is_edge(table, a, b, scale))
    }
  } by {
    paths.grows(
      x,
      y,
      (a, b) => are_joined(graph.edges, count, a, b),
      (a, b) => is_edge(table, a, b, scale),
    )

    // The prover can find this direction itself, but the argument needs both.
    paths.grows(
      x,
      y,
      (a, b) => is_edge(table, a, b, scale),
      (a, b) => are_joined(graph.edges, count, a, b),
    )
  }
}

proof fn near_pairs_are_joined(graph: Graph, table: [List<F64>], max_scale: F64, scale: F64) {
  require is_measured(graph, table, max_scale, false), scale <= max_scale

  claim every b in 0..table.size {
    every a in 0..b {
      if are_near(table, a, b, scale) { are_joined(graph.edges, graph.edges_at(scale), a, b) }
    }
  }
}
