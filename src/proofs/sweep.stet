// What stays true as the sweep goes from one edge to the next.

part of sweep

// This many edges have a row, and each loop so far was born with its edge.
spec fn Sweep.has_added(self, edges: [Edge], count: Int) -> Bool {
  @ledger.has_dates_from(edges) and (@matrices.size < 2 or @matrices[1].row_count() == count)
}

// Adding a simplex counts it, and keeps `has_added` true, provided that an edge is added at its own
// length.
spec fn Sweep.has_one_more(self, before: Sweep, dimension: Int) -> Bool {
  @ledger.has_counted(
    before.ledger,
    Int(dimension == 0),
    Int(dimension == 1),
    Int(dimension == 2),
    Int(dimension == 3),
  )
    and every edges: List<Edge> {
      every count: Size {
        if before.has_added(edges, count) {
          if dimension != 1 {
            @has_added(edges, count)
          } else if count < edges.size and edges[count].length == before.ledger.now.scale {
            @has_added(edges, count + 1)
          } else {
            true
          }
        }
      }
    }
}

// It has counted the simplices of the first `count` edges, each at its own scale.
spec fn has_counts_of(counted: Ledger, graph: Graph, count: Int) -> Bool {
  every dimension: Dimension {
    every scale: Scale {
      counted.built_by(dimension, scale)
        == expected(graph, counted.max_dimension, dimension, min(count, graph.edges_at(scale)))
    }
  }
}

proof fn counts_follow(before: Ledger, after: Ledger, graph: Graph, number: Int) {
  spec highest = before.max_dimension

  require 0 <= number < graph.edges.size, before.now.scale == graph.edges[number].length
  require has_counts_of(before, graph, number)
  require after.has_counted(
    before,
    0,
    1,
    expected(graph, highest, 2, number + 1) - expected(graph, highest, 2, number),
    expected(graph, highest, 3, number + 1) - expected(graph, highest, 3, number),
  )

  claim has_counts_of(after, graph, number + 1)

  items_and_edges(graph.links.size, graph.edges, number)
  items_and_edges(graph.links.size, graph.edges, number + 1)
}

// No triangle of the first `count` edges crosses a fence that the loops' matrix allows, and the
// loops that have ended were real holes.
spec fn Sweep.has_fences(self, graph: Graph, count: Int) -> Bool {
  (every bar in @ledger.ended { is_hole_for_life(bar, graph) })
    and (@matrices.size < 2 or every fence: Fence {
      if @matrices[1].allows(fence) { fence.is_closed(graph, count) }
    })
}

spec fn Sweep.has_living_holes(self, graph: Graph, count: Int) -> Bool {
  every origin, _ in @ledger.births {
    origin.dimension != 1 or has_hole(graph, origin.number, count)
  }
}

proof fn living_loops_are_holes(swept: Sweep, graph: Graph, count: Int) {
  require swept.has_fences(graph, count)

  claim swept.has_living_holes(graph, count)

  prove every origin, _ in swept.ledger.births {
    if origin.dimension == 1 { has_hole(graph, origin.number, count) }
  } by {
    allows_own_fence(swept.matrices[1], origin.number)
  }
}
