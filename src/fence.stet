// A fence is a witness that a cycle goes around a real hole: some edges that the cycle takes an odd
// number of times, while every triangle takes them an even number. No sum of triangles can then be
// that cycle. Topologists call it a cocycle. None of this is ever run.

import ./graph { Graph, are_apexes_in, are_joined }

// Simplices of one dimension, by their numbers.
pub spec data Fence { rows: List<Int> }

pub spec fn Fence.weight(self, row: Int) -> Int { @rows.count_of(row) }

// Whether a column has an odd number of the fence's rows.
pub spec fn Fence.is_crossed(self, column: [Size]) -> Bool { @crossings(column) % 2 == 1 }

pub spec fn Fence.crossings(self, column: [Size]) -> Int {
  claim result >= 0

  column.sum(row => @weight(row))
}

// Rows that come up twice cancel.
pub proof fn pairs_cancel(fence: Fence, long: [Size], short: [Size]) {
  require every row in long + short { long.count_of(row) % 2 == short.count_of(row) % 2 }
  decreases fence.rows.size

  claim fence.is_crossed(long) == fence.is_crossed(short)

  if fence.rows.last() is some(last) {
    rest = Fence { rows: fence.rows[..fence.rows.size - 1] }
    pairs_cancel(rest, long, short)
    one_more_row(rest, fence, last, long)
    one_more_row(rest, fence, last, short)
    if long.find_where(row => row == last) is some(at) {
      prove long.count(row => row == last) == long.count_of(long[at])
      prove short.count(row => row == last) == short.count_of(long[at])
    } else if short.find_where(row => row == last) is some(at) {
      prove long.count(row => row == last) == long.count_of(short[at])
    }
  }
}

pub proof fn one_more_row(before: Fence, after: Fence, added: Int, column: [Size]) {
  require after.rows == before.rows + [added]

  claim after.crossings(column) == before.crossings(column) + column.count(row => row == added)
}

// It has this row once, and no earlier one.
pub spec fn Fence.starts_at(self, row: Int) -> Bool {
  @weight(row) == 1 and every other in @rows { other >= row }
}

// How many times it has the edge between two items.
pub spec fn Fence.between(self, graph: Graph, a: Int, b: Int) -> Int {
  @rows.count(row => 0 <= row < graph.edges.size and graph.edges[row].joins(a, b))
}

// No triangle of the first `count` edges crosses it.
pub spec fn Fence.is_closed(self, graph: Graph, count: Int) -> Bool {
  every a in 0..graph.links.size {
    every b in 0..graph.links.size {
      every c in 0..graph.links.size {
        if are_joined(graph.edges, count, a, b)
            and are_joined(graph.edges, count, b, c)
            and are_joined(graph.edges, count, a, c) {
          (@between(graph, a, b) + @between(graph, b, c) + @between(graph, a, c)) % 2 == 0
        }
      }
    }
  }
}

// With the first `count` edges, any cycle whose newest edge is this one still goes around a hole.
pub spec fn has_hole(graph: Graph, edge: Int, count: Int) -> Bool {
  opaque

  any fence: Fence { fence.starts_at(edge) and fence.is_closed(graph, count) }
}

pub proof fn between_is_weight(fence: Fence, graph: Graph, edge: Int, a: Int, b: Int) {
  require 0 <= edge < graph.edges.size, graph.edges[edge].joins(a, b)

  claim fence.between(graph, a, b) == fence.weight(edge)
    and fence.between(graph, b, a) == fence.weight(edge)
}

pub proof fn had_hole_before(graph: Graph, edge: Int, count: Int, fewer: Int) {
  require has_hole(graph, edge, count), fewer <= count

  claim has_hole(graph, edge, fewer)

  prove every fence: Fence {
    if fence.is_closed(graph, count) { fence.is_closed(graph, fewer) }
  }
}

// The only new triangles are those between the new edge and its apexes.
pub proof fn closes_over_edge(fence: Fence, graph: Graph, edge: Int, apexes: [Int]) {
  require are_apexes_in(graph.links.size, graph.edges, edge, apexes), fence.is_closed(graph, edge)
  require every apex in apexes {
    (
      fence.between(graph, graph.edges[edge].a, graph.edges[edge].b)
        + fence.between(graph, graph.edges[edge].a, apex)
        + fence.between(graph, graph.edges[edge].b, apex)
    ) % 2 == 0
  }

  claim fence.is_closed(graph, edge + 1)

  prove every a in 0..graph.links.size {
    every b in 0..graph.links.size { fence.between(graph, a, b) == fence.between(graph, b, a) }
  }
}
