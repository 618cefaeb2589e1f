// Grows the scale from 0, and reduces each simplex's column as soon as the simplex is built.
//
// A bar names its feature by the number of the simplex that started it, and `Replay` in replay.stet
// builds the simplices again to find that one. So any change here to which simplices get a row, or
// to the order of rows or columns, has to be made there too. Only tests check that they agree.

part proofs/sweep

import ./budget { Budget }
import ./complex { Complex, stays_closed }
import ./fence { Fence, has_hole }
import ./graph { Edge, Graph, Scale, items_and_edges, simplices_of, starts_empty }
import ./ledger { Bar, Dimension, History, Ledger, MaxDimension, Simplex, Step, built_by, is_dated }
import ./matrix { Matrix, allows_own_fence }

// `matrices[d]` has a row for each simplex of dimension d, and a column for each of dimension
// d + 1.
type Sweep { ledger: Ledger, matrices: List<Matrix> }
  claim @matrices.size == @ledger.max_dimension
  claim every origin, _ in @ledger.births {
    origin.dimension < @matrices.size and @matrices[origin.dimension].is_living(origin.number)
  }

pub fn run(graph: Graph, budget: Budget) -> History {
  // Reducing can cost far more than counting, so it's never begun on data that would be refused.
  proved require budget.item_count == graph.item_count() and budget.allows(graph.edges)

  claim result.is_balanced(budget.limits.max_dimension)
  claim every bar in result.bars { is_dated(bar.origin, bar.birth, graph.edges) }
  claim every limit: Scale {
    if graph.is_within(limit) {
      every bar in result.bars { bar.is_within(limit) }
    }
  }

  claim every bar in result.bars { is_hole_for_life(bar, graph) }
  claim are_counts_of(result.steps, graph, budget.limits.max_dimension)

  max_dimension = budget.limits.max_dimension
  var complex = Complex.new(graph)
  var sweep = Sweep {
    ledger: Ledger.new(max_dimension),
    matrices: List.filled(max_dimension, Matrix.new()),
  }

  spec empty = sweep.ledger
  for item in 0..graph.item_count() {
    invariant sweep.has_added(graph.edges, 0) and sweep.ledger.has_counted(empty, item, 0, 0, 0)
    invariant sweep.ledger.ended.is_empty()

    sweep.start_feature(0)
  }

  proof {
    items_and_edges(graph.links.size, graph.edges, 0)
    starts_empty(graph.links.size, graph.edges, 2)
    starts_empty(graph.links.size, graph.edges, 3)
  }

  for number, edge in graph.edges {
    invariant sweep.ledger.max_dimension == max_dimension
    invariant sweep.has_added(graph.edges, number)
    invariant complex.is_part_of(graph) and (max_dimension < 2 or complex.edge_count == number)
    invariant sweep.ledger.now.scale
      == if number == 0 { 0.0 } else { graph.edges[number - 1].length }
    invariant has_counts_of(sweep.ledger, graph, number) and sweep.has_fences(graph, number)

    sweep.ledger.advance(edge.length)
    sweep.add_edge(edit complex, graph, number)
  }

  proof living_loops_are_holes(sweep, graph, graph.edges.size)
  sweep.ledger.finish()
}

// Adds an edge, and the triangles and tetrahedra that it completes.
fn Sweep.add_edge(edit self, edit complex: Complex, graph: Graph, number: Size) {
  spec before = old @ledger
  proved require number < graph.edges.size and @ledger.now.scale == graph.edges[number].length
  proved require @has_added(graph.edges, number) and has_counts_of(@ledger, graph, number)
  proved require @has_fences(graph, number)
  proved require complex.is_part_of(graph)
    and (@ledger.max_dimension < 2 or complex.edge_count == number)

  claim @ledger.max_dimension == before.max_dimension and @ledger.now.scale == before.now.scale
  claim @has_added(graph.edges, number + 1) and has_counts_of(@ledger, graph, number + 1)
  claim @has_fences(graph, number + 1)
  claim complex.is_part_of(graph)
    and (@ledger.max_dimension < 2 or complex.edge_count == number + 1)

  Edge { a, b, .. } = graph.edges[number]
  @add_simplex([a, b])
  if @ledger.max_dimension >= 2 {
    complex.add_edge(graph)
    proof living_loops_are_holes(self, graph, number)
    for at, triangle in complex.fan {
      invariant @has_fences(graph, number) and @has_living_holes(graph, number)
      invariant every fence: Fence {
        if @matrices[1].allows(fence) {
          every done in complex.fan[..at] { not fence.is_crossed([number, done.to_a, done.to_b]) }
        }
      }

      invariant @has_added(graph.edges, number + 1) and @ledger.has_counted(before, 0, 1, at, 0)

      @add_simplex([number, triangle.to_a, triangle.to_b])
    }

    prove every fence: Fence {
      if @matrices[1].allows(fence) { fence.is_closed(graph, number + 1) }
    } by {
      stays_closed(complex, graph, fence)
    }
  }

  if @ledger.max_dimension == 3 {
    spec triangles = complex.fan.size
    tetrahedra = complex.add_tetrahedra(graph)
    for at, faces in tetrahedra.boundaries {
      invariant @has_fences(graph, number + 1)
      invariant @has_added(graph.edges, number + 1)
        and @ledger.has_counted(before, 0, 1, triangles, at)

      @add_simplex(faces)
    }

    @ledger.add_leftovers(tetrahedra.redundant)
  }

  proof counts_follow(before, @ledger, graph, number)
}

fn Sweep.add_simplex(edit self, faces: [Size]) {
  claim @has_one_more(old self, faces.size - 1)
  claim @matrices.size < 2 or every fence: Fence {
    if @matrices[1].allows(fence) {
      (old @matrices)[1].allows(fence) and (faces.size != 3 or not fence.is_crossed(faces))
    }
  }

  claim every origin, _ in @ledger.births {
    (old @ledger).births.has(origin) or origin.dimension == faces.size - 1
  }

  claim every bar in @ledger.ended {
    (old @ledger).ended.has(bar)
      or ((old @ledger).births.has(bar.origin)
        and bar.origin.dimension == faces.size - 2
        and bar.death == :at(@ledger.now.scale))
  }

  dimension: Dimension = faces.size - 1
  is_highest = dimension == @ledger.max_dimension
  if @matrices[dimension - 1].add_column(faces) is some(number) {
    @ledger.end_feature(Simplex { dimension: dimension - 1, number })
    if not is_highest { _ = @matrices[dimension].add_row(starts_feature: false) }
  } else if is_highest {
    @ledger.add_leftovers(1)
  } else {
    @start_feature(dimension)
  }
}

fn Sweep.start_feature(edit self, dimension: Dimension) {
  claim @has_one_more(old self, dimension)
  claim @matrices.size < 2 or every fence: Fence {
    if @matrices[1].allows(fence) { (old @matrices)[1].allows(fence) }
  }

  claim identical(@ledger.ended, old @ledger.ended)
  claim every origin, _ in @ledger.births {
    (old @ledger).births.has(origin) or origin.dimension == dimension
  }

  number = @matrices[dimension].add_row(starts_feature: true)
  @ledger.start_feature(Simplex { dimension, number })
}

// The claims above are written in these terms.

// A loop is a real hole until an edge as long as its death is added, or else to the last edge.
pub spec fn is_hole_for_life(bar: Bar, graph: Graph) -> Bool {
  if bar.origin.dimension != 1 { return true }
  :at(death) = bar.death else return has_hole(graph, bar.origin.number, graph.edges.size)
  any count, edge in graph.edges {
    edge.length == death and has_hole(graph, bar.origin.number, count)
  }
}

// How many simplices of one dimension should have been built with the first `count` edges.
spec fn expected(graph: Graph, max_dimension: Int, dimension: Int, count: Int) -> Int {
  if dimension <= max_dimension {
    simplices_of(graph.links.size, graph.edges, dimension, count)
  } else {
    0
  }
}

pub spec fn are_counts_of(steps: [Step], graph: Graph, max_dimension: Int) -> Bool {
  every dimension: Dimension {
    every scale: Scale {
      built_by(steps, dimension, scale)
        == expected(graph, max_dimension, dimension, graph.edges_at(scale))
    }
  }
}
