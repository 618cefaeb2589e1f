// Grows the scale from 0, and reduces each simplex's column as soon as the simplex is built.

import ./complex { Complex }
import ./graph { Edge, Graph, Scale }
import ./ledger { Dimension, History, Ledger, MaxDimension, Simplex, is_dated }
import ./matrix { Matrix }

// `scale` is the least at which there are more than `max_simplices`.
pub data TooLarge { max_simplices: Size, scale: Scale }

TooLarge is Shown {
  fn text(self) -> Text {
    "at scale {@scale} there are more simplices than max_simplices, which is {@max_simplices}"
  }
}

// The largest `max_scale` that keeps within the limit, or none if even 0 doesn't.
pub fn TooLarge.fitting_scale(self) -> Scale? {
  if @scale > 0.0 { Scale(@scale.nextafter(0.0)) } else { none }
}

// `matrices[d]` has a row for each simplex of dimension d, and a column for each of dimension
// d + 1.
type Sweep { ledger: Ledger, matrices: List<Matrix> }
  claim @matrices.size == @ledger.max_dimension

pub fn run(graph: Graph, max_dimension: MaxDimension, max_simplices: Size) -> History {
  require graph.item_count() <= max_simplices

  claim if succeeds { result.is_balanced(max_dimension) }
  claim if succeeds {
    every bar in result.bars { is_dated(bar.origin, bar.birth, graph.edges) }
  }

  claim every limit: Scale {
    if succeeds and graph.is_within(limit) {
      every bar in result.bars { bar.is_within(limit) }
    }
  }

  var complex = Complex.new(graph)
  var sweep = Sweep {
    ledger: Ledger.new(max_dimension),
    matrices: List.filled(max_dimension, Matrix.new()),
  }

  for _ in 0..graph.item_count() {
    invariant sweep.has_added(graph.edges, 0) and sweep.ledger.now.scale == 0.0

    sweep.start_feature(0)
  }

  for number, edge in graph.edges {
    invariant sweep.ledger.max_dimension == max_dimension
    invariant sweep.has_added(graph.edges, number)
    invariant complex.is_part_of(graph)
    invariant sweep.ledger.now.scale
      == if number == 0 { 0.0 } else { graph.edges[number - 1].length }

    sweep.ledger.advance(edge.length)
    sweep.add_simplex([edge.a, edge.b])
    if max_dimension >= 2 {
      complex.add_edge(graph)
      for triangle in complex.fan {
        invariant sweep.has_added(graph.edges, number + 1) and sweep.ledger.now.scale == edge.length

        sweep.add_simplex([number, triangle.to_a, triangle.to_b])
      }
    }

    if max_dimension == 3 {
      tetrahedra = complex.add_tetrahedra(graph)
      for faces in tetrahedra.boundaries {
        invariant sweep.has_added(graph.edges, number + 1) and sweep.ledger.now.scale == edge.length

        sweep.add_simplex(faces)
      }

      sweep.ledger.add_leftovers(tetrahedra.redundant)
    }

    if sweep.ledger.simplex_count > max_simplices {
      fail TooLarge { max_simplices, scale: edge.length }
    }
  }

  sweep.ledger.finish()
}

fn Sweep.add_simplex(edit self, faces: [Size]) {
  claim @has_one_more(old self, faces.size - 1)

  dimension: Dimension = faces.size - 1
  is_highest = dimension == @ledger.max_dimension
  if @matrices[dimension - 1].add_column(faces) is some(number) {
    @ledger.end_feature(Simplex { dimension: dimension - 1, number })
    if not is_highest { _ = @matrices[dimension].add_row(starts_feature: false) }
  } else if is_highest {
    @ledger.add_leftovers(1)
  } else {
    @start_feature(dimension)
  }
}

fn Sweep.start_feature(edit self, dimension: Dimension) {
  claim @has_one_more(old self, dimension)

  number = @matrices[dimension].add_row(starts_feature: true)
  @ledger.start_feature(Simplex { dimension, number })
}

// The claims above are written in these terms.

// This many edges have a row, and each loop so far was born with its edge.
spec fn Sweep.has_added(self, edges: [Edge], count: Int) -> Bool {
  @ledger.has_dates_from(edges) and (@matrices.size < 2 or @matrices[1].row_count() == count)
}

// Adding a simplex keeps `has_added` true, provided that an edge is added at its own length.
spec fn Sweep.has_one_more(self, before: Sweep, dimension: Int) -> Bool {
  @ledger.max_dimension == before.ledger.max_dimension
    and @ledger.now.scale == before.ledger.now.scale
    and every edges: List<Edge> {
      every count: Size {
        if before.has_added(edges, count) {
          if dimension != 1 {
            @has_added(edges, count)
          } else if count < edges.size and edges[count].length == before.ledger.now.scale {
            @has_added(edges, count + 1)
          } else {
            true
          }
        }
      }
    }
}
