// Grows the scale from 0, and reduces each simplex's column as soon as the simplex is built.

import ./complex { Complex }
import ./graph { Graph, Scale }
import ./ledger { Dimension, History, Ledger, MaxDimension, Simplex }
import ./matrix { Matrix }

// `scale` is the least at which there are more than `max_simplices`.
pub data TooLarge { max_simplices: Size, scale: Scale }

TooLarge is Shown {
  fn text(self) -> Text {
    "at scale {@scale} there are more simplices than max_simplices, which is {@max_simplices}"
  }
}

// The largest `max_scale` that keeps within the limit, or none if even 0 doesn't.
pub fn TooLarge.fitting_scale(self) -> Scale? {
  if @scale > 0.0 { Scale(@scale.nextafter(0.0)) } else { none }
}

// `matrices[d]` has a row for each simplex of dimension d, and a column for each of dimension
// d + 1.
type Sweep { ledger: Ledger, matrices: List<Matrix> }

pub fn run(graph: Graph, max_dimension: MaxDimension, max_simplices: Size) -> History {
  require graph.item_count() <= max_simplices

  claim if succeeds { result.is_balanced(max_dimension) }

  var complex = Complex.new(graph)
  var sweep = Sweep {
    ledger: Ledger.new(max_dimension),
    matrices: List.filled(max_dimension, Matrix.new()),
  }

  for _ in 0..graph.item_count() { sweep.start_feature(0) }
  for number, edge in graph.edges {
    sweep.ledger.advance(edge.length)
    sweep.add_simplex([edge.a, edge.b])
    if max_dimension >= 2 {
      complex.add_edge(graph, number, faces => sweep.add_simplex(faces))
    }

    if max_dimension == 3 {
      redundant = complex.add_tetrahedra(graph, faces => sweep.add_simplex(faces))
      sweep.ledger.add_leftovers(redundant)
    }

    if sweep.ledger.simplex_count > max_simplices {
      fail TooLarge { max_simplices, scale: edge.length }
    }
  }

  sweep.ledger.finish()
}

fn Sweep.add_simplex(edit self, faces: [Size]) {
  dimension: Dimension = faces.size - 1
  is_highest = dimension == @ledger.max_dimension
  if @matrices[dimension - 1].add_column(faces) is some(number) {
    @ledger.end_feature(Simplex { dimension: dimension - 1, number })
    if not is_highest { _ = @matrices[dimension].add_row(starts_feature: false) }
  } else if is_highest {
    @ledger.add_leftovers(1)
  } else {
    @start_feature(dimension)
  }
}

fn Sweep.start_feature(edit self, dimension: Dimension) {
  number = @matrices[dimension].add_row(starts_feature: true)
  @ledger.start_feature(Simplex { dimension, number })
}
