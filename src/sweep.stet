// Grows the scale from 0, and reduces each simplex's column as soon as the simplex is built.

import ./complex { Complex }
import ./graph { Graph }
import ./ledger { Dimension, History, Ledger, MaxDimension, Simplex }
import ./matrix { Matrix }

// `matrices[d]` has a row for each simplex of dimension d, and a column for each of dimension
// d + 1.
type Sweep { ledger: Ledger, matrices: List<Matrix> }

pub fn run(graph: Graph, max_dimension: MaxDimension) -> History {
  var complex = Complex.new(graph)
  var sweep = Sweep {
    ledger: Ledger.new(max_dimension),
    matrices: List.filled(max_dimension, Matrix.new()),
  }

  for _ in 0..graph.item_count() { sweep.start_feature(0) }
  for edge in graph.edges {
    sweep.ledger.advance(edge.length)
    sweep.add_simplex([edge.a, edge.b])
    if max_dimension >= 2 { complex.add_edge(graph, faces => sweep.add_simplex(faces)) }
    if max_dimension == 3 {
      complex.add_tetrahedra(graph, faces => sweep.add_simplex(faces))
    }
  }

  sweep.ledger.finish()
}

fn Sweep.add_simplex(edit self, faces: [Size]) {
  dimension: Dimension = faces.size - 1
  is_highest = dimension == @ledger.max_dimension
  if @matrices[dimension - 1].add_column(faces) is some(number) {
    @ledger.end_feature(Simplex { dimension: dimension - 1, number })
    if not is_highest { _ = @matrices[dimension].add_row(starts_feature: false) }
  } else if is_highest {
    @ledger.add_leftovers(1)
  } else {
    @start_feature(dimension)
  }
}

fn Sweep.start_feature(edit self, dimension: Dimension) {
  number = @matrices[dimension].add_row(starts_feature: true)
  @ledger.start_feature(Simplex { dimension, number })
}
