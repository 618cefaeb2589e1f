// Grows the scale again, only as far as some outlines need. The sweep keeps nothing for them, so
// that they cost nothing unless they're asked for. This numbers simplices just as the sweep does.

import ./complex { Complex }
import ./graph { Edge, Graph }
import ./matrix { Matrix }

pub type Replay { complex: Complex, clusters: Matrix, loops: Matrix }

pub fn Replay.new(graph: Graph) -> Replay {
  var clusters = Matrix.new()
  for _ in 0..graph.item_count() { _ = clusters.add_row(starts_feature: true) }
  Replay { complex: Complex.new(graph), clusters, loops: Matrix.new() }
}

// Builds all that's present at a scale.
pub fn Replay.advance(edit self, graph: Graph, scale: F64) {
  for number in @complex.edge_count..graph.count_edges(scale) {
    Edge { a, b, .. } = graph.edges[number]
    _ = @loops.add_row(starts_feature: @clusters.add_column([a, b]) is none)
    @complex.add_edge(graph)
    for triangle in @complex.fan {
      _ = @loops.add_column([number, triangle.to_a, triangle.to_b])
    }
  }
}

// The living loops that a cycle with these edges goes around, by the edges that started them. It's
// filled in just if there are none.
pub fn Replay.loops_in(edit self, edges: [Size]) -> List<Size> { @loops.reduce(edges) }
