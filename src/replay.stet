// Grows the scale again, only as far as some outlines need. The sweep keeps nothing for them, so
// that they cost nothing unless they're asked for. This has to number simplices and reduce their
// columns just as sweep.stet does, since the bars name simplices by those numbers.

import ./complex { Complex }
import ./graph { Edge, Graph }
import ./matrix { Matrix }
import ./shells { Face, Patches }

// What the voids that are picked need, beyond what loops do.
pub data Needs {
  // Shells are made of the triangles of this many edges, and the tetrahedra of this many fill them.
  edges_for_shells: Size,
  edges_for_tetrahedra: Size,
  // The numbers of the triangles that started the listed voids.
  void_triangles: Set<Size>,
}

pub type Replay {
  graph: read Graph,
  needs: Needs,
  complex: Complex,
  triangle_count: Size = 0,
  clusters: Matrix,
  loops: Matrix = Matrix.new(),
  voids: Matrix = Matrix.new(),
  patches: Patches = Patches.new(),
  // The face of each of `needs.void_triangles` that has been reached, by its number.
  void_faces: Map<Size, Face> = Map(),
}
  claim @complex.is_part_of(@graph)

pub fn Replay.new(graph: Graph, take needs: Needs) -> Replay {
  var clusters = Matrix.new()
  for _ in 0..graph.item_count() { _ = clusters.add_row(starts_feature: true) }
  Replay { graph, needs, complex: Complex.new(graph), clusters }
}

// Builds what's present at a scale.
pub fn Replay.advance(edit self, scale: F64) {
  for _ in @complex.edge_count..@graph.count_edges(scale) { @add_edge() }
}

fn Replay.add_edge(edit self) {
  number = @complex.edge_count
  Edge { a, b, .. } = @graph.edges[number]
  _ = @loops.add_row(starts_feature: @clusters.add_column([a, b]) is none)

  has_tetrahedra = number < @needs.edges_for_tetrahedra
  @complex.add_edge(@graph)
  for triangle in @complex.fan {
    sides = [number, triangle.to_a, triangle.to_b]
    ends_loop = @loops.add_column(sides) is not none
    if has_tetrahedra { _ = @voids.add_row(starts_feature: not ends_loop) }
    if number < @needs.edges_for_shells
        and (ends_loop or @needs.void_triangles.has(@triangle_count)) {
      var corners = [a, b, triangle.apex]
      corners.sort()
      face = Face { corners, sides }
      if ends_loop { @patches.add(face) } else { @void_faces[@triangle_count] = face }
    }

    @triangle_count += 1
  }

  if has_tetrahedra {
    for faces in @complex.add_tetrahedra(@graph).boundaries { _ = @voids.add_column(faces) }
  }
}

// The living loops that a cycle with these edges goes around, by the edges that started them. It's
// filled in just if there are none.
pub fn Replay.loops_in(edit self, edges: [Size]) -> List<Size> { @loops.reduce(edges) }

// The same for the shell of one void. Each void is named by the triangle that started it.
pub fn Replay.voids_in(edit self, void: Size) -> List<Size> { @voids.reduce([void]) }

// The sum of these voids' shells. A void's shell has its own triangle, and otherwise only patches.
pub fn Replay.shell_of(edit self, voids: [Size]) -> List<[Size; 3]> {
  @patches.close(voids.map(void => @void_faces[void]))
}
