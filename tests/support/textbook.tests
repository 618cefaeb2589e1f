// The textbook algorithm: list every simplex, sort them by scale, and reduce each column by earlier
// ones. It takes no shortcut, and calls nothing of the package's. It can manage far more items than
// the model can, and tests/definition.tests compares the two.

import bitset { BitSet }

// A simplex's items are in rising order.
pub data Simplex { items: List<Size>, scale: F64 }

// `death` is infinite for a feature that's still alive at the limit.
pub data Life { dimension: Int, birth: F64, death: F64 }

// The items, edges, triangles and tetrahedra, each in order of scale.
pub fn simplices_of(distances: [List<F64>], max_scale: F64) -> List<List<Simplex>> {
  var all = List<List<Simplex>>()
  all.push(List.filled_by(distances.size, item => Simplex { items: [item], scale: 0.0 }))
  for dimension in 1..4 {
    var larger = List<Simplex>()
    for face in all[dimension - 1] {
      for item in face.items[dimension - 1] + 1..distances.size {
        var scale = face.scale
        for other in face.items { scale = max(scale, distances[other][item]) }
        if scale.is_finite() and scale <= max_scale {
          larger.push(Simplex { items: face.items + [item], scale })
        }
      }
    }

    all.push(larger.sorted_by(simplex => simplex.scale))
  }

  all
}

// The clusters, loops and voids, in order of dimension, birth and death.
pub fn lives_of(simplices: [List<Simplex>]) -> List<Life> {
  var lives = List<Life>(), ended_one = Set<Size>()
  for dimension in 0..3 {
    enders = pair_up(simplices[dimension], simplices[dimension + 1])
    for row, simplex in simplices[dimension] {
      death = enders.get(row).map(at => simplices[dimension + 1][at].scale) else F64.infinity()
      if not ended_one.has(row) and simplex.scale < death {
        lives.push(Life { dimension, birth: simplex.scale, death })
      }
    }

    ended_one = Set.of(enders.values())
  }

  lives.sorted_by(life => (life.dimension, life.birth, life.death))
}

// For each row that's the last of some reduced column, returns that column's position.
fn pair_up(rows: [Simplex], columns: [Simplex]) -> Map<Size, Size> {
  var row_of = Map<List<Size>, Size>(), reduced = List<BitSet>(), enders = Map<Size, Size>()
  for row, simplex in rows { row_of[simplex.items] = row }
  for at, simplex in columns {
    faces = simplex.items.map(omitted => simplex.items.filter(item => item != omitted))
    var column = BitSet.of(faces.map(face => row_of[face]))
    while column.last() is some(row) and enders.get(row) is some(earlier) {
      column.toggle_all(reduced[earlier])
    }

    if column.last() is some(row) { enders[row] = at }
    reduced.push(column)
  }

  enders
}
