// Checks the package's answers against the textbook algorithm's.

import holes { Barcode }
import ./calls { find_in_table, up_to }
import ./outline_checks { check_outlines }
import ./textbook { Life, lives_of, simplices_of }

pub fn lives_in(barcode: Barcode) -> List<Life> {
  barcode.features.map(feature => Life {
    dimension: feature.kind.dimension,
    birth: feature.birth,
    death: if feature.death is :at(scale) { scale } else { F64.infinity() },
  })
}

// Compares every birth, death and count with the textbook's, checks the outlines, and returns the
// features.
pub fn check_with_textbook(distances: [List<F64>], max_scale: F64) -> List<Life> {
  simplices = simplices_of(distances, max_scale)
  lives = lives_of(simplices)
  for max_dimension in 1..4 {
    barcode = find_in_table(distances, up_to(max_scale, max_dimension))
    expect lives_in(barcode) == lives.filter(life => life.dimension < max_dimension)
    if max_dimension == 3 { check_outlines(simplices, barcode) }
    for dimension in 0..=max_dimension {
      for scale in [0.0, max_scale / 2.0, max_scale] {
        expect barcode.count_simplices(dimension, scale)
          == simplices[dimension].count(simplex => simplex.scale <= scale)
      }
    }
  }

  lives
}
