// Short ways to call the package, and to read its answers.

import holes { Barcode, Limits, MaxDimension, Outline }
import ./shapes { Pair, numbers }

// A size limit that no test reaches.
pub const plenty = 1_000_000_000

// Any pair that isn't listed is `otherwise` apart.
pub fn find_among(
  count: Size,
  pairs: [Pair],
  otherwise: F64,
  max_scale: F64,
  max_dimension: MaxDimension = 3,
) -> Barcode {
  holes.find(
    numbers(count),
    (a, b) => {
      pairs.first_where(pair => min(pair.a, pair.b) == a and max(pair.a, pair.b) == b)?.length
        else otherwise
    },
    Limits { max_scale, max_simplices: plenty, max_dimension },
  )
}

pub fn every_outline(barcode: Barcode) -> List<Outline> {
  barcode.outlines(List.filled_by(barcode.features.size, position => position))
}
