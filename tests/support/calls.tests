// Short ways to call the package, and to read its answers.

import holes { Barcode, Death, Kind, Limits, MaxDimension, Outline }
import ./shapes { Pair, numbers, table_of }

// A size limit that no test reaches.
pub const plenty = 1_000_000_000

// Limits in which the size plays no part.
pub fn up_to(max_scale: F64, max_dimension: MaxDimension = 3) -> Limits {
  Limits { max_scale, max_simplices: plenty, max_dimension }
}

pub fn find_on_line(places: [F64], limits: Limits) -> Barcode {
  holes.find(places, (a, b) => (a - b).abs(), limits)
}

pub fn find_in_table(distances: [List<F64>], limits: Limits) -> Barcode {
  holes.find(numbers(distances.size), (a, b) => distances[a][b], limits)
}

// Any pair that isn't listed is `otherwise` apart.
pub fn find_among(count: Size, pairs: [Pair], otherwise: F64, limits: Limits) -> Barcode {
  distances = table_of(count, (a, b) => {
    pairs.first_where(pair => min(pair.a, pair.b) == a and max(pair.a, pair.b) == b)?.length
      else otherwise
  })

  find_in_table(distances, limits)
}

// How many items, edges, triangles and tetrahedra there are at a scale.
pub fn built_at(barcode: Barcode, scale: F64) -> List<Int> {
  numbers(4).map(dimension => barcode.count_simplices(dimension, scale))
}

pub fn every_outline(barcode: Barcode) -> List<Outline> {
  barcode.outlines(List.filled_by(barcode.features.size, position => position))
}

// The birth, death and outline of each feature of one kind.
pub fn outlined(barcode: Barcode, kind: Kind) -> List<(F64, Death, Outline)> {
  var found = List<(F64, Death, Outline)>()
  for position, outline in every_outline(barcode) {
    feature = barcode.features[position]
    if feature.kind == kind { found.push((feature.birth, feature.death, outline)) }
  }

  found
}

pub fn cycles_of(barcode: Barcode) -> List<List<Size>> {
  barcode.features.filter(feature => feature.kind == :loop).map(feature => feature.cycle)
}
