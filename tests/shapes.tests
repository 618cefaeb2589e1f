// Data and helpers that several of the test files use.

import holes { Barcode, Limits, MaxDimension, Outline }

// A size limit that no test reaches.
pub const plenty = 10_000_000

pub data Point { x: F64, y: F64 = 0.0, z: F64 = 0.0 }

pub fn distance(a: Point, b: Point) -> F64 {
  ((a.x - b.x).powi(2) + (a.y - b.y).powi(2) + (a.z - b.z).powi(2)).sqrt()
}

// Its sides are 3 and 4 long, and its diagonals 5.
pub const rectangle: List<Point> = [
  Point { x: 0.0 },
  Point { x: 3.0 },
  Point { x: 3.0, y: 4.0 },
  Point { x: 0.0, y: 4.0 },
]

// Its edges are the square root of 2 long, and its opposite corners are 2 apart.
pub const octahedron: List<Point> = [
  Point { x: 1.0 },
  Point { x: -1.0 },
  Point { x: 0.0, y: 1.0 },
  Point { x: 0.0, y: -1.0 },
  Point { x: 0.0, z: 1.0 },
  Point { x: 0.0, z: -1.0 },
]

pub fn numbers(count: Size) -> List<Int> { List.filled_by(count, n => n) }

// How many steps apart two places are, on a ring of this many.
pub fn around(count: Int, a: Int, b: Int) -> F64 { F64(min((a - b).abs(), count - (a - b).abs())) }

pub data Pair { a: Int, b: Int, length: F64 }

// Each of these items is the same distance from the next.
pub fn along(path: [Int], length: F64) -> List<Pair> {
  List.filled_by(path.size - 1, at => Pair { a: path[at], b: path[at + 1], length })
}

// Any pair that isn't listed is `otherwise` apart.
pub fn find_among(
  count: Size,
  pairs: [Pair],
  otherwise: F64,
  max_scale: F64,
  max_dimension: MaxDimension = 3,
) -> Barcode {
  holes.find(
    numbers(count),
    (a, b) => {
      pairs.first_where(pair => min(pair.a, pair.b) == a and max(pair.a, pair.b) == b)?.length
        else otherwise
    },
    Limits { max_scale, max_simplices: plenty, max_dimension },
  )
}

pub fn every_outline(barcode: Barcode) -> List<Outline> {
  barcode.outlines(List.filled_by(barcode.features.size, position => position))
}
