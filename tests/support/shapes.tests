// Data that several of the test files use. It calls nothing of the package's.

pub data Point { x: F64, y: F64 = 0.0, z: F64 = 0.0 }

pub fn distance(a: Point, b: Point) -> F64 {
  ((a.x - b.x).powi(2) + (a.y - b.y).powi(2) + (a.z - b.z).powi(2)).sqrt()
}

// Its sides are 3 and 4 long, and its diagonals 5.
pub const rectangle: List<Point> = [
  Point { x: 0.0 },
  Point { x: 3.0 },
  Point { x: 3.0, y: 4.0 },
  Point { x: 0.0, y: 4.0 },
]

// Its edges are the square root of 2 long, and its opposite corners are 2 apart.
pub const octahedron: List<Point> = [
  Point { x: 1.0 },
  Point { x: -1.0 },
  Point { x: 0.0, y: 1.0 },
  Point { x: 0.0, y: -1.0 },
  Point { x: 0.0, z: 1.0 },
  Point { x: 0.0, z: -1.0 },
]

pub const octahedron_faces: List<[Size; 3]> = [
  [0, 2, 4],
  [0, 2, 5],
  [0, 3, 4],
  [0, 3, 5],
  [1, 2, 4],
  [1, 2, 5],
  [1, 3, 4],
  [1, 3, 5],
]

pub fn numbers(count: Size) -> List<Int> { List.filled_by(count, n => n) }

// How many steps apart two places are, on a ring of this many.
pub fn around(count: Int, a: Int, b: Int) -> F64 { F64(min((a - b).abs(), count - (a - b).abs())) }

pub data Pair { a: Int, b: Int, length: F64 }

// Each of these items is the same distance from the next.
pub fn along(path: [Int], length: F64) -> List<Pair> {
  List.filled_by(path.size - 1, at => Pair { a: path[at], b: path[at + 1], length })
}

// `length` is asked about each pair once, with the earlier item first.
pub fn table_of(count: Size, length: fn(Size, Size) -> F64) -> List<List<F64>> {
  var distances = List.filled(count, List.filled(count, 0.0))
  for b in 0..count {
    for a in 0..b {
      distances[a][b] = length(a, b)
      distances[b][a] = distances[a][b]
    }
  }

  distances
}
