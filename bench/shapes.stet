// The data that the benchmark runs on. It's drawn from a seed, and the scripts' expected answers
// and scale limits are fitted to just these draws.

import math { tau }
import random

pub type Shape =
  // Points on a unit sphere, or on a torus whose radii are 2 and 1.
  | sphere
  | torus
  // Points in a unit cube, as they're drawn, by their first coordinate, or from the outside in.
  | cube
  | sorted_cube
  | inward_cube
  // Unit vectors in 100 dimensions.
  | vectors
  // Hashes of 64 bits, which are as far apart as the number of bits that differ.
  | hashes
  // Each pair has an unrelated distance from 0 to 1, so very many features are alive at once.
  | tangle
  // Each pair has an unrelated whole distance from 1 to 5. In bad ones, the last pair's is -1.
  | ratings
  | bad_ratings
  // Each pair that's measured is nearer than all those before it.
  | countdown
  // Each person knows up to 8 earlier ones, and is 1 away from them.
  | network
  // In these, each link has a length of its own. People know 8 earlier ones, or just 2, or 8 of
  // whom most came very early, or 8 of whom most came just before.
  | weighted
  | thin
  | popular
  | small_world

// What the distances are worked out from.
pub type Source =
  | points(List<[F64; 3]>)
  | vectors(List<List<F64>>)
  | bits(List<u64>)
  | factors(List<(F64, F64)>)
  | cells(List<List<F64>>)
  | friends(List<List<Int>>)
  | weighted_friends(List<List<Int>>)
  | countdown(Size)

pub fn draw(shape: Shape, count: Size, seed: Int) -> Source {
  var draws = Draws { last: seed }, rng = random.new(seed)
  match shape {
    :sphere => :points(List.filled_by(count, _ => on_sphere(edit rng)))
    :torus => :points(List.filled_by(count, _ => on_torus(edit rng)))
    :cube => :points(draws.points(count))
    :sorted_cube => :points(draws.points(count).sorted_by(point => point[0]))
    :inward_cube =>
      :points(draws.points(count).sorted_by(point => -straight_line(point, [0.5, 0.5, 0.5])))
    :vectors => :vectors(List.filled_by(count, _ => draws.unit_vector()))
    :hashes => :bits(List.filled_by(count, _ => draws.hash()))
    :tangle => :factors(List.filled_by(count, _ => (draws.fraction(), draws.fraction())))
    :ratings | :bad_ratings => {
      var cells = List.filled_by(count, _ => List.filled_by(count, _ => F64(1 + draws.next() % 5)))
      if shape == :bad_ratings { cells[count - 2][count - 1] = -1.0 }
      :cells(cells)
    }
    :countdown => :countdown(count)
    :network => :friends(draws.friends(shape, count))
    :weighted | :thin | :popular | :small_world => :weighted_friends(draws.friends(shape, count))
  }
}

pub fn Source.distance(self, a: Size, b: Size) -> F64 {
  match self {
    :points(points) => straight_line(points[a], points[b])
    :vectors(vectors) => straight_line(vectors[a], vectors[b])
    :bits(hashes) => F64((hashes[a] ^ hashes[b]).count_ones())
    :factors(factors) => (factors[a].0 * factors[b].1 * 1e6).floor_mod(1.0)
    :cells(cells) => cells[a][b]
    :countdown(count) => F64((count - a) * count - b)
    :friends(friends) => if friends[b].has(a) { 1.0 } else { F64.infinity() }
    :weighted_friends(friends) => if friends[b].has(a) {
      F64(a * b * 48_271 % 65_537) / 65_537.0
    } else {
      F64.infinity()
    }
  }
}

fn on_sphere(edit rng: random.Rng) -> [F64; 3] {
  (x, y, z) = (rng.normal(), rng.normal(), rng.normal())
  radius = x.hypot(y).hypot(z)
  [x / radius, y / radius, z / radius]
}

fn on_torus(edit rng: random.Rng) -> [F64; 3] {
  (around, through) = (tau * rng.float(), tau * rng.float())
  radius = 2.0 + through.cos()
  [radius * around.cos(), radius * around.sin(), through.sin()]
}

const modulus = 2_147_483_647

// Park and Miller's generator, which is simple enough to draw the same data in another language.
type Draws { last: Int }

fn Draws.next(edit self) -> Int {
  @last = @last * 48_271 % modulus
  @last
}

fn Draws.fraction(edit self) -> F64 { F64(@next()) / F64(modulus) }

fn Draws.hash(edit self) -> u64 {
  var bits: u64 = 0
  for at in 0..64 { bits |= u64(@next() % 2) << at }
  bits
}

fn Draws.unit_vector(edit self) -> List<F64> {
  vector = List.filled_by(100, _ => @fraction() - 0.5)
  length = straight_line(vector, List.filled(100, 0.0))
  vector.map(x => x / length)
}

fn Draws.points(edit self, count: Size) -> List<[F64; 3]> {
  List.filled_by(count, _ => [@fraction(), @fraction(), @fraction()])
}

// For each person, the earlier ones that they know.
fn Draws.friends(edit self, shape: Shape, count: Size) -> List<List<Int>> {
  List.filled_by(count, person => {
    if person == 0 { return [] }
    List.filled_by(if shape == :thin { 2 } else { 8 }, _ => {
      earlier = @next() % person
      match shape {
        :popular => earlier * earlier / person * earlier / person
        :small_world if @next() % 4 > 0 => max(person - 1 - earlier % 10, 0)
        else => earlier
      }
    })
  })
}

fn straight_line(a: [F64], b: [F64]) -> F64 {
  var squares = 0.0
  for at, x in a { squares += (x - b[at]) * (x - b[at]) }
  squares.sqrt()
}
