// Finds the features of data that's drawn from a seed, and prints a line with the answer and then a
// line with what it cost. The scripts in test/ and slow/ check both.

import holes { BadDistance, Barcode, Kind, Limits, MaxDimension, Scale, TooLarge }
import unix

type Shape =
  | hashes
  | ratings
  // The last pair is -1 apart.
  | bad_ratings
  | vectors
  // Points in a unit cube, as they're drawn, by their first coordinate, or from the outside in.
  | cube
  | sorted_cube
  | inward_cube
  // Each pair that's measured is nearer than all those before it.
  | countdown
  // Each person knows up to 8 earlier ones, and is 1 away from them.
  | network
  // In these, each link has a length of its own. People know 8 earlier ones, or just 2, or 8 of
  // whom most came very early, or 8 of whom most came just before.
  | weighted
  | thin
  | popular
  | small_world

// What the distances are worked out from.
type Source =
  | bits(List<u64>)
  | cells(List<List<F64>>)
  | places(List<List<F64>>)
  | friends(List<List<Int>>)
  | weighted_friends(List<List<Int>>)
  | countdown(Size)

data Job { shape: Shape, count: Size, seed: Int, limits: Limits }

const modulus = 2_147_483_647

type Draws { last: Int }

fn Draws.next(edit self) -> Int {
  @last = @last * 48_271 % modulus
  @last
}

fn Draws.fraction(edit self) -> F64 { F64(@next()) / F64(modulus) }

fn Draws.hash(edit self) -> u64 {
  var bits: u64 = 0
  for at in 0..64 { bits |= u64(@next() % 2) << at }
  bits
}

fn Draws.unit_vector(edit self) -> List<F64> {
  vector = List.filled_by(100, _ => @fraction() - 0.5)
  length = straight_line(vector, List.filled(100, 0.0))
  vector.map(x => x / length)
}

fn Draws.points(edit self, count: Size) -> List<List<F64>> {
  List.filled_by(count, _ => List.filled_by(3, _ => @fraction()))
}

// For each person, the earlier ones that they know.
fn Draws.friends(edit self, shape: Shape, count: Size) -> List<List<Int>> {
  List.filled_by(count, person => {
    if person == 0 { return [] }
    List.filled_by(if shape == :thin { 2 } else { 8 }, _ => {
      earlier = @next() % person
      match shape {
        :popular => earlier * earlier / person * earlier / person
        :small_world if @next() % 4 > 0 => max(person - 1 - earlier % 10, 0)
        else => earlier
      }
    })
  })
}

fn straight_line(a: [F64], b: [F64]) -> F64 {
  var squares = 0.0
  for at, x in a { squares += (x - b[at]) * (x - b[at]) }
  squares.sqrt()
}

fn source_of(job: Job) -> Source {
  Job { shape, count, .. } = job
  var draws = Draws { last: job.seed }
  match shape {
    :hashes => :bits(List.filled_by(count, _ => draws.hash()))
    :ratings | :bad_ratings => {
      var cells = List.filled_by(count, _ => List.filled_by(count, _ => F64(1 + draws.next() % 5)))
      if shape == :bad_ratings { cells[count - 2][count - 1] = -1.0 }
      :cells(cells)
    }
    :vectors => :places(List.filled_by(count, _ => draws.unit_vector()))
    :cube => :places(draws.points(count))
    :sorted_cube => :places(draws.points(count).sorted_by(point => point[0]))
    :inward_cube =>
      :places(draws.points(count).sorted_by(point => -straight_line(point, [0.5, 0.5, 0.5])))
    :countdown => :countdown(count)
    :network => :friends(draws.friends(shape, count))
    :weighted | :thin | :popular | :small_world => :weighted_friends(draws.friends(shape, count))
  }
}

fn Source.distance(self, a: Size, b: Size) -> F64 {
  match self {
    :bits(hashes) => F64((hashes[a] ^ hashes[b]).count_ones())
    :cells(cells) => cells[a][b]
    :places(places) => straight_line(places[a], places[b])
    :countdown(count) => F64((count - a) * count - b)
    :friends(friends) => if friends[b].has(a) { 1.0 } else { F64.infinity() }
    :weighted_friends(friends) => if friends[b].has(a) {
      F64(a * b * 48_271 % 65_537) / 65_537.0
    } else {
      F64.infinity()
    }
  }
}

fn summary_of(barcode: Barcode) -> Text {
  scale = barcode.limits.max_scale
  built = List.filled_by(4, dimension => barcode.count_simplices(dimension, scale))
  alive = Kind.all.map(kind => barcode.count_alive(kind, scale))
  counts = "{built} built, {alive} alive, {barcode.features.size} features"
  longest = barcode.features.map(feature => feature.cycle.size).max() else 0
  "up to {scale.to_fixed(8)}: {counts}"
    + if longest > 0 { ", cycles of up to {longest - 1}" } else { "" }
}

fn answer_to(job: Job) -> Text {
  source = source_of(job)
  var measured = 0
  answer = summary_of(
    holes.find(List.filled_by(job.count, item => Size(item)), (a, b) => {
      measured += 1
      source.distance(a, b)
    }, job.limits)
  ) catch e {
    match e {
      TooLarge(refusal) => "too large at {refusal.scale.to_fixed(8)}"
      BadDistance(bad) => "{bad.first} and {bad.second} are {bad.distance} apart"
    }
  }

  if measured != job.count * (job.count - 1) / 2 { panic("each pair is measured once") }
  answer
}

fn read_job() -> Job? {
  [shape, count, seed, max_scale, max_dimension, max_simplices, way] = Env.args() else return none
  if way.text() is not "stop" | "refuse" { return none }
  Job {
    shape: try Shape.from_name(shape.text()),
    count: try Size.of(try count.to_int()),
    seed: try seed.to_int(),
    limits: Limits {
      max_scale: if max_scale.text() == "any" {
        F64.infinity()
      } else {
        try Scale.of(try max_scale.to_float())
      },
      max_simplices: try Size.of(try max_simplices.to_int()),
      max_dimension: try MaxDimension.of(try max_dimension.to_int()),
      stop_early: way.text() == "stop",
    },
  }
}

fn main() -> u8 {
  job = read_job() else {
    Log.line("usage: cases SHAPE COUNT SEED MAX_SCALE|any MAX_DIMENSION MAX_SIMPLICES stop|refuse")
    return 2
  }

  Console.print(answer_to(job))
  :ok(user, system, peak) = Process.resource_usage() else return 1
  Console.print("{(user + system) / 1_000} ms {peak / 1_000_000} MB")
  0
}
