// Times the package on a cloud of random points. Given a noise threshold, it also times outlining
// the features that outlast it. Given a size limit, it stops early, or is refused and asks again.

import holes { Barcode, Limits, MaxDimension, Scale, TooLarge }
import math { tau }
import random

// In a tangle, every pair has an unrelated random distance from 0 to 1. It's the hardest case,
// since so many features are alive at once.
type Shape = sphere | torus | cube | tangle

data Point { x: F64, y: F64, z: F64 }
data Job { shape: Shape, count: Size, limits: Limits, threshold: Scale? }

fn point_in(shape: Shape, edit rng: random.Rng) -> Point {
  if shape == :torus {
    (around, through) = (tau * rng.float(), tau * rng.float())
    radius = 2.0 + through.cos()
    return Point { x: radius * around.cos(), y: radius * around.sin(), z: through.sin() }
  }

  if shape != :sphere {
    return Point { x: rng.float(), y: rng.float(), z: rng.float() }
  }

  (x, y, z) = (rng.normal(), rng.normal(), rng.normal())
  radius = x.hypot(y).hypot(z)
  Point { x: x / radius, y: y / radius, z: z / radius }
}

fn distance(shape: Shape, a: Point, b: Point) -> F64 {
  if shape == :tangle { return (a.x * b.y * 1e6).floor_mod(1.0) }
  ((a.x - b.x).powi(2) + (a.y - b.y).powi(2) + (a.z - b.z).powi(2)).sqrt()
}

fn read_job() -> Job? {
  args = Env.args()
  [shape, count, max_scale, max_dimension] = args.first_items(4) else return none
  var limits = Limits {
    max_scale: try Scale.of(try max_scale.to_float()),
    max_simplices: 100_000_000_000,
    max_dimension: try MaxDimension.of(try max_dimension.to_int()),
  }

  var threshold: Scale? = none
  match args[4..] {
    [] => {}
    [text] => threshold = try Scale.of(try text.to_float())
    [way, size] if way.text() is "stop" | "retry" => {
      limits.stop_early = way.text() == "stop"
      limits.max_simplices = try Size.of(try size.to_int())
    }
    else => return none
  }

  Job {
    shape: try Shape.from_name(shape.text()),
    count: try Size.of(try count.to_int()),
    limits,
    threshold,
  }
}

fn barcode_of(job: Job, points: [Point]) -> Barcode {
  holes.find(points, (a, b) => distance(job.shape, a, b), job.limits) catch TooLarge(refusal) {
    max_scale = refusal.fitting_scale() else fail refusal
    holes.find(points, (a, b) => distance(job.shape, a, b), Limits { ..job.limits, max_scale })
  }
}

fn main() -> u8 {
  job = read_job() else {
    Log.line("usage: bench sphere|torus|cube|tangle COUNT MAX_SCALE MAX_DIMENSION [THRESHOLD]")
    Log.line("In place of a threshold, give a size limit as stop|retry MAX_SIMPLICES.")
    return 2
  }

  var rng = random.new(1)
  points = List.filled_by(job.count, _ => point_in(job.shape, edit rng))
  start = Clock.monotonic()
  barcode = barcode_of(job, points)
  elapsed = Clock.monotonic() - start
  built = List.filled_by(4, dimension => barcode.count_simplices(dimension, job.limits.max_scale))
  Console.print("{built} simplices, {barcode.features.size} features, {elapsed.ms()} ms")
  if job.threshold is some(threshold) {
    found = Clock.monotonic()
    outlines = barcode.outlines(barcode.positions_outlasting(threshold))
    Console.print("{outlines.size} outlines, {(Clock.monotonic() - found).ms()} ms")
  }

  0
}
