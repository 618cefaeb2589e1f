// A program that uses the package. A ring, a hollow shell and a solid ball have the same average,
// and each is a single cluster, but their holes tell them apart. Items needn't be points, so it
// then finds a loop among some words.

import holes { Feature, Limits }
import random

type Shape = ring | shell | ball

data Point { x: F64, y: F64, z: F64 }

fn distance(a: Point, b: Point) -> F64 { (a.x - b.x).hypot(a.y - b.y).hypot(a.z - b.z) }

// A random point of the shape, with some noise.
fn point_of(shape: Shape, edit rng: random.Rng) -> Point {
  (x, y, z) = (rng.normal(), rng.normal(), if shape == :ring { 0.0 } else { rng.normal() })
  radius = if shape == :ball { rng.float().cbrt() } else { 1.0 + 0.05 * rng.normal() }
  stretch = radius / x.hypot(y).hypot(z)
  Point { x: x * stretch, y: y * stretch, z: z * stretch }
}

fn describe(feature: Feature) -> Text {
  start = "{feature.kind} from {feature.birth.to_fixed(2)}"
  match feature.death {
    :at(scale) => "{start} to {scale.to_fixed(2)}"
    :open_ended => "{start}, open-ended"
  }
}

fn show_shape(shape: Shape) {
  var rng = random.new(1)
  points = List.filled_by(120, _ => point_of(shape, edit rng))
  barcode = holes.find(points, distance, Limits { max_scale: 1.8, max_simplices: 10_000_000 })
  lasting = barcode.outlasting(0.6)
  Console.print("{shape}: {lasting.size} of {barcode.features.size} features outlast the noise")
  for feature in lasting { Console.print("  {describe(feature)}") }
}

// For two words of the same length.
fn letters_changed(a: Str, b: Str) -> F64 {
  var changed = 0
  for at, letter in a.bytes { changed += Int(letter != b[at]) }
  F64(changed)
}

fn show_words() {
  words = "cat cot cog dog dig big bag bat hat sun".words().list()
  barcode = holes.find(words, letters_changed, Limits { max_scale: 3.0, max_simplices: 1_000 })
  Console.print("words:")
  for feature in barcode.features {
    if feature.kind != :loop { continue }
    Console.print("  {describe(feature)}: {feature.cycle.map(at => words[at]).join(" ")}")
  }
}

fn main() {
  for shape in Shape.all { show_shape(shape) }
  show_words()
}
