// Prints a line with the package's answer for some data, and then a line with what it cost. The
// scripts in test/ and slow/ check both.

import cli
import holes { BadDistance, Barcode, Kind, Limits, MaxDimension, Scale, TooLarge }
import unix
import ./shapes { Shape, Source }

// Times the package on data that's drawn from a seed.
data Job {
  shape: Shape,
  items: Size,
  seed: Int = 1,
  max_scale: Scale?,  // infinite if it's left out
  max_simplices: Size = 100_000_000_000,
  max_dimension: MaxDimension = 3,
  stop_early: Bool,  // if the data is too large, go as far as fits
  ask_again: Bool,   // if it's refused, ask again with the scale that fits
  outline: Scale?,   // also outline the features that outlast this threshold
}

Job is cli.Cli { shape as "SHAPE", outline as "--outline THRESHOLD" }

fn barcode_of(job: Job) -> Barcode {
  Job { items, max_simplices, max_dimension, stop_early, .. } = job
  source = shapes.draw(job.shape, items, job.seed)
  limits = Limits {
    max_scale: job.max_scale else F64.infinity(),
    max_simplices,
    max_dimension,
    stop_early,
  }

  find_measuring_once(source, items, limits) catch TooLarge(refusal) {
    if not job.ask_again { fail refusal }
    max_scale = refusal.fitting_scale() else fail refusal
    find_measuring_once(source, items, Limits { ..limits, max_scale })
  }
}

// Whether or not the call fails, this panics unless it measured as many pairs as there are.
fn find_measuring_once(source: Source, count: Size, limits: Limits) -> Barcode {
  var measured = 0
  barcode = holes.find(List.filled_by(count, item => Size(item)), (a, b) => {
    measured += 1
    source.distance(a, b)
  }, limits) catch e {
    check_measured(measured, count)
    fail e
  }

  check_measured(measured, count)
  barcode
}

fn check_measured(measured: Int, count: Size) {
  if measured != count * (count - 1) / 2 { panic("each pair is measured once") }
}

fn summary_of(barcode: Barcode) -> Text {
  scale = barcode.limits.max_scale
  built = List.filled_by(4, dimension => barcode.count_simplices(dimension, scale))
  alive = Kind.all.map(kind => barcode.count_alive(kind, scale))
  counts = "{built} built, {alive} alive, {barcode.features.size} features"
  longest = barcode.features.map(feature => feature.cycle.size).max() else 0
  "up to {scale.to_fixed(8)}: {counts}"
    + if longest > 0 { ", cycles of up to {longest - 1}" } else { "" }
}

// The processor time and the peak memory, since the program started.
fn print_cost() {
  :ok(user, system, peak) = Process.resource_usage() else panic("the cost can't be read")
  Console.print("{(user + system) / 1_000} ms {peak / 1_000_000} MB")
}

fn main() -> u8 {
  job = cli.read<Job>("bench") catch e { return cli.report(e) }
  barcode = barcode_of(job) catch e {
    Console.print(match e {
      TooLarge(refusal) => "too large at {refusal.scale.to_fixed(8)}"
      BadDistance(bad) => "{bad.first} and {bad.second} are {bad.distance} apart"
    })

    print_cost()
    return 0
  }

  Console.print(summary_of(barcode))
  print_cost()
  if job.outline is some(threshold) {
    Console.print("{barcode.outlines(barcode.positions_outlasting(threshold)).size} outlines")
    print_cost()
  }

  0
}
