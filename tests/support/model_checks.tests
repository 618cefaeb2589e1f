// Checks the package's answers against the model's.

import bitset { BitSet }
import holes { Barcode, Death, Feature, Kind, Outline }
import ./calls { built_at }
import ./model { Model, rank }
import ./outline_checks { check_outlines }
import ./shapes { numbers }
import ./textbook { simplices_of }

// Compares all that the package says with the model, at every whole scale up to the limit.
pub fn check_with_model(model: Model, barcode: Barcode, max_scale: Int) {
  scales = numbers(max_scale + 1).map(n => F64(n))
  for at, scale in scales {
    check_counts(model, barcode, scale)
    check_groups(model, barcode, scale)
    check_cycles_are_distinct_holes(model, barcode, scale)
    for later in scales[at..] { check_survivors(model, barcode, scale, later) }
  }

  check_members(model, barcode, scales)
  check_outlines(simplices_of(model.distances, barcode.limits.max_scale), barcode)
  for feature in barcode.features {
    expect feature.kind.dimension < barcode.limits.max_dimension and scales.has(feature.birth)
    if feature.death is :at(death) { expect scales.has(death) and feature.birth < death }
    if feature.kind == :loop {
      check_cycle(model, feature)
    } else {
      expect feature.cycle.is_empty()
    }
  }

  expect barcode.features.is_sorted_by(feature => {
    death = if feature.death is :at(scale) { scale } else { F64.infinity() }
    (feature.kind.dimension, feature.birth, death)
  })
}

// These numbers, for every two scales, settle the birth and death of every feature.
fn check_survivors(model: Model, barcode: Barcode, from: F64, to: F64) {
  for kind in Kind.all[..barcode.limits.max_dimension] {
    expect barcode.features.count(f => f.kind == kind and f.is_alive_at(from) and f.is_alive_at(to))
      == model.surviving(kind.dimension, from, to)
  }
}

fn check_counts(model: Model, barcode: Barcode, scale: F64) {
  highest = barcode.limits.max_dimension
  built = built_at(barcode, scale)
  expect built == numbers(4).map(d => if d <= highest { model.simplices(d, scale).size } else { 0 })

  var alive = Kind.all.map(kind => barcode.count_alive(kind, scale)) + [0]
  alive[highest] += barcode.count_leftovers(scale)
  expect alive[0] - alive[1] + alive[2] - alive[3] == built[0] - built[1] + built[2] - built[3]
}

fn check_groups(model: Model, barcode: Barcode, scale: F64) {
  expect barcode.groups(scale) == model.groups(length => length <= scale)
  expect barcode.groups(scale).size == barcode.count_alive(:cluster, scale)
}

fn check_members(model: Model, barcode: Barcode, scales: [F64]) {
  var expected = List<(Outline, Death)>()
  for scale in scales[1..] {
    for group in model.dying(scale) { expected.push((:members(group), :at(scale))) }
  }

  for group in model.groups(length => length <= barcode.limits.max_scale) {
    expected.push((:members(group), :open_ended))
  }

  count = barcode.features.count(feature => feature.kind == :cluster)
  outlines = barcode.outlines(List.filled_by(count, at => at))
  expect List.filled_by(count, at => (outlines[at], barcode.features[at].death)) == expected
}

fn check_cycle(model: Model, feature: Feature) {
  cycle = feature.cycle
  expect cycle.size >= 5 and cycle.first() == cycle.last()
  expect Set.of(cycle).size == cycle.size - 1
  expect BitSet.of(model.simplices(1, feature.birth)).has_all(edges_of(cycle))
}

// No living loop's cycle is filled in by triangles, and nor is any sum of them.
fn check_cycles_are_distinct_holes(model: Model, barcode: Barcode, scale: F64) {
  loops = barcode.features.filter(f => f.kind == :loop and f.is_alive_at(scale))
  filled = model.boundaries(2, scale)
  expect rank(filled + loops.map(f => edges_of(f.cycle))) == rank(filled) + loops.size
}

fn edges_of(cycle: [Size]) -> BitSet {
  BitSet.of(List.filled_by(cycle.size - 1, i => Size((1 << cycle[i]) + (1 << cycle[i + 1]))))
}
