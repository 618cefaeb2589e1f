// Finds the clusters, loops and voids in any items that have distances between them, and the scales
// at which each appears and vanishes. This is the persistent homology of their Vietoris-Rips
// complex, modulo two: at each scale, items form a simplex if no two are further apart than that.

pub module

part proofs/holes

import ./src/budget { Budget, more_edges }
import ./src/clusters
import ./src/cycles { Finder }
import ./src/fence { had_hole_before, has_hole }
import ./src/graph { Edge, Graph, are_joined, is_by_length, is_simple, simplices_of }
import ./src/ledger { Bar, History, Step, built_by }
import ./src/outlines
import ./src/pairs { Measured }
import ./src/paths
import ./src/rips
import ./src/sweep

// A distance: an F64 that's 0 or more, and may be infinite.
pub type Scale = graph.Scale

// `:at(scale)`, or `:open_ended` for a feature that's still alive at the scale limit.
pub type Death = ledger.Death

// Of a simplex: 0 for an item, 1 for an edge, 2 for a triangle and 3 for a tetrahedron.
pub type Dimension = ledger.Dimension

// 1, 2 or 3.
pub type MaxDimension = ledger.MaxDimension

// A cluster's `:members(items)`, a loop's `:rings(cycles)` or a void's `:shell(triangles)`.
pub type Outline = outlines.Outline

// The distance function returned NaN or a negative number.
pub type BadDistance = pairs.BadDistance

// The items make more simplices than `max_simplices`.
pub type TooLarge = budget.TooLarge

pub data Limits {
  // Items that are further apart than this are never joined.
  max_scale: Scale,
  // The most items, edges, triangles and tetrahedra to build, all told.
  max_simplices: Size,
  // The largest simplex to build. 3 finds every kind of feature. 2 finds no voids, and is much
  // cheaper. 1 finds only clusters.
  max_dimension: MaxDimension = 3,
  // If the data is too large, lower `max_scale` to the longest edge at which it fits, or else to 0.
  // The barcode's own limits say how far it got. Data that's too large even at 0 is still refused.
  stop_early: Bool = false,
}

pub table Kind | dimension: Int {
  cluster      | 0
  loop         | 1
  void         | 2
}

pub data Feature {
  kind: Kind,
  birth: Scale,
  death: Death,
  // For a loop, the positions of the items on one trip around it at its birth, with the first
  // repeated at the end, as in [0, 3, 2, 1, 0]. It's empty for a cluster or a void.
  cycle: List<Size>,
}

// A feature is alive at its birth, and not at its death.
pub fn Feature.is_alive_at(self, scale: F64) -> Bool {
  claim result == if @death is :at(death) { @birth <= scale < death } else { @birth <= scale }

  @birth <= scale and @death.is_after(scale)
}

// What `find` found. Nothing is built past `limits.max_scale`, so counts stop changing there.
pub type Barcode {
  // Clusters, then loops, then voids, each in order of birth and then of death.
  pub readonly features: List<Feature>,
  // Those that were given, but with a lower `max_scale` if it stopped early.
  pub readonly limits: Limits,
  steps: List<Step>,
  // Outlines and groups are worked out from these when they're asked for. There's a bar for each
  // feature, in the same order. They're frozen so that copying a barcode doesn't copy them.
  nearby: Frozen<Graph>,
  bars: Frozen<List<Bar>>,
}
  // A feature is born by the scale limit. It's open-ended just if it's alive at that limit, and any
  // other dies after its birth.
  claim every feature in @features {
    feature.birth <= @limits.max_scale
      and (feature.death is :open_ended) == feature.is_alive_at(@limits.max_scale)
      and feature.is_alive_at(feature.birth)
  }
  // At every scale, the alternating count of living features equals that of the simplices built.
  claim every scale: F64 {
    counts_agree(@features, @steps, @limits.max_dimension, scale)
  }

// Finds the features of the items. `distance` is called once for each pair, with the earlier item
// first. It needn't obey the triangle inequality, and may return infinity to keep a pair apart.
pub fn find<Item: Any, E>(
  items: [Item],
  distance: fn(Item, Item) -> F64 fails E,
  limits: Limits,
) -> Barcode fails E | BadDistance | TooLarge {
  claim if succeeds and not limits.stop_early { identical(result.limits, limits) }
  claim if succeeds { has_other_limits_of(result, limits) }

  // There's no answer if any distance is bad, even one that's past the scale limit.
  claim if succeeds {
    every b in 0..items.size {
      every a in 0..b {
        distance(items[a], items[b]) returns length and length >= 0.0
      }
    }
  }

  // It only reports a distance that's really bad.
  claim if every b in 0..items.size {
    every a in 0..b { distance(items[a], items[b]) returns _ }
  } {
    if fails BadDistance(bad) {
      bad.first < bad.second < items.size
        and identical(distance(items[bad.first], items[bad.second]), bad.distance)
        and not bad.distance >= 0.0
    }
  }

  // The edges and the counts of simplices are the data's own, its loops are real, and it's refused
  // or stops early just when it's too large. The table is any that holds what the distance function
  // returns.
  claim every table: List<List<F64>> {
    if table.size == items.size and every b in 0..items.size {
      every a in 0..b {
        distance(items[a], items[b]) returns length
          and identical(rips.length_in(table, a, b), some(length))
      }
    } {
      if succeeds {
        is_barcode_of(result, table)
          and if fits(table, limits, limits.max_scale) {
            identical(result.limits, limits)
          } else {
            limits.stop_early and is_furthest(result.limits.max_scale, table, limits)
          }
      } else if fails TooLarge(e) {
        is_true_of(e, table, limits) and (not limits.stop_early or e.scale == 0.0)
      } else {
        fails BadDistance
      }
    }
  }

  // Each loop's cycle is closed, and passes once through each of three items or more. Its first
  // step is as long as the loop's birth, and no step is longer.
  claim if succeeds {
    every feature in result.features {
      if feature.kind == :loop {
        feature.cycle.size >= 4
          and feature.cycle.first() == feature.cycle.last()
          and (every j in 1..feature.cycle.size {
            every i in 1..j { feature.cycle[i] != feature.cycle[j] }
          })
          and every i in 1..feature.cycle.size {
            a = min(feature.cycle[i - 1], feature.cycle[i])
            b = max(feature.cycle[i - 1], feature.cycle[i])
            a < b < items.size
              and distance(items[a], items[b]) returns length
              and length <= feature.birth
              and (i > 1 or length == feature.birth)
          }
      }
    }
  }

  max_simplices = limits.max_simplices
  if items.size > max_simplices { fail TooLarge { max_simplices, scale: 0.0 } }

  budget = Budget { item_count: items.size, limits }
  Measured { edges, refusal } = pairs.measure(budget, (a, b) => distance(items[a], items[b]))
  too_large = refusal else return barcode_of(Graph.new(items.size, edges), budget)
  prove every table: List<List<F64>> {
    if table.size == items.size and rips.are_cut_at(too_large, edges, table, limits.max_scale) {
      is_true_of(too_large, table, limits)
    }
  } by {
    refusal_is_the_datas(too_large, edges, table, budget)
  }

  if not limits.stop_early { fail too_large }
  stop_early(too_large, edges, budget)
}

// Keeps just the edges that are shorter than the one that didn't fit, and lowers the scale limit to
// the longest of those. Any of the same length as that one go too, since with only some of them,
// the features at that scale wouldn't be the data's.
fn stop_early(refusal: TooLarge, take edges: List<Edge>, budget: Budget) -> Barcode {
  spec measured = old edges
  spec limits = budget.limits
  proved require is_by_length(measured) and is_simple(measured, budget.item_count)
  proved require budget.is_verdict_on(measured, refusal)

  claim if succeeds { has_other_limits_of(result, limits) }
  claim if succeeds {
    every edge in result.nearby.edges {
      any other in measured { identical(edge, other) }
    }
  }

  claim if succeeds {
    every feature in result.features { has_its_cycle(feature, result.nearby.value) }
  }

  claim if refusal.scale == 0.0 { fails TooLarge(e) and identical(e, refusal) }
  claim every table: List<List<F64>> {
    if refusal.scale > 0.0
        and table.size == budget.item_count
        and rips.are_cut_at(refusal, measured, table, limits.max_scale)
        and is_true_of(refusal, table, limits) {
      succeeds
        and is_barcode_of(result, table)
        and is_furthest(result.limits.max_scale, table, limits)
    }
  }

  if refusal.scale == 0.0 { fail refusal }

  // Unlike truncating the list, this frees all of its spare room, for the sweep.
  shorter = copy edges[..edges.partition_point(edge => edge.length < refusal.scale)]
  drop(edges)

  proof more_edges(budget, shorter, shorter.size, measured, measured.size - 1)
  max_scale = shorter.last()?.length else 0.0
  lowered = Budget { ..budget, limits: Limits { ..budget.limits, max_scale } }
  barcode_of(Graph.new(budget.item_count, shorter), lowered)
}

fn barcode_of(take graph: Graph, budget: Budget) -> Barcode {
  spec nearby = old graph
  spec limits = budget.limits
  proved require nearby.is_within(limits.max_scale)
  proved require nearby.links.size == budget.item_count and budget.allows(nearby.edges)

  claim identical(result.limits, limits) and identical(result.nearby.value, nearby)
  claim every feature in result.features { has_its_cycle(feature, nearby) }
  claim every table: List<List<F64>> {
    if rips.is_graph_of(nearby, table, limits.max_scale) { is_barcode_of(result, table) }
  } by {
    if rips.is_graph_of(nearby, table, limits.max_scale) {
      counts_are_the_datas(result, nearby, table, budget)
      holes_are_the_datas(result, nearby, table)
    }
  }

  History { bars: unsorted, steps } = sweep.run(graph, budget)

  // The bars come in order of death, which a stable sort keeps. `clusters.members_of_each` has to
  // give the same order, since a cluster's outline is looked up there by its position here.
  var bars = unsorted
  bars.sort_by(bar => (bar.origin.dimension, bar.birth))
  var finder = Finder.new(graph)
  features = bars.map(bar => feature_of(graph, bar, edit finder))
  prove every scale: F64 { counts_agree(features, steps, limits.max_dimension, scale) } by {
    weigh_bars(bars, features, scale)
    weigh_features(features, scale)
    weigh_steps(steps, limits.max_dimension, scale)
  }

  Barcode {
    features,
    limits: budget.limits,
    steps,
    nearby: Frozen.of(graph),
    bars: Frozen.of(bars),
  }
}

fn feature_of(nearby: Graph, bar: Bar, edit finder: Finder) -> Feature {
  claim describes(result, bar)
  claim if ledger.is_dated(bar.origin, bar.birth, nearby.edges)
      and sweep.is_hole_for_life(bar, nearby) {
    has_its_cycle(result, nearby)
  } by {
    lasts_until_death(bar, nearby)
  }

  kind = Kind.all[bar.origin.dimension]
  cycle = if kind == :loop { finder.closed_by(nearby, bar.origin.number) } else { [] }
  Feature { kind, birth: bar.birth, death: bar.death, cycle }
}

// The features that live for longer than the noise threshold, in the order of `features`. An
// open-ended one that was born less than the threshold before the scale limit is left out, since it
// could still turn out to be noise.
pub fn Barcode.outlasting(self, threshold: Scale) -> List<Feature> {
  claim identical(
    result,
    @features.filter(feature => is_known_to_outlast(feature, threshold, @limits.max_scale)),
  )

  // No feature that's kept dies within the threshold, and none that's dropped was ever seen alive
  // past it.
  claim every feature in result {
    if feature.death is :at(death) { death - feature.birth > threshold }
  }

  claim every feature in @features {
    every scale: F64 {
      if feature.is_alive_at(scale)
          and scale <= @limits.max_scale
          and scale - feature.birth > threshold {
        result.has(feature)
      }
    }
  }

  @features.filter(feature => feature.outlasts(threshold, @limits.max_scale))
}

// Where the features that `outlasting` gives are in `features`, ascending, to pass to `outlines`.
pub fn Barcode.positions_outlasting(self, threshold: Scale) -> List<Size> {
  claim every j in 0..result.size {
    result[j] < @features.size and every i in 0..j { result[i] < result[j] }
  }

  claim every position, feature in @features {
    result.has(position) == is_known_to_outlast(feature, threshold, @limits.max_scale)
  }

  var positions = List<Size>()
  for position, feature in @features {
    if feature.outlasts(threshold, @limits.max_scale) { positions.push(position) }
  }

  positions
}

fn Feature.outlasts(self, threshold: Scale, max_scale: Scale) -> Bool {
  match @death {
    :at(death) => death - @birth > threshold
    // It's alive at the limit, so it lives for longer than this.
    :open_ended => max_scale - @birth >= threshold
  }
}

// The outline of the feature at each of these positions in `features`. They're picked by position
// because two features can be equal, and yet be in different places. Each call builds the simplices
// again as far as it needs, so ask for all that you want at once.
pub fn Barcode.outlines(self, positions: [Size]) -> List<Outline> {
  require every position in positions { position < @features.size }

  outlines.find(@nearby.value, @features, @bars.value, positions)
}

// The members of each cluster that's alive at a scale, ascending, in order of their first members.
pub fn Barcode.groups(self, scale: F64) -> List<List<Size>> {
  claim scale >= 0.0 or result.is_empty()
  claim every table: List<List<F64>> {
    if rips.is_graph_of(@nearby.value, table, @limits.max_scale) and scale >= 0.0 {
      rips.are_groups(table, result, reached(@limits, scale))
    }
  } by {
    if rips.is_graph_of(@nearby.value, table, @limits.max_scale) and scale >= 0.0 {
      groups_are_the_datas(self, table, scale, result)
    }
  }

  if scale >= 0.0 { clusters.groups_at(@nearby.value, scale) } else { [] }
}

// The number of features of one kind that are alive at a scale, which is its Betti number.
pub fn Barcode.count_alive(self, kind: Kind, scale: F64) -> Int {
  claim result == alive_at(@features, kind, scale)

  @features.count(feature => feature.kind == kind and feature.is_alive_at(scale))
}

// The number of simplices of one dimension that have been built by a scale.
pub fn Barcode.count_simplices(self, dimension: Dimension, scale: F64) -> Int {
  claim result == built_by(@steps, dimension, scale)

  @steps.sum(step => if step.scale <= scale { step.simplices[dimension] } else { 0 })
}

// The number of simplices of dimension `limits.max_dimension` that have been built by a scale, and
// ended no feature. Each starts a feature of that dimension, which only a larger simplex could end.
// Those say nothing about the data and aren't listed, but they're the alternating count's last
// term.
pub fn Barcode.count_leftovers(self, scale: F64) -> Int {
  claim result == leftovers_by(@steps, scale)

  @steps.sum(step => if step.scale <= scale { step.leftovers } else { 0 })
}

// The claims above are written in these terms.

// Nothing is built past the scale limit.
spec fn reached(limits: Limits, scale: F64) -> F64 {
  if scale <= limits.max_scale { scale } else { limits.max_scale }
}

spec fn has_other_limits_of(barcode: Barcode, limits: Limits) -> Bool {
  identical(barcode.limits, Limits { ..limits, max_scale: barcode.limits.max_scale })
}

// Up to its own scale limit, it's true of the table, which fits the size limit.
spec fn is_barcode_of(barcode: Barcode, table: [List<F64>]) -> Bool {
  has_counts_of(barcode, table)
    and has_holes_of(barcode, table)
    and rips.is_graph_of(barcode.nearby.value, table, barcode.limits.max_scale)
    and fits_throughout(table, barcode.limits)
}

// Past the scale limit, the counts are those at the limit.
spec fn has_counts_of(barcode: Barcode, table: [List<F64>]) -> Bool {
  every dimension: Dimension {
    every scale: Scale {
      built_by(barcode.steps, dimension, scale)
        == if dimension <= barcode.limits.max_dimension {
          rips.simplices(table, dimension, reached(barcode.limits, scale))
        } else {
          0
        }
    }
  }
}

// Each loop's cycle goes around a hole at every scale at which that loop is alive.
spec fn has_holes_of(barcode: Barcode, table: [List<F64>]) -> Bool {
  every feature in barcode.features {
    every scale: Scale {
      if feature.kind == :loop
          and feature.is_alive_at(scale)
          and scale <= barcode.limits.max_scale {
        rips.is_around_a_hole(table, feature.cycle, scale)
      }
    }
  }
}

spec fn fits(table: [List<F64>], limits: Limits, scale: F64) -> Bool {
  rips.size_up_to(table, limits.max_dimension, scale) <= limits.max_simplices
}

spec fn fits_throughout(table: [List<F64>], limits: Limits) -> Bool {
  every scale: Scale {
    if scale <= limits.max_scale { fits(table, limits, scale) }
  }
}

// The data is too large at the scale limit, and the refusal has the least scale at which it is.
spec fn is_true_of(refusal: TooLarge, table: [List<F64>], limits: Limits) -> Bool {
  refusal.max_simplices == limits.max_simplices
    and refusal.scale <= limits.max_scale
    and every scale: Scale {
      if scale <= limits.max_scale { fits(table, limits, scale) == (scale < refusal.scale) }
    }
}

// The scale is under the limit that was given, and is 0 or some pair's distance. The data is too
// large at every longer distance within that limit.
spec fn is_furthest(scale: F64, table: [List<F64>], limits: Limits) -> Bool {
  scale < limits.max_scale
    and (scale == 0.0 or rips.has_length(table, scale))
    and every longer: Scale {
      if rips.has_length(table, longer) and scale < longer <= limits.max_scale {
        not fits(table, limits, longer)
      }
    }
}

spec fn is_known_to_outlast(feature: Feature, threshold: F64, max_scale: F64) -> Bool {
  if feature.death is :at(death) {
    death - feature.birth > threshold
  } else {
    max_scale - feature.birth >= threshold
  }
}

// Leftovers count as features of the highest dimension that's built.
spec fn counts_agree(features: [Feature], steps: [Step], max_dimension: Int, scale: F64) -> Bool {
  alive = alive_at(features, :cluster, scale)
    - alive_at(features, :loop, scale)
    + alive_at(features, :void, scale)
  built = built_by(steps, 0, scale)
    - built_by(steps, 1, scale)
    + built_by(steps, 2, scale)
    - built_by(steps, 3, scale)
  leftovers = leftovers_by(steps, scale)
  built == if max_dimension == 2 { alive + leftovers } else { alive - leftovers }
}

spec fn alive_at(features: [Feature], kind: Kind, scale: F64) -> Int {
  features.count(feature => feature.kind == kind and feature.is_alive_at(scale))
}

spec fn leftovers_by(steps: [Step], scale: F64) -> Int {
  steps.sum(step => if step.scale <= scale { step.leftovers } else { 0 })
}
