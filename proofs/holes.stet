// Carries what's proved of the ledger's bars and steps over to a Barcode's features and counts,
// and what's proved of the graph over to the data.

part of holes

spec fn describes(feature: Feature, bar: Bar) -> Bool {
  feature.kind.dimension == bar.origin.dimension
    and identical(feature.birth, bar.birth)
    and identical(feature.death, bar.death)
}

spec fn has_its_cycle(feature: Feature, nearby: Graph) -> Bool {
  feature.kind != :loop or any number, edge in nearby.edges {
    edge.length == feature.birth
      and cycles.is_cycle(feature.cycle, nearby.edges, number)
      and is_hole_until(feature.death, nearby, number)
  }
}

spec fn is_hole_until(death: Death, nearby: Graph, edge: Int) -> Bool {
  every scale: Scale {
    if death.is_after(scale) { has_hole(nearby, edge, nearby.edges_at(scale)) }
  }
}

proof fn lasts_until_death(bar: Bar, nearby: Graph) {
  require sweep.is_hole_for_life(bar, nearby)

  claim bar.origin.dimension != 1 or is_hole_until(bar.death, nearby, bar.origin.number)

  prove every count in 0..nearby.edges.size + 1 {
    every fewer in 0..count + 1 {
      if has_hole(nearby, bar.origin.number, count) { has_hole(nearby, bar.origin.number, fewer) }
    }
  } by {
    had_hole_before(nearby, bar.origin.number, count, fewer)
  }
}

spec fn Feature.weight(self, scale: F64) -> Int {
  if @is_alive_at(scale) { ledger.sign(@kind.dimension) } else { 0 }
}

proof fn weigh_bars(bars: [Bar], features: [Feature], scale: F64) {
  require features.size == bars.size, every i, bar in bars { describes(features[i], bar) }

  claim bars.sum(bar => bar.weight(scale)) == features.sum(feature => feature.weight(scale))
}

proof fn weigh_features(features: [Feature], scale: F64) {
  claim features.sum(feature => feature.weight(scale))
    == alive_at(features, :cluster, scale)
      - alive_at(features, :loop, scale)
      + alive_at(features, :void, scale)
}

proof fn weigh_steps(steps: [Step], max_dimension: Int, scale: F64) {
  claim steps.sum(step => step.weight(max_dimension, scale))
    == built_by(steps, 0, scale)
      - built_by(steps, 1, scale)
      + built_by(steps, 2, scale)
      - built_by(steps, 3, scale)
      - if max_dimension == 2 { leftovers_by(steps, scale) } else { -leftovers_by(steps, scale) }
}

// It has all the table's edges within the scale limit.
spec fn is_measured(nearby: Graph, table: [List<F64>], limits: Limits) -> Bool {
  rips.is_measured(nearby, table, limits.max_scale, false)
}

// It has the shortest of them.
spec fn is_cut_from(nearby: Graph, table: [List<F64>], limits: Limits) -> Bool {
  rips.is_measured(nearby, table, limits.max_scale, true)
}

// Within some first edges that fit, and short of any cut, the graph's simplices are the data's.
proof fn nothing_is_lost(
  nearby: Graph,
  table: [List<F64>],
  budget: Budget,
  is_cut: Bool,
  fitting: Int,
  scale: F64,
) {
  spec count = nearby.edges_at(scale)
  spec limits = budget.limits

  require rips.is_measured(nearby, table, limits.max_scale, is_cut), scale <= limits.max_scale
  require table.size == budget.item_count, budget.fits(nearby.edges, fitting)
  require count <= fitting, not is_cut or fitting < nearby.edges.size

  claim fits(table, limits, scale) and every dimension in 0..4 {
    nearby.simplices(dimension, count) == rips.simplices(table, dimension, scale)
  }

  more_edges(budget, nearby.edges, count, nearby.edges, fitting)
  prove every dimension in 0..4 {
    nearby.simplices(dimension, count) == rips.simplices(table, dimension, scale)
  } by {
    rips.none_is_missed(nearby, table, limits.max_scale, is_cut, dimension, scale)
  }
}

proof fn counts_are_the_datas(barcode: Barcode, nearby: Graph, table: [List<F64>], budget: Budget) {
  spec limits = barcode.limits

  require is_measured(nearby, table, limits)
  require sweep.are_counts_of(barcode.steps, nearby, limits.max_dimension)
  require identical(budget.limits, limits),
    table.size == budget.item_count,
    budget.allows(nearby.edges)

  claim has_counts_of(barcode, table) and fits_throughout(table, limits)

  prove every scale: Scale {
    if scale <= limits.max_scale {
      fits(table, limits, scale) and every dimension in 0..4 {
        nearby.simplices(dimension, nearby.edges_at(scale))
          == rips.simplices(table, dimension, scale)
      }
    }
  } by {
    nothing_is_lost(nearby, table, budget, false, nearby.edges.size, scale)
  }
}

proof fn holes_are_the_datas(barcode: Barcode, nearby: Graph, table: [List<F64>]) {
  spec limits = barcode.limits

  require is_measured(nearby, table, limits)
  require every feature in barcode.features { has_its_cycle(feature, nearby) }

  claim has_holes_of(barcode, table)

  prove every feature in barcode.features {
    every edge in 0..nearby.edges.size {
      every scale: Scale {
        if scale <= limits.max_scale
            and cycles.is_cycle(feature.cycle, nearby.edges, edge)
            and has_hole(nearby, edge, nearby.edges_at(scale)) {
          rips.is_around_a_hole(table, feature.cycle, scale)
        }
      }
    }
  } by {
    rips.hole_is_real(nearby, table, limits.max_scale, scale, edge, feature.cycle)
  }
}

proof fn groups_are_the_datas(
  barcode: Barcode,
  table: [List<F64>],
  scale: F64,
  groups: [List<Size>],
) {
  spec (nearby, limits) = (barcode.nearby.value, barcode.limits)
  spec count = nearby.edges_at(scale)

  require has_edges_of(barcode, table), scale >= 0.0
  require paths.are_groups(groups, table.size, (a, b) => are_joined(nearby.edges, count, a, b))

  claim rips.are_groups(table, groups, reached(limits, scale))

  prove nearby.edges_at(reached(limits, scale)) == count
  rips.groups_are_real(nearby, table, limits.max_scale, reached(limits, scale), groups)
}

proof fn refusal_is_the_datas(
  refusal: TooLarge,
  nearby: Graph,
  table: [List<F64>],
  budget: Budget,
) {
  spec limits = budget.limits

  require is_cut_from(nearby, table, limits)
  require table.size == budget.item_count, budget.is_verdict_on(nearby.edges, refusal)

  claim is_true_of(refusal, table, limits)

  prove every scale: Scale {
    if scale < refusal.scale { fits(table, limits, scale) }
  } by {
    nothing_is_lost(nearby, table, budget, true, nearby.edges.size - 1, scale)
  }

  prove every scale: Scale {
    if scale >= refusal.scale { not fits(table, limits, scale) }
  } by {
    prove every dimension in 0..4 {
      nearby.simplices(dimension, nearby.edges.size) <= rips.simplices(table, dimension, scale)
    } by {
      rips.none_is_invented(
        nearby, table, limits.max_scale, true, dimension, nearby.edges.size, scale,
      )
    }
  }
}

// Dropping the longer edges leaves what measuring again with a lower scale limit would find.
proof fn shorter_is_measured(
  nearby: Graph,
  shorter: Graph,
  table: [List<F64>],
  limits: Limits,
  max_scale: Scale,
) {
  require is_cut_from(nearby, table, limits), max_scale <= limits.max_scale
  require any edge in nearby.edges { edge.length > max_scale }
  require shorter.links.size == nearby.links.size
  require identical(shorter.edges, nearby.edges[..nearby.edges_at(max_scale)])

  claim is_measured(shorter, table, Limits { ..limits, max_scale })
}

// The edges are cut off at the refusal's scale, so none below it was left out.
proof fn none_further_fits(
  refusal: TooLarge,
  nearby: Graph,
  table: [List<F64>],
  limits: Limits,
  scale: Scale,
) {
  require is_cut_from(nearby, table, limits), is_true_of(refusal, table, limits)
  require scale < refusal.scale, any edge in nearby.edges { edge.length == refusal.scale }
  require scale == 0.0 or any edge in nearby.edges { edge.length == scale }
  require every edge in nearby.edges { edge.length <= scale or edge.length >= refusal.scale }

  claim is_furthest(scale, table, limits)
}
