// Carries what's proved of the ledger's bars and steps over to a Barcode's features and counts,
// and what's proved of the graph over to the data.

part of holes

spec fn describes(feature: Feature, bar: Bar) -> Bool {
  feature.kind.dimension == bar.origin.dimension
    and identical(feature.birth, bar.birth)
    and identical(feature.death, bar.death)
}

spec fn has_its_cycle(feature: Feature, nearby: Graph) -> Bool {
  feature.kind != :loop or any number, edge in nearby.edges {
    edge.length == feature.birth
      and cycles.is_cycle(feature.cycle, nearby.edges, number)
      and is_hole_until(feature.death, nearby, number)
  }
}

spec fn is_hole_until(death: Death, nearby: Graph, edge: Int) -> Bool {
  every scale: Scale {
    if death.is_after(scale) { has_hole(nearby, edge, nearby.edges_at(scale)) }
  }
}

proof fn lasts_until_death(bar: Bar, nearby: Graph) {
  require sweep.is_hole_for_life(bar, nearby)

  claim bar.origin.dimension != 1 or is_hole_until(bar.death, nearby, bar.origin.number)

  prove every count in 0..nearby.edges.size + 1 {
    every fewer in 0..count + 1 {
      if has_hole(nearby, bar.origin.number, count) { has_hole(nearby, bar.origin.number, fewer) }
    }
  } by {
    had_hole_before(nearby, bar.origin.number, count, fewer)
  }
}

spec fn Feature.weight(self, scale: F64) -> Int {
  if @is_alive_at(scale) { ledger.sign(@kind.dimension) } else { 0 }
}

proof fn weigh_bars(bars: [Bar], features: [Feature], scale: F64) {
  require features.size == bars.size, every i, bar in bars { describes(features[i], bar) }

  claim bars.sum(bar => bar.weight(scale)) == features.sum(feature => feature.weight(scale))
}

proof fn weigh_features(features: [Feature], scale: F64) {
  claim features.sum(feature => feature.weight(scale))
    == alive_at(features, :cluster, scale)
      - alive_at(features, :loop, scale)
      + alive_at(features, :void, scale)
}

proof fn weigh_steps(steps: [Step], max_dimension: Int, scale: F64) {
  claim steps.sum(step => step.weight(max_dimension, scale))
    == built_by(steps, 0, scale)
      - built_by(steps, 1, scale)
      + built_by(steps, 2, scale)
      - built_by(steps, 3, scale)
      - if max_dimension == 2 { leftovers_by(steps, scale) } else { -leftovers_by(steps, scale) }
}

proof fn counts_are_the_datas(barcode: Barcode, nearby: Graph, table: [List<F64>], budget: Budget) {
  spec limits = barcode.limits

  require rips.is_graph_of(nearby, table, limits.max_scale)
  require sweep.are_counts_of(barcode.steps, nearby, limits.max_dimension)
  require identical(budget.limits, limits), table.size == budget.item_count
  require budget.allows(nearby.edges)

  claim has_counts_of(barcode, table) and fits_throughout(table, limits)

  prove every scale: Scale {
    every dimension in 0..4 {
      if scale <= limits.max_scale {
        simplices_of(table.size, nearby.edges, dimension, nearby.edges_at(scale))
          == rips.simplices(table, dimension, scale)
      }
    }
  } by {
    count = nearby.edges_at(scale)
    rips.none_is_invented(nearby.edges, count, table, limits.max_scale, dimension, scale)
    rips.none_is_missed(nearby.edges, count, table, dimension, scale)
  }

  prove every scale: Scale {
    if scale <= limits.max_scale { fits(table, limits, scale) }
  } by {
    fits_with_its_edges(nearby.edges, nearby.edges.size, table, budget, scale)
  }
}

// The data fits at a scale if all its edges at that scale are among some first ones that fit.
proof fn fits_with_its_edges(
  edges: [Edge],
  count: Int,
  table: [List<F64>],
  budget: Budget,
  scale: F64,
) {
  require table.size == budget.item_count, budget.fits(edges, count)
  require rips.are_complete(edges, table, scale)
  require every number, edge in edges { number < count or not edge.length <= scale }

  claim fits(table, budget.limits, scale)

  prove every dimension in 0..4 {
    rips.simplices(table, dimension, scale) <= simplices_of(table.size, edges, dimension, count)
  } by {
    rips.none_is_missed(edges, count, table, dimension, scale)
  }
}

proof fn holes_are_the_datas(barcode: Barcode, nearby: Graph, table: [List<F64>]) {
  spec limits = barcode.limits

  require rips.is_graph_of(nearby, table, limits.max_scale)
  require every feature in barcode.features { has_its_cycle(feature, nearby) }

  claim has_holes_of(barcode, table)

  prove every feature in barcode.features {
    every edge in 0..nearby.edges.size {
      every scale: Scale {
        if scale <= limits.max_scale
            and cycles.is_cycle(feature.cycle, nearby.edges, edge)
            and has_hole(nearby, edge, nearby.edges_at(scale)) {
          rips.is_around_a_hole(table, feature.cycle, scale)
        }
      }
    }
  } by {
    rips.hole_is_real(nearby, table, limits.max_scale, scale, edge, feature.cycle)
  }
}

proof fn groups_are_the_datas(
  barcode: Barcode,
  table: [List<F64>],
  scale: F64,
  groups: [List<Size>],
) {
  spec (nearby, limits) = (barcode.nearby.value, barcode.limits)
  spec count = nearby.edges_at(scale)

  require rips.is_graph_of(nearby, table, limits.max_scale), scale >= 0.0
  require paths.are_groups(groups, table.size, (a, b) => are_joined(nearby.edges, count, a, b))

  claim rips.are_groups(table, groups, reached(limits, scale))

  prove nearby.edges_at(reached(limits, scale)) == count
  rips.groups_are_real(nearby, table, limits.max_scale, reached(limits, scale), groups)
}

proof fn refusal_is_the_datas(
  refusal: TooLarge,
  edges: [Edge],
  table: [List<F64>],
  budget: Budget,
) {
  spec limits = budget.limits

  require is_by_length(edges), is_simple(edges, table.size), table.size == budget.item_count
  require rips.are_cut_at(refusal, edges, table, limits.max_scale)
  require budget.is_verdict_on(edges, refusal)

  claim is_true_of(refusal, table, limits)

  prove every scale: Scale {
    if scale < refusal.scale { fits(table, limits, scale) }
  } by {
    fits_with_its_edges(edges, edges.size - 1, table, budget, scale)
  }

  prove every scale: Scale {
    if scale >= refusal.scale { not fits(table, limits, scale) }
  } by {
    prove every dimension in 0..4 {
      simplices_of(table.size, edges, dimension, edges.size)
        <= rips.simplices(table, dimension, scale)
    } by {
      rips.none_is_invented(edges, edges.size, table, limits.max_scale, dimension, scale)
    }
  }
}
