// Carries what's proved of the ledger's bars and steps over to a Barcode's features and counts.

part of holes

spec fn describes(feature: Feature, bar: Bar) -> Bool {
  feature.kind.dimension == bar.origin.dimension
    and identical(feature.birth, bar.birth)
    and identical(feature.death, bar.death)
}

spec fn has_its_cycle(feature: Feature, nearby: Graph) -> Bool {
  feature.kind != :loop or any number, edge in nearby.edges {
    edge.length == feature.birth and cycles.is_cycle(feature.cycle, nearby.edges, number)
  }
}

spec fn Feature.weight(self, scale: F64) -> Int {
  if @is_alive_at(scale) { ledger.sign(@kind.dimension) } else { 0 }
}

proof fn weigh_bars(bars: [Bar], features: [Feature], scale: F64) {
  require features.size == bars.size, every i, bar in bars { describes(features[i], bar) }

  claim bars.sum(bar => bar.weight(scale)) == features.sum(feature => feature.weight(scale))
}

proof fn weigh_features(features: [Feature], scale: F64) {
  claim features.sum(feature => feature.weight(scale))
    == alive_at(features, :cluster, scale)
      - alive_at(features, :loop, scale)
      + alive_at(features, :void, scale)
}

proof fn weigh_steps(steps: [Step], max_dimension: Int, scale: F64) {
  claim steps.sum(step => step.weight(max_dimension, scale))
    == built_by(steps, 0, scale)
      - built_by(steps, 1, scale)
      + built_by(steps, 2, scale)
      - built_by(steps, 3, scale)
      - if max_dimension == 2 { leftovers_by(steps, scale) } else { -leftovers_by(steps, scale) }
}
