// Says what it is for data to fit the size limit, and what the caller is told if it doesn't.

import ../holes { Limits }
import ./cliques
import ./graph { Edge, Scale, are_joined, simplices_of }

// `scale` is the least at which there are more than `max_simplices`.
pub data TooLarge { max_simplices: Size, scale: Scale }

TooLarge is Shown {
  fn text(self) -> Text {
    "at scale {@scale} there are more simplices than max_simplices, which is {@max_simplices}"
  }
}

// The largest `max_scale` that keeps within the limit, or none if even 0 doesn't.
pub fn TooLarge.fitting_scale(self) -> Scale? {
  claim (result is none) == (@scale == 0.0)
  claim if result is some(fitting) {
    every scale: Scale { (scale <= fitting) == (scale < @scale) }
  }

  if @scale > 0.0 { Scale(@scale.nextafter(0.0)) } else { none }
}

// The limits of one call, with its number of items. Those alone fit, so only edges can go over.
pub data Budget { item_count: Size, limits: Limits } where item_count <= limits.max_simplices

// The claims about what fits are written in these terms.

// How many simplices the items make with the first `count` edges.
pub spec fn Budget.size_with(self, edges: [Edge], count: Int) -> Int {
  simplices_of(@item_count, edges, 0, count)
    + simplices_of(@item_count, edges, 1, count)
    + (if @limits.max_dimension >= 2 { simplices_of(@item_count, edges, 2, count) } else { 0 })
    + if @limits.max_dimension >= 3 { simplices_of(@item_count, edges, 3, count) } else { 0 }
}

pub spec fn Budget.fits(self, edges: [Edge], count: Int) -> Bool {
  @size_with(edges, count) <= @limits.max_simplices
}

pub spec fn Budget.allows(self, edges: [Edge]) -> Bool { @fits(edges, edges.size) }

// There's no refusal if the edges fit. Otherwise all but the last do, and it has that one's length.
pub spec fn Budget.is_verdict_on(self, edges: [Edge], verdict: TooLarge?) -> Bool {
  refusal = verdict else return @allows(edges)
  edges.size > 0
    and @fits(edges, edges.size - 1)
    and not @allows(edges)
    and refusal.max_simplices == @limits.max_simplices
    and refusal.scale == edges[edges.size - 1].length
}

// More edges never make fewer simplices, whatever order they're in.
pub proof fn more_edges(
  budget: Budget,
  few: [Edge],
  few_count: Int,
  many: [Edge],
  many_count: Int,
) {
  require every number, edge in few {
    number >= few_count or are_joined(many, many_count, edge.a, edge.b)
  }

  claim budget.size_with(few, few_count) <= budget.size_with(many, many_count)

  items = range_list(0, budget.item_count)
  prove every dimension in 0..4 {
    simplices_of(budget.item_count, few, dimension, few_count)
      <= simplices_of(budget.item_count, many, dimension, many_count)
  } by {
    cliques.grows(
      dimension + 1,
      items,
      (a, b) => are_joined(few, few_count, a, b),
      items,
      (a, b) => are_joined(many, many_count, a, b),
    )
  }
}
