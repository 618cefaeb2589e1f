// Measures every pair of items, keeps those that are near enough to join, and decides whether the
// data is too large. It counts as it goes, so as to drop the edges that can no longer fit.

import ./budget { Budget, TooLarge, more_edges }
import ./graph { Edge, Scale, is_by_length, is_near, is_simple }
import ./tally

// The distance function returned NaN or a negative number for the items at these two positions.
pub data BadDistance { first: Size, second: Size, distance: F64 }

BadDistance is Shown {
  fn text(self) -> Text {
    "the distance between items {@first} and {@second} is {@distance}, but has to be 0 or more"
  }
}

// Edges, shortest first. If there's a refusal, they end at the first that goes over the size limit.
pub data Measured { edges: List<Edge>, refusal: TooLarge? }

// Measures each pair once, and returns the edges within the scale limit, as far as they fit.
pub fn measure<E>(budget: Budget, distance: fn(Size, Size) -> F64 fails E) -> Measured
    fails E | BadDistance {
  spec item_count = budget.item_count
  spec max_scale = budget.limits.max_scale

  // A claim or an invariant that calls `distance` says nothing if that has side effects. So these
  // facts, which a `proved require` needs for every caller, are kept apart from those that do.
  claim if succeeds {
    is_by_length(result.edges) and is_simple(result.edges, item_count)
  }

  claim if succeeds { budget.is_verdict_on(result.edges, result.refusal) }
  claim if succeeds {
    every edge in result.edges { is_near(edge.length, max_scale) }
  }

  claim if succeeds {
    every edge in result.edges {
      distance(edge.a, edge.b) returns length and length == edge.length
    }
  }

  // No distance is bad, and a pair that's near enough is only left out if pairs that are no
  // further apart are already too many.
  claim if succeeds {
    every b in 0..item_count {
      every a in 0..b {
        distance(a, b) returns length
          and accounts_for(result.edges, max_scale, result.refusal, a, b, length)
      }
    }
  }

  // If the distance function doesn't fail, the only failure is to report a distance that's bad.
  claim if every b in 0..item_count {
    every a in 0..b { distance(a, b) returns _ }
  } {
    succeeds
      or (fails BadDistance(bad)
        and bad.first < bad.second < item_count
        and identical(distance(bad.first, bad.second), bad.distance)
        and not bad.distance >= 0.0)
  }

  var nearest = Nearest.new(budget)
  for a in 0..budget.item_count {
    invariant identical(nearest.budget, budget)
    invariant every edge in nearest.edges { edge.a < a and edge.a < edge.b < item_count }
    invariant every edge in nearest.edges {
      distance(edge.a, edge.b) returns known and known == edge.length
    }

    invariant every second in 0..item_count {
      every first in 0..min(a, second) {
        distance(first, second) returns known and nearest.has_seen(first, second, known)
      }
    }

    for b in a + 1..budget.item_count {
      invariant identical(nearest.budget, budget)
      invariant every edge in nearest.edges {
        (edge.a < a or (edge.a == a and edge.b < b)) and edge.a < edge.b < item_count
      }

      invariant every edge in nearest.edges {
        distance(edge.a, edge.b) returns known and known == edge.length
      }

      invariant every second in 0..item_count {
        every first in 0..min(a, second) {
          distance(first, second) returns known and nearest.has_seen(first, second, known)
        }
      }

      invariant every second in a + 1..b {
        distance(a, second) returns known and nearest.has_seen(a, second, known)
      }

      length = distance(a, b)
      if length > nearest.cutoff { continue }
      if not length >= 0.0 { fail BadDistance { first: a, second: b, distance: length } }
      nearest.add(Edge { a, b, length: length.abs() })  // This turns -0 into 0.
    }
  }

  nearest.finish()
}

// The edges that have been found so far.
type Nearest {
  budget: Budget,
  edges: List<Edge> = [],
  // The latest refusal, once the edges are known not to fit. Later pairs may lower its scale.
  refusal: TooLarge? = none,
  // No edge that's longer than this is needed. After a refusal, nor is another that's as long.
  cutoff: Scale,
  // How many edges it may hold before it next checks whether they fit.
  capacity: Size,
}
  claim is_simple(@edges, @budget.item_count) and every edge in @edges { edge.length <= @cutoff }
  claim is_near(@cutoff, @budget.limits.max_scale)
  claim if @refusal is some(refusal) {
    @cutoff == refusal.scale and not @budget.allows(@edges)
  } else {
    @cutoff == min(@budget.limits.max_scale, F64.max_value())
  }

fn Nearest.new(budget: Budget) -> Nearest {
  // An infinite distance is always too far.
  cutoff = min(budget.limits.max_scale, F64.max_value())
  Nearest { budget, cutoff, capacity: capacity_after(0, budget) }
}

// Each check may count up to the size limit. So that an unlucky order of items can't make those
// counts far outweigh the measuring, it first collects an edge for every so many simplices allowed.
const simplices_per_edge_held = 16

// How many edges to hold, when the last check left this many.
fn capacity_after(edge_count: Size, budget: Budget) -> Size {
  max(2 * edge_count, budget.limits.max_simplices / simplices_per_edge_held)
}

fn Nearest.add(edit self, edge: Edge) {
  proved require edge.length <= @cutoff
    and edge.a < edge.b < @budget.item_count
    and every other in @edges { other.a != edge.a or other.b != edge.b }

  claim identical(@budget, old @budget)
  claim every kept in @edges {
    identical(kept, edge) or any earlier in old @edges { identical(kept, earlier) }
  }

  claim every length: F64 {
    if length == edge.length { @has_seen(edge.a, edge.b, length) }
  }

  claim every a: Size {
    every b: Size {
      every length: F64 {
        if (old self).has_seen(a, b, length) { @has_seen(a, b, length) }
      }
    }
  }

  if @refusal is not none and edge.length == @cutoff { return }
  @edges.push(edge)
  proof more_edges(@budget, old @edges, old @edges.size, @edges, @edges.size)
  if @edges.size > @capacity {
    @drop_what_cannot_fit()
    @capacity = capacity_after(@edges.size, @budget)
  }
}

fn Nearest.drop_what_cannot_fit(edit self) {
  claim identical(@budget, old @budget)
  claim every kept in @edges {
    any earlier in old @edges { identical(kept, earlier) }
  }

  claim every a: Size {
    every b: Size {
      every length: F64 {
        if (old self).has_seen(a, b, length) { @has_seen(a, b, length) }
      }
    }
  }

  // This spares the sort, as well as the count.
  if tally.surely_fit(@edges, @budget) { return }

  if keep_shortest(edit @edges, @budget) is some(refusal) {
    @refusal = refusal
    @cutoff = refusal.scale
  }
}

fn Nearest.finish(take self) -> Measured {
  claim is_by_length(result.edges) and is_simple(result.edges, @budget.item_count)
  claim @budget.is_verdict_on(result.edges, result.refusal)
  claim every kept in result.edges {
    is_near(kept.length, @budget.limits.max_scale)
      and any earlier in @edges { identical(kept, earlier) }
  }

  claim every a: Size {
    every b: Size {
      every length: F64 {
        if @has_seen(a, b, length) {
          accounts_for(result.edges, @budget.limits.max_scale, result.refusal, a, b, length)
        }
      }
    }
  }

  var edges = take @edges
  refusal = keep_shortest(edit edges, @budget)
  Measured { edges, refusal }
}

fn keep_shortest(edit edges: List<Edge>, budget: Budget) -> TooLarge? {
  proved require is_simple(edges, budget.item_count)

  claim is_by_length(edges) and is_simple(edges, budget.item_count)
  claim budget.is_verdict_on(edges, result) and (result is none) == budget.allows(old edges)
  claim every edge in edges {
    any kept in old edges { identical(edge, kept) }
  }

  claim every edge in old edges {
    has_edge(edges, edge.a, edge.b, edge.length)
      or (result is some(refusal) and refusal.scale <= edge.length)
  }

  edges.sort_by(edge => edge.length)
  refusal = tally.trim(edit edges, budget)
  proof {
    more_edges(budget, edges, edges.size, old edges, old edges.size)
    if refusal is none {
      more_edges(budget, old edges, old edges.size, edges, edges.size)
    }
  }

  refusal
}

// The claims above are written in these terms.

pub spec fn has_edge(edges: [Edge], a: Int, b: Int, length: F64) -> Bool {
  any edge in edges { edge.a == a and edge.b == b and edge.length == length }
}

// The pair's distance is good. If it's near enough, it has an edge, unless the data is refused at
// or below its length.
pub spec fn accounts_for(
  edges: [Edge],
  max_scale: F64,
  refusal: TooLarge?,
  a: Int,
  b: Int,
  length: F64,
) -> Bool {
  length >= 0.0
    and (not is_near(length, max_scale)
      or has_edge(edges, a, b, length)
      or (refusal is some(too_large) and too_large.scale <= length))
}

spec fn Nearest.has_seen(self, a: Int, b: Int, length: F64) -> Bool {
  accounts_for(@edges, @budget.limits.max_scale, @refusal, a, b, length)
}
