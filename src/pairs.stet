// Measures every pair of items, and keeps those that are near enough to join.

import ./graph { Edge, Scale, has_no_repeats, is_by_length, is_near, is_simple }

// The distance function returned NaN or a negative number for the items at these two positions.
pub data BadDistance { first: Size, second: Size, distance: F64 }

BadDistance is Shown {
  fn text(self) -> Text {
    "the distance between items {@first} and {@second} is {@distance}, but has to be 0 or more"
  }
}

// Measures each pair once, and returns the edges of up to max_scale, shortest first. If there are
// more than max_edges, it returns that many of the shortest, and never holds much over twice as
// many.
pub fn measure<E>(
  item_count: Size,
  max_scale: Scale,
  max_edges: Size,
  distance: fn(Size, Size) -> F64 fails E,
) -> List<Edge> fails E | BadDistance {
  // A claim or an invariant that calls `distance` says nothing if that has side effects. So these
  // facts, which a `proved require` needs for every caller, are kept apart from those that do.
  claim if succeeds { is_by_length(result) and is_simple(result, item_count) }
  claim if succeeds {
    every edge in result { is_near(edge.length, max_scale) }
  }

  claim if succeeds {
    every edge in result {
      distance(edge.a, edge.b) returns length and length == edge.length
    }
  }

  // No distance is bad, and a pair that's near enough is only left out to make room for pairs that
  // are no further apart.
  claim if succeeds {
    every b in 0..item_count {
      every a in 0..b {
        distance(a, b) returns length and accounts_for(result, max_scale, max_edges, a, b, length)
      }
    }
  }

  // If the distance function doesn't fail, the only failure is to report a distance that's bad.
  claim if every b in 0..item_count {
    every a in 0..b { distance(a, b) returns _ }
  } {
    succeeds
      or (fails BadDistance(bad)
        and bad.first < bad.second < item_count
        and identical(distance(bad.first, bad.second), bad.distance)
        and not bad.distance >= 0.0)
  }

  // An infinite distance is always too far.
  var nearest = Nearest { max_scale, max_edges, cutoff: min(max_scale, F64.max_value()) }
  for a in 0..item_count {
    invariant nearest.max_scale == max_scale and nearest.max_edges == max_edges
    invariant every edge in nearest.edges { edge.a < a and edge.a < edge.b < item_count }
    invariant every edge in nearest.edges {
      distance(edge.a, edge.b) returns known and known == edge.length
    }

    invariant every second in 0..item_count {
      every first in 0..min(a, second) {
        distance(first, second) returns known and nearest.has_seen(first, second, known)
      }
    }

    for b in a + 1..item_count {
      invariant nearest.max_scale == max_scale and nearest.max_edges == max_edges
      invariant every edge in nearest.edges {
        (edge.a < a or (edge.a == a and edge.b < b)) and edge.a < edge.b < item_count
      }

      invariant every edge in nearest.edges {
        distance(edge.a, edge.b) returns known and known == edge.length
      }

      invariant every second in 0..item_count {
        every first in 0..min(a, second) {
          distance(first, second) returns known and nearest.has_seen(first, second, known)
        }
      }

      invariant every second in a + 1..b {
        distance(a, second) returns known and nearest.has_seen(a, second, known)
      }

      length = distance(a, b)
      if length > nearest.cutoff { continue }
      if not length >= 0.0 { fail BadDistance { first: a, second: b, distance: length } }
      nearest.add(Edge { a, b, length: length.abs() })  // This turns -0 into 0.
    }
  }

  nearest.finish()
}

// The edges that have been found so far. None that's longer than the cutoff is needed.
type Nearest { max_scale: Scale, max_edges: Size, cutoff: Scale, edges: List<Edge> = [] }
  claim has_no_repeats(@edges) and every edge in @edges { edge.length <= @cutoff }
  claim is_near(@cutoff, @max_scale)
  claim @cutoff == min(@max_scale, F64.max_value()) or @edges.size >= @max_edges

fn Nearest.add(edit self, edge: Edge) {
  proved require edge.length <= @cutoff
    and every other in @edges { other.a != edge.a or other.b != edge.b }

  claim @max_scale == old @max_scale and @max_edges == old @max_edges
  claim every kept in @edges {
    identical(kept, edge) or any earlier in old @edges { identical(kept, earlier) }
  }

  claim every length: F64 {
    if length == edge.length { @has_seen(edge.a, edge.b, length) }
  }

  claim every a: Size {
    every b: Size {
      every length: F64 {
        if (old self).has_seen(a, b, length) { @has_seen(a, b, length) }
      }
    }
  }

  @edges.push(edge)
  if @edges.size > 2 * @max_edges {
    keep_shortest(edit @edges, @max_edges)
    if @edges.last() is some(longest) { @cutoff = longest.length }
  }
}

fn Nearest.finish(take self) -> List<Edge> {
  claim is_by_length(result) and has_no_repeats(result)
  claim every kept in result {
    is_near(kept.length, @max_scale) and any earlier in @edges { identical(kept, earlier) }
  }

  claim every a: Size {
    every b: Size {
      every length: F64 {
        if @has_seen(a, b, length) { accounts_for(result, @max_scale, @max_edges, a, b, length) }
      }
    }
  }

  var edges = take @edges
  keep_shortest(edit edges, @max_edges)
  edges
}

fn keep_shortest(edit edges: List<Edge>, count: Size) {
  claim is_by_length(edges) and edges.size == min(count, old edges.size)
  claim if has_no_repeats(old edges) { has_no_repeats(edges) }
  claim every edge in edges {
    any kept in old edges { identical(edge, kept) }
  }

  claim every edge in old edges {
    has_edge(edges, edge.a, edge.b, edge.length) or is_full(edges, count, edge.length)
  }

  edges.sort_by(edge => edge.length)
  edges.truncate(count)
}

// The claims above are written in these terms.

pub spec fn has_edge(edges: [Edge], a: Int, b: Int, length: F64) -> Bool {
  any edge in edges { edge.a == a and edge.b == b and edge.length == length }
}

// There's no room for an edge of this length.
pub spec fn is_full(edges: [Edge], max_edges: Int, length: F64) -> Bool {
  edges.size == max_edges and every edge in edges { edge.length <= length }
}

// The pair's distance is good. If it's near enough, it has an edge or else there's no room for one.
pub spec fn accounts_for(
  edges: [Edge],
  max_scale: F64,
  max_edges: Int,
  a: Int,
  b: Int,
  length: F64,
) -> Bool {
  length >= 0.0
    and (not is_near(length, max_scale)
      or has_edge(edges, a, b, length)
      or is_full(edges, max_edges, length))
}

// The pair's distance is good, and it has an edge unless it's known not to be needed.
spec fn Nearest.has_seen(self, a: Int, b: Int, length: F64) -> Bool {
  length >= 0.0
    and (not is_near(length, @max_scale)
      or has_edge(@edges, a, b, length)
      or @max_edges == 0
      or (@edges.size >= @max_edges and @cutoff <= length))
}
