import random
import ../holes { Limits }
import ./ledger { MaxDimension }

type Seed = Int where 0 <= it <= 1_000_000

fn room_for(item_count: Size, max_dimension: MaxDimension, max_simplices: Size) -> Budget {
  Budget { item_count, limits: Limits { max_scale: 1.0, max_simplices, max_dimension } }
}

// Most of the pairs of 12 items, in any order.
fn edges_from(seed: Seed) -> List<Edge> {
  var rng = random.new(seed), edges = List<Edge>()
  for b in 0..12 {
    for a in 0..b { edges.push(Edge { a, b, length: 1.0 }) }
  }

  rng.shuffle(edit edges)
  edges.truncate(55)
  edges
}

// Tries every set of items, as a number with a bit for each, for the edge that completes it.
fn sizes_after_each(edges: [Edge], item_count: Size, max_dimension: MaxDimension) -> List<Size> {
  var sizes = List.filled(edges.size, item_count)
  for set in u64(0)..1 << 12 {
    corners = Int(set.count_ones())
    if corners < 2 or corners > max_dimension + 1 { continue }
    var missing = corners * (corners - 1) / 2
    for number, edge in edges {
      if ((set >> edge.a) & (set >> edge.b) & 1) == 1 { missing -= 1 }
      if missing == 0 { sizes[number] += 1 }
    }
  }

  sizes
}

// The other items have no edges. With more of them, it takes more neighbors to be a hub.
test "the edges that fit are those before the first that goes over the limit" (seed: Seed) {
  set_time_limit(120s)
  edges = edges_from(seed)
  item_count = each(12, 1_400, 3_100)
  max_dimension = each(1..4)
  for number, size in sizes_after_each(edges, item_count, max_dimension) {
    expect count_fitting(edges, room_for(item_count, max_dimension, size)) == number + 1
    expect count_fitting(edges, room_for(item_count, max_dimension, size - 1)) == number
  }
}

test "edges surely fit only if they do fit" (seed: Seed, max_dimension: MaxDimension) {
  edges = edges_from(seed)
  for number, size in sizes_after_each(edges, 12, max_dimension) {
    expect not surely_fit(edges[..number + 1], room_for(12, max_dimension, size - 1))
    expect surely_fit(edges[..number + 1], room_for(12, max_dimension, 3_000))
  }
}
