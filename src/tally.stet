// Finds how many edges fit the size limit, by counting their simplices without building them. That
// takes about a tenth of the sweep's time at most, even where reducing is at its cheapest.

part proofs/tally

import bitset { BitSet }
import ./budget { Budget, TooLarge, more_edges }
import ./cliques
import ./graph {
  Edge, apexes_of, are_apexes_in, are_joined, cliques_of, edge_completes, is_simple,
  items_and_edges, simplices_of, starts_empty,
}

// If the edges don't fit, drops those after the first that goes over the limit, and returns the
// refusal. They have to come shortest first.
pub fn trim(edit edges: List<Edge>, budget: Budget) -> TooLarge? {
  proved require is_simple(edges, budget.item_count)

  claim edges.size <= old edges.size and identical(edges, (old edges)[..edges.size])
  claim budget.is_verdict_on(edges, result) and (result is not none or edges.size == old edges.size)

  fitting = count_fitting(edges, budget)
  scale = try edges.get(fitting)?.length
  spec all = edges
  edges.truncate(fitting + 1)
  proof {
    more_edges(budget, edges, fitting, all, fitting)
    more_edges(budget, all, fitting + 1, edges, fitting + 1)
  }

  TooLarge { max_simplices: budget.limits.max_simplices, scale }
}

// Returns how many of the first edges keep within the limit.
fn count_fitting(edges: [Edge], budget: Budget) -> Size {
  proved require is_simple(edges, budget.item_count)

  claim result <= edges.size and budget.fits(edges, result)
  claim result == edges.size or not budget.fits(edges, result + 1)

  if surely_fit(edges, budget) { return edges.size }

  var tally = Tally.new(budget.item_count), total: Int = budget.item_count
  proof starts_with_items(budget, edges)
  for number in 0..edges.size {
    invariant total == budget.size_with(edges, number) and total <= budget.limits.max_simplices

    total += tally.add_edge(budget, edges, number)
    if total > budget.limits.max_simplices { return number }
  }

  edges.size
}

// Whether the edges would fit even if each made as many simplices as its ends' degrees allow. This
// takes almost no time, and settles most data that's far under the limit.
pub fn surely_fit(edges: [Edge], budget: Budget) -> Bool {
  proved require is_simple(edges, budget.item_count)

  claim if result { budget.allows(edges) }

  var degrees = List.filled(budget.item_count, Size(0)), most: Int = budget.item_count
  for number, edge in edges {
    invariant budget.size_with(edges, number) <= most <= budget.limits.max_simplices
    invariant every item, degree in degrees { degree == degree_of(edges, number, item) }

    apexes = min(degrees[edge.a], degrees[edge.b])
    proof adds_at_most(budget, edges, number, apexes)
    most += 1
    if budget.limits.max_dimension >= 2 { most += apexes }
    if budget.limits.max_dimension == 3 { most += apexes * (apexes - 1) / 2 }
    if most > budget.limits.max_simplices { return false }

    degrees[edge.a] += 1
    degrees[edge.b] += 1
  }

  true
}

// An item is a hub once it has more than one neighbor for every so many items. A set takes a bit
// for each item, and a list takes 64 for each neighbor, so a hub's set is at most 4 times its list.
const items_per_hub_neighbor = 4 * 64

type Tally {
  neighbors: List<List<Size>>,
  // A hub has too many neighbors to go through for each of its simplices, so it gets a set of them
  // too.
  hubs: List<BitSet?>,
  // Scratch space for each item, which is all false between calls.
  is_marked: List<Bool>,
}
  claim @hubs.size == @neighbors.size and @is_marked.size == @neighbors.size
  claim every flag in @is_marked { not flag }
  claim every list in @neighbors { is_set_below(list, @neighbors.size) }
  claim every item, hub in @hubs {
    if hub is some(set) {
      every other: Size { set.has(other) == @neighbors[item].has(other) }
    }
  }

fn Tally.new(item_count: Size) -> Tally {
  claim result.neighbors.size == item_count and every list in result.neighbors { list.is_empty() }

  Tally {
    neighbors: List.filled(item_count, List<Size>()),
    hubs: List.filled(item_count, none),
    is_marked: List.filled(item_count, false),
  }
}

// Returns how many simplices the edge adds. It makes a triangle with each neighbor that its ends
// share, and a tetrahedron with each two of those that are joined.
fn Tally.add_edge(edit self, budget: Budget, edges: [Edge], number: Size) -> Int {
  proved require is_simple(edges, budget.item_count) and number < edges.size
  proved require budget.limits.max_dimension == 1 or @has_edges(budget.item_count, edges, number)

  claim budget.limits.max_dimension == 1 or @has_edges(budget.item_count, edges, number + 1)
  claim result == budget.size_with(edges, number + 1) - budget.size_with(edges, number)

  proof {
    items_and_edges(budget.item_count, edges, number)
    items_and_edges(budget.item_count, edges, number + 1)
  }

  if budget.limits.max_dimension == 1 { return 1 }

  Edge { a, b, .. } = edges[number]
  apexes = @shared_by(a, b)
  proof adds_exactly(budget, edges, number, as_ints(apexes))
  @add_neighbor(a, b)
  @add_neighbor(b, a)
  prove @has_edges(budget.item_count, edges, number + 1)
  proof joins_are_cliques(self, budget.item_count, edges, number + 1, apexes)
  1 + apexes.size + if budget.limits.max_dimension == 3 { @count_joins(apexes) } else { 0 }
}

fn Tally.add_neighbor(edit self, item: Size, neighbor: Size) {
  proved require max(item, neighbor) < @neighbors.size and not @neighbors[item].has(neighbor)

  claim @neighbors.size == old @neighbors.size
  claim every one, list in @neighbors {
    every other: Size {
      list.has(other) == ((old @neighbors)[one].has(other) or (one == item and other == neighbor))
    }
  }

  @neighbors[item].push(neighbor)
  if edit @hubs[item] is some(set) {
    set.add(neighbor)
  } else if @neighbors[item].size > @neighbors.size / items_per_hub_neighbor {
    @hubs[item] = BitSet.of(@neighbors[item])
  }
}

fn Tally.shared_by(edit self, a: Size, b: Size) -> List<Size> {
  claim identical(@neighbors, old @neighbors) and is_set_below(result, @neighbors.size)
  claim every item: Size {
    result.has(item) == (@neighbors[a].has(item) and @neighbors[b].has(item))
  }

  (few, many) = if @neighbors[a].size < @neighbors[b].size { (a, b) } else { (b, a) }
  if @hubs[many] is some(set) { return select(@neighbors[few], item => set.has(item)) }

  mark(edit @is_marked, @neighbors[many], true)
  shared = select(@neighbors[few], item => @is_marked[item])
  mark(edit @is_marked, @neighbors[many], false)
  shared
}

// How many pairs of these items are joined.
fn Tally.count_joins(edit self, items: [Size]) -> Int {
  proved require is_set_below(items, @neighbors.size)

  claim identical(@neighbors, old @neighbors) and result == joins_among(@neighbors, items)

  var joins = 0
  for at, item in items {
    // Just the earlier items are marked.
    invariant every other, flag in @is_marked { flag == items[..at].has(other) }
    invariant joins == joins_among(@neighbors, items[..at])

    proof shared_either_way(items[..at], @neighbors[item])
    joins += if @hubs[item] is some(set) {
      items[..at].count(earlier => set.has(earlier))
    } else {
      @neighbors[item].count(neighbor => @is_marked[neighbor])
    }

    @is_marked[item] = true
  }

  mark(edit @is_marked, items, false)
  joins
}

fn mark(edit is_marked: [Bool], items: [Size], flag: Bool) {
  claim every item, now in is_marked {
    now == if items.has(item) { flag } else { (old is_marked)[item] }
  }

  for item in items { is_marked[item] = flag }
}

// This is `filter` without a branch, which the processor would often guess wrongly.
fn select(items: [Size], is_wanted: fn(Size) -> Bool) -> List<Size> {
  claim result == items.filter(item => is_wanted(item))

  var wanted = List.filled(items.size, Size(0)), count = 0
  for item in items {
    wanted[count] = item
    count += Int(is_wanted(item))
  }

  wanted.truncate(count)
  wanted
}
