// Why the tally's counts are the numbers of simplices that the edges make.

part of tally

spec fn as_ints(items: [Size]) -> [Int] { items.map(item => Int(item)) }

spec fn is_set_below(items: [Size], count: Int) -> Bool {
  items.all_distinct(item => item) and every item in items { item < count }
}

// Its neighbors are those that the first `count` edges give.
spec fn Tally.has_edges(self, item_count: Int, edges: [Edge], count: Int) -> Bool {
  @neighbors.size == item_count and every item, list in @neighbors {
    every other: Size { list.has(other) == are_joined(edges, count, other, item) }
  }
}

spec fn joins_among(neighbors: [List<Size>], items: [Size]) -> Int {
  require every item in items { item < neighbors.size }
  decreases items.size

  last = items.last() else return 0
  others = items[..items.size - 1]
  joins_among(neighbors, others) + others.count(other => neighbors[last].has(other))
}

proof fn joins_are_cliques(
  counter: Tally,
  item_count: Int,
  edges: [Edge],
  count: Int,
  items: [Size],
) {
  require counter.has_edges(item_count, edges, count), every item in items { item < item_count }
  decreases items.size

  claim joins_among(counter.neighbors, items) == cliques_of(edges, 2, as_ints(items), count)

  if items.last() is some(last) {
    others = items[..items.size - 1]
    joins_are_cliques(counter, item_count, edges, count, others)
    prove cliques.beside(last, as_ints(others), (a, b) => are_joined(edges, count, a, b)).size
      == others.count(other => counter.neighbors[last].has(other))
  }
}

proof fn shared_either_way(some_items: [Size], others: [Size]) {
  require some_items.all_distinct(item => item), others.all_distinct(item => item)

  claim some_items.count(item => others.has(item)) == others.count(item => some_items.has(item))

  one_way = some_items.filter(item => others.has(item))
  other_way = others.filter(item => some_items.has(item))
  pigeonhole(one_way, item => item, other_way)
  pigeonhole(other_way, item => item, one_way)
}

proof fn starts_with_items(budget: Budget, edges: [Edge]) {
  require is_simple(edges, budget.item_count)

  claim budget.size_with(edges, 0) == budget.item_count

  prove every dimension in 1..4 { simplices_of(budget.item_count, edges, dimension, 0) == 0 } by {
    starts_empty(budget.item_count, edges, dimension)
  }
}

proof fn adds_exactly(budget: Budget, edges: [Edge], number: Int, apexes: [Int]) {
  require is_simple(edges, budget.item_count),
    are_apexes_in(budget.item_count, edges, number, apexes)

  spec count = number + 1
  spec joins = cliques_of(edges, 2, apexes, count)
  claim budget.size_with(edges, count)
    == budget.size_with(edges, number)
      + 1
      + (if budget.limits.max_dimension >= 2 { apexes.size } else { 0 })
      + if budget.limits.max_dimension == 3 { joins } else { 0 }

  items_and_edges(budget.item_count, edges, number)
  items_and_edges(budget.item_count, edges, count)
  edge_completes(budget.item_count, edges, count, apexes, 2)
  edge_completes(budget.item_count, edges, count, apexes, 3)
}

// How many of the first `count` edges an item has.
spec fn degree_of(edges: [Edge], count: Int, item: Int) -> Int {
  require 0 <= count <= edges.size

  edges[..count].count(edge => edge.a == item or edge.b == item)
}

proof fn few_neighbors(edges: [Edge], count: Int, item: Int, neighbors: [Int]) {
  require 0 <= count <= edges.size, cliques.is_set(neighbors)
  require every other in neighbors { are_joined(edges, count, other, item) }

  claim neighbors.size <= degree_of(edges, count, item)

  own = edges[..count].filter(edge => edge.a == item or edge.b == item)
  ends = own.map(edge => Int(if edge.a == item { edge.b } else { edge.a }))
  pigeonhole(neighbors, other => other, ends)
}

proof fn few_pairs(edges: [Edge], count: Int, items: [Int], most: Int) {
  require items.size <= most
  decreases items.size

  claim 2 * cliques_of(edges, 2, items, count) <= most * (most - 1)

  if items.size > 0 { few_pairs(edges, count, items[..items.size - 1], most - 1) }
}

proof fn adds_at_most(budget: Budget, edges: [Edge], number: Int, most: Int) {
  require is_simple(edges, budget.item_count), 0 <= number < edges.size
  require most
    == min(degree_of(edges, number, edges[number].a), degree_of(edges, number, edges[number].b))

  claim budget.size_with(edges, number + 1)
    <= budget.size_with(edges, number)
      + 1
      + (if budget.limits.max_dimension >= 2 { most } else { 0 })
      + if budget.limits.max_dimension == 3 { most * (most - 1) / 2 } else { 0 }

  count = number + 1
  apexes = apexes_of(budget.item_count, edges, number)
  adds_exactly(budget, edges, number, apexes)
  few_neighbors(edges, number, edges[number].a, apexes)
  few_neighbors(edges, number, edges[number].b, apexes)
  few_pairs(edges, count, apexes, most)
}
