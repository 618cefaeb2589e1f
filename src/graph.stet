// The pairs of items that are near enough to join, in order of distance. Items are numbered by
// their place in the caller's list, and edges by their place in that order.

part proofs/graph

import ./cliques

// A distance between items. It may be infinite, and is never NaN.
pub type Scale = F64 where it >= 0.0

pub data Edge { a: Size, b: Size, length: Scale }

pub fn Edge.touches(self, item: Size) -> Bool { @a == item or @b == item }

// An edge as it's seen from one of its ends. `item` is the other end.
pub data Link { item: Size, edge: Size }

// Each item's links are in the order of their edges.
pub type Graph { pub readonly edges: List<Edge>, pub readonly links: List<List<Link>> }
  claim is_by_length(@edges) and is_simple(@edges, @links.size)
  claim every item, links in @links {
    every link in links {
      link.edge < @edges.size and @edges[link.edge].joins(item, link.item)
    }
  }
  claim every links in @links {
    every j in 0..links.size {
      every i in 0..j { links[i].edge < links[j].edge }
    }
  }
  // Each edge can be seen from both of its ends.
  claim every number, edge in @edges {
    is_listed(@links, edge.a, number) and is_listed(@links, edge.b, number)
  }

pub fn Graph.new(item_count: Size, take edges: List<Edge>) -> Graph {
  proved require is_by_length(edges) and is_simple(edges, item_count)

  claim identical(result.edges, old edges) and result.links.size == item_count

  var links = List.filled(item_count, List<Link>())
  for number, edge in edges {
    invariant every item, row in links {
      every link in row {
        link.edge < number and edges[link.edge].joins(item, link.item)
      }
    }

    links[edge.a].push(Link { item: edge.b, edge: number })
    links[edge.b].push(Link { item: edge.a, edge: number })
  }

  Graph { edges, links }
}

pub fn Graph.item_count(self) -> Size { @links.size }

// How many edges are present at a scale. They're the first ones.
pub fn Graph.count_edges(self, scale: F64) -> Size {
  claim result == @edges_at(scale)

  @edges.partition_point(edge => edge.length <= scale)
}

// The numbers of the edges that a path takes from each of its items to the next.
pub fn Graph.edges_along(self, path: [Size]) -> List<Size> {
  List.filled_by(path.size - 1, at => {
    @links[path[at]].first_where(link => link.item == path[at + 1])?.edge
      else panic("a path only takes the graph's edges")
  })
}

// The links that an item had just before this edge was added.
pub fn Graph.links_before(self, item: Size, edge: Size) -> [Link] {
  require edge < @edges.size

  claim every link in @links[item] { result.has(link) == (link.edge < edge) }
  claim every link in result { are_joined(@edges, edge, item, link.item) }
  claim every other: Size {
    if are_joined(@edges, edge, item, other) {
      any link in result { link.item == other }
    }
  }

  @links[item][..@links[item].partition_point(link => link.edge < edge)]
}

// The claims above are written in these terms.

pub spec fn is_by_length(edges: [Edge]) -> Bool {
  every j in 0..edges.size {
    every i in 0..j { edges[i].length <= edges[j].length }
  }
}

// Each edge joins two different items, with the earlier first, and no two join the same pair.
pub spec fn is_simple(edges: [Edge], item_count: Int) -> Bool {
  (every edge in edges { edge.a < edge.b < item_count }) and has_no_repeats(edges)
}

pub spec fn has_no_repeats(edges: [Edge]) -> Bool { edges.all_distinct(edge => (edge.a, edge.b)) }

// An infinite distance is too far at any scale.
pub spec fn is_near(length: F64, scale: F64) -> Bool {
  length <= scale and length <= F64.max_value()
}

pub spec fn Graph.is_within(self, scale: F64) -> Bool {
  every edge in @edges { edge.length <= scale }
}

pub spec fn Edge.joins(self, one: Int, other: Int) -> Bool {
  (@a == one and @b == other) or (@a == other and @b == one)
}

// One of the first `count` edges joins these two items.
pub spec fn are_joined(edges: [Edge], count: Int, one: Int, other: Int) -> Bool {
  any number, edge in edges { number < count and edge.joins(one, other) }
}

spec fn is_listed(links: [List<Link>], item: Int, edge: Int) -> Bool {
  0 <= item < links.size and any link in links[item] { link.edge == edge }
}

// How many simplices of one dimension the first `count` edges make.
pub spec fn simplices_of(item_count: Int, edges: [Edge], dimension: Int, count: Int) -> Int {
  opaque

  claim result >= 0

  cliques_of(edges, dimension + 1, range_list(0, item_count), count)
}

// How many edges are present at a scale. They're the first ones.
pub spec fn Graph.edges_at(self, scale: F64) -> Int {
  opaque

  claim 0 <= result <= @edges.size
  claim every number, edge in @edges { (number < result) == (edge.length <= scale) }

  @edges.find_where(edge => not edge.length <= scale) else @edges.size
}

pub spec fn cliques_of(edges: [Edge], size: Int, items: [Int], count: Int) -> Int {
  cliques.count(size, items, (a, b) => are_joined(edges, count, a, b))
}

// The first `degree` of an item's links are those that it has from the first `count` edges.
pub spec fn Graph.has_degree(self, item: Int, count: Int, degree: Int) -> Bool {
  0 <= item < @links.size
    and 0 <= degree <= @links[item].size
    and every at, link in @links[item] { (at < degree) == (link.edge < count) }
}

// These are the items that were joined to both ends of an edge before it was added.
pub spec fn are_apexes_in(item_count: Int, edges: [Edge], edge: Int, items: [Int]) -> Bool {
  0 <= edge < edges.size
    and cliques.is_set(items)
    and (every item in items { 0 <= item < item_count })
    and every item in 0..item_count {
      items.has(item)
        == (are_joined(edges, edge, item, edges[edge].a)
          and are_joined(edges, edge, item, edges[edge].b))
    }
}
