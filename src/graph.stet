// The pairs of items that are near enough to join, in order of distance. Items are numbered by
// their place in the caller's list, and edges by their place in that order.

// A distance between items. It may be infinite, and is never NaN.
pub type Scale = F64 where it >= 0.0

pub data Edge { a: Size, b: Size, length: Scale }

pub fn Edge.touches(self, item: Size) -> Bool { @a == item or @b == item }

// An edge as it's seen from one of its ends. `item` is the other end.
pub data Link { item: Size, edge: Size }

// Each item's links are in the order of their edges.
pub type Graph { pub readonly edges: List<Edge>, pub readonly links: List<List<Link>> }
  claim is_by_length(@edges)
  claim every item, links in @links {
    every link in links {
      link.edge < @edges.size and @edges[link.edge].joins(item, link.item)
    }
  }
  claim every links in @links {
    every j in 0..links.size {
      every i in 0..j { links[i].edge <= links[j].edge }
    }
  }

// The distance function returned NaN or a negative number for the items at these two positions.
pub data BadDistance { first: Size, second: Size, distance: F64 }

BadDistance is Shown {
  fn text(self) -> Text {
    "the distance between items {@first} and {@second} is {@distance}, but has to be 0 or more"
  }
}

// Measures each pair once, and returns the edges of up to max_scale, shortest first. If there are
// more than max_edges, it returns that many of the shortest, and never holds much over twice as
// many.
pub fn measure<E>(
  item_count: Size,
  max_scale: Scale,
  max_edges: Size,
  distance: fn(Size, Size) -> F64 fails E,
) -> List<Edge> fails E | BadDistance {
  claim if succeeds { is_by_length(result) }
  claim if succeeds {
    every edge in result {
      edge.a < edge.b < item_count
        and edge.length <= max_scale
        and distance(edge.a, edge.b) returns length
        and length == edge.length
    }
  }

  var edges = List<Edge>()
  var cutoff: F64 = min(max_scale, F64.max_value())  // An infinite distance is always too far.
  for a in 0..item_count {
    invariant every edge in edges {
      edge.a < edge.b < item_count
        and edge.length <= max_scale
        and distance(edge.a, edge.b) returns known
        and known == edge.length
    }

    invariant cutoff <= max_scale

    for b in a + 1..item_count {
      length = distance(a, b)
      if length > cutoff { continue }
      if not length >= 0.0 { fail BadDistance { first: a, second: b, distance: length } }
      edges.push(Edge { a, b, length: length.abs() })  // This turns -0 into 0.
      if edges.size > 2 * max_edges {
        keep_shortest(edit edges, max_edges)
        if edges.last() is some(longest) { cutoff = longest.length }
      }
    }
  }

  keep_shortest(edit edges, max_edges)
  edges
}

fn keep_shortest(edit edges: List<Edge>, count: Size) {
  claim is_by_length(edges)
  claim every edge in edges {
    any kept in old edges { identical(edge, kept) }
  }

  edges.sort_by(edge => edge.length)
  edges.truncate(count)
}

pub fn Graph.new(item_count: Size, take edges: List<Edge>) -> Graph {
  proved require is_by_length(edges)

  claim identical(result.edges, old edges)

  var links = List.filled(item_count, List<Link>())
  for number, edge in edges {
    invariant every item, row in links {
      every link in row {
        link.edge < number and edges[link.edge].joins(item, link.item)
      }
    }

    links[edge.a].push(Link { item: edge.b, edge: number })
    links[edge.b].push(Link { item: edge.a, edge: number })
  }

  Graph { edges, links }
}

pub fn Graph.item_count(self) -> Size { @links.size }

// The links that an item had just before this edge was added.
pub fn Graph.links_before(self, item: Size, edge: Size) -> [Link] {
  require edge < @edges.size

  claim every link in @links[item] { result.has(link) == (link.edge < edge) }
  claim every link in result { are_joined(@edges, item, link.item, @edges[edge].length) }

  @links[item][..@links[item].partition_point(link => link.edge < edge)]
}

// The claims above are written in these terms.

pub spec fn is_by_length(edges: [Edge]) -> Bool {
  every j in 0..edges.size {
    every i in 0..j { edges[i].length <= edges[j].length }
  }
}

pub spec fn Graph.is_within(self, scale: F64) -> Bool {
  every edge in @edges { edge.length <= scale }
}

pub spec fn Edge.joins(self, one: Int, other: Int) -> Bool {
  (@a == one and @b == other) or (@a == other and @b == one)
}

pub spec fn are_joined(edges: [Edge], one: Int, other: Int, scale: F64) -> Bool {
  any edge in edges { edge.joins(one, other) and edge.length <= scale }
}
