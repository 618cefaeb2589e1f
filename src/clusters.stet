// Says which items make up each cluster.

import graph as graphs { UnionFind }
import ./graph { Edge, Graph, are_joined }
import ./paths

// The items that are connected at a scale, ascending, in order of their first members.
pub fn groups_at(graph: Graph, scale: F64) -> List<List<Size>> {
  spec count = graph.edges_at(scale)

  claim paths.are_groups(result, graph.links.size, (a, b) => are_joined(graph.edges, count, a, b))

  group_by_first(first_members(graph, graph.count_edges(scale)))
}

// For each item, the earliest that the first `count` edges connect it to.
fn first_members(graph: Graph, count: Size) -> List<Size> {
  claim result.size == graph.links.size
  claim every item, first in result { first <= item and result[first] == first }
  claim every x in 0..result.size {
    every y in 0..result.size {
      (result[x] == result[y]) == are_connected(graph, count, x, y)
    }
  }

  var sets = UnionFind.new()
  prove every x: Int { are_connected(graph, count, x, x) } by {
    paths.stays_put(x, (a, b) => are_joined(graph.edges, count, a, b))
  }

  for number, edge in graph.edges[..count] {
    invariant every x: Int {
      every y: Int {
        if sets.smallest_in_set(x) == sets.smallest_in_set(y) { are_connected(graph, count, x, y) }
      }
    }

    invariant every done in graph.edges[..number] {
      sets.smallest_in_set(done.a) == sets.smallest_in_set(done.b)
    }

    proof edge_connects(graph, count, edge.a, edge.b)
    proof edge_connects(graph, count, edge.b, edge.a)
    _ = sets.union(edge.a, edge.b)
  }

  prove every x in 0..graph.links.size {
    every y in 0..graph.links.size {
      if are_connected(graph, count, x, y) { sets.smallest_in_set(x) == sets.smallest_in_set(y) }
    }
  } by {
    paths.keeps_label(
      x,
      y,
      (a, b) => are_joined(graph.edges, count, a, b),
      item => sets.smallest_in_set(item),
    )
  }

  sets.labels(graph.item_count())
}

// Gathers the items that have the same first member.
fn group_by_first(firsts: [Size]) -> List<List<Size>> {
  proved require every item, first in firsts { first <= item and firsts[first] == first }

  claim paths.is_ordered_split(result, firsts.size)
  claim every group in result {
    every member in group { firsts[member] == group[0] }
  }

  var groups = List<List<Size>>(), group_of = List<Size>()
  for item, first in firsts {
    invariant group_of.size == item and paths.is_ordered_split(groups, item)
    invariant every done, at in group_of { at < groups.size and groups[at].has(done) }

    if first == item {
      group_of.push(groups.size)
      groups.push([item])
    } else {
      group_of.push(group_of[first])
      groups[group_of[first]].push(item)
    }
  }

  groups
}

// The members of every cluster, ascending. Those that die come first, in order of death and then of
// first members, and then come the open-ended ones. That has to be the order that `barcode_of` in
// holes.stet sorts the clusters into, since outlines match the two lists by position. Clusters with
// the same death are equal as features, so only the order of the deaths has to agree.
//
// An item's cluster at least doubles whenever it dies, so these lists stay short.
pub fn members_of_each(graph: Graph) -> List<List<Size>> {
  var sets = UnionFind.new(), dead = List<List<Size>>()

  // A cluster's members are kept at its first item, in no order.
  var members: List<List<Size>> = List.filled_by(graph.item_count(), item => [item])
  for ties in graph.edges.chunks_by(edge => edge.length) {
    var dying = List<List<Size>>()
    for first, parts in join(edit sets, ties).group_by(part => sets.find(part)) {
      survivor = parts.min_by(part => (-members[part].size, part)) else panic("no group is empty")
      var merged = replace(edit members[survivor], [])
      for part in parts {
        if part == survivor { continue }
        merged.extend(members[part])
        dying.push(replace(edit members[part], []).sorted())
      }

      members[first] = merged
    }

    // A cluster that dies at 0 was never alive, and isn't listed.
    if ties[0].length > 0.0 { dead.append(dying.sorted()) }
  }

  dead + groups_at(graph, F64.infinity())
}

// Adds some edges, and returns the first item of each cluster that they merge with another.
fn join(edit sets: UnionFind, edges: [Edge]) -> List<Size> {
  var merging = Set<Size>()
  for edge in edges {
    (a, b) = (sets.find(edge.a), sets.find(edge.b))
    if sets.union(a, b) { merging.extend([a, b]) }
  }

  merging.keys()
}

// The claims above are written in these terms.

spec fn are_connected(graph: Graph, count: Int, from: Int, to: Int) -> Bool {
  paths.connects(from, to, (a, b) => are_joined(graph.edges, count, a, b))
}

proof fn edge_connects(graph: Graph, count: Int, one: Int, other: Int) {
  require are_joined(graph.edges, count, one, other)

  claim every x: Int {
    every y: Int {
      if are_connected(graph, count, x, one) and are_connected(graph, count, other, y) {
        are_connected(graph, count, x, y)
      }
    }
  } by {
    paths.bridges(x, one, other, y, (a, b) => are_joined(graph.edges, count, a, b))
  }
}
