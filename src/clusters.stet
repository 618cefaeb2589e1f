// Says which items make up each cluster.

import graph as graphs { UnionFind }
import ./graph { Edge, Graph }

// The items that are connected at a scale, ascending, in order of their first members.
pub fn groups_at(graph: Graph, scale: F64) -> List<List<Size>> {
  var sets = UnionFind.new()
  for edge in graph.edges[..graph.count_edges(scale)] { _ = sets.union(edge.a, edge.b) }

  // A set's label is its first member, so its group is started before any other member needs it.
  var groups = List<List<Size>>(), group_of = List<Size>()
  for item, first in sets.labels(graph.item_count()) {
    if first == item {
      group_of.push(groups.size)
      groups.push([item])
    } else {
      group_of.push(group_of[first])
      groups[group_of[first]].push(item)
    }
  }

  groups
}

// The members of every cluster, ascending. Those that die come first, in order of death and then of
// first members, and then come the open-ended ones. An item's cluster at least doubles whenever it
// dies, so these lists stay short.
pub fn members_of_each(graph: Graph) -> List<List<Size>> {
  var sets = UnionFind.new(), dead = List<List<Size>>()

  // A cluster's members are kept at its first item, in no order.
  var members: List<List<Size>> = List.filled_by(graph.item_count(), item => [item])
  for ties in graph.edges.chunks_by(edge => edge.length) {
    var dying = List<List<Size>>()
    for first, parts in join(edit sets, ties).group_by(part => sets.find(part)) {
      survivor = parts.min_by(part => (-members[part].size, part)) else panic("no group is empty")
      var merged = replace(edit members[survivor], [])
      for part in parts {
        if part == survivor { continue }
        merged.extend(members[part])
        dying.push(replace(edit members[part], []).sorted())
      }

      members[first] = merged
    }

    // A cluster that dies at 0 was never alive, and isn't listed.
    if ties[0].length > 0.0 { dead.append(dying.sorted()) }
  }

  dead + groups_at(graph, F64.infinity())
}

// Adds some edges, and returns the first item of each cluster that they merge with another.
fn join(edit sets: UnionFind, edges: [Edge]) -> List<Size> {
  var merging = Set<Size>()
  for edge in edges {
    (a, b) = (sets.find(edge.a), sets.find(edge.b))
    if sets.union(a, b) { merging.extend([a, b]) }
  }

  merging.keys()
}
