// Says which items make up each cluster.

import graph as graphs { UnionFind }
import ./graph { Graph }

// The items that are connected at a scale, ascending, in order of their first members.
pub fn groups_at(graph: Graph, scale: F64) -> List<List<Size>> {
  var sets = UnionFind.new()
  for edge in graph.edges[..graph.count_edges(scale)] { _ = sets.union(edge.a, edge.b) }

  // A set's label is its first member, so its group is started before any other member needs it.
  var groups = List<List<Size>>(), group_of = List<Size>()
  for item, first in sets.labels(graph.item_count()) {
    if first == item {
      group_of.push(groups.size)
      groups.push([item])
    } else {
      group_of.push(group_of[first])
      groups[group_of[first]].push(item)
    }
  }

  groups
}
