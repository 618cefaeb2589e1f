// Finds an example cycle for a loop.
//
// Two cycles that are closed by the same edge differ only by older loops, so any of them shows the
// loop that the edge started. A reduced column would give one that can wander, or be in several
// pieces. This gives a single ring with as few edges as possible.

import ./graph { Edge, Graph }

// An item that the search has reached, and the position of the visit that led to it.
data Visit { item: Size, from: Size? }

// Returns the items of the shortest cycle that this edge closes, with the first repeated at the
// end. The edge has to be one that started a loop.
pub fn closed_by(graph: Graph, edge: Size) -> List<Size> {
  Edge { a, b, .. } = graph.edges[edge]
  [a, b] + trace_back(search(graph, a, b, edge))
}

// Searches breadth first, by edges older than `before`, until it visits a neighbor of `goal`.
// Stopping a step short saves the widest round of the search.
fn search(graph: Graph, start: Size, goal: Size, before: Size) -> List<Visit> {
  beside_goal = Set.of(graph.links_before(goal, before).map(link => link.item))
  var visits: List<Visit> = [Visit { item: start, from: none }], seen = Set.of([start]), at = 0
  while at < visits.size {
    for link in graph.links_before(visits[at].item, before) {
      if not seen.add(link.item) { continue }
      visits.push(Visit { item: link.item, from: at })
      if beside_goal.has(link.item) { return visits }
    }

    at += 1
  }

  panic("an edge only starts a loop if its ends were already connected")
}

// Returns the items on the way from the last visit back to the first.
fn trace_back(visits: [Visit]) -> List<Size> {
  var at = visits.size - 1
  var path: List<Size> = [visits[at].item]
  while visits[at].from is some(earlier) {
    at = earlier
    path.push(visits[at].item)
  }

  path
}
