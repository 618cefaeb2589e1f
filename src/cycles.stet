// Finds an example cycle for a loop.
//
// Two cycles that are closed by the same edge differ only by older loops, so any of them is a hole
// for as long as the loop that the edge started is alive. A reduced column would give one that's
// also filled in at the loop's death, but it can wander, or be in several pieces. This gives a
// single ring with as few edges as possible, which may outlive its loop.

import ./graph { Edge, Graph, are_joined }

// An item that the search has reached, and the position of the visit that led to it.
data Visit { item: Size, from: Size? }

// Returns the items of the shortest cycle that this edge closes, with the first repeated at the
// end. The edge has to be one that started a loop.
pub fn closed_by(graph: Graph, edge: Size) -> List<Size> {
  claim is_cycle(result, graph.edges, edge)

  Edge { a, b, .. } = graph.edges[edge]
  [a, b] + trace_back(search(graph, a, b, edge))
}

// Searches breadth first, by edges older than `before`, until it visits a neighbor of `goal`.
// Stopping a step short saves the widest round of the search.
fn search(graph: Graph, start: Size, goal: Size, before: Size) -> List<Visit> {
  require before < graph.edges.size
  proved require start != goal and not are_joined(graph.edges, before, goal, start)

  claim is_tree(result, start, graph.edges, before)
  claim every visit in result { visit.item != goal }
  claim result.last() is some(visit) and are_joined(graph.edges, before, goal, visit.item)

  beside_goal = Set.of(graph.links_before(goal, before).map(link => link.item))
  var visits: List<Visit> = [Visit { item: start, from: none }], seen = Set.of([start]), at = 0
  while at < visits.size {
    invariant is_tree(visits, start, graph.edges, before)
    invariant every visit in visits {
      seen.has(visit.item)
        and visit.item != goal
        and not are_joined(graph.edges, before, goal, visit.item)
    }

    item = visits[at].item
    for link in graph.links_before(item, before) {
      if not seen.add(link.item) { continue }
      visits.push(Visit { item: link.item, from: at })
      if beside_goal.has(link.item) { return visits }
    }

    at += 1
  }

  panic("an edge only starts a loop if its ends were already connected")
}

// Returns the items on the way from the last visit back to the first.
fn trace_back(visits: [Visit]) -> List<Size> {
  proved require every at, visit in visits {
    if visit.from is some(from) { from < at }
  }

  proved require visits.all_distinct(visit => visit.item)

  claim result.all_distinct(item => item)
  claim every item in result {
    any visit in visits { visit.item == item }
  }

  claim result.size > 0
    and any visit in visits { visit.from is none and visit.item == result[result.size - 1] }
  claim result[0] == visits[visits.size - 1].item
  claim every i in 1..result.size { leads_back(visits, result[i - 1], result[i]) }

  var at = visits.size - 1
  var path: List<Size> = [visits[at].item]
  while visits[at].from is some(earlier) {
    invariant 0 <= at < visits.size and path.size > 0 and path[path.size - 1] == visits[at].item
    invariant every item in path {
      any later in at..visits.size { visits[later].item == item }
    }

    at = earlier
    path.push(visits[at].item)
  }

  path
}

// The claims above are written in these terms.

// It takes this edge, and then comes back by older ones, through other items that it visits once.
pub spec fn is_cycle(items: [Size], edges: [Edge], edge: Int) -> Bool {
  items.size >= 4
    and 0 <= edge < edges.size
    and edges[edge].joins(items[0], items[1])
    and items[0] == items[items.size - 1]
    and (every i in 2..items.size { are_joined(edges, edge, items[i - 1], items[i]) })
    and every j in 1..items.size {
      every i in 1..j { items[i] != items[j] }
    }
}

// No item is visited twice. Every visit is to the root, or came from an earlier one along one of
// the first `count` edges.
spec fn is_tree(visits: [Visit], root: Size, edges: [Edge], count: Int) -> Bool {
  visits.all_distinct(visit => visit.item) and every at, visit in visits {
    if visit.from is some(from) {
      from < at and are_joined(edges, count, visits[from].item, visit.item)
    } else {
      visit.item == root
    }
  }
}

spec fn leads_back(visits: [Visit], later: Size, earlier: Size) -> Bool {
  any visit in visits {
    visit.item == later
      and visit.from is some(from)
      and from < visits.size
      and visits[from].item == earlier
  }
}
