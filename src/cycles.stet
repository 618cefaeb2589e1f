// Finds an example cycle for a loop.
//
// Two cycles that are closed by the same edge differ only by older loops, so any of them is a hole
// for as long as the loop that the edge started is alive. A reduced column would give one that's
// also filled in at the loop's death, but it can wander, or be in several pieces. This gives a
// single ring with as few edges as possible, which may outlive its loop.

import ./graph { Edge, Graph, are_joined, has_no_repeats }

// Searches from both ends of an edge until they meet. In a network, what's within reach multiplies
// with each step, so two searches that go halfway visit far less than one that goes all the way.
// It keeps its scratch space from one loop to the next.
pub type Finder { from_a: Search, from_b: Search }

pub fn Finder.new(graph: Graph) -> Finder {
  Finder { from_a: Search.new(graph), from_b: Search.new(graph) }
}

// Returns the items of the shortest cycle that this edge closes, with the first repeated at the
// end. The edge has to be one that started a loop.
pub fn Finder.closed_by(edit self, graph: Graph, edge: Size) -> List<Size> {
  claim is_cycle(result, graph.edges, edge)

  (near_a, near_b) = @meet(graph, edge)
  to_a = @from_a.path_from(near_a)
  to_b = @from_b.path_from(near_b)
  proof close_up(graph.edges, edge, to_a, to_b)
  [graph.edges[edge].a] + to_b.reversed() + to_a
}

// Returns two items that an older edge joins, one from each search. A search takes a whole step at
// a time, so the first two that are found are on a shortest path.
fn Finder.meet(edit self, graph: Graph, edge: Size) -> (Size, Size) {
  claim @is_searching(graph, edge) and are_joined(graph.edges, edge, result.0, result.1)

  @from_a.restart(graph, graph.edges[edge].a)
  @from_b.restart(graph, graph.edges[edge].b)
  loop {
    // The prover can find this itself, but it says why the two paths make one ring.
    invariant @is_searching(graph, edge)

    if @from_a.next_cost <= @from_b.next_cost {
      if @from_a.step(@from_b, graph, edge) is some((near_a, near_b)) { return (near_a, near_b) }
    } else {
      if @from_b.step(@from_a, graph, edge) is some((near_b, near_a)) { return (near_a, near_b) }
    }
  }
}

// An item that a search has reached, and the position of the visit that led to it.
data Visit { item: Size, from: Size? }

// A breadth-first search.
type Search {
  visits: List<Visit> = [],
  is_visited: List<Bool>,
  // Where the last step's visits begin, and how many links their items have.
  frontier: Size = 0,
  next_cost: Int = 0,
}
  claim @visits.all_distinct(visit => visit.item)
  claim every visit in @visits { visit.item < @is_visited.size and @is_visited[visit.item] }
  claim every item, flag in @is_visited {
    not flag or any visit in @visits { visit.item == item }
  }

fn Search.new(graph: Graph) -> Search {
  Search { is_visited: List.filled(graph.item_count(), false) }
}

fn Search.restart(edit self, graph: Graph, root: Size) {
  claim @visits.size == 1 and @visits[0].item == root and @visits[0].from is none

  for visit in @visits { @is_visited[visit.item] = false }
  @visits.clear()
  @visits.push(Visit { item: root, from: none })
  @is_visited[root] = true
  @frontier = 0
  @next_cost = graph.links[root].size
}

// Goes one step further, by edges older than `before`. If one leads to an item that the other
// search has reached, it stops, and returns that edge's ends with its own first.
fn Search.step(edit self, other: Search, graph: Graph, before: Size) -> (Size, Size)? {
  proved require is_tree(@visits, graph.edges, before) and @is_apart_from(other)

  claim is_tree(@visits, graph.edges, before) and @is_apart_from(other)
  claim @visits[0].item == (old @visits)[0].item
  claim if result is some((own, others)) { are_joined(graph.edges, before, own, others) }

  end = @visits.size
  if @frontier == end {
    panic("an edge only starts a loop if its ends were already connected")
  }

  for at in @frontier..end {
    item = @visits[at].item
    for link in graph.links_before(item, before) {
      if other.is_visited[link.item] { return (item, link.item) }
      if @is_visited[link.item] { continue }
      @is_visited[link.item] = true
      @visits.push(Visit { item: link.item, from: at })
    }
  }

  @frontier = end
  @next_cost = @visits[end..].sum(visit => graph.links[visit.item].size)
  none
}

// The items on the way from one that it has reached back to its root.
fn Search.path_from(self, item: Size) -> List<Size> {
  proved require every at, visit in @visits {
    if visit.from is some(from) { from < at } else { at == 0 }
  }

  claim result.size > 0 and result[0] == item and result[result.size - 1] == @visits[0].item
  claim result.all_distinct(other => other)
  claim every other in result {
    any visit in @visits { visit.item == other }
  }

  claim every i in 1..result.size { leads_back(@visits, result[i - 1], result[i]) }

  var at = @visits.find_where(visit => visit.item == item) else panic("it has reached the item")
  var path: List<Size> = [item]
  while @visits[at].from is some(earlier) {
    invariant 0 <= at < @visits.size and path.size > 0 and path[path.size - 1] == @visits[at].item
    invariant every other in path {
      any later in at..@visits.size { @visits[later].item == other }
    }

    at = earlier
    path.push(@visits[at].item)
  }

  path
}

// The claims above are written in these terms.

// It takes this edge, and then comes back by older ones, through other items that it visits once.
pub spec fn is_cycle(items: [Size], edges: [Edge], edge: Int) -> Bool {
  items.size >= 4
    and 0 <= edge < edges.size
    and edges[edge].joins(items[0], items[1])
    and items[0] == items[items.size - 1]
    and (every i in 2..items.size { are_joined(edges, edge, items[i - 1], items[i]) })
    and every j in 1..items.size {
      every i in 1..j { items[i] != items[j] }
    }
}

// Every visit but the first came from an earlier one, along one of the first `count` edges.
spec fn is_tree(visits: [Visit], edges: [Edge], count: Int) -> Bool {
  visits.size > 0 and every at, visit in visits {
    if visit.from is some(from) {
      from < at and are_joined(edges, count, visits[from].item, visit.item)
    } else {
      at == 0
    }
  }
}

spec fn Search.is_apart_from(self, other: Search) -> Bool {
  every visit in @visits {
    every theirs in other.visits { visit.item != theirs.item }
  }
}

// It has a tree of older edges from each end of this one, and no item is in both.
spec fn Finder.is_searching(self, graph: Graph, edge: Int) -> Bool {
  0 <= edge < graph.edges.size
    and is_tree(@from_a.visits, graph.edges, edge)
    and is_tree(@from_b.visits, graph.edges, edge)
    and @from_a.visits[0].item == graph.edges[edge].a
    and @from_b.visits[0].item == graph.edges[edge].b
    and @from_a.is_apart_from(@from_b)
}

// It ends at this item, takes only the first `count` edges, and visits no item twice.
spec fn is_path_to(end: Int, items: [Size], edges: [Edge], count: Int) -> Bool {
  items.size > 0
    and items[items.size - 1] == end
    and items.all_distinct(item => item)
    and every i in 1..items.size { are_joined(edges, count, items[i - 1], items[i]) }
}

proof fn close_up(edges: [Edge], edge: Int, to_a: [Size], to_b: [Size]) {
  require 0 <= edge < edges.size,
    has_no_repeats(edges),
    every each_edge in edges { each_edge.a < each_edge.b }
  require is_path_to(edges[edge].a, to_a, edges, edge), is_path_to(edges[edge].b, to_b, edges, edge)
  require are_joined(edges, edge, to_a[0], to_b[0]), every item in to_a { not to_b.has(item) }

  claim is_cycle([edges[edge].a] + to_b.reversed() + to_a, edges, edge)
}

spec fn leads_back(visits: [Visit], later: Size, earlier: Size) -> Bool {
  any visit in visits {
    visit.item == later
      and visit.from is some(from)
      and from < visits.size
      and visits[from].item == earlier
  }
}
