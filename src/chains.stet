// Says what it is for triangles to fill a cycle in, and proves that a fence rules that out. None of
// it is ever run.

import ./cycles { is_cycle }
import ./fence { Fence, between_is_weight, has_hole }
import ./graph { Graph, are_joined }

// Modulo two, the triangles' sides add up to the cycle: between them, they have each pair of items
// an even number of times.
pub spec fn is_filled_by(cycle: [Size], triangles: [[Size; 3]]) -> Bool {
  cancels(steps_of(cycle) + sides_of(triangles))
}

// These check the definition, since one that nothing met would make every cycle go around a hole.
pub proof fn some_cycles_are_filled(a: Size, b: Size, c: Size) {
  claim is_filled_by([a, b, a], [])
  claim is_filled_by([a, b, c, a], [[a, b, c]])
  claim is_filled_by([0, 1, 2, 3, 0], [[0, 1, 2], [0, 2, 3]])

  prove steps_of([0, 1, 2, 3, 0]) == [(0, 1), (1, 2), (2, 3), (3, 0)]
  prove sides_of([[0, 1, 2], [0, 2, 3]]) == [(0, 1), (1, 2), (0, 2), (0, 2), (2, 3), (0, 3)]
}

spec fn cancels(steps: [(Size, Size)]) -> Bool {
  every a: Size {
    every b: Size {
      steps.count(step => step == (a, b) or step == (b, a)) % 2 == 0
    }
  }
}

spec fn steps_of(cycle: [Size]) -> [(Size, Size)] {
  range_list(1, cycle.size).map(i => (cycle[i - 1], cycle[i]))
}

spec fn sides_of(triangles: [[Size; 3]]) -> [(Size, Size)] {
  triangles.flat_map(corners => [
    (corners[0], corners[1]),
    (corners[1], corners[2]),
    (corners[0], corners[2]),
  ])
}

pub spec fn is_triangle(graph: Graph, count: Int, corners: [Size; 3]) -> Bool {
  are_joined(graph.edges, count, corners[0], corners[1])
    and are_joined(graph.edges, count, corners[1], corners[2])
    and are_joined(graph.edges, count, corners[0], corners[2])
}

spec fn crossings(fence: Fence, graph: Graph, steps: [(Size, Size)]) -> Int {
  steps.sum(step => fence.between(graph, step.0, step.1))
}

// The cycle crosses the fence once, and the triangles an even number of times, so they can't
// cancel.
pub proof fn hole_is_not_filled(
  graph: Graph,
  edge: Int,
  count: Int,
  cycle: [Size],
  triangles: [[Size; 3]],
) {
  require is_cycle(cycle, graph.edges, edge), has_hole(graph, edge, count)
  require every corners in triangles { is_triangle(graph, count, corners) }

  claim not is_filled_by(cycle, triangles)

  prove every fence: Fence {
    if fence.starts_at(edge) and fence.is_closed(graph, count) {
      not is_filled_by(cycle, triangles)
    }
  } by {
    cycle_crosses_once(fence, graph, edge, cycle)
    triangles_cross_evenly(fence, graph, count, triangles)
    canceling_steps_cross_evenly(fence, graph, steps_of(cycle) + sides_of(triangles))
  }
}

proof fn cycle_crosses_once(fence: Fence, graph: Graph, edge: Int, cycle: [Size]) {
  require is_cycle(cycle, graph.edges, edge), fence.starts_at(edge)

  claim crossings(fence, graph, steps_of(cycle)) == 1

  steps = steps_of(cycle)
  between_is_weight(fence, graph, edge, cycle[0], cycle[1])
  prove every i in 2..cycle.size { fence.between(graph, cycle[i - 1], cycle[i]) == 0 }
  sum_bounds(steps[1..], step => fence.between(graph, step.0, step.1), 0, 0)
}

proof fn triangles_cross_evenly(fence: Fence, graph: Graph, count: Int, triangles: [[Size; 3]]) {
  require fence.is_closed(graph, count),
    every corners in triangles { is_triangle(graph, count, corners) }
  decreases triangles.size

  claim crossings(fence, graph, sides_of(triangles)) % 2 == 0

  if triangles.last() is some(last) {
    others = triangles[..triangles.size - 1]
    prove crossings(fence, graph, sides_of([last])) % 2 == 0
    triangles_cross_evenly(fence, graph, count, others)
  }
}

proof fn canceling_steps_cross_evenly(fence: Fence, graph: Graph, steps: [(Size, Size)]) {
  require cancels(steps)
  decreases fence.rows.size

  claim crossings(fence, graph, steps) % 2 == 0

  if fence.rows.last() is some(last) {
    rest = Fence { rows: fence.rows[..fence.rows.size - 1] }
    canceling_steps_cross_evenly(rest, graph, steps)
    if graph.edges.get(last) is some(edge) {
      (a, b) = (edge.a, edge.b)
      prove crossings(fence, graph, steps)
        == crossings(rest, graph, steps) + steps.count(step => step == (a, b) or step == (b, a))
    }
  }
}
