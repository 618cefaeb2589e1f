// Finds where features are.
//
// Any cycle whose newest simplex started a feature is a hole while that feature is alive, and such
// cycles show different holes, since no two have the same newest simplex. But at the death, it may
// still go around older features that live on. Adding their cycles to it leaves one that's filled.

import ../holes { Feature }
import ./clusters
import ./graph { Graph }
import ./ledger { Bar }
import ./replay { Needs, Replay }
import ./rings

// Where a feature is. Items are given by their positions.
pub type Outline =
  // A cluster's members, ascending.
  | members(List<Size>)
  // A loop's rings, each with its first item repeated at the end. No edge is used twice.
  | rings(List<List<Size>>)
  // A void's triangles, ascending, each with its items ascending. Each edge is in an even number.
  | shell(List<[Size; 3]>)

// `bars` has a bar for each feature, in the same order, which says what simplex started it.
pub fn find(graph: Graph, features: [Feature], bars: [Bar], positions: [Size]) -> List<Outline> {
  var cycle_from = Map<Size, [Size]>()
  for position, feature in features {
    if feature.kind == :loop { cycle_from[bars[position].origin.number] = feature.cycle[..] }
  }

  // The clusters are the first features, and `members_of_each` lists them in the same order.
  has_clusters = positions.any(position => features[position].kind == :cluster)
  members = if has_clusters { clusters.members_of_each(graph) } else { [] }

  var replay = Replay.new(graph, needs_of(graph, features, bars, positions))
  var found = Map<Size, Outline>()
  for position in positions.sorted_by(position => settled_at(features[position])) {
    Feature { kind, birth, death, cycle } = features[position]
    origin = bars[position].origin
    found[position] = match (kind, death) {
      (:cluster, _) => :members(members[position])
      (:loop, :open_ended) => :rings([cycle])
      (:loop, :at(scale)) => {
        replay.advance(scale)
        :rings(filled_rings(edit replay, graph, cycle, cycle_from))
      }
      (:void, :open_ended) => {
        replay.advance(birth)
        :shell(replay.shell_of([origin.number]))
      }
      (:void, :at(scale)) => {
        replay.advance(scale)
        older = replay.voids_in(origin.number)
        :shell(replay.shell_of([origin.number] + older))
      }
    }
  }

  positions.map(position => found[position])
}

fn needs_of(graph: Graph, features: [Feature], bars: [Bar], positions: [Size]) -> Needs {
  var needs = Needs { edges_for_shells: 0, edges_for_tetrahedra: 0, void_triangles: Set() }
  for position, feature in features {
    if feature.kind == :void { _ = needs.void_triangles.add(bars[position].origin.number) }
  }

  for position in positions {
    Feature { kind, birth, death, .. } = features[position]
    if kind != :void { continue }
    needs.edges_for_shells = max(needs.edges_for_shells, graph.count_edges(birth))
    if death is :at(scale) {
      needs.edges_for_tetrahedra = max(needs.edges_for_tetrahedra, graph.count_edges(scale))
    }
  }

  needs
}

// The scale that the replay has to reach for a feature's outline.
fn settled_at(feature: Feature) -> F64 {
  if feature.death is :at(death) { death } else { feature.birth }
}

// Adds to a dead loop's cycle those of the living loops that it goes around. `cycle_from` has each
// loop's cycle by the edge that started it.
fn filled_rings(
  edit replay: Replay,
  graph: Graph,
  cycle: [Size],
  cycle_from: Map<Size, [Size]>,
) -> List<List<Size>> {
  var parts: List<[Size]> = [cycle], around = replay.loops_in(graph.edges_along(cycle))

  // A loop's cycle may go around older loops too, so the newest is taken out first.
  while around.max() is some(newest) {
    parts.push(cycle_from[newest])
    around = replay.loops_in(around + graph.edges_along(cycle_from[newest]))
  }

  if parts.size == 1 { [cycle] } else { rings.sum_of(parts) }
}
