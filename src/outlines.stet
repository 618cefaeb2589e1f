// Finds where features are.
//
// Any cycle whose newest simplex started a feature is a hole while that feature is alive, and such
// cycles show different holes, since no two have the same newest simplex. But at the death, it may
// still go around older features that live on. Adding their cycles to it leaves one that's filled.

import ./clusters
import ./graph { Graph }
import ./ledger { Bar }
import ./replay { Needs, Replay }
import ./rings

// Where a feature is. Items are given by their positions.
pub type Outline =
  // A cluster's members, ascending.
  | members(List<Size>)
  // A loop's rings, each with its first item repeated at the end. No edge is used twice.
  | rings(List<List<Size>>)
  // A void's triangles, ascending, each with its items ascending. Each edge is in an even number.
  | shell(List<[Size; 3]>)

// `bars` and `cycles` have each feature's life and example cycle, in the order of the features.
pub fn find(graph: Graph, bars: [Bar], cycles: [[Size]], positions: [Size]) -> List<Outline> {
  var cycle_from = Map<Size, [Size]>()
  for position, bar in bars {
    if bar.origin.dimension == 1 { cycle_from[bar.origin.number] = cycles[position] }
  }

  has_clusters = positions.any(position => bars[position].origin.dimension == 0)
  members = if has_clusters { clusters.members_of_each(graph) } else { [] }

  var replay = Replay.new(graph, needs_of(graph, bars, positions)), found = Map<Size, Outline>()
  for position in positions.sorted_by(position => settled_at(bars[position])) {
    Bar { origin, birth, death } = bars[position]
    found[position] = match (origin.dimension, death) {
      (0, _) => :members(members[position])  // The clusters are the first features.
      (1, :open_ended) => :rings([cycles[position]])
      (1, :at(scale)) => {
        replay.advance(scale)
        :rings(filled_rings(edit replay, graph, cycles[position], cycle_from))
      }
      (_, :open_ended) => {
        replay.advance(birth)
        :shell(replay.shell_of([origin.number]))
      }
      (_, :at(scale)) => {
        replay.advance(scale)
        older = replay.voids_in(origin.number)
        :shell(replay.shell_of([origin.number] + older))
      }
    }
  }

  positions.map(position => found[position])
}

fn needs_of(graph: Graph, bars: [Bar], positions: [Size]) -> Needs {
  origins = Set.of(bars.filter(bar => bar.origin.dimension == 2).map(bar => bar.origin.number))
  var needs = Needs { edges_for_shells: 0, edges_for_tetrahedra: 0, origins }
  for position in positions {
    Bar { origin, birth, death } = bars[position]
    if origin.dimension != 2 { continue }
    needs.edges_for_shells = max(needs.edges_for_shells, graph.count_edges(birth))
    if death is :at(scale) {
      needs.edges_for_tetrahedra = max(needs.edges_for_tetrahedra, graph.count_edges(scale))
    }
  }

  needs
}

// The scale that the replay has to reach for a feature's outline.
fn settled_at(bar: Bar) -> F64 {
  if bar.death is :at(death) { death } else { bar.birth }
}

// Adds to a dead loop's cycle those of the living loops that it goes around. `cycle_from` has each
// loop's cycle by the edge that started it.
fn filled_rings(
  edit replay: Replay,
  graph: Graph,
  cycle: [Size],
  cycle_from: Map<Size, [Size]>,
) -> List<List<Size>> {
  var parts: List<[Size]> = [cycle], around = replay.loops_in(graph.edges_along(cycle))

  // A loop's cycle may go around older loops too, so the newest is taken out first.
  while around.max() is some(newest) {
    parts.push(cycle_from[newest])
    around = replay.loops_in(around + graph.edges_along(cycle_from[newest]))
  }

  if parts.size == 1 { [cycle] } else { rings.sum_of(parts) }
}
