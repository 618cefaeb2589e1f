// Finds where features are.
//
// Any cycle whose newest simplex started a feature is a hole while that feature is alive, and such
// cycles show different holes, since no two have the same newest simplex. But at the death, it may
// still go around older features that live on. Adding their cycles to it leaves one that's filled.

import ./clusters
import ./graph { Graph }
import ./ledger { Bar }
import ./replay { Replay }
import ./rings

// Where a feature is. Items are given by their positions.
pub type Outline =
  // A cluster's members, ascending.
  | members(List<Size>)
  // A loop's rings, each with its first item repeated at the end. No edge is used twice.
  | rings(List<List<Size>>)

// `bars` and `cycles` have each feature's life and example cycle, in the order of the features.
pub fn find(graph: Graph, bars: [Bar], cycles: [[Size]], positions: [Size]) -> List<Outline> {
  var cycle_from = Map<Size, [Size]>()
  for position, bar in bars {
    if bar.origin.dimension == 1 { cycle_from[bar.origin.number] = cycles[position] }
  }

  has_clusters = positions.any(position => bars[position].origin.dimension == 0)
  members = if has_clusters { clusters.members_of_each(graph) } else { [] }

  var replay = Replay.new(graph), found = Map<Size, Outline>()
  for position in positions.sorted_by(position => settled_at(bars[position])) {
    bar = bars[position]
    found[position] = if bar.origin.dimension == 0 {
      :members(members[position])  // The clusters are the first features.
    } else if bar.death is :at(death) {
      replay.advance(graph, death)
      :rings(filled_rings(edit replay, graph, cycles[position], cycle_from))
    } else {
      :rings([cycles[position]])
    }
  }

  positions.map(position => found[position])
}

// The scale that the replay has to reach for a feature's outline.
fn settled_at(bar: Bar) -> F64 {
  if bar.death is :at(death) { death } else { bar.birth }
}

// Adds to a dead loop's cycle those of the living loops that it goes around. `cycle_from` has each
// loop's cycle by the edge that started it.
fn filled_rings(
  edit replay: Replay,
  graph: Graph,
  cycle: [Size],
  cycle_from: Map<Size, [Size]>,
) -> List<List<Size>> {
  var parts: List<[Size]> = [cycle], around = replay.loops_in(graph.edges_along(cycle))

  // A loop's cycle may go around older loops too, so the newest is taken out first.
  while around.max() is some(newest) {
    parts.push(cycle_from[newest])
    around = replay.loops_in(around + graph.edges_along(cycle_from[newest]))
  }

  if parts.size == 1 { [cycle] } else { rings.sum_of(parts) }
}
