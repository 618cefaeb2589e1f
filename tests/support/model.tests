// Homology by its definition, from the ranks of whole matrices. It pairs no simplices, puts them in
// no order, and calls nothing of the package's.

import bitset { BitSet }
import random
import ./shapes { numbers, table_of }

// A simplex is a number with a bit for each of its items. A chain is a set of those.
pub type Model { pub readonly distances: List<List<F64>>, scales: Map<Size, F64> }

// `length` is asked about each pair once.
pub fn Model.new(count: Size, length: fn(Size, Size) -> F64) -> Model {
  distances = table_of(count, length)
  var scales = Map<Size, F64>()
  for simplex in 1..1 << count {
    items = items_of(simplex)
    if items.size > 4 { continue }
    scales[simplex] = 0.0
    for a in items {
      for b in items { scales[simplex] = max(scales[simplex], distances[a][b]) }
    }
  }

  Model { distances, scales }
}

// Whole distances from 1 to `longest`, which needn't obey the triangle inequality.
pub fn Model.at_random(seed: Int, count: Size, longest: Int) -> Model {
  var rng = random.new(seed)
  Model.new(count, (_, _) => F64(1 + rng.below(longest)))
}

fn items_of(simplex: Size) -> List<Size> { BitSet.of_words([u64(simplex)]).list() }

pub fn Model.simplices(self, dimension: Int, scale: F64) -> List<Size> {
  @scales.keys()
    .filter(simplex => u64(simplex).count_ones() == dimension + 1 and @scales[simplex] <= scale)
}

// How many simplices there are, of all the dimensions up to one.
pub fn Model.size(self, max_dimension: Size, scale: F64) -> Int {
  numbers(max_dimension + 1).sum(dimension => @simplices(dimension, scale).size)
}

pub fn Model.boundaries(self, dimension: Int, scale: F64) -> List<BitSet> {
  if dimension == 0 { return [] }
  @simplices(dimension, scale)
    .map(simplex => BitSet.of(items_of(simplex).map(item => Size(simplex - (1 << item)))))
}

// How many features are alive at both scales: the cycles at `from`, less those that are boundaries
// at `to`.
pub fn Model.surviving(self, dimension: Int, from: F64, to: F64) -> Int {
  early = BitSet.of(@simplices(dimension, from))
  cycles = early.count() - rank(@boundaries(dimension, from))

  // The boundaries among them are those that have no later simplex.
  var boundaries = @boundaries(dimension + 1, to)
  all = rank(boundaries)
  for edit chain in boundaries { chain.remove_all(early) }
  cycles - (all - rank(boundaries))
}

// The items that chains of near pairs connect, ascending, in order of their first members.
pub fn Model.groups(self, is_near: fn(F64) -> Bool) -> List<List<Size>> {
  var groups = List<List<Size>>()
  for first in 0..@distances.size {
    if groups.any(group => group.has(first)) { continue }
    var group: List<Size> = [first]
    for _ in @distances {
      for item, row in @distances {
        if group.any(member => is_near(row[member])) { _ = group.push_unique(item) }
      }
    }

    groups.push(group.sorted())
  }

  groups
}

// The clusters that die at a scale: all but the best of those that its edges merge into one.
pub fn Model.dying(self, scale: F64) -> List<List<Size>> {
  before = @groups(length => length < scale)
  after = @groups(length => length <= scale)
  before.filter(group => before.any(rival => {
    after.any(merged => merged.has(group[0]) and merged.has(rival[0]))
      and (rival.size > group.size or (rival.size == group.size and rival[0] < group[0]))
  }))
}

pub fn rank(take chains: List<BitSet>) -> Int {
  var found = 0
  while chains.pop() is some(chain) {
    simplex = chain.last() else continue
    found += 1
    for edit other in chains {
      if other.has(simplex) { other.toggle_all(chain) }
    }
  }

  found
}
