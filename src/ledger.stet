// Records what each simplex did as the scale grew. A simplex either starts a feature of its own
// dimension or ends one a dimension lower, and can only be counted here by saying which.

import ./graph { Edge, Scale }

// Of a simplex: 0 for an item, 1 for an edge, 2 for a triangle and 3 for a tetrahedron.
pub type Dimension = Int where 0 <= it <= 3
pub type MaxDimension = Int where 1 <= it <= 3

// The scale at which a feature vanishes. It's open-ended if it's still alive at the scale limit.
pub type Death = at(Scale) | open_ended

pub fn Death.is_after(self, scale: F64) -> Bool {
  match self {
    :at(end) => scale < end
    :open_ended => true
  }
}

// Simplices are numbered within their dimension, in the order that they're built.
pub data Simplex { dimension: Dimension, number: Size }

// The life of the feature that a simplex started.
pub data Bar { origin: Simplex, birth: Scale, death: Death }

// How many simplices of each dimension were built at one scale, and how many were leftovers.
pub data Step { scale: Scale, simplices: [Size; 4] = [0; 4], leftovers: Size = 0 }

pub data History { bars: List<Bar>, steps: List<Step> }

pub type Ledger {
  pub readonly max_dimension: MaxDimension,
  pub readonly now: Step,
  earlier: List<Step> = [],
  pub readonly births: Map<Simplex, Scale> = Map(),
  pub readonly ended: List<Bar> = [],
}
  claim every origin, birth in @births { origin.dimension < @max_dimension and birth <= @now.scale }
  claim every bar in @ended { bar.is_within(@now.scale) }
  // The two alternating counts agree at every scale.
  claim every scale: F64 {
    @ended.sum(bar => bar.weight(scale))
        + @births.entry_list()
          .sum(entry => if entry.value <= scale { sign(entry.key.dimension) } else { 0 })
      == @earlier.sum(step => step.weight(@max_dimension, scale))
        + @now.weight(@max_dimension, scale)
  }

pub fn Ledger.new(max_dimension: MaxDimension) -> Ledger {
  Ledger { max_dimension, now: Step { scale: 0.0 } }
}

pub fn Ledger.advance(edit self, scale: Scale) {
  require scale >= @now.scale

  claim @now.scale == scale
  claim every dimension: Dimension {
    every at: F64 {
      @built_by(dimension, at) == (old self).built_by(dimension, at)
    }
  }

  if scale > @now.scale { @earlier.push(replace(edit @now, Step { scale })) }
}

// Counts a simplex that starts a feature.
pub fn Ledger.start_feature(edit self, origin: Simplex) {
  require origin.dimension < @max_dimension, not @births.has(origin)

  @now.simplices[origin.dimension] += 1
  @births[origin] = @now.scale
}

// Counts a simplex that ends the feature that `origin` started. A feature that ends at the scale of
// its birth was never alive, and is dropped.
pub fn Ledger.end_feature(edit self, origin: Simplex) {
  birth = @births.swap_remove(origin) else panic("only a living feature can end")
  @now.simplices[origin.dimension + 1] += 1
  if birth < @now.scale { @ended.push(Bar { origin, birth, death: :at(@now.scale) }) }
}

// Counts simplices of the highest dimension that end no feature. Nothing that's built could end the
// features that they start, so those need no more than a count.
pub fn Ledger.add_leftovers(edit self, count: Size) {
  @now.simplices[@max_dimension] += count
  @now.leftovers += count
}

// Marks the features that are still alive as open-ended.
pub fn Ledger.finish(take self) -> History {
  claim result.is_balanced(old @max_dimension)
  claim every bar in result.bars { bar.is_within(old @now.scale) }
  claim every bar in result.bars {
    (old @ended).has(bar) or (bar.death is :open_ended and (old @births).has(bar.origin))
  }

  claim every dimension: Dimension {
    every scale: F64 {
      built_by(result.steps, dimension, scale) == (old self).built_by(dimension, scale)
    }
  }

  claim every edges: List<Edge> {
    if (old self).has_dates_from(edges) {
      every bar in result.bars { is_dated(bar.origin, bar.birth, edges) }
    }
  }

  alive = @births.entry_list()
    .map(entry => Bar { origin: entry.key, birth: entry.value, death: :open_ended })

  @ended.append(alive)
  @earlier.push(@now)
  History { bars: take @ended, steps: take @earlier }
}

// The claims above are written in these terms.

pub spec fn sign(dimension: Int) -> Int {
  if dimension % 2 == 0 { 1 } else { -1 }
}

// What a feature adds to the alternating count of those that are alive at a scale.
pub spec fn Bar.weight(self, scale: F64) -> Int {
  if @birth <= scale and @death.is_after(scale) { sign(@origin.dimension) } else { 0 }
}

// What a step adds to the alternating count of simplices at a scale, less what its leftovers add.
pub spec fn Step.weight(self, max_dimension: Int, scale: F64) -> Int {
  built = @simplices[0] - @simplices[1] + @simplices[2] - @simplices[3]
  leftovers = if max_dimension == 2 { @leftovers } else { -@leftovers }
  if @scale <= scale { built - leftovers } else { 0 }
}

pub spec fn History.is_balanced(self, max_dimension: Int) -> Bool {
  every scale: F64 {
    @bars.sum(bar => bar.weight(scale)) == @steps.sum(step => step.weight(max_dimension, scale))
  }
}

// A feature is born by this scale, and if it has a death, that's after its birth and by this scale.
pub spec fn Bar.is_within(self, scale: F64) -> Bool {
  if @death is :at(death) { @birth < death <= scale } else { @birth <= scale }
}

// A loop is born at the length of the edge that started it.
pub spec fn is_dated(origin: Simplex, birth: F64, edges: [Edge]) -> Bool {
  origin.dimension != 1 or (origin.number < edges.size and birth == edges[origin.number].length)
}

pub spec fn Ledger.has_dates_from(self, edges: [Edge]) -> Bool {
  (every origin, birth in @births { is_dated(origin, birth, edges) })
    and every bar in @ended { is_dated(bar.origin, bar.birth, edges) }
}

// How many simplices of one dimension were built at this scale or below.
pub spec fn built_by(steps: [Step], dimension: Dimension, scale: F64) -> Int {
  steps.sum(step => if step.scale <= scale { step.simplices[dimension] } else { 0 })
}

pub spec fn Ledger.built_by(self, dimension: Dimension, scale: F64) -> Int {
  built_by(@earlier, dimension, scale)
    + if @now.scale <= scale { @now.simplices[dimension] } else { 0 }
}

// Since `before`, it has counted just this many of each simplex, all at the same scale.
pub spec fn Ledger.has_counted(
  self,
  before: Ledger,
  items: Int,
  edges: Int,
  triangles: Int,
  tetrahedra: Int,
) -> Bool {
  @max_dimension == before.max_dimension
    and identical(@earlier, before.earlier)
    and identical(@now.scale, before.now.scale)
    and @now.simplices[0] == before.now.simplices[0] + items
    and @now.simplices[1] == before.now.simplices[1] + edges
    and @now.simplices[2] == before.now.simplices[2] + triangles
    and @now.simplices[3] == before.now.simplices[3] + tetrahedra
}
