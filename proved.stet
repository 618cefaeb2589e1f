// The package's promises, put in terms of its public calls. This file is only here for its proofs.
//
// A generic function is proved just for the types that it's given here. But `find` only looks at
// items through their distances, so any data is the same to it as some table of those.

import ./holes { Barcode, Dimension, Limits, Scale }
import ./src/rips

// Items are numbered, and for a < b their distance is `table[a][b]`. The table may hold any floats.
pub fn find_in(table: List<List<F64>>, limits: Limits) -> Barcode {
  proved require every row in table { row.size == table.size }

  // Good data that's within the limits is never refused, and any other always is. To stop early, it
  // only has to fit at scale 0.
  spec needed = if limits.stop_early { 0.0 } else { limits.max_scale }
  claim succeeds
    == ((every b in 0..table.size {
      every a in 0..b { table[a][b] >= 0.0 }
    }) and rips.size_up_to(table, limits.max_dimension, needed) <= limits.max_simplices)

  // A barcode never has more simplices than the size limit.
  claim if succeeds {
    every scale: Scale {
      result.count_simplices(0, scale)
          + result.count_simplices(1, scale)
          + result.count_simplices(2, scale)
          + result.count_simplices(3, scale)
        <= limits.max_simplices
    }
  }

  // Its scale limit is lower than the one that was given just if the data didn't fit.
  claim if succeeds {
    if rips.size_up_to(table, limits.max_dimension, limits.max_scale) <= limits.max_simplices {
      result.limits.max_scale == limits.max_scale
    } else {
      result.limits.max_scale < limits.max_scale
    }
  }

  claim if succeeds {
    every dimension: Dimension {
      every scale: Scale {
        if dimension <= limits.max_dimension and scale <= result.limits.max_scale {
          result.count_simplices(dimension, scale) == rips.simplices(table, dimension, scale)
        }
      }
    }
  }

  // While a loop is alive, no triangles fill its cycle in.
  claim if succeeds {
    every feature in result.features {
      every scale: Scale {
        if feature.kind == :loop
            and feature.is_alive_at(scale)
            and scale <= result.limits.max_scale {
          rips.is_around_a_hole(table, feature.cycle, scale)
        }
      }
    }
  }

  // The living features add up to the alternating count of the data's own simplices.
  claim if succeeds and limits.max_dimension == 3 {
    every scale: Scale {
      if scale <= result.limits.max_scale {
        result.count_alive(:cluster, scale)
            - result.count_alive(:loop, scale)
            + result.count_alive(:void, scale)
            - result.count_leftovers(scale)
          == table.size
            - rips.simplices(table, 1, scale)
            + rips.simplices(table, 2, scale)
            - rips.simplices(table, 3, scale)
      }
    }
  }

  holes.find(List.filled_by(table.size, item => item), (a, b) => table[a][b], limits)
}

// Two items share a group just if the data's edges connect them, at the scale or else at the
// barcode's limit, which is returned with the groups.
pub fn groups_in(
  table: List<List<F64>>,
  limits: Limits,
  scale: Scale,
) -> (List<List<Size>>, Scale) {
  proved require every row in table { row.size == table.size }

  claim if succeeds {
    (groups, limit) = result
    rips.are_groups(table, groups, if scale <= limit { scale } else { limit })
      and (limits.stop_early or limit == limits.max_scale)
  }

  barcode = holes.find(List.filled_by(table.size, item => item), (a, b) => table[a][b], limits)
  (barcode.groups(scale), barcode.limits.max_scale)
}

pub data NoDistance { code: Int }

// This has `find`'s own claims proved for any distance function, including one that can fail.
pub fn find_by(
  items: [Int],
  distance: fn(Int, Int) -> F64 fails NoDistance,
  limits: Limits,
) -> Barcode {
  claim if succeeds {
    every b in 0..items.size {
      every a in 0..b { distance(items[a], items[b]) succeeds }
    }
  }

  holes.find(items, distance, limits)
}

// Claims can't describe a distance function that has side effects, as one with a cache does. But
// its caller's release still has to prove each `proved require` in the package. This one may give
// any answer, or fail, on each call, so it checks that none of those rests on what it returns.
pub fn find_with_state(items: [Int], edit answers: List<F64>, limits: Limits) -> Barcode {
  holes.find(items, (_, _) => answers.pop() else fail NoDistance { code: 0 }, limits)
}
