// A fence is a witness that a cycle goes around a real hole: some edges that the cycle takes an odd
// number of times, while every triangle takes them an even number. No sum of triangles can then be
// that cycle. Topologists call it a cocycle. None of this is ever run.

// Simplices of one dimension, by their numbers.
pub spec data Fence { rows: List<Int> }

pub spec fn Fence.weight(self, row: Int) -> Int { @rows.count_of(row) }

// Whether a column has an odd number of the fence's rows.
pub spec fn Fence.is_crossed(self, column: [Size]) -> Bool { @crossings(column) % 2 == 1 }

pub spec fn Fence.crossings(self, column: [Size]) -> Int {
  claim result >= 0

  column.sum(row => @weight(row))
}

// Rows that come up twice cancel.
pub proof fn pairs_cancel(fence: Fence, long: [Size], short: [Size]) {
  require every row in long + short { long.count_of(row) % 2 == short.count_of(row) % 2 }
  decreases fence.rows.size

  claim fence.is_crossed(long) == fence.is_crossed(short)

  if fence.rows.last() is some(last) {
    rest = Fence { rows: fence.rows[..fence.rows.size - 1] }
    prove fence.rows == rest.rows + [last]
    pairs_cancel(rest, long, short)
    one_more_row(rest, fence, last, long)
    one_more_row(rest, fence, last, short)
    if long.find_where(row => row == last) is some(at) {
      prove long.count(row => row == last) == long.count_of(long[at])
      prove short.count(row => row == last) == short.count_of(long[at])
    } else if short.find_where(row => row == last) is some(at) {
      prove long.count(row => row == last) == long.count_of(short[at])
      prove short.count(row => row == last) == short.count_of(short[at])
    }
  }
}

pub proof fn one_more_row(before: Fence, after: Fence, added: Int, column: [Size]) {
  require after.rows == before.rows + [added]

  claim after.crossings(column) == before.crossings(column) + column.count(row => row == added)
}
