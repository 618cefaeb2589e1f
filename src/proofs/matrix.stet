// Why each living row has a fence of its own.

part of matrix

// Starts at a living row, and takes each later pivot, up to `end`, whose tail crosses it so far.
pub spec fn Matrix.fence_from(self, start: Int, end: Int) -> Fence {
  require @is_living(start), end <= @row_count()
  decreases end - start

  claim result.starts_at(start) and every row in result.rows { row < max(end, start + 1) }

  if end <= start + 1 { return Fence { rows: [start] } }
  earlier = @fence_from(start, end - 1)
  is_taken =
    @rows[end - 1] is :pivot and @tails.get(end - 1) is some(tail) and earlier.is_crossed(tail)
  if is_taken { Fence { rows: earlier.rows + [end - 1] } } else { earlier }
}

proof fn allows_so_far(matrix: Matrix, start: Int, end: Int) {
  require matrix.is_living(start), start < end <= matrix.row_count()
  decreases end - start

  claim every row in 0..end { matrix.allows_at(matrix.fence_from(start, end), row) }

  last = end - 1
  after = matrix.fence_from(start, end)
  before = if last == start { Fence { rows: [] } } else { matrix.fence_from(start, last) }
  if last > start { allows_so_far(matrix, start, last) }
  prove before.weight(last) == 0
  prove every row in 0..end {
    if matrix.rows[row] is :pivot and matrix.tails.get(row) is some(tail) {
      after.crossings(tail) == before.crossings(tail)
    }
  } by {
    if after.rows != before.rows { one_more_row(before, after, last, matrix.tails[row]) }
  }
}

pub proof fn allows_own_fence(matrix: Matrix, row: Int) {
  require matrix.is_living(row)

  claim matrix.allows(matrix.fence_from(row, matrix.row_count()))

  allows_so_far(matrix, row, matrix.row_count())
}
