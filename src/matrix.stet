// Reduces one dimension's boundary matrix modulo two, a column at a time. Each column is a simplex,
// and each row is one of the simplices a dimension lower. A column is held as the rows that have
// a 1.
//
// The textbook reduction works down from a column's last row, and takes many additions to find that
// it comes to zero, as nearly all do. Here the stored columns are themselves reduced again whenever
// they're used, as union-find shortens its paths, so a new one usually takes an addition per face.

part proofs/matrix

import ./fence { Fence, one_more_row, pairs_cancel }

type Row =
  // The simplex started a feature that's still alive: no column ends in this row.
  | living
  // A column ends in this row, and the rest of that column is in `tails`.
  | pivot
  // The row can be left out of any column. Either a column has no other row, or the simplex ended a
  // feature, and so can never be the last row of a reduced column.
  | cleared

pub type Matrix {
  rows: List<Row> = [],
  // For each pivot, the other rows of its column, which are all earlier ones.
  tails: Map<Size, List<Size>> = Map(),
  // Scratch space for each row, which is all false between calls.
  is_odd: List<Bool> = [],
}
  claim @is_odd.size == @rows.size and every flag in @is_odd { not flag }
  claim every row, state in @rows {
    state is not :pivot or (@tails.get(row) is some(tail) and every other in tail { other < row })
  }

pub fn Matrix.new() -> Matrix { Matrix {} }

pub spec fn Matrix.row_count(self) -> Int { @rows.size }

// Adds the row of a simplex that either started a feature or ended one, and returns its number.
pub fn Matrix.add_row(edit self, starts_feature: Bool) -> Size {
  claim result == (old self).row_count() and @row_count() == result + 1
  claim @is_living(result) == starts_feature
  claim every row in 0..result { @is_living(row) == (old self).is_living(row) }
  claim every fence: Fence {
    if @allows(fence) { (old self).allows(fence) }
  }

  @rows.push(if starts_feature { :living } else { :cleared })
  @is_odd.push(false)
  @rows.size - 1
}

// Reduces the column of a simplex that has these faces. Returns the row whose feature it ends, or
// none if the column comes to zero, in which case the simplex starts a feature of its own.
pub fn Matrix.add_column(edit self, faces: [Size]) -> Size? {
  claim @row_count() == (old self).row_count()

  // Only a living feature can end, and the others stay as they were.
  claim if result is some(row) { (old self).is_living(row) }
  claim every row in 0..@row_count() {
    @is_living(row) == ((old self).is_living(row) and result != row)
  }

  // The reduced columns have just the same sums as all those that were added.
  claim every fence: Fence {
    @allows(fence) == ((old self).allows(fence) and not fence.is_crossed(faces))
  }

  if faces.all(face => @rows[face] is :cleared) { return none }  // Most columns end here.

  var column = @reduce(faces)
  pivot = column.swap_remove(try column.find_max_by(row => row))
  if column.is_empty() {
    @rows[pivot] = :cleared
  } else {
    @rows[pivot] = :pivot
    @tails[pivot] = column
  }

  pivot
}

// Returns the living rows that are left of a column once the others have been added to it, without
// keeping it. There's only one such set of rows, however far the tails have been reduced.
pub fn Matrix.reduce(edit self, faces: [Size]) -> List<Size> {
  for face in faces {
    invariant @is_like(old self)

    if @is_stale(face) { @refresh(face) }
  }

  @eliminate_pivots(faces)
}

// Whether this is a pivot whose tail has a row that's no longer living.
fn Matrix.is_stale(self, row: Size) -> Bool {
  claim row < @rows.size and result != @is_fresh(row)

  @rows[row] is :pivot and @tails[row].any(other => @rows[other] is not :living)
}

// Reduces a stale tail until it has only living rows, starting with the stale tails that it leads
// to. Such a chain can be as long as the data, which is too deep for recursion.
fn Matrix.refresh(edit self, stale: Size) {
  proved require stale < @rows.size and not @is_fresh(stale)

  claim @is_like(old self) and @is_fresh(stale)
  claim every row in 0..@rows.size { not (old self).is_fresh(row) or @is_fresh(row) }

  var pending: List<Size> = [stale]
  while pending.last() is some(row) {
    invariant @is_like(old self)
    invariant every waiting in pending { waiting < @rows.size and @rows[waiting] is :pivot }
    invariant pending.first() == stale or @is_fresh(stale)
    invariant every other in 0..@rows.size { not (old self).is_fresh(other) or @is_fresh(other) }

    needed = @tails[row].filter(other => @is_stale(other))
    if needed.is_empty() {
      @shorten_tail(row)
      _ = pending.pop()
    } else {
      pending.append(needed)
    }
  }
}

fn Matrix.shorten_tail(edit self, row: Size) {
  proved require row < @rows.size and @rows[row] is :pivot
  proved require every other in @tails[row] { @is_fresh(other) }

  claim @is_like(old self) and @is_fresh(row)
  claim every other in 0..@rows.size { not (old self).is_fresh(other) or @is_fresh(other) }

  @tails[row] = @eliminate_pivots(@tails[row])
}

// Adds to a column the column of each pivot in it, and returns the living rows that are left. None
// of its rows may be stale.
fn Matrix.eliminate_pivots(edit self, column: [Size]) -> List<Size> {
  proved require every row in column { @is_fresh(row) }

  claim identical(@rows, old @rows) and identical(@tails, old @tails)
  claim result.all_distinct(row => row)
  claim every row in result {
    @is_living(row) and any face in column { row <= face }
  }

  claim every fence: Fence {
    if every row in column { @allows_at(fence, row) } {
      fence.is_crossed(result) == fence.is_crossed(column)
    }
  }

  var sum = List<Size>()
  for at, row in column {
    invariant every fence: Fence {
      if every face in column { @allows_at(fence, face) } {
        fence.is_crossed(sum) == fence.is_crossed(column[..at])
      }
    }

    match @rows[row] {
      :living => sum.push(row)
      :pivot => sum.extend(@tails[row])
      :cleared => {}
    }
  }

  left = odd_ones(sum, edit @is_odd)
  prove every fence: Fence { fence.is_crossed(left) == fence.is_crossed(sum) } by {
    pairs_cancel(fence, sum, left)
  }

  left
}

// Modulo two, a row is left just if it came up an odd number of times.
fn odd_ones(sum: [Size], edit is_odd: [Bool]) -> List<Size> {
  proved require every flag in is_odd { not flag }

  claim every flag in is_odd { not flag }
  claim result.all_distinct(row => row) and every row in result { sum.has(row) }
  claim every row in sum { result.count_of(row) == sum.count_of(row) % 2 }

  for at, row in sum {
    // The prover can find this itself, but it says what the flags mean.
    invariant every other, flag in is_odd { flag == (sum[..at].count_of(other) % 2 == 1) }

    is_odd[row] = not is_odd[row]
  }

  var left = List<Size>()
  for at, row in sum {
    invariant every other, flag in is_odd {
      left.count_of(other) + Int(flag) == sum.count_of(other) % 2
    }

    invariant every done in sum[..at] { not is_odd[done] }

    if replace(edit is_odd[row], false) { left.push(row) }
  }

  left.shrink_to_fit()  // The result may be stored.
  left
}

// The claims above are written in these terms.

pub spec fn Matrix.is_living(self, row: Int) -> Bool {
  0 <= row < @rows.size and @rows[row] is :living
}

spec fn Matrix.is_fresh(self, row: Int) -> Bool {
  0 <= row < @rows.size
    and (@rows[row] is not :pivot
      or (@tails.get(row) is some(tail) and every other in tail { @is_living(other) }))
}

// No reduced column crosses the fence, and it has no cleared row.
pub spec fn Matrix.allows(self, fence: Fence) -> Bool {
  every row in 0..@rows.size { @allows_at(fence, row) }
}

spec fn Matrix.allows_at(self, fence: Fence, row: Int) -> Bool {
  0 <= row < @rows.size and match @rows[row] {
    :living => true
    :pivot =>
      @tails.get(row) is some(tail) and (fence.weight(row) % 2 == 1) == fence.is_crossed(tail)
    :cleared => fence.weight(row) % 2 == 0
  }
}

// It differs only in how far its tails are reduced.
spec fn Matrix.is_like(self, other: Matrix) -> Bool {
  identical(@rows, other.rows) and every fence: Fence { @allows(fence) == other.allows(fence) }
}
