// Reduces one dimension's boundary matrix modulo two, a column at a time. Each column is a simplex,
// and each row is one of the simplices a dimension lower. A column is held as the rows that have
// a 1.
//
// The textbook reduction works down from a column's last row, and takes many additions to find that
// it comes to zero, as nearly all do. Here the stored columns are themselves reduced again whenever
// they're used, as union-find shortens its paths, so a new one usually takes an addition per face.

type Row =
  // The simplex started a feature that's still alive: no column ends in this row.
  | living
  // A column ends in this row, and the rest of that column is in `tails`.
  | pivot
  // The row can be left out of any column. Either a column has no other row, or the simplex ended a
  // feature, and so can never be the last row of a reduced column.
  | cleared

pub type Matrix {
  rows: List<Row> = [],
  // For each pivot, the other rows of its column, which are all earlier ones.
  tails: Map<Size, List<Size>> = Map(),
  // Scratch space for each row, which is all false between calls.
  is_odd: List<Bool> = [],
}

pub fn Matrix.new() -> Matrix { Matrix {} }

pub spec fn Matrix.row_count(self) -> Int { @rows.size }

// Adds the row of a simplex that either started a feature or ended one, and returns its number.
pub fn Matrix.add_row(edit self, starts_feature: Bool) -> Size {
  @rows.push(if starts_feature { :living } else { :cleared })
  @is_odd.push(false)
  @rows.size - 1
}

// Reduces the column of a simplex that has these faces. Returns the row whose feature it ends, or
// none if the column comes to zero, in which case the simplex starts a feature of its own.
pub fn Matrix.add_column(edit self, faces: [Size]) -> Size? {
  claim @row_count() == (old self).row_count()

  if faces.all(face => @rows[face] is :cleared) { return none }  // Most columns end here.

  for face in faces {
    if @is_stale(face) { @refresh(face) }
  }

  var column = @eliminate_pivots(faces)
  pivot = column.swap_remove(try column.find_max_by(row => row))
  if column.is_empty() {
    @rows[pivot] = :cleared
  } else {
    @rows[pivot] = :pivot
    @tails[pivot] = column
  }

  pivot
}

// Whether this is a pivot whose tail has a row that's no longer living.
fn Matrix.is_stale(self, row: Size) -> Bool {
  @rows[row] is :pivot and @tails[row].any(other => @rows[other] is not :living)
}

// Reduces a stale tail until it has only living rows, starting with the stale tails that it leads
// to. Such a chain can be as long as the data, which is too deep for recursion.
fn Matrix.refresh(edit self, stale: Size) {
  var pending: List<Size> = [stale]
  while pending.last() is some(row) {
    needed = @tails[row].filter(other => @is_stale(other))
    if needed.is_empty() {
      @tails[row] = @eliminate_pivots(@tails[row])
      _ = pending.pop()
    } else {
      pending.append(needed)
    }
  }
}

// Adds to a column the column of each pivot in it, and returns the living rows that are left. None
// of its rows may be stale.
fn Matrix.eliminate_pivots(edit self, column: [Size]) -> List<Size> {
  var sum = List<Size>()
  for row in column {
    match @rows[row] {
      :living => sum.push(row)
      :pivot => sum.extend(@tails[row])
      :cleared => {}
    }
  }

  // Modulo two, a row is left just if it came up an odd number of times.
  for row in sum { @is_odd[row] = not @is_odd[row] }
  sum.retain(row => replace(edit @is_odd[row], false))
  sum.shrink_to_fit()  // The result may be stored, and most of a long sum cancels.
  sum
}
