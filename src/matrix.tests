fn with_living_rows(count: Size) -> Matrix {
  var matrix = Matrix.new()
  for _ in 0..count { _ = matrix.add_row(true) }
  matrix
}

test "the edges of a triangle end two clusters, and then start a loop" {
  var matrix = with_living_rows(3)
  expect matrix.add_column([1, 2]) == 2
  expect matrix.add_column([0, 2]) == 1
  expect matrix.add_column([0, 1]) is none
}

test "the pivots are those of the textbook reduction" (columns: List<u16>) {
  var matrix = with_living_rows(16), reduced = Map<Size, u16>()
  for column in columns {
    var rest = column
    while rows_of(rest).last() is some(low) and reduced.get(low) is some(other) { rest ^= other }
    if rows_of(rest).last() is some(low) { reduced[low] = rest }
    expect matrix.add_column(rows_of(column)) == rows_of(rest).last()
  }
}

fn rows_of(bits: u16) -> List<Size> {
  var rows = List<Size>()
  for row in 0..16 {
    if ((bits >> row) & 1) == 1 { rows.push(row) }
  }

  rows
}

test "a long chain of stale columns is reduced" {
  count = 200_000
  var matrix = with_living_rows(count)
  for row in reverse 1..count { expect matrix.add_column([row - 1, row]) == row }
  expect matrix.add_column([0, count - 1]) is none
}
