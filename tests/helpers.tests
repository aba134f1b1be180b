import maxplus { Matrix }

pub const most = Int.max_value()
pub const least = Int.min_value()

// There are few values, so that ties are common.
pub type Small = Int where -6 <= it <= 6
pub type Side = Int where 0 <= it <= 5

// Generated numbers for a matrix of up to 5 by 5.
pub type Cells = [[Small?; 5]; 5]

pub fn matrix_of(cells: Cells, row_count: Side, column_count: Side) -> Matrix {
  var matrix = Matrix.unlinked(row_count, column_count)
  for to in 0..row_count {
    for from in 0..column_count { matrix.set(to, from, cells[to][from]) }
  }

  matrix
}
