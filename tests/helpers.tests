import maxplus { Matrix, Network, NetworkLink }

pub const most = Int.max_value()
pub const least = Int.min_value()

// There are few values, so that ties are common.
pub type Small = Int where -6 <= it <= 6
pub type Side = Int where 0 <= it <= 5

// Generated numbers for a matrix of up to 5 by 5.
pub type Cells = [[Small?; 5]; 5]

pub fn matrix_of(cells: Cells, row_count: Side, column_count: Side) -> Matrix {
  var matrix = Matrix.unlinked(row_count, column_count)
  for to in 0..row_count {
    for from in 0..column_count { matrix.set(to, from, cells[to][from]) }
  }

  matrix
}

// Each link is written (from, to, delay, span).
pub fn network_of(event_count: Size, links: [(Int, Int, Int, Int)]) -> Network {
  Network.from_links(event_count, links.map(((from, to, delay, span)) => NetworkLink {
    from,
    to,
    delay,
    span,
  }))
}

// Event 0 cuts, 1 welds and 2 paints. Cutting waits for a pallet to come back from painting.
pub fn line_with(pallets: Int) -> Network {
  network_of(3, [
    (0, 1, 4, 0),
    (1, 2, 6, 0),
    (2, 0, 5, pallets),
    (0, 0, 4, 1),
    (1, 1, 6, 1),
    (2, 2, 5, 1),
  ])
}

// A train arrives at event 0 and leaves at event 1, from 3 to `longest` minutes later.
pub fn stop_of_at_most(longest: Int) -> Network {
  network_of(3, [(0, 1, 3, 0), (1, 0, -longest, 0)])
}
