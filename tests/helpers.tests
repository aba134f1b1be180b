import maxplus { Matrix, Network, NetworkLink }

pub const most = Int.max_value()
pub const least = Int.min_value()

// There are few values, so that ties are common.
pub type Small = Int where -6 <= it <= 6
pub type Side = Int where 0 <= it <= 5

// Generated numbers for a matrix of up to 5 by 5.
pub type Cells = [[Small?; 5]; 5]

pub fn matrix_of(cells: Cells, row_count: Side, column_count: Side) -> Matrix {
  var matrix = Matrix.unlinked(row_count, column_count)
  for to in 0..row_count {
    for from in 0..column_count { matrix.set(to, from, cells[to][from]) }
  }

  matrix
}

// Each link is written (from, to, delay, span).
pub fn network_of(event_count: Size, links: [(Int, Int, Int, Int)]) -> Network {
  Network.from_links(event_count, links.map(((from, to, delay, span)) => NetworkLink {
    from,
    to,
    delay,
    span,
  }))
}

// Event 0 cuts, 1 welds and 2 paints. Cutting waits for a pallet to come back from painting.
pub fn line_with(pallets: Int, cut: Int = 4, weld: Int = 6, paint: Int = 5) -> Network {
  network_of(3, [
    (0, 1, cut, 0),
    (1, 2, weld, 0),
    (2, 0, paint, pallets),
    (0, 0, cut, 1),
    (1, 1, weld, 1),
    (2, 2, paint, 1),
  ])
}

// A train arrives at event 0 and leaves at event 1, from `shortest` to `longest` later.
pub fn stop_between(shortest: Int, longest: Int) -> Network {
  network_of(3, [(0, 1, shortest, 0), (1, 0, -longest, 0)])
}
