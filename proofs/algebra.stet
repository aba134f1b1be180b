// Products can be regrouped, which is why squaring gives the same power as going round by round.

part of maxplus

// Applying a chain gives the same times as applying its stages in turn.
pub proof fn a_chain_is_its_stages(first: Matrix, second: Matrix, starts: [Int?]) {
  claim if first.then(second) returns chain
      and chain.apply(starts) returns at_once
      and first.apply(starts) returns between
      and second.apply(between) returns in_turn {
    at_once == in_turn
  }

  if starts.size == first.column_count and second.column_count == first.row_count {
    spec between = first.rows.map(row => finish(row, starts))
    spec chain = product(second.rows, first.rows, starts.size)
    prove every to in 0..second.row_count {
      finish(chain[to], starts) == finish(second.rows[to], between)
    } by {
      finish_regroups(second.rows[to], first.rows, starts, chain[to], between)
    }
  }
}

proof fn rounds_add_up(rows: [List<Int?>], a: Int, b: Int) {
  require a >= 1, b >= 1, has_width(rows, rows.size)
  claim product(repeated(rows, a), repeated(rows, b), rows.size) == repeated(rows, a + b)
  decreases a

  if a > 1 {
    rounds_add_up(rows, a - 1, b)
    product_regroups(rows, repeated(rows, a - 1), repeated(rows, b), rows.size)
  }
}

proof fn product_regroups(a: [List<Int?>], b: [List<Int?>], c: [List<Int?>], width: Int) {
  require width >= 0, has_width(a, b.size), has_width(b, c.size), has_width(c, width)
  claim product(product(a, b, c.size), c, width) == product(a, product(b, c, width), width)

  spec ab = product(a, b, c.size)
  spec bc = product(b, c, width)
  prove every to in 0..a.size { product(ab, c, width)[to] == product(a, bc, width)[to] } by {
    prove every from in 0..width {
      finish(ab[to], column(c, from)) == finish(a[to], column(bc, from))
    } by {
      finish_regroups(a[to], b, column(c, from), ab[to], column(bc, from))
    }
  }
}

// Either way, the finish is that of the slowest route of two links.
proof fn finish_regroups(
  delays: [Int?],
  rows: [List<Int?>],
  starts: [Int?],
  chained: [Int?],
  between: [Int?],
) {
  require delays.size == rows.size, has_width(rows, starts.size)
  require chained.size == starts.size, between.size == rows.size
  require every from in 0..starts.size { chained[from] == finish(delays, column(rows, from)) }
  require every middle in 0..rows.size { between[middle] == finish(rows[middle], starts) }
  claim finish(chained, starts) == finish(delays, between)
}
