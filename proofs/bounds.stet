// Why the sums that are worked out along the way always fit in an i128.

part of maxplus

// Any two such times can be added.
spec fn has_room(times: [Int?]) -> Bool {
  every entry in times {
    if entry is some(time) { is_addable(time) }
  }
}

spec fn is_addable(time: Int) -> Bool { -(1 << 126) <= time < 1 << 126 }

// A route has fewer than 2^63 links of at most 2^63 each.
proof fn powers_have_room(rows: [List<Int?>], rounds: Int) {
  require has_width(rows, rows.size), all_fit(rows), 1 <= rounds <= Int.max_value()
  claim every row in repeated(rows, rounds) { has_room(row) }

  prove every row in repeated(rows, rounds) { are_sums_of_ints(row, rounds) } by {
    powers_are_sums(rows, rounds)
  }
}

proof fn powers_are_sums(rows: [List<Int?>], rounds: Int) {
  require has_width(rows, rows.size), all_fit(rows), rounds >= 1
  claim every row in repeated(rows, rounds) { are_sums_of_ints(row, rounds) }
  decreases rounds

  if rounds > 1 {
    powers_are_sums(rows, rounds - 1)
    spec before = repeated(rows, rounds - 1)

    // Without this step, the search is a long one.
    prove every to in 0..rows.size { are_sums_of_ints(repeated(rows, rounds)[to], rounds) } by {
      prove every from in 0..rows.size {
        if finish(rows[to], column(before, from)) is some(total) { is_sum_of_ints(total, rounds) }
      }
    }
  }
}

proof fn longest_has_room(rows: [List<Int?>], length: Int) {
  require has_width(rows, rows.size), all_fit(rows), 0 <= length <= Int.max_value()
  claim are_sums_of_ints(longest(rows, length), length) and has_room(longest(rows, length))
  decreases length

  if length > 0 { longest_has_room(rows, length - 1) }
}

spec fn are_sums_of_ints(totals: [Int?], count: Int) -> Bool {
  every entry in totals {
    if entry is some(total) { is_sum_of_ints(total, count) }
  }
}
