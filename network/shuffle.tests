type Place = Int where 0 <= it < 50

// Anything that could be changed without changing the shuffle could be chosen to suit it.
test "any change to a network changes its shuffle" (at: Place) {
  links = List.filled_by(50, from => NetworkLink { from, to: from, delay: 0, span: 1 })
  link = links[at]
  var changed = copy links
  changed[at] = each(
    NetworkLink { ..link, from: (at + 1) % 50 },
    NetworkLink { ..link, to: (at + 1) % 50 },
    NetworkLink { ..link, delay: 1 },
    NetworkLink { ..link, delay: Int.min_value() },
    NetworkLink { ..link, span: 2 },
  )

  before = shuffled_numbers(50, links).filter(number => number != at)
  expect shuffled_numbers(50, changed).filter(number => number != at) != before
  expect shuffled_numbers(51, links).filter(number => number != at) != before
}
