import ../tests/network_model { Sketch }

// Returns the advice, and how many paces were tried. The scout has to stop and go on at every
// chance.
fn advice_of(take search: PaceScout) -> (List<Size>, Int) {
  var trials: List<Pace> = [search.trial]
  loop {
    just_ahead = Effort { units: search.scout.effort.units + 1 }
    if search.catch_up(just_ahead) is some(numbers) { return (numbers, trials.size) }
    if trials.last() != search.trial { trials.push(search.trial) }
  }
}

test "the advice is a slowest loop, whichever loop it starts from" (drawn: Sketch) {
  sketch = drawn.without_deadlocks()
  slowest = sketch.slowest_loops()
  for first in sketch.loops().filter(found => found.span >= 1) {
    (numbers, _) = advice_of(PaceScout(sketch.event_count, sketch.links(), first.named.links))
    expect slowest.any(found => found.named.links.sorted() == numbers.sorted())
  }
}

test "few paces are tried, even if the loops are met from the quickest to the slowest" {
  base = each(0, Int.min_value(), 1 << 62)
  rise = each(1, 1 << 50)
  span = each(1, 1_000_000)
  links = List.filled_by(1000, at => NetworkLink { from: 0, to: 0, delay: base + at * rise, span })
  (numbers, trial_count) = advice_of(PaceScout(1, links, [0]))
  expect numbers == [999] and trial_count <= 30
}
