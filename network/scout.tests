// A Scout's mistakes would only show as lost time elsewhere, so these look at its advice directly.

import random
import ../tests/helpers { Small, most }
import ../tests/network_model { Sketch, Span }

// Returns the advice, and the effort that it took. The scout has to stop and go on at every chance.
fn advice_of(take scout: Scout) -> (Advice, Int) {
  loop {
    just_ahead = Effort { units: scout.effort.units + 1 }
    if scout.catch_up(just_ahead) is some(advice) { return (advice, scout.effort.units) }
  }
}

test "the advice is a loop that's too slow, or sets offsets that meet every link" (
  sketch: Sketch,
  delay: Small,
  span: Span,
  longest_span: Span,
) {
  links = sketch.links()
  pace = Pace { delay, span }
  (advice, _) = advice_of(Scout(sketch.event_count, links, pace, longest_span))
  too_slow = sketch.loops_slower_than(delay, span).filter(found => {
    found.named.links.all(number => links[number].span <= longest_span)
  })

  if advice is :too_slow(numbers) {
    expect too_slow.any(found => found.named.links.sorted() == numbers.sorted())
    for at in 1..numbers.size { expect links[numbers[at]].from == links[numbers[at - 1]].to }
    return
  }

  :offsets_set_by(numbers) = advice else panic("these offsets are far within an i128")
  expect too_slow.is_empty()
  var offsets = List<i128>.filled(sketch.event_count, 0)
  for link in numbers.map(number => links[number]) {
    expect link.span <= longest_span and offsets[link.to] == 0
    offsets[link.to] = offsets[link.from] + pace.gap(link)
    expect offsets[link.to] > 0
  }

  expect links.all(link => {
    link.span > longest_span or offsets[link.from] + pace.gap(link) <= offsets[link.to]
  })
}

test "the effort is in proportion to events times links at most, in any numbering" (seed: u64) {
  var rng = random.new(seed), event_at = List<Int>.filled_by(41, place => place)
  rng.shuffle(edit event_at)

  // There are 2^20 routes through these detours, and no two take the same time.
  var links = List<NetworkLink>()
  for place in 0..40 by 2 {
    for (from, to, delay) in [(0, 2, 1), (0, 1, 1), (1, 2, 1 << (40 - place))] {
      links.push(NetworkLink {
        from: event_at[place + from],
        to: event_at[place + to],
        delay,
        span: 0,
      })
    }
  }

  rng.shuffle(edit links)
  (advice, effort) = advice_of(Scout(41, links, Pace { delay: 0, span: 1 }, 0))
  expect advice is :offsets_set_by(numbers)
    and numbers.size == 40
    and effort <= 41 * links.size * (1 + Effort.of(:move_event, 2).units)
}

test "a scout gives up if an offset is beyond an i128" {
  links = List.filled_by(5000, from => NetworkLink { from, to: from + 1, delay: most, span: 0 })
  expect advice_of(Scout(5001, links, Pace { delay: 0, span: 1 << 52 }, 0)).0 == Advice.gave_up
}
