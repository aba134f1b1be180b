// Why the search for the slowest loop ends, and keeps its links met as it slows down.

part of schedule

spec fn can_set_pace(links: [NetworkLink], named: Loop) -> Bool {
  is_loop_of(links, named)
    and named.links.size <= max_loop_size
    and span_of(links, named.links) >= 1
}

spec fn sets_pace(links: [NetworkLink], named: Loop, pace: Pace) -> Bool {
  can_set_pace(links, named)
    and pace.delay == delay_of(links, named.links)
    and pace.span == span_of(links, named.links)
}

spec fn Schedule.is_set_by(self, slowest: Loop) -> Bool {
  sets_pace(@links, slowest, @pace) and every offset in @offsets { offset.value() >= 0 }
}

pub proof fn no_loop_is_too_slow(plan: Schedule) {
  require every is_added in plan.is_added { is_added }
  claim every path: List<Size> {
    if is_closed(plan.links, path) { plan.pace.excess(plan.links, path) <= 0 }
  } by {
    added_links_keep_pace(plan, path)
  }
}

// How far a pace is below the slowest possible. Two different paces are at least 2^-104 apart,
// since neither spans more than 2^52 rounds.
spec fn headroom(pace: Pace) -> Int {
  claim result >= 0

  if pace.span == 0 {
    0
  } else {
    (((1 << 95) * pace.span - pace.delay) * (1 << 104)) / pace.span
  }
}

proof fn headroom_shrinks(pace: Pace, slower: Pace) {
  require pace.span >= 1, slower.span >= 1, pace.delay * slower.span < slower.delay * pace.span
  claim headroom(slower) < headroom(pace)

  spec room = ((1 << 95) * pace.span - pace.delay) * (1 << 104)
  spec less = ((1 << 95) * slower.span - slower.delay) * (1 << 104)
  mul_monotonic(headroom(slower) * slower.span, less, pace.span)
  mul_monotonic(room + 1, (headroom(pace) + 1) * pace.span, slower.span)
  prove (headroom(slower) - headroom(pace)) * (pace.span * slower.span) < 0
}

proof fn link_stays_met(
  link: NetworkLink,
  offsets: [Whole],
  pace: Pace,
  scaled: [Whole],
  slower: Pace,
) {
  require is_valid(link, offsets.size),
    scaled.size == offsets.size,
    slack_of(link, offsets, pace) >= 0
  require pace.span >= 1, slower.span >= 1, pace.delay * slower.span <= slower.delay * pace.span
  require scaled[link.from].value() * pace.span <= offsets[link.from].value() * slower.span
  require offsets[link.to].value() * slower.span < (scaled[link.to].value() + 1) * pace.span
  claim slack_of(link, scaled, slower) >= 0

  prove (slack_of(link, scaled, slower) + 1) * pace.span > 0
}
