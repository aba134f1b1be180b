// Adds a network's links to a schedule, in whichever order a race between two searches finds.
//
// The order decides how long that takes. A shuffled order suits most networks, but not those in
// which nearly every link moves many events. So before each link, a Scout gets to do as much work
// as the schedule has, looking for the best order. If it finishes first, the schedule starts again
// in that one. A Scout has a far better worst case, but some ordinary shapes reach it, such as a
// long chain whose events all lead to one hub.

part of schedule

// Adds each link that spans no more than this, or stops at a loop of them that's too slow.
pub fn Schedule.add_all(edit self, longest_span: Int) -> Loop? {
  proved require every is_added in @is_added { not is_added }
  claim @links == old @links and @pace == old @pace and @offsets.size == old @offsets.size
  claim if (old self).is_earliest() { @is_earliest() }
  claim if result is some(found) {
    @is_too_slow(found) and every number in found.links { @links[number].span <= longest_span }
  } else {
    every number, link in @links { @is_added[number] == (link.span <= longest_span) }
  }

  var scout = Scout(@offsets.size, @links, @pace, longest_span), is_racing = true
  var order = shuffled_numbers(@offsets.size, @links), next: Size = 0
  while next < order.size {
    invariant every number in order { number < @links.size }
    invariant every number in 0..@links.size { order.has(number) }
    invariant every number, link in @links {
      if @is_added[number] { link.span <= longest_span }
    }

    invariant every done in order[..next] { @is_added[done] or @links[done].span > longest_span }
    decreases (if is_racing { 1 } else { 0 }, order.size - next)

    number = order[next]
    if @is_added[number] or @links[number].span > longest_span {
      next += 1
    } else if is_racing and scout.catch_up(@effort) is some(advice) {
      is_racing = false
      if advice is :too_slow(deciding) | :offsets_set_by(deciding) {
        // The advice only names the links that decide the outcome, and isn't proved. So all of the
        // links still follow it, and those that it named are skipped the second time.
        self = Schedule(@offsets.size, @links, @pace)
        order = deciding + order
        next = 0
      }
    } else {
      if @add(number) is some(too_slow) { return too_slow }
      next += 1
    }
  }

  none
}
