// A loop is the same wherever it begins, a path's totals add up link by link, and offsets that meet
// a loop's links rule out its being too slow.

part of loops

proof fn path_rotates(links: [NetworkLink], path: [Size], first: Int) {
  require is_closed(links, path), repeats_no_event(links, path), 0 <= first < path.size

  spec rotated = path[first..] + path[..first]

  claim is_closed(links, rotated) and repeats_no_event(links, rotated)
  claim delay_of(links, rotated) == delay_of(links, path)
  claim span_of(links, rotated) == span_of(links, path)
}

pub proof fn excess_grows(links: [NetworkLink], pace: Pace, path: [Size]) {
  require path.size >= 1, every number in path { number < links.size }

  spec last = path.size - 1

  claim pace.excess(links, path)
    == pace.excess(links, path[..last]) + pace.gap_of(links[path[last]])
}

pub proof fn span_is_a_total(links: [NetworkLink], event_count: Int, path: [Size]) {
  require are_valid(links, event_count), is_path(links, path)
  claim span_of(links, path) >= 0
  claim (span_of(links, path) == 0) == every number in path { links[number].span == 0 }
}

pub spec fn Pace.is_met(self, link: NetworkLink, offsets: [Int]) -> Bool {
  is_valid(link, offsets.size) and offsets[link.from] + @gap_of(link) <= offsets[link.to]
}

// Around a loop the offsets cancel, which leaves its excess no greater than 0.
pub proof fn offsets_bound_path(links: [NetworkLink], pace: Pace, offsets: [Int], path: [Size]) {
  require is_path(links, path), path.size >= 1
  require every number in path { pace.is_met(links[number], offsets) }
  claim offsets[links[path[0]].from] + pace.excess(links, path)
    <= offsets[links[path[path.size - 1]].to]
  decreases path.size

  if path.size > 1 {
    offsets_bound_path(links, pace, offsets, path[..path.size - 1])
  }
}
