// A loop is the same wherever it begins, and a path's totals add up link by link.

part of loops

proof fn path_rotates(links: [NetworkLink], path: [Size], first: Int) {
  require is_closed(links, path), repeats_no_event(links, path), 0 <= first < path.size

  spec rotated = path[first..] + path[..first]

  claim is_closed(links, rotated) and repeats_no_event(links, rotated)
  claim delay_of(links, rotated) == delay_of(links, path)
  claim span_of(links, rotated) == span_of(links, path)
}

pub proof fn excess_grows(links: [NetworkLink], pace: Pace, path: [Size]) {
  require path.size >= 1, every number in path { number < links.size }

  spec last = path.size - 1

  claim pace.excess(links, path)
    == pace.excess(links, path[..last]) + pace.gap_of(links[path[last]])
}

pub proof fn span_is_a_total(links: [NetworkLink], event_count: Int, path: [Size]) {
  require are_valid(links, event_count), is_path(links, path)
  claim span_of(links, path) >= 0
  claim (span_of(links, path) == 0) == every number in path { links[number].span == 0 }
}
