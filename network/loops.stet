// A network's links, and the loops that they make.

pub const max_span = 1_000_000

// Event `to` in round k has to wait until `delay` after event `from` in round k − `span`.
pub data NetworkLink { from: Int, to: Int, delay: Int, span: Int }

pub spec fn is_valid(link: NetworkLink, event_count: Int) -> Bool {
  0 <= link.from < event_count and 0 <= link.to < event_count and 0 <= link.span <= max_span
}

pub spec fn are_valid(links: [NetworkLink], event_count: Int) -> Bool {
  every link in links { is_valid(link, event_count) }
}
