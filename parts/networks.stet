// Processes whose links may lead any number of rounds on, or stay within a round.

part of maxplus

pub type NetworkLink = loops.NetworkLink
pub type Loop = loops.Loop

pub type Network {
  pub readonly event_count: Size,
  pub readonly links: List<NetworkLink>,

  // It meets the links that stay within a round, which shows that they have no deadlock.
  one_round: Schedule,
}
  claim are_valid(@links, @event_count)
  claim @one_round.links == @links and @one_round.offsets.size == @event_count
  claim @one_round.pace.delay == 0 and @one_round.pace.span == 1
  claim every number, link in @links { @one_round.is_added[number] == (link.span == 0) }

// These aren't cases of `Problem`, since a caller's match on that would then have to cover them.
pub type NetworkProblem =
  // These two hold the link's number, and then what's wrong with it.
  | unknown_event(Size, Int)
  | span_out_of_range(Size, Int)
  | deadlock(Loop)
  | period_too_short(Loop)
  | size_mismatch(Size, Size)
  | overflow

NetworkProblem is Shown {
  fn text(self) -> Text {
    match self {
      :unknown_event(link, event) => "link {link} names event {event}, but there's no such event"
      :span_out_of_range(link, span) =>
        "link {link} spans {span} rounds, which isn't from 0 to {max_span}"
      :deadlock(found) =>
        "links {found.links} make events {found.events} wait for each other forever"
      :period_too_short(found) =>
        "links {found.links} through events {found.events} need a longer period"
      :size_mismatch(expected, found) => Problem.size_mismatch(expected, found).text()
      :overflow => Problem.overflow.text()
    }
  }
}

// Builds a network. Every link counts, even if several join the same two events.
pub fn Network.from_links(event_count: Size, links: [NetworkLink]) -> Network fails NetworkProblem {
  claim succeeds == (are_valid(links, event_count) and has_no_deadlock(links))
  claim if succeeds { result.event_count == event_count and result.links == links }

  // A refusal names the first bad link and its fault, or else a loop that's a deadlock.
  claim if not are_valid(links, event_count) {
    (fails :unknown_event(_, _)) or fails :span_out_of_range(_, _)
  }

  claim if fails :unknown_event(number, event) {
    number < links.size
      and are_valid(links[..number], event_count)
      and (event == links[number].from or event == links[number].to)
      and not (0 <= event < event_count)
  }

  claim if fails :span_out_of_range(number, span) {
    number < links.size
      and are_valid(links[..number], event_count)
      and span == links[number].span
      and not (0 <= span <= 1_000_000)
  }

  claim if fails and are_valid(links, event_count) {
    fails :deadlock(named)
      and is_loop_of(links, named)
      and (every number in named.links { links[number].span == 0 })
      and delay_of(links, named.links) > 0
  }

  for number, link in links {
    if not (0 <= link.from < event_count) { fail :unknown_event(number, link.from) }
    if not (0 <= link.to < event_count) { fail :unknown_event(number, link.to) }
    if not (0 <= link.span <= max_span) { fail :span_out_of_range(number, link.span) }
  }

  var one_round = Schedule(event_count, links, Pace { delay: 0, span: 1 })
  if one_round.add_all(longest_span: 0) is some(found) {
    proof loops.span_is_a_total(links, event_count, found.links)
    fail :deadlock(found)
  }

  network = Network { event_count, links, one_round }
  proof one_round_rules_out_deadlock(network)
  network
}

// The work is done in integers of any size, so that only a number in the answer can be too large.
fn as_int(number: Whole) -> Int fails NetworkProblem { number.to_int() else fail :overflow }
