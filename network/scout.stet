// Looks for the links that decide whether a network can keep some pace, a little at a time.
//
// This is the Bellman-Ford algorithm, with Tarjan's subtree disassembly. However they're numbered,
// it follows each link at most once for each event. What it finds is only advice on which links a
// schedule should add first, so a mistake here can cost time, but can't make an answer wrong.

import ./effort { Effort }
import ./loops { NetworkLink, Pace, are_valid }

// In each list, a link comes after the one that leads to it.
pub type Advice =
  // The links of a loop that can't keep the pace.
  | too_slow(List<Size>)
  // The pace can be kept, and these are all the links that set an offset. There may be none.
  | offsets_set_by(List<Size>)
  // An offset outgrew an i128, so it can't say either way.
  | gave_up

spec fn Advice.names_links_below(self, link_count: Int) -> Bool {
  match self {
    :too_slow(numbers) | :offsets_set_by(numbers) => every number in numbers { number < link_count }
    :gave_up => true
  }
}

pub type Scout {
  pub readonly link_count: Size,
  pub readonly effort: Effort,

  // The links that come from each event.
  exits: List<List<Exit>>,
  marks: List<Mark>,
  queue: Deque<Size>,
}
  claim @exits.size == @marks.size
  claim every from_event in @exits {
    every exit in from_event { exit.to < @marks.size and exit.link < @link_count }
  }
  claim every mark in @marks {
    if mark.cause is some(cause) { cause.from < @marks.size and cause.link < @link_count }
  }
  claim every event in @queue.items() { event < @marks.size }

data Exit { link: Size, to: Size, gap: i128 }

// What's known of an event so far.
data Mark { offset: i128 = 0, cause: Cause? = none, state: State = :moved, is_queued: Bool = true }

// The link that last moved an event.
data Cause { link: Size, from: Size }

// An event is stale if one that moved it has moved again. It's sure to follow, so until then its
// offset isn't worth passing on.
type State = moved | passed_on | stale

// It leaves out any link that spans more than `longest_span`. If it takes over from another Scout,
// it counts on from that one's effort.
pub fn Scout.new(
  event_count: Size,
  links: [NetworkLink],
  pace: Pace,
  longest_span: Int,
  effort: Effort = Effort {},
) -> Scout {
  proved require are_valid(links, event_count)
  claim result.link_count == links.size and result.effort == effort

  var exits = List.filled(event_count, List<Exit>())
  for number, link in links {
    if link.span > longest_span { continue }
    exits[link.from].push(Exit { link: number, to: link.to, gap: pace.gap(link) })
  }

  Scout {
    link_count: links.size,
    effort,
    exits,
    marks: List.filled(event_count, Mark {}),
    queue: Deque.of(List<Size>.filled_by(event_count, event => event)),
  }
}

// Goes on until it has done as much work as its rival, or has its advice.
pub fn Scout.catch_up(edit self, rival: Effort) -> Advice? {
  claim @link_count == old @link_count and @effort.units >= old @effort.units
  claim if result is some(advice) { advice.names_links_below(@link_count) }

  while @effort.is_behind(rival) {
    decreases max(rival.units - @effort.units, 0)

    event = @queue.pop_front() else return Advice.offsets_set_by(@causes())
    @effort.add(Effort.of(:move_event))
    @marks[event].is_queued = false
    if @marks[event].state == :moved and @pass_on(event) is some(advice) { return advice }
  }

  none
}

// Moves the events that wait for this one, and returns the advice if that settles it.
fn Scout.pass_on(edit self, from: Size) -> Advice? {
  proved require from < @marks.size
  claim @link_count == old @link_count and @effort.units >= old @effort.units
  claim if result is some(advice) { advice.names_links_below(@link_count) }

  @marks[from].state = :passed_on
  start = @marks[from].offset
  @effort.add(Effort.of(:look_at_link, @exits[from].size))
  for at in 0..@exits[from].size {
    exit = @exits[from][at]
    offset = start.checked_add(exit.gap) else return Advice.gave_up
    if offset <= @marks[exit.to].offset { continue }

    @effort.add(Effort.of(:move_event))
    if @marks[exit.to].state == :passed_on {
      _ = @make_stale(exit.to)
      if @marks[from].state == :stale { return Advice.too_slow(@loop_closed_by(from, exit)) }
    }

    if not @marks[exit.to].is_queued { @queue.push_back(exit.to) }
    @marks[exit.to] = Mark { offset, cause: Cause { link: exit.link, from } }
  }

  none
}

// Marks this event and all that it has moved, directly or not. Returns them, each after its cause.
fn Scout.make_stale(edit self, first: Size) -> List<Size> {
  proved require first < @marks.size
  claim @link_count == old @link_count and @exits == old @exits and @effort == old @effort
  claim every event in result { event < @marks.size }

  var events: List<Size> = [first], done = 0
  while done < events.size {
    decreases (@marks.count(mark => mark.state == :passed_on), events.size - done)

    from = events[done]
    done += 1
    if replace(edit @marks[from].state, :stale) != :passed_on { continue }
    for exit in @exits[from] {
      if @marks[exit.to].cause?.link == exit.link { events.push(exit.to) }
    }
  }

  events
}

fn Scout.causes(edit self) -> List<Size> {
  claim @link_count == old @link_count and @effort == old @effort
  claim every number in result { number < @link_count }

  var numbers = List<Size>()
  for first in 0..@marks.size {
    if @marks[first].cause is not none { continue }
    events = @make_stale(first)
    numbers.append(events.filter_map(event => @marks[event].cause?.link))
  }

  numbers
}

fn Scout.loop_closed_by(self, from: Size, exit: Exit) -> List<Size> {
  proved require from < @marks.size and exit.link < @link_count
  claim every number in result { number < @link_count }

  var numbers: List<Size> = [exit.link], event = from
  for _ in 0..@marks.size {
    if event == exit.to { break }
    cause = @marks[event].cause else break
    numbers.push(cause.link)
    event = cause.from
  }

  numbers.reversed()
}
