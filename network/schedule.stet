// Finds offsets that let a network's events repeat at some pace, or a loop that's too slow for it.
//
// Links are added one at a time. If the offsets don't meet a new link, its `to` is held up, and
// that spreads along the links that are already met. If it gets back to the link's `from`, it has
// gone round a loop that can't keep the pace.
//
// search.stet does that spreading. race.stet chooses the order in which links are added, and
// slowest.stet adds them at an ever slower pace to find the cycle time.

part search
part race
part slowest
part proofs/schedule
part proofs/search
part proofs/slowest

import ../terms { Times, is_no_later, is_row_no_later, waits }
import ./effort { Effort }
import ./pace_scout { PaceScout }
import ./scout { Scout }
import ./shuffle { shuffled_numbers }
import ./whole { Whole, values, zero }
import ./loops {
  Loop, NetworkLink, Pace, are_valid, delay_of, has_no_deadlock, is_closed, is_loop_of, is_slowest,
  is_valid, max_loop_size, max_span, repeats_no_event, span_of,
}

pub type Schedule {
  pub readonly links: List<NetworkLink>,
  pub readonly pace: Pace,

  // Each event's offset, multiplied by the pace's span. Even an i128 can be too small for that.
  pub readonly offsets: List<Whole>,

  // Whether each link has been added. The offsets meet all those that have.
  pub readonly is_added: List<Bool>,

  // The numbers of the links that come from each event.
  outgoing: List<List<Size>>,

  // The work that adding links has taken so far.
  effort: Effort = Effort {},
}
  claim are_valid(@links, @offsets.size) and @is_added.size == @links.size
  claim @outgoing.size == @offsets.size and are_outgoing(@links, @outgoing)
  claim every number, link in @links {
    if @is_added[number] { slack_of(link, @offsets, @pace) >= 0 }
  }

// Returns a schedule in which every offset is 0, and no link has been added yet.
pub fn Schedule.new(event_count: Size, links: [NetworkLink], pace: Pace) -> Schedule {
  proved require are_valid(links, event_count)
  claim result.links == links and result.pace == pace and result.offsets.size == event_count
  claim every offset in result.offsets { offset.value() == 0 }
  claim every is_added in result.is_added { not is_added }

  Schedule {
    links,
    pace,
    offsets: List.filled(event_count, zero),
    is_added: List.filled(links.size, false),
    outgoing: outgoing_links(event_count, links),
  }
}

// Turns every link around. With the offsets negated, each has the same slack as before.
pub fn Schedule.reversed(self) -> Schedule {
  claim result.links == @links.map(link => NetworkLink { ..link, from: link.to, to: link.from })
  claim result.pace == @pace
    and result.is_added == @is_added
    and result.offsets.size == @offsets.size

  links = @links.map(link => NetworkLink { ..link, from: link.to, to: link.from })
  Schedule {
    links,
    pace: @pace,
    offsets: @offsets.map(offset => zero.minus(offset)),
    is_added: @is_added,
    outgoing: outgoing_links(@offsets.size, links),
  }
}

fn outgoing_links(event_count: Size, links: [NetworkLink]) -> List<List<Size>> {
  proved require are_valid(links, event_count)
  claim result.size == event_count and are_outgoing(links, result)

  var outgoing = List.filled(event_count, List<Size>())
  for number, link in links { outgoing[link.from].push(number) }

  outgoing
}

// Moves events as little as it takes to meet one more link. If that can't be done, it moves
// nothing, and returns the loop through that link that's furthest behind the pace.
fn Schedule.add(edit self, number: Size) -> Loop? {
  proved require number < @links.size
  claim @links == old @links and @pace == old @pace and @offsets.size == old @offsets.size
  claim if (old self).is_earliest() { @is_earliest() }
  claim every event, offset in @offsets { offset.value() >= (old @offsets)[event].value() }
  claim if result is some(found) {
    @is_added == old @is_added
      and @is_too_slow(found)
      and every other in found.links { other == number or @is_added[other] }
  } else {
    @is_added == (old @is_added).with_item_at(number, true)
  }

  link = @links[number]
  starts = [Hold { event: link.to, by: zero.minus(@slack(number)) }]
  (holds, effort) = @spread(starts, only_later: true)
  @effort.add(effort)
  if holds.has(link.from) {
    path = @path_closed_by(number, holds, proof_only(starts[0]))
    proof closed_path_is_too_slow(self, starts[0], holds, path)
    return Loop.along(@links, path)
  }

  hold_up(edit @offsets, holds)
  @is_added[number] = true
  prove every other: Times {
    if (old self).is_earliest() and @could_be_offsets(other) {
      every event, offset in @offsets { is_no_later(offset.value(), other.of[event]) }
    }
  } by {
    holds_are_needed(old self, starts, holds, true, other.of)
  }

  none
}

fn hold_up(edit offsets: [Whole], holds: Holds) {
  proved require every event, _ in holds { 0 <= event < offsets.size }
  claim every event, offset in offsets {
    offset.value() == (old offsets)[event].value() + (holds.get(event)?.by.value() else 0)
  }

  for event, hold in holds {
    invariant every other, offset in offsets {
      offset.value()
        == (old offsets)[other].value()
          + if holds.get(other) is some(done) and not _rest.has(other) {
            done.by.value()
          } else {
            0
          }
    }

    offsets[event] = offsets[event].plus(hold.by)
  }
}

// The time that a link has to spare, multiplied by the pace's span. It's negative if it isn't met.
fn Schedule.slack(self, number: Size) -> Whole {
  proved require number < @links.size
  claim result.value() == @slack_at(number)

  link = @links[number]
  @offsets[link.to].minus(@offsets[link.from]).minus(Whole.of(@pace.gap(link)))
}

// Returns the links along which this link's `from` was held up, followed by the link itself.
fn Schedule.path_closed_by(self, number: Size, holds: Holds, start: ProofOnly<Hold>) -> List<Size> {
  proved require number < @links.size and holds.has(@links[number].from)
  proved require @are_traced([start], holds, true)
  claim 1 <= result.size <= holds.size and result[result.size - 1] == number
  claim @leads_back(result, holds, 0)

  depth = holds[@links[number].from].depth
  var path = List<Size>.filled(depth + 1, number)
  for step in reverse 0..depth {
    invariant path.size == depth + 1 and path[depth] == number and @leads_back(path, holds, step)

    path[step] = holds[@links[path[step + 1]].from].link
  }

  path
}

spec fn Schedule.slack_at(self, number: Int) -> Int {
  require 0 <= number < @links.size

  slack_of(@links[number], @offsets, @pace)
}

spec fn slack_of(link: NetworkLink, offsets: [Whole], pace: Pace) -> Int {
  require 0 <= link.from < offsets.size, 0 <= link.to < offsets.size

  offsets[link.to].value() - offsets[link.from].value() - pace.gap_of(link)
}

pub spec fn Schedule.is_too_slow(self, found: Loop) -> Bool {
  is_loop_of(@links, found)
    and found.links.size <= max_loop_size
    and @pace.excess(@links, found.links) > 0
}

pub spec fn Schedule.is_met_by(self, times: [Int?]) -> Bool {
  times.size == @offsets.size and every number, link in @links {
    if @is_added[number] { waits(times[link.from], @pace.gap_of(link), times[link.to]) }
  }
}

pub spec fn Schedule.are_earliest(self, ready: [Int?], times: [Int?]) -> Bool {
  @is_met_by(times) and is_row_no_later(ready, times) and every other: Times {
    if @is_met_by(other.of) and is_row_no_later(ready, other.of) {
      is_row_no_later(times, other.of)
    }
  }
}

pub spec fn Schedule.could_be_offsets(self, other: Times) -> Bool {
  @is_met_by(other.of) and every time in other.of { is_no_later(0, time) }
}

// No offset is below 0, or later than the links that have been added call for.
pub spec fn Schedule.is_earliest(self) -> Bool {
  (every offset in @offsets { offset.value() >= 0 }) and every other: Times {
    if @could_be_offsets(other) {
      every event, offset in @offsets { is_no_later(offset.value(), other.of[event]) }
    }
  }
}
