// Looks for a network's slowest loop a little at a time, by having a Scout try one pace after
// another.
//
// If it only tried the pace of the slowest loop so far, it could creep through a great many loops
// that barely differ. So it strides ahead until the network keeps a pace, and then halves the range
// that's left. As with a Scout, what it finds is only advice.

import ./effort { Effort }
import ./loops { NetworkLink, Pace, are_valid, max_loop_size, max_span }
import ./scout { Scout }

// The range is measured in ticks for each round. If they were finer, a Scout's offsets could
// outgrow an i128 in a network of 65,000 events.
const ticks_in_a_unit = 1 << 48

pub type PaceScout {
  event_count: Size,
  pub readonly links: List<NetworkLink>,

  // The slowest loop so far, its pace, and that of the first one.
  slowest: List<Size>,
  pace: Pace,
  first_pace: Pace,

  // The quickest pace that the network has been found to keep.
  kept: Pace?,

  trial: Pace,
  scout: Scout,
}
  claim are_valid(@links, @event_count) and @scout.link_count == @links.size
  claim every number in @slowest { number < @links.size }

// Starts from any loop that spans a round.
pub fn PaceScout.new(event_count: Size, links: [NetworkLink], first: [Size]) -> PaceScout {
  proved require are_valid(links, event_count)
  proved require first.size <= max_loop_size and every number in first { number < links.size }
  claim result.links == links

  pace = Pace.along(links, first)
  PaceScout {
    event_count,
    links,
    slowest: first,
    pace,
    first_pace: pace,
    kept: none,
    trial: pace,
    scout: Scout(event_count, links, pace, max_span),
  }
}

// Goes on until it has done as much work as its rival, or has the slowest loop's links in running
// order.
pub fn PaceScout.catch_up(edit self, rival: Effort) -> List<Size>? {
  claim @links == old @links
  claim if result is some(numbers) {
    every number in numbers { number < @links.size }
  }

  while @scout.effort.is_behind(rival) {
    decreases max(rival.units - @scout.effort.units, 0)

    // A trial that a Scout gave up on counts as kept. At worst, the loop that's suggested is then
    // not the slowest, and the schedule has more to do.
    advice = try @scout.catch_up(rival)
    if advice is :too_slow(numbers) and numbers.size <= max_loop_size {
      @slowest = numbers
      @pace = Pace.along(@links, @slowest)
      @trial = next_trial(@first_pace, @pace, @kept) else @pace
    } else if @trial == @pace {
      return @slowest
    } else {
      @kept = @trial
      @trial = @pace
    }

    var effort = copy @scout.effort
    effort.add(Effort.of(:set_up_scout, @event_count))
    effort.add(Effort.of(:set_up_scout, @links.size + 1))
    @scout = Scout(@event_count, @links, @trial, max_span, effort)
  }

  none
}

// Returns a pace that's slower than `pace` and quicker than `kept`, or none if it can't name one.
fn next_trial(first: Pace, pace: Pace, kept: Pace?) -> Pace? {
  low = try ticks_of(pace)
  ceiling = kept else return pace_of(low + 3 * (low - try ticks_of(first)) + 1)
  high = try ticks_of(ceiling)
  trial = try pace_of((low + high) / 2)
  if low < (try ticks_of(trial)) < high { trial } else { none }
}

// The limits leave room for a stride, and are far beyond any cycle time that fits in an Int.
type Ticks = i128 where -(1 << 124) <= it <= 1 << 124

// Rounds down.
fn ticks_of(pace: Pace) -> Ticks? {
  if pace.span == 0 { return none }
  whole = try pace.delay.floor_div(pace.span).checked_mul(ticks_in_a_unit)
  rest = pace.delay.floor_mod(pace.span) * ticks_in_a_unit / pace.span
  Ticks.of(try whole.checked_add(rest))
}

// Rounds up, as little as it takes to fit in a Pace.
fn pace_of(ticks: i128) -> Pace? {
  var delay = ticks, span: Size = ticks_in_a_unit
  while span >= 1 {
    if -(1 << 95) <= delay <= 1 << 95 { return Pace { delay, span } }
    delay -= delay.floor_div(2)
    span /= 2
  }

  none
}
