// Works out how far some events' lateness holds up the others.
//
// This is Dijkstra's algorithm. Delays may have either sign, but the slack of a link that has been
// added is never negative, so lateness only shrinks as it's passed on. The longest hold that's
// waiting is therefore final.

part of schedule

// An event has to happen at least `by` after its offset.
data Hold {
  event: Int,
  by: Whole,

  // How many links have passed it on, and the last of those, if there are any.
  depth: Size = 0,
  link: Size = 0,
}

// The longest hold on each event that has one.
type Holds = Map<Int, Hold>

// Returns the earliest times that meet the links that have been added, and aren't before these. An
// event gets none if nothing that it waits for has a time.
pub fn Schedule.earliest(self, ready: [Whole?]) -> List<Whole?> {
  proved require ready.size == @offsets.size
  claim @are_earliest(values(ready), values(result))

  var starts = List<Hold>()
  for event, entry in ready {
    invariant @are_starts(values(ready)[..event], starts)

    if entry is some(time) { starts.push(Hold { event, by: time.minus(@offsets[event]) }) }
  }

  (holds, _) = @spread(starts, only_later: false)
  times =
    List.filled_by(ready.size, event => holds.get(event).map(hold => @offsets[event].plus(hold.by)))
  proof holds_give_earliest(self, values(ready), starts, holds, values(times))
  times
}

// Passes these holds on along the links that have been added. With `only_later`, it drops any hold
// that the event's offset already meets. It also returns the work that this took.
fn Schedule.spread(self, starts: [Hold], only_later: Bool) -> (Holds, Effort) {
  proved require every start in starts { 0 <= start.event < @offsets.size and start.depth == 0 }
  claim @are_traced(starts, result.0, only_later)
  claim @are_complete(starts, result.0, [], only_later)

  var holds = Holds(), waiting = Queue { only_later }, effort = Effort {}
  for at, start in starts {
    invariant every done in starts[..at] {
      is_covered(holds, waiting.items(), done.event, done.by.value(), only_later)
    }

    waiting.offer(start)
  }

  loop {
    // Each known hold is needed, all that it calls for is known or waiting, and none that's waiting
    // is longer.
    invariant @are_traced(starts, holds, only_later)
    invariant @are_complete(starts, holds, waiting.items(), only_later)
    invariant are_longest(holds, waiting.items())
    invariant every hold in waiting.items() { @is_traced(starts, holds, hold, only_later) }
    decreases (@offsets.size - holds.size, waiting.items().size)

    proof one_hold_for_each_event(holds, @offsets.size)
    spec before = waiting.items()
    hold = waiting.take_longest() else return (holds, effort)
    effort.add(Effort.of(:take_hold))
    if holds.has(hold.event) {
      proof dropping_is_safe(self, starts, holds, before, hold, waiting.items(), only_later)
      continue
    }

    spec known = holds
    spec rest = waiting.items()
    holds[hold.event] = hold
    @pass_on(hold, holds, edit waiting)
    effort.add(Effort.of(:pass_on_hold, @outgoing[hold.event].size))
    proof settling_is_safe(
      self,
      starts,
      known,
      before,
      hold,
      rest,
      holds,
      waiting.items(),
      only_later,
    )
  }
}

fn Schedule.pass_on(self, hold: Hold, holds: Holds, edit waiting: Queue) {
  proved require 0 <= hold.event < @offsets.size and hold.depth < holds.size
  claim waiting.only_later == old waiting.only_later
  claim @is_passed_on(hold, holds, (old waiting).items(), waiting.items(), waiting.only_later)

  for at, number in @outgoing[hold.event] {
    invariant every done in @outgoing[hold.event][..at] {
      @is_offered(hold, done, holds, waiting.items(), waiting.only_later)
    }

    event = @links[number].to
    if not @is_added[number] or holds.has(event) { continue }

    by = hold.by.minus(@slack(number))
    waiting.offer(Hold { event, by, depth: hold.depth + 1, link: number })
  }
}

// The holds that are waiting to be passed on.
type Queue { only_later: Bool, heap: Heap<Hold> = Heap() }
  claim is_heap(@heap.items(), (a, b) => a.by.value() > b.by.value())

fn Queue.offer(edit self, take hold: Hold) {
  claim @only_later == old @only_later
  claim every item in (old self).items() { @items().has(item) }
  claim if counts((old hold).by.value(), @only_later) { @items().has(old hold) }
  claim every item in @items() {
    (old self).items().has(item) or (item == old hold and counts(item.by.value(), @only_later))
  }

  if hold.by.is_above(zero) or not @only_later { @heap.push(hold, is_longer) }
}

fn Queue.take_longest(edit self) -> Hold? {
  claim @only_later == old @only_later
  claim (result is none) == (old self).items().is_empty()
  claim if result is some(hold) { is_taken((old self).items(), hold, @items()) }

  @heap.pop(is_longer)
}

spec fn Queue.items(self) -> [Hold] { @heap.items() }

fn is_longer(a: Hold, b: Hold) -> Bool { a.by.is_above(b.by) }
