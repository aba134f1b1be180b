// Works out how far some events' lateness holds up the others.
//
// This is Dijkstra's algorithm. Delays may have either sign, but the slack of a link that has been
// added is never negative, so lateness only shrinks as it's passed on. The longest hold that's
// waiting is therefore final.

part of schedule

// An event has to happen at least `by` after its offset.
data Hold {
  event: Size,
  by: Whole,

  // How many links have passed it on, and the last of those, if there are any.
  depth: Size = 0,
  link: Size = 0,
}

// The longest hold on each event that has one.
type Holds = Map<Size, Hold>

// Returns the earliest times that meet the links that have been added, and aren't before these. An
// event gets none if nothing that it waits for has a time.
pub fn Schedule.earliest(self, ready: [Whole?]) -> List<Whole?> {
  var starts = List<Hold>()
  for event, entry in ready {
    if entry is some(time) { starts.push(Hold { event, by: time.minus(@offsets[event]) }) }
  }

  holds = @spread(starts, only_later: false)
  List.filled_by(ready.size, event => holds.get(event).map(hold => @offsets[event].plus(hold.by)))
}

// Passes these holds on along the links that have been added. With `only_later`, it drops any hold
// that the event's offset already meets.
fn Schedule.spread(self, starts: [Hold], only_later: Bool) -> Holds {
  var holds = Holds(), waiting = Heap<Hold>()
  for start in starts {
    if start.by.is_above(zero) or not only_later { waiting.push(start, is_longer) }
  }

  while waiting.pop(is_longer) is some(hold) {
    if holds.has(hold.event) { continue }

    for number in @outgoing[hold.event] {
      event = Size(@links[number].to)
      if not @is_added[number] or holds.has(event) { continue }

      by = hold.by.minus(@slack(number))
      if by.is_above(zero) or not only_later {
        waiting.push(Hold { event, by, depth: hold.depth + 1, link: number }, is_longer)
      }
    }

    holds[hold.event] = hold
  }

  holds
}

fn is_longer(a: Hold, b: Hold) -> Bool { a.by.is_above(b.by) }
