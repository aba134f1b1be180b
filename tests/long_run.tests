import maxplus { Link, Matrix }
import random

type EventCount = Int where 1 <= it <= 30
type Spread = Int where 1 <= it <= 1_000_000_000_000

fn random_links(edit rng: random.Rng, event_count: EventCount, spread: Spread) -> List<Link> {
  List.filled_by(rng.below(3 * event_count), _ => Link {
    from: rng.below(event_count),
    to: rng.below(event_count),
    delay: rng.below(2 * spread + 1) - spread,
  })
}

test "round after round, times stay within the leeway of the cycle time's pace" (
  seed: u32,
  event_count: EventCount,
  spread: Spread,
) {
  var rng = random.new(seed)
  links = random_links(edit rng, event_count, spread)
  matrix = Matrix.from_links(event_count, links)
  starts = List.filled_by(event_count, _ => rng.below(spread))
  var times = starts.map(start => some(start))

  cycle = matrix.critical_cycle() else {
    expect matrix.power(event_count).apply(times).all(time => time is none)
    return
  }

  // Times are multiplied by the denominator.
  scale = i128(cycle.time.denominator)
  longest_delay = links.map(link => link.delay).max() else panic("a loop has a link")
  leeway = (event_count - 1) * (longest_delay * scale - cycle.time.numerator)
  last_start = starts.max() else panic("there's an event")
  first_start = starts.min() else panic("there's an event")
  for round in 1..=200 {
    times = matrix.apply(times)
    paced = round * cycle.time.numerator
    for time in times.filter_map(time => time) {
      expect time * scale <= last_start * scale + paced + leeway
    }

    on_loop = cycle.events.map(event => times[event] else panic("a loop never stops"))
    expect on_loop.all(time => time * scale >= first_start * scale + paced - leeway)
    expect on_loop.any(time => time * scale >= first_start * scale + paced)
  }
}

test "a line of slow links after a quick loop uses all of the leeway" {
  line = Matrix.from_rows([[2, none, none], [50, none, none], [none, 50, none]])
  expect line.critical_cycle() is some(cycle) and "{cycle.time}" == "2"
  expect line.power(1000).apply([0, 0, 0])[2] == 1000 * 2 + (3 - 1) * (50 - 2)
}
