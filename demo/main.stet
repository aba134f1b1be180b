// A bakery has three trays, which go round from the mixer to the oven to the packing table. The
// mixer and the oven each take one tray at a time. All times are in minutes.

import maxplus { Link, Matrix }

// Each of these happens once in a round, and each link leads from one round to the next.
type Event = mixed | baked | packed

fn link(from: Event, to: Event, minutes: Int) -> Link {
  Link { from: Int(from), to: Int(to), delay: minutes }
}

fn print_pace(title: Str, bakery: Matrix) {
  cycle = bakery.critical_cycle() else {
    Console.print("{title}: no loop limits the pace")
    return
  }

  names = cycle.events.map(event => Event.all[event].name).join(", ")
  Console.print("{title}: {cycle.time} minutes a round, set by the loop through {names}")
}

fn main() {
  bakery = Matrix.from_links(Event.all.size, [
    link(:mixed, :mixed, 15),
    link(:mixed, :baked, 40),
    link(:baked, :baked, 20),
    link(:baked, :packed, 25),
    link(:packed, :mixed, 6),
  ])

  print_pace("Now", bakery)

  // An overlay adds rules. Here the oven has to be cleaned between batches.
  cleaning = Matrix.from_links(Event.all.size, [link(:baked, :baked, 30)])
  print_pace("With cleaning", bakery.overlay(cleaning))

  shift = bakery.power(10)
  Console.print("Ten rounds after they all happen at minute 0:")
  for event, finish in shift.apply([0, 0, 0]) {
    if finish is some(minute) { Console.print("  {Event.all[event].name} at {minute}") }
  }

  Console.print("For the tenth round to be packed by minute 480, begin with:")
  for event, start in shift.latest_starts([:any_time, :any_time, :by(480)]) {
    Console.print("  {Event.all[event].name} {start}")
  }
}
