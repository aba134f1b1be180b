// Why a loop that's found is too slow, and why offsets that meet every link show that none is.

part of schedule

spec fn are_outgoing(links: [NetworkLink], outgoing: [List<Size>]) -> Bool {
  (every event, numbers in outgoing {
    every number in numbers { number < links.size and links[number].from == event }
  })
    and every number, link in links {
      0 <= link.from < outgoing.size and outgoing[link.from].has(number)
    }
}

// Each of the path's links comes from an event with a hold, and all but the last pass that hold on.
spec fn Schedule.leads_back(self, path: [Size], holds: Holds, first: Int) -> Bool {
  require first >= 0

  (every step in first..path.size {
    path[step] < @links.size
      and holds.get(@links[path[step]].from) is some(hold)
      and hold.depth == step
  })
    and every step in first + 1..path.size {
      holds.get(@links[path[step]].from) is some(hold) and hold.link == path[step - 1]
    }
}

// A hold that comes all the way back has outlasted the slack of the links that it came by.
proof fn closed_path_is_too_slow(plan: Schedule, start: Hold, holds: Holds, path: [Size]) {
  require path.size >= 1, plan.leads_back(path, holds, 0), plan.are_traced([start], holds, true)

  spec closing = path[path.size - 1]

  require start.event == plan.links[closing].to, start.by.value() == -plan.slack_at(closing)

  claim is_closed(plan.links, path) and repeats_no_event(plan.links, path)
  claim plan.pace.excess(plan.links, path) > 0
  claim every number in path { number == closing or plan.is_added[number] }

  hold_is_excess(plan, start, holds, path, path.size - 1)
  loops.excess_grows(plan.links, plan.pace, path)
}

proof fn hold_is_excess(plan: Schedule, start: Hold, holds: Holds, path: [Size], step: Int) {
  require 0 <= step < path.size,
    plan.leads_back(path, holds, 0),
    plan.are_traced([start], holds, true)
  require 0 <= start.event < plan.offsets.size

  spec event = plan.links[path[step]].from

  claim holds.get(event) is some(hold)
    and plan.offsets[event].value() + hold.by.value()
      == plan.offsets[start.event].value()
        + start.by.value()
        + plan.pace.excess(plan.links, path[..step])

  decreases step

  if step > 0 {
    hold_is_excess(plan, start, holds, path, step - 1)
    loops.excess_grows(plan.links, plan.pace, path[..step])
  }
}

pub proof fn added_links_keep_pace(plan: Schedule, path: [Size]) {
  require is_closed(plan.links, path), every number in path { plan.is_added[number] }
  claim plan.pace.excess(plan.links, path) <= 0

  loops.offsets_bound_path(plan.links, plan.pace, plan.offsets.map(offset => offset.value()), path)
}
