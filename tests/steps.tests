import maxplus { Loop, Network, NetworkProblem, StepProblem, Timetable }
import ./helpers { Small, least, line_with, most, network_of, stop_between }
import ./network_model { Sketch, Span }

// Its delays are in seconds, and its cycle time is 435.
fn line() -> Network { line_with(2, cut: 230, weld: 350, paint: 290) }

const whole_line = Loop { links: [0, 1, 2], events: [0, 1, 2] }
const whole_stop = Loop { links: [0, 1], events: [0, 1] }
const whole_shuttle = Loop { links: [2, 3], events: [2, 3] }

// No period fits the first loop into whole minutes, and the second needs 180 seconds for that.
fn stop_and_shuttle() -> Network {
  network_of(4, [(0, 1, 150, 0), (1, 0, -170, 0), (2, 3, 61, 0), (3, 2, 59, 1)])
}

test "offsets are the earliest multiples of the step, and slacks come from the given delays" {
  expect line().timetable_in_steps(480, 60)
    == Timetable { offsets: [0, 240, 600], slacks: [10, 10, 70, 250, 130, 190] }
  expect line().timetable_in_steps(450, 30)
    == Timetable { offsets: [0, 240, 600], slacks: [10, 10, 10, 220, 100, 160] }
}

test "a step that divides every delay changes nothing" {
  expected = Timetable { offsets: [0, 230, 580], slacks: [0, 0, 90, 250, 130, 190] }
  expect line().timetable_in_steps(480, each(10, 1)) == expected
  expect line().timetable(480) == expected
}

test "a period below the cycle time is still too short" {
  expect line().timetable_in_steps(420, each(60, 20)) fails :period_too_short(whole_line)
}

test "a period that isn't a multiple of the step is refused, even if it's too short" {
  period = each(450, 400, -1, least, most)
  expect line().timetable_in_steps(period, 60) fails :period_not_multiple(period, 60)
}

test "a step below 1 is refused before anything else" {
  step = each(0, -60, -1, least)
  expect line().timetable_in_steps(each(450, 0, least), step) fails :step_below_one(step)
}

test "a negative delay still sets a limit" {
  expect stop_between(150, 300).timetable_in_steps(each(600, 0, -60), 60)
    == Timetable { offsets: [0, 180, 0], slacks: [30, 120] }
  expect stop_between(150, 180).timetable_in_steps(600, 60).slacks == [30, 0]
}

test "a period that only the step rules out isn't called too short" {
  expect line().timetable(440) succeeds
  expect line().timetable_in_steps(440, 20) fails :step_too_coarse(whole_line)
  expect line().timetable_in_steps(435, 15) fails :step_too_coarse(whole_line)
  expect line().timetable_in_steps(460, 20)
    == Timetable { offsets: [0, 240, 600], slacks: [10, 10, 30, 230, 110, 170] }
}

test "a stop with no whole minute between its limits is refused at any period" {
  expect stop_between(150, each(150, 170, 179))
    .timetable_in_steps(each(0, 600, 6_000_000), 60) fails :no_period_fits(whole_stop)
}

test "a longer period isn't suggested when none can help" {
  expect stop_and_shuttle().timetable_in_steps(60, 60) fails :period_too_short(whole_shuttle)
  expect stop_and_shuttle().timetable_in_steps(each(120, 180, 6000), 60) fails :no_period_fits(
    whole_stop
  )
}

test "another step helps where no period does" {
  network = stop_and_shuttle()
  expect network.timetable_in_steps(120, 30) fails :step_too_coarse(whole_shuttle)
  expect network.timetable_in_steps(150, 30)
    == Timetable { offsets: [0, 150, 0, 90], slacks: [0, 20, 29, 1] }
  expect network.timetable_in_steps(120, 1)
    == Timetable { offsets: [0, 150, 0, 61], slacks: [0, 20, 0, 0] }
}

test "a period that's too short is reported before a step that doesn't fit" {
  network = network_of(3, [(0, 1, 150, 0), (1, 0, -170, 0), (2, 2, 61, 1)])
  expect network.timetable_in_steps(60, 60) fails :period_too_short(Loop {
    links: [2],
    events: [2],
  })
}

test "a step that doesn't fit is reported before a number that's too large" {
  far = [(1, 2, most, 0), (2, 3, most, 0)]
  stuck = network_of(4, [(0, 1, 1, 0), (1, 0, -1, 0)] + far)
  expect stuck.timetable(2) fails :overflow
  expect stuck.timetable_in_steps(2, 2) fails :no_period_fits(_)

  tight = network_of(4, [(0, 1, 1, 0), (1, 0, 1, 1)] + far)
  expect tight.timetable(2) fails :overflow
  expect tight.timetable_in_steps(2, 2) fails :step_too_coarse(_)
}

test "the longest possible stop fits the steps that divide it, and no period of another" {
  network = network_of(2, [(0, 1, most, 0), (1, 0, -most, 0)])
  expect network.timetable_in_steps(14, 7) == Timetable { offsets: [0, most], slacks: [0, 0] }
  expect network.timetable_in_steps(14, 2) fails :no_period_fits(whole_stop)
}

test "a timetable in steps is only too large if one of its own offsets or slacks is" {
  far = network_of(2, [(0, 1, most, 0)])
  expect far.timetable_in_steps(14, 7) == Timetable { offsets: [0, most], slacks: [0] }
  expect far.timetable_in_steps(14, 2) fails :overflow
  expect far.timetable_in_steps(most, most).offsets == [0, most]

  // The delay wouldn't fit if it were rounded up.
  expect network_of(2, [(0, 1, most, 1)]).timetable_in_steps(14, 2)
    == Timetable { offsets: [0, most - 13], slacks: [1] }

  // The step moves event 1, which leaves the second link with a slack that just fits.
  tight = network_of(3, [(0, 1, 1, 0), (1, 2, least + 1, 1)])
  expect tight.timetable(2) fails :overflow
  expect tight.timetable_in_steps(2, 2) == Timetable { offsets: [0, 2, 0], slacks: [1, most] }

  expect network_of(2, [(0, 1, 1, 0), (0, 1, 1 - most, 0)]).timetable_in_steps(0, 2) fails :overflow
}

test "a step is too coarse even if no longer period fits in an Int" {
  network = network_of(2, [(0, 1, most - 2, 0), (1, 0, 1, 1)])
  expect network.timetable_in_steps(most - 1, 2) fails :step_too_coarse(Loop {
    links: [0, 1],
    events: [0, 1],
  })

  expect network.timetable_in_steps(most - 1, 1)
    == Timetable { offsets: [0, most - 2], slacks: [0, 0] }
}

test "a period of 0 or below is fitted to a step like any other" {
  network = network_of(2, [(0, 1, -50, 1), (1, 0, -95, 1)])
  both = Loop { links: [0, 1], events: [0, 1] }
  expect network.critical_cycle() is some(cycle) and "{cycle.time}" == "-145/2"
  expect network.timetable_in_steps(-120, 60) fails :period_too_short(both)
  expect network.timetable_in_steps(-60, 60) fails :step_too_coarse(both)
  expect network.timetable_in_steps(0, 60) == Timetable { offsets: [0, 0], slacks: [50, 95] }
  expect network.timetable_in_steps(-60, 30) == Timetable { offsets: [0, 30], slacks: [20, 5] }
}

test "a step's problem says what's wrong" {
  expect "{StepProblem.step_below_one(-60)}" == "the step is -60, which is below 1"
  expect "{StepProblem.period_not_multiple(450, 60)}"
    == "the period 450 isn't a multiple of the step 60"
  expect "{StepProblem.step_too_coarse(Loop { links: [4, 2], events: [0, 1] })}"
    == "links [4, 2] through events [0, 1] need a longer period or another step"
  expect "{StepProblem.no_period_fits(Loop { links: [4, 2], events: [0, 1] })}"
    == "links [4, 2] through events [0, 1] fit no period in this step, so only another step can help"
}

test "a step of 1 gives what no step gives" (drawn: Sketch, length: Small) {
  sketch = drawn.without_deadlocks()
  network = sketch.network()
  period = sketch.number(length)
  timetable = network.timetable(period) catch problem {
    expect network.timetable_in_steps(period, 1) fails NetworkProblem(same) and same == problem
    return
  }

  expect network.timetable_in_steps(period, 1) == timetable
}

type StepSize = Int where 1 <= it <= 6

// Few drawn networks have a loop that's tight enough for a step to matter.
fn with_tight_loop(take sketch: Sketch, wait: Small, span: Span) -> Sketch {
  sketch.drawn[0] = (0, 1, wait, 0)
  sketch.drawn[1] = (1, 0, -wait, span)
  sketch
}

test "a timetable in steps is the plain model's" (
  drawn: Sketch,
  length: Small,
  size: StepSize,
  wait: Small,
) {
  sketch = each(drawn, with_tight_loop(drawn, wait, 0), with_tight_loop(drawn, wait, 1))
    .without_deadlocks()
  step = sketch.number(size)
  period = sketch.number(length) / step * step
  network = sketch.network()

  too_slow = sketch.loops_slower_than(period)
  if not too_slow.is_empty() {
    expect network.timetable_in_steps(period, step) fails :period_too_short(named)
      and too_slow.any(found => found.named == named)
    return
  }

  stuck = sketch.loops()
    .filter(found => found.span == 0 and not has_room(sketch, found.named, period, step))
  if not stuck.is_empty() {
    expect network.timetable_in_steps(period, step) fails :no_period_fits(named)
      and stuck.any(found => found.named == named)
    return
  }

  offsets = sketch.offsets_in_steps(period, step) else {
    expect network.timetable_in_steps(period, step) fails :step_too_coarse(named)
      and sketch.loops().any(found => found.named == named and found.span >= 1)
      and not has_room(sketch, named, period, step)
    return
  }

  slacks = sketch.slacks(period, offsets)

  if (offsets + slacks).any(number => number > most) {
    expect network.timetable_in_steps(period, step) fails :overflow
    return
  }

  timetable = network.timetable_in_steps(period, step)
  expect timetable.offsets.map(offset => i128(offset)) == offsets
  expect timetable.slacks.map(slack => i128(slack)) == slacks
}

test "lengthening the period ends, with a timetable if any period has one" (
  drawn: Sketch,
  step: StepSize,
  wait: Small,
) {
  sketch = with_tight_loop(Sketch { ..drawn, is_huge: false }, wait, each(0, 1)).without_deadlocks()
  network = sketch.network()

  // No loop has more than five links, of at most six steps each.
  ample = 30 * step
  for period in 0..=ample by step {
    _ = network.timetable_in_steps(period, step) catch problem {
      match problem {
        NetworkProblem.period_too_short(_) | StepProblem.step_too_coarse(_) => {
          expect period < ample
          continue
        }
        StepProblem.no_period_fits(_) => expect sketch.offsets_in_steps(ample, step) is none
        else => fail problem
      }
    }

    return
  }
}

// Whether there would be a timetable if the loop's links were the only ones.
fn has_room(sketch: Sketch, named: Loop, period: Int, step: Int) -> Bool {
  links = sketch.drawn.filter_map(link => link)
  var alone = Sketch { ..sketch, drawn: [none; 12] }
  for at, number in named.links { alone.drawn[at] = links[number] }
  alone.offsets_in_steps(period, step) is not none
}
