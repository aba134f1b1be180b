// Counts the work that a search has done, so that two searches can share the time.
//
// It isn't read from a clock, since the same input always has to name the same loop. Changing a
// weight can change which search finishes first, and so which of several loops is named.

// The weights were measured, so that each search in a race gets about half of the time.
pub table Task   | units: u8 {
  // What a Schedule does.
  take_hold      | 40
  pass_on_hold   | 2
  rescale_offset | 8

  // What the scouts do. Setting one up counts for each event and link.
  look_at_link   | 1
  move_event     | 8
  set_up_scout   | 12
}

// The work that's been done so far, in units of about the time that it takes to look at a link.
pub data Effort { units: Int = 0 }

pub fn Effort.of(task: Task, count: Size = 1) -> Effort {
  Effort { units: Int(task.units) * count }
}

pub fn Effort.add(edit self, more: Effort) { @units = @units.saturating_add(more.units) }

pub fn Effort.is_behind(self, rival: Effort) -> Bool { @units < rival.units }
