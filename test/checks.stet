// How the scripts check a call's answer, and the time that it takes.

pub fn check(name: Str, is_right: Bool) {
  if not is_right { panic("wrong answer: {name}") }
}

// A refusal has to come in time too.
pub fn timed<T, E>(name: Str, call: fn() -> T fails E, limit: Duration = 10s) -> T fails E {
  began = Clock.monotonic()
  answer = call() catch problem {
    check_time(name, began, limit)
    fail problem
  }

  check_time(name, began, limit)
  answer
}

// Returns the problem of a call that has to be refused.
pub fn refusal<T, E>(name: Str, call: fn() -> T fails E) -> E {
  _ = timed(name, call) catch problem { return problem }
  panic("not refused: {name}")
}

fn check_time(name: Str, began: MonotonicTime, limit: Duration) {
  took = Clock.monotonic() - began
  if took >= limit { panic("too slow: {name} took {took}") }
}
