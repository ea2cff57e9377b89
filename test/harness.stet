// What the timed scripts share. It has no main, so it isn't a script itself.

// Each job takes a second or two at most. One that grew with the square of its size takes minutes.
const time_limit = 10s

pub fn check(holds: Bool, what: Str) {
  if not holds { panic("wrong: {what}") }
}

// Does a job, and prints how long it took. It panics if that's over the limit.
pub fn timed<T, E>(what: Str, work: fn() -> T fails E) -> ignorable T fails E {
  start = Clock.monotonic()
  answer = work()
  Console.print("{what}: {(Clock.monotonic() - start).ms()} ms")
  check_time_since(start, what)
  answer
}

// The same for a job of many turns, which is given up as soon as it's over the limit.
pub fn timed_turns<E>(what: Str, turns: Int, take_turn: fn(Int) fails E) fails E {
  start = Clock.monotonic()
  timed(what, () => {
    for turn in 0..turns {
      take_turn(turn)
      check_time_since(start, what)
    }
  })
}

fn check_time_since(start: MonotonicTime, what: Str) {
  if Clock.monotonic() - start >= time_limit { panic("too slow: {what}") }
}
