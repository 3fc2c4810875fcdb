// Measures and checks calls, for the programs here and in test/.
import unix

// Returns the work's answer, and how long it took.
pub fn timed<T: Owned, E>(work: fn() -> T fails E) -> (T, Duration) fails E {
  start = Clock.monotonic()
  answer = work()
  (answer, Clock.monotonic() - start)
}

// Returns the work's answer, and prints how long it took.
pub fn report<T: Owned, E>(label: Str, work: fn() -> T fails E) -> T fails E {
  (answer, time) = timed(work)
  Console.print("{label}: {time}")
  answer
}

// Returns the best of three times, which leaves out what else the machine was doing.
pub fn best_time<E>(work: fn() fails E) -> Duration fails E {
  var best = 1h
  for _ in 0..3 { best = min(best, timed(work).1) }
  best
}

// A process's peak memory never goes down, so each check that reads it needs a process of its own.
pub fn peak_megabytes() -> Int {
  :ok(_, _, bytes) = Process.resource_usage() else panic("can't read the peak memory")
  bytes / 1_000_000
}

// A wrong answer says which one it was.
pub type Fault = wrong_answer(Text) | too_slow | too_much_memory

pub fn check(holds: Bool, fault: Fault) {
  if not holds { fail fault }
}
