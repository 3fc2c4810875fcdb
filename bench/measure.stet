// Measures what a call costs. A process's peak memory never goes down, so each check that reads it
// needs a process of its own.
import unix

// Returns the work's answer, and how long it took.
pub fn timed<T: Owned, E>(work: fn() -> T fails E) -> (T, Duration) fails E {
  start = Clock.monotonic()
  answer = work()
  (answer, Clock.monotonic() - start)
}

pub fn peak_megabytes() -> Int {
  :ok(_, _, bytes) = Process.resource_usage() else panic("can't read the peak memory")
  bytes / 1_000_000
}

pub type Fault = wrong_answer | too_slow | too_much_memory

pub fn check(holds: Bool, fault: Fault) {
  if not holds { fail fault }
}
