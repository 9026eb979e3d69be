// What the scripts that time something share. It has no main, so it isn't run as one of them.

pub fn time_of<Failure>(job: fn() fails Failure) -> Duration {
  start = Clock.monotonic()
  job()
  Clock.monotonic() - start
}

// Gives a timed trial three tries, in case the machine is busy.
pub fn passes_once<Failure>(trial: fn() -> Bool fails Failure) -> Bool {
  for _ in 0..3 {
    if trial() { return true }
  }

  false
}
