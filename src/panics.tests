// For tests of the checks that are made as the program runs.
import runtime
import sim
import tasks

// Returns the message that the work panics with, or none if it returns.
pub fn panic_of(work: concurrent fn()) -> Text? {
  sim.allow_panics(1)
  tasks.isolated(() => work()) catch tasks.StopReport(_) { return runtime.last_stop()?.message }
  none
}
