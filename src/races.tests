// Helpers for the tests that pause a command at one of its file operations, and act meanwhile.
import sim

// A pause comes just before a file operation, counted from 1, and ends after `longest` at most.
// `is_past_end` says that the command has to have ended by then.
pub data Pause { operation: Int, longest: Duration = 1s, is_past_end: Bool = false }

// Runs the test once for each operation. `last` has to be past the command's end, and `race` checks
// that it is, so no operation is left out.
pub fn each_pause(last: Int, first: Int = 1, longest: Duration = 1s) -> Pause {
  operation = each(first..=last)
  Pause { operation, longest, is_past_end: operation == last }
}

// Runs `meanwhile` during a pause in `command`, and gives it the caller that was paused. Returns
// both results. The second is none if the command ended before the pause.
pub fn race<A, B>(
  pause: Pause,
  command: concurrent fn() -> A,
  meanwhile: concurrent fn(Int) -> B,
) -> (A, B?) {
  results = sim.pause_at_file_operation(pause.operation, pause.longest, command, meanwhile)
  if pause.is_past_end { expect results.1 is none }
  results
}
