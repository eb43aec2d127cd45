// All that a standby remembers, and the rules for changing it. It's saved as one file, so its parts
// can't disagree after a crash.
import json { Json }
import time
import ./streams { Point }

pub type State { pub readonly delay: time.Milliseconds, pub readonly applied: Point }

pub State is Json { is_saved = true }

pub fn State.new(delay: Duration) -> State { State { delay, applied: Point {} } }
