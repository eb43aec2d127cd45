// Brings a standby as far forward as it may go.
import io
import tasks
import ./inbox { Inbox }
import ./store { Store }
import ./streams { Point }
import ./window { Hold }

pub data Outcome { applied: Point, holds: List<Hold> }

// Finishes any interrupted commit, and then commits until every stream is held.
pub fn catch_up(standby: Store, delay: Duration) -> Outcome {
  cutoff = Clock.now() - delay
  files = Inbox.open(standby.inbox_folder())
  while not tasks.is_canceled() {
    current = standby.load_recovered()
    current.check_is_standby()
    match window.look(files, current, cutoff) {
      :ready(arrived) => standby.commit(arrived, cutoff)
      :held(holds) => return Outcome { applied: current.applied, holds }
    }
  }

  fail io.error(standby.top, :canceled)
}
