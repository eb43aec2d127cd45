// Brings a standby as far forward as it may go.
import io
import tasks
import ./inbox { Inbox }
import ./outline { Hold, Outline }
import ./store { Store }
import ./streams { Point }
import ./window

// `delay` is the one that the holds were judged by.
pub data Outcome { applied: Point, holds: List<Hold>, delay: Duration }

// Finishes any interrupted commit, and then commits until every stream is held. `other_delay` takes
// the place of the standby's own.
pub fn catch_up(standby: Store, other_delay: Duration?) -> Outcome {
  // The inbox is searched by the same cutoff that commits are held to.
  claim before window.look(_, current, cutoff, _, _) {
    last Store.load_recovered returned loaded
      and identical(current, loaded)
      and last Clock.now returned now
      and cutoff == now - (other_delay else loaded.delay)
  }

  // It commits just what the search found, and only ends once a search finds every stream held.
  claim before Store.commit(_, seen, arrived, _) {
    last window.look(_, current, _, _, _) returned :ready(found)
      and identical(arrived, found)
      and identical(seen, current)
  }

  claim if succeeds {
    last window.look(_, current, _, _, _) returned :held(_) and result.applied == current.applied
  }

  now = Clock.now()
  var recalled = Outline()
  while not tasks.is_canceled() {
    current = standby.load_recovered()
    current.check_is_standby()
    delay = other_delay else current.delay
    cutoff = now - delay
    match window.look(Inbox.open(standby.inbox_folder()), current, cutoff, edit recalled) {
      :ready(arrived) => standby.commit(current, arrived, cutoff)
      :held(holds) => return Outcome { applied: current.applied, holds, delay }
    }
  }

  fail io.error(standby.top, :canceled)
}
