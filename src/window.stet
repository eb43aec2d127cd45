// Reads just enough of the inbox for the next commit. It asks for files by number and never lists
// the folder, so neither a long backlog nor a pile of applied files slows it down.
import ./changes { Change }
import ./inbox { Inbox, Reading }
import ./planner
import ./state { Arrived, Obstacle, State }
import ./streams { ChangeId, Point, Stream }

// How much of a stream to read at first. Each file counts as at least a block, so that's 4 MiB or
// 1,024 files. It keeps commits small, and is exceeded only when changes have to go together.
pub const usual_bytes = 4 << 20
const block_bytes = 4096

// Says which change keeps a stream from going further. It may be in another stream.
pub data Hold { stream: Stream, by: ChangeId, obstacle: Obstacle }

pub type Outlook = ready(Arrived) | held(List<Hold>)

// `obstacles` has the files that were missing or damaged.
type Window { arrived: Arrived = Map(), obstacles: Map<ChangeId, Obstacle> = Map() }

// Returns changes with which the standby can advance, or else what holds each stream.
pub fn look(
  files: Inbox,
  current: State,
  cutoff: Moment,
  first_bytes: Int = usual_bytes,
) -> Outlook {
  // It's only held if every further point is ruled out by a file that it asked for. So no file that
  // it left unread could have made a difference.
  claim if succeeds and result is :held(_) {
    every to: Point {
      current.applied.covers(to) or is_ruled_out(to, current, cutoff)
    }
  }

  // It's only ready with changes that were read, and that take the standby further.
  claim if succeeds and result is :ready(arrived) {
    every id, change in arrived { was_read(id, change) }
  }

  claim if succeeds and result is :ready(arrived) {
    any to: Point {
      not current.applied.covers(to) and current.may_reach(to, arrived, cutoff)
    }
  }

  var window = Window {}, bytes = first_bytes
  loop {
    invariant every id, change in window.arrived { was_read(id, change) }
    invariant every id, _ in window.obstacles { was_unusable(id, current, cutoff) }

    over = current.over_limit(current.summaries_of(window.arrived))
    usable = current.usable(window.arrived, cutoff, over)
    var holds = List<Hold>(), unread = List<ChangeId>()
    for at, stream in Stream.all {
      invariant if unread.is_empty() {
        every to: Point {
          if any done in Stream.all[..at] { to.at(done) > current.applied.at(done) } {
            is_ruled_out(to, current, cutoff)
          }
        }
      }

      :blocked(by) =
        planner.step(current.applied, stream, usable) else return :ready(window.arrived)
      obstacle = if window.arrived.get(by) is some(change) {
        current.obstacle(by, change.made, cutoff, over.has(by))
      } else {
        window.obstacles.get(by)
      }

      if obstacle is some(found) {
        holds.push(Hold { stream, by, obstacle: found })
      } else {
        unread.push_unique(by)
      }
    }

    if unread.is_empty() { return :held(holds) }
    for first in unread { window.read_from(first, bytes, files, current, cutoff) }

    bytes *= 2
  }
}

spec fn was_read(id: ChangeId, change: Change) -> Bool {
  any Inbox.read(_, asked) returned reading {
    asked == id and reading is :whole(found, _) and found == change
  }
}

// The file was missing or damaged, or its change isn't allowed.
spec fn was_unusable(id: ChangeId, current: State, cutoff: Moment) -> Bool {
  any Inbox.read(_, asked) returned reading {
    asked == id and not (reading is :whole(change, _) and current.allows(id, change.made, cutoff))
  }
}

// A change on the way to the point is over the limit, by the files of all those before it.
spec fn passes_limit(to: Point, current: State) -> Bool {
  any State.summaries_of(judge, arrived) returned summaries {
    identical(judge, current)
      and (every id, change in arrived { was_read(id, change) })
      and any id, _ in arrived {
        to.includes(id) and current.is_over(id, summaries) and every earlier: ChangeId {
          if earlier.stream == id.stream and earlier.number < id.number {
            current.applied.includes(earlier) or arrived.has(earlier)
          }
        }
      }
  }
}

// A file on the way to the point was missing or damaged, or its change isn't allowed, needs more or
// is over the limit.
spec fn is_ruled_out(to: Point, current: State, cutoff: Moment) -> Bool {
  passes_limit(to, current)
    or any Inbox.read(_, id) returned reading {
      to.includes(id)
        and not current.applied.includes(id)
        and not (reading is :whole(change, _)
          and current.allows(id, change.made, cutoff)
          and to.covers(change.needs))
    }
}

// Reads along one stream, until it has read enough or meets an obstacle. The limit is judged
// afterward, on all that has been read.
fn Window.read_from(
  edit self,
  first: ChangeId,
  bytes: Int,
  files: Inbox,
  current: State,
  cutoff: Moment,
) {
  claim every id, change in @arrived { (old @arrived).get(id) == change or was_read(id, change) }
  claim every id, _ in @obstacles {
    (old @obstacles).has(id) or was_unusable(id, current, cutoff)
  }

  var id = first, left = bytes
  while left > 0 {
    match files.read(id) {
      :missing => return @obstacles.put(id, :missing)
      :damaged(why) => return @obstacles.put(id, :damaged(why))
      :whole(change, size) => {
        left -= max(size, block_bytes)
        @arrived[id] = change
        if current.obstacle(id, change.made, cutoff, is_over: false) is not none { return }
      }
    }

    id.number += 1
  }
}
