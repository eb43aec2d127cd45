// Reads just enough of the inbox for the next commit. It asks for files by number and never lists
// the folder, so neither a long backlog nor a pile of applied files slows it down.
import ./inbox { Inbox }
import ./planner
import ./state { Arrived, Obstacle, State }
import ./streams { ChangeId, Stream }

// How much of a stream to read at first. Each file counts as at least a block, so that's 4 MiB or
// 1,024 files. It keeps commits small, and is exceeded only when changes have to go together.
pub const usual_bytes = 4 << 20
const block_bytes = 4096

// Says which change keeps a stream from going further. It may be in another stream.
pub data Hold { stream: Stream, by: ChangeId, obstacle: Obstacle }

pub type Outlook = ready(Arrived) | held(List<Hold>)

type Window { arrived: Arrived = Map(), obstacles: Map<ChangeId, Obstacle> = Map() }

// Returns changes with which the standby can advance, or else what holds each stream.
pub fn look(
  files: Inbox,
  current: State,
  cutoff: Moment,
  first_bytes: Int = usual_bytes,
) -> Outlook {
  var window = Window {}, bytes = first_bytes
  loop {
    usable = current.usable(window.arrived, cutoff)
    var holds = List<Hold>(), unread = List<ChangeId>()
    for stream in Stream.all {
      :blocked(by) =
        planner.step(current.applied, stream, usable) else return :ready(window.arrived)
      if window.obstacles.get(by) is some(obstacle) {
        holds.push(Hold { stream, by, obstacle })
      } else {
        unread.push_unique(by)
      }
    }

    if unread.is_empty() { return :held(holds) }
    for first in unread { window.read_from(first, bytes, files, current, cutoff) }
    bytes *= 2
  }
}

// Reads along one stream, until it has read enough or meets an obstacle.
fn Window.read_from(
  edit self,
  first: ChangeId,
  bytes: Int,
  files: Inbox,
  current: State,
  cutoff: Moment,
) {
  var id = first, left = bytes
  while left > 0 {
    obstacle: Obstacle? = match files.read(id) {
      :missing => :missing
      :damaged(why) => :damaged(why)
      :whole(change, size) => {
        left -= max(size, block_bytes)
        @arrived[id] = change
        current.obstacle(id, change.made, cutoff)
      }
    }

    if obstacle is some(found) {
      @obstacles[id] = found
      return
    }

    id.number += 1
  }
}
