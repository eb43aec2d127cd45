// Approves a stream's changes, as their files are now.
import error
import system
import ./changes { Summaries, Summary }
import ./inbox { Inbox }
import ./state { Obstacle }
import ./store { Store }
import ./streams { ChangeId }
import ./wording

// Approves every unapplied change of a stream up to `last`, and returns how many deletions they
// have. The files are read with no lock, so that a stop order is never kept waiting.
pub fn approve(standby: Store, last: ChangeId) -> i128 {
  var current = standby.load(), found = Summaries()
  current.check_can_approve(last)
  files = Inbox.open(standby.inbox_folder())
  for before in current.applied.at(last.stream)..last.number {
    id = ChangeId { stream: last.stream, number: before + 1 }
    if current.applied.includes(id) { continue }
    obstacle: Obstacle = match files.read(id) {
      :whole(change, _) => {
        found[id] = Summary.of(change)
        continue
      }
      :missing => :missing
      :damaged(why) => :damaged(why)
    }

    // It may have been applied and pruned meanwhile.
    current = standby.load()
    if not current.applied.includes(id) {
      why = wording.obstacle(obstacle, current.delay)
      fail error.other(
        system.unquoted_line("{changes.file_name(id)} is {why}, so nothing was approved")
      )
    }
  }

  saved = standby.approve(last, found)
  var deletes: i128 = 0
  for id, summary in found {
    if not saved.applied.includes(id) { deletes += summary.deletes }
  }

  deletes
}
