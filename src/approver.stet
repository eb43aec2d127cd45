// Approves a stream's changes, as their files are now.
import error
import system
import ./changes { Summaries, Summary }
import ./inbox { Inbox }
import ./state { Obstacle }
import ./store { Store }
import ./streams { ChangeId }
import ./wording

// Approves every unapplied change of a stream up to `last`, and returns how many deletions they
// have. The files are read with no lock, so that a stop order is never kept waiting.
pub fn approve(standby: Store, last: ChangeId) -> i128 {
  // What's approved is just what was read from that stream's files, up to `last`.
  claim before Store.approve(_, through, approved) {
    through == last and every id, summary in approved {
      id.stream == last.stream and id.number <= last.number and was_summarized(id, summary)
    }
  }

  claim if succeeds { Store.approve returned _ }

  var current = standby.load(), found = Summaries()
  current.check_can_approve(last)
  files = Inbox.open(standby.inbox_folder())
  for position in current.applied.at(last.stream)..last.number {
    id = ChangeId { stream: last.stream, number: position + 1 }
    if current.applied.includes(id) { continue }
    obstacle: Obstacle = match files.read(id) {
      :whole(change, _) => {
        found[id] = Summary.of(change)
        continue
      }
      :missing => :missing
      :damaged(why) => :damaged(why)
    }

    // It may have been applied and pruned meanwhile.
    current = standby.load()
    if not current.applied.includes(id) {
      why = wording.obstacle(obstacle, current.delay)
      fail error.other(
        system.unquoted_line("{changes.file_name(id)} is {why}, so nothing was approved")
      )
    }
  }

  saved = standby.approve(last, found)
  var deletes: i128 = 0
  for id, summary in found {
    if not saved.applied.includes(id) { deletes += summary.deletes }
  }

  deletes
}

spec fn was_summarized(id: ChangeId, summary: Summary) -> Bool {
  any Inbox.read(_, asked) returned reading {
    asked == id and reading is :whole(change, _) and summary == Summary.of(change)
  }
}
