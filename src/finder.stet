// Finds the waiting changes that would delete certain records.
import error
import system
import ./changes { Key, RecordId }
import ./inbox { Inbox }
import ./store { Store }
import ./streams { ChangeId, Stream }

// Returns the first unapplied change that deletes each record, in the records' order. It takes no
// lock, so the standby may pass one of them meanwhile.
pub fn first_deletions(standby: Store, records: [RecordId]) -> List<ChangeId> {
  current = standby.load()
  current.check_is_standby()
  files = Inbox.open(standby.inbox_folder())
  waiting = files.unapplied(current.applied)

  var found = Map<RecordId, ChangeId>()
  for stream in Stream.all {
    keys = records.filter(record => record.stream == stream).map(record => record.key)
    for key, id in search(files, waiting.filter(id => id.stream == stream), Set.of(keys)) {
      found[RecordId { stream, key }] = id
    }
  }

  records.map(record => {
    found.get(record)
      else fail error.other(system.unquoted_line("no waiting change deletes {record}"))
  })
}

// Returns the first of these changes to delete each key. The deletion may be coming due, so it
// reads no further than it has to.
fn search(files: Inbox, ids: [ChangeId], take wanted: Set<Key>) -> Map<Key, ChangeId> {
  var found = Map<Key, ChangeId>()
  for id in ids {
    if wanted.is_empty() { break }
    :whole(change, _) = files.read(id) else continue
    for write in change.writes {
      if write.value is none and wanted.swap_remove(write.key) { found[write.key] = id }
    }
  }

  found
}
