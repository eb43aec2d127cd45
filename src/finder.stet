// Finds the waiting changes that would delete certain records.
import error
import io
import system
import ./changes { Change, Key, RecordId }
import ./inbox { Inbox }
import ./state { State }
import ./store { Store }
import ./streams { ChangeId, Point, Stream }

// Returns the first unapplied change that deletes each record, in the records' order. It takes no
// lock, so the standby may pass one of them meanwhile.
pub fn first_deletions(standby: Store, records: [RecordId]) -> List<ChangeId> {
  claim never uses files except [files.read]
  claim never uses io.lock

  // Each record gets a waiting change of its stream that deletes it, and no earlier one does.
  claim if succeeds {
    result.size == records.size
      and last Inbox.unapplied returned waiting
      and every at, record in records { is_first(result[at], record, waiting) }
  }

  // An order before that change leaves the record safe.
  claim if succeeds { Store.load.calls.size == 1 }
  claim if succeeds {
    last Store.load returned began
      and every at, record in records { is_safe_before(result[at], record, began.applied) }
  }

  // A promotion or a failed read apart, it only gives up if no waiting change deletes one of the
  // records.
  claim succeeds
    or Store.load failed _
    or State.check_is_standby failed _
    or Inbox.open failed _
    or Inbox.unapplied failed _
    or search failed _
    or any Inbox.unapplied(_, _) returned waiting {
      any record in records { is_spared(record, waiting) }
    }

  claim before Inbox.unapplied(_, applied) {
    last Store.load returned current and applied == current.applied
  }

  current = standby.load()
  current.check_is_standby()
  files = Inbox.open(standby.inbox_folder())
  waiting = files.unapplied(current.applied)

  var found = Map<RecordId, ChangeId>()
  for at, stream in Stream.all {
    invariant every record in records {
      Int(record.stream) >= at or found.has(record) or is_spared(record, waiting)
    }

    invariant every record, id in found { is_first(id, record, waiting) }

    keys = records.filter(record => record.stream == stream).map(record => record.key)
    for key, id in search(files, waiting, stream, Set.of(keys)) {
      found[RecordId { stream, key }] = id
    }
  }

  records.map(record => {
    found.get(record)
      else fail error.other(system.unquoted_line("no waiting change deletes {record}"))
  })
}

// Returns the first waiting change of a stream to delete each key. The deletion may be coming due,
// so it reads no further than it has to.
fn search(
  files: Inbox,
  waiting: [ChangeId],
  stream: Stream,
  take wanted: Set<Key>,
) -> Map<Key, ChangeId> {
  proved require every at in 0..waiting.size, later in at..waiting.size {
    waiting[at].number <= waiting[later].number
  }

  claim if succeeds {
    every key, id in result { is_first(id, RecordId { stream, key }, waiting) }
  }

  // It only comes back without a key if it has asked for every one of the stream's files.
  claim if succeeds {
    every key in old wanted {
      result.has(key) or is_spared(RecordId { stream, key }, waiting)
    }
  }

  var found = Map<Key, ChangeId>()
  for at, id in waiting {
    invariant every key in wanted {
      every done in 0..at {
        waiting[done].stream != stream or was_sparing(waiting[done], key)
      }
    }

    invariant every key in old wanted { wanted.has(key) or found.has(key) }
    invariant every key, first in found { is_first(first, RecordId { stream, key }, waiting) }

    if wanted.is_empty() { break }
    if id.stream != stream { continue }
    :whole(change, _) = files.read(id) else continue
    deleted = deleted_by(change, wanted)
    spec had = wanted
    for key in deleted {
      invariant every other: Key {
        wanted.has(other) == (had.has(other) and (not deleted.has(other) or _rest.has(other)))
      }

      found[key] = id
      wanted.swap_remove(key)
    }
  }

  found
}

// Returns those of the keys that a change deletes.
fn deleted_by(change: Change, keys: Set<Key>) -> Set<Key> {
  claim every key: Key { result.has(key) == (keys.has(key) and deletes(change, key)) }

  var deleted = Set<Key>()
  for write in change.writes {
    if write.value is none and keys.has(write.key) { deleted.add(write.key) }
  }

  deleted
}

// `first` is in the record's stream. Each change of that stream after `applied` and before `first`
// has been read whole, and doesn't delete the record.
pub spec fn is_safe_before(first: ChangeId, record: RecordId, applied: Point) -> Bool {
  first.stream == record.stream and every id: ChangeId {
    if id.stream == first.stream and id.number < first.number and not applied.includes(id) {
      any Inbox.read(_, asked) returned reading {
        asked == id and reading is :whole(change, _) and not deletes(change, record.key)
      }
    }
  }
}

spec fn is_first(id: ChangeId, record: RecordId, waiting: [ChangeId]) -> Bool {
  waiting.has(id)
    and id.stream == record.stream
    and was_deleting(id, record.key)
    and every other in waiting {
      if other.stream == id.stream and other.number < id.number { was_sparing(other, record.key) }
    }
}

spec fn is_spared(record: RecordId, waiting: [ChangeId]) -> Bool {
  every id in waiting { id.stream != record.stream or was_sparing(id, record.key) }
}

spec fn deletes(change: Change, key: Key) -> Bool {
  any write in change.writes { write.key == key and write.value is none }
}

// The change's file was read, and it deletes the key.
spec fn was_deleting(id: ChangeId, key: Key) -> Bool {
  any Inbox.read(_, asked) returned reading {
    asked == id and reading is :whole(change, _) and deletes(change, key)
  }
}

// The change's file was asked for, and was missing or damaged, or doesn't delete the key.
spec fn was_sparing(id: ChangeId, key: Key) -> Bool {
  any Inbox.read(_, asked) returned reading {
    asked == id and not (reading is :whole(change, _) and deletes(change, key))
  }
}
