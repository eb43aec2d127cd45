// Finds the waiting changes that would delete certain records.
import error
import io
import system
import ./changes { Change, Key, RecordId }
import ./inbox { Inbox }
import ./state { Refusal, State }
import ./store { Store }
import ./streams { ChangeId, Point, Stream }

// `deletion` is the first change that was seen to delete a record. `threat` is the first that may
// delete it, which is an earlier one if that couldn't be read.
pub data Finding { threat: ChangeId, deletion: ChangeId? }

// Returns a finding for each record, in order, and fails unless each has a deletion. It takes no
// lock, so the standby may pass a threat meanwhile.
pub fn first_deletions(standby: Store, records: [RecordId]) -> List<Finding> {
  claim never uses files except [files.read]
  claim never uses io.lock

  // Each record gets a waiting change of its stream that deletes it, and no earlier one does. Its
  // threat is that change, or else a gap.
  claim if succeeds {
    result.size == records.size
      and last Inbox.unapplied returned waiting
      and every at, record in records {
        result[at].deletion is not none and is_right(result[at], record, waiting)
      }
  }

  // An order before the threat leaves the record safe.
  claim if succeeds { Store.load.calls.size == 1 }
  claim if succeeds {
    last Store.load returned began
      and every at, record in records { is_safe_before(result[at].threat, record, began.applied) }
  }

  // A promotion or a failed read apart, it only gives up if no waiting change deletes one of the
  // records.
  claim succeeds
    or Store.load failed _
    or State.check_is_standby failed _
    or Inbox.open failed _
    or Inbox.unapplied failed _
    or search failed _
    or any Inbox.unapplied(_, _) returned waiting {
      any record in records { is_spared(record, waiting) }
    }

  claim before Inbox.unapplied(_, applied) {
    last Store.load returned current and applied == current.applied
  }

  current = standby.load()
  current.check_is_standby()
  files = Inbox.open(standby.inbox_folder())
  waiting = files.unapplied(current.applied)

  var found = Map<RecordId, Finding>()
  for stream in Stream.all {
    invariant every record, finding in found {
      is_right(finding, record, waiting) and is_safe_before(finding.threat, record, current.applied)
    }

    keys = records.filter(record => record.stream == stream).map(record => record.key)
    for key, finding in search(files, current.applied, waiting, stream, Set.of(keys)) {
      found[RecordId { stream, key }] = finding
    }
  }

  spared = records.first_where(record => found[record].deletion is none)
    else return records.map(record => found[record])

  // A record may have been lost to a gap meanwhile, and that's the more urgent news.
  applied = standby.load().applied
  for record in records {
    Finding { threat, deletion } = found[record]
    if deletion != threat and applied.includes(threat) { fail Refusal.too_late(:before(threat)) }
  }

  fail no_deletion(spared, found[spared].threat, waiting)
}

// `unread` is only a gap if the inbox had it or a later change. Otherwise the stream ends there.
fn no_deletion(record: RecordId, unread: ChangeId, waiting: [ChangeId]) -> error.Error {
  var message = "no waiting change deletes {record}"
  if waiting.any(id => id.stream == unread.stream and id.number >= unread.number) {
    message.add(", but {unread} is missing or damaged")
  }

  error.other(system.unquoted_line(message))
}

// Returns a finding for each of a stream's keys. A deletion may be coming due, so it reads no
// further than it has to.
fn search(
  files: Inbox,
  applied: Point,
  waiting: [ChangeId],
  stream: Stream,
  take wanted: Set<Key>,
) -> Map<Key, Finding> {
  proved require every at in 0..waiting.size, later in at..waiting.size {
    waiting[at].number <= waiting[later].number
  }

  proved require every id in waiting { not applied.includes(id) }
  claim if succeeds {
    every key, finding in result {
      is_right(finding, RecordId { stream, key }, waiting)
        and is_safe_before(finding.threat, RecordId { stream, key }, applied)
    }
  }

  claim if succeeds {
    every key in old wanted { result.has(key) }
  }

  var found = Map<Key, Finding>(), threat = applied.next_in(stream)
  for at, id in waiting {
    invariant every key in wanted {
      every done in 0..at {
        waiting[done].stream != stream or was_sparing(waiting[done], key)
      }
    }

    invariant threat.stream == stream and not applied.includes(threat)
    invariant every key in wanted { is_safe_before(threat, RecordId { stream, key }, applied) }
    invariant every done in 0..at {
      if waiting[done].stream == stream and waiting[done].number >= threat.number {
        is_gap(threat, waiting)
      }
    }

    invariant every key in old wanted { wanted.has(key) or found.has(key) }
    invariant every key, finding in found {
      is_right(finding, RecordId { stream, key }, waiting)
        and is_safe_before(finding.threat, RecordId { stream, key }, applied)
    }

    if wanted.is_empty() { break }
    if id.stream != stream or id.number < threat.number { continue }
    prove id == threat or is_gap(threat, waiting)
    :whole(change, _) = files.read(id) else continue
    deleted = deleted_by(change, wanted)
    spec had = wanted
    spec earlier = found
    for key in deleted {
      invariant every other: Key {
        wanted.has(other) == (had.has(other) and (not deleted.has(other) or _rest.has(other)))
      }

      invariant every other, finding in found {
        finding == earlier.get(other)
          or (deleted.has(other) and finding == Finding { threat, deletion: id })
      }

      found[key] = Finding { threat, deletion: id }
      wanted.swap_remove(key)
    }

    if id == threat { threat.number += 1 }
  }

  for key in wanted {
    invariant every other in old wanted { _rest.has(other) or found.has(other) }

    found[key] = Finding { threat, deletion: none }
  }

  found
}

// Returns those of the keys that a change deletes.
fn deleted_by(change: Change, keys: Set<Key>) -> Set<Key> {
  claim every key: Key { result.has(key) == (keys.has(key) and deletes(change, key)) }

  var deleted = Set<Key>()
  for write in change.writes {
    if write.value is none and keys.has(write.key) { deleted.add(write.key) }
  }

  deleted
}

// `first` is an unapplied change of the record's stream. Each earlier one has been read whole, and
// doesn't delete the record.
pub spec fn is_safe_before(first: ChangeId, record: RecordId, applied: Point) -> Bool {
  first.stream == record.stream and not applied.includes(first) and every id: ChangeId {
    if id.stream == first.stream and id.number < first.number and not applied.includes(id) {
      any Inbox.read(_, asked) returned reading {
        asked == id and reading is :whole(change, _) and not deletes(change, record.key)
      }
    }
  }
}

spec fn is_right(finding: Finding, record: RecordId, waiting: [ChangeId]) -> Bool {
  if finding.deletion is some(id) {
    is_first(id, record, waiting) and (finding.threat == id or is_gap(finding.threat, waiting))
  } else {
    is_spared(record, waiting)
  }
}

// The change's file wasn't listed, or else was missing or damaged when it was asked for.
spec fn is_gap(id: ChangeId, waiting: [ChangeId]) -> Bool {
  not waiting.has(id)
    or any Inbox.read(_, asked) returned reading { asked == id and reading is not :whole(_, _) }
}

spec fn is_first(id: ChangeId, record: RecordId, waiting: [ChangeId]) -> Bool {
  waiting.has(id)
    and id.stream == record.stream
    and was_deleting(id, record.key)
    and every other in waiting {
      if other.stream == id.stream and other.number < id.number { was_sparing(other, record.key) }
    }
}

spec fn is_spared(record: RecordId, waiting: [ChangeId]) -> Bool {
  every id in waiting { id.stream != record.stream or was_sparing(id, record.key) }
}

spec fn deletes(change: Change, key: Key) -> Bool {
  any write in change.writes { write.key == key and write.value is none }
}

// The change's file was read, and it deletes the key.
spec fn was_deleting(id: ChangeId, key: Key) -> Bool {
  any Inbox.read(_, asked) returned reading {
    asked == id and reading is :whole(change, _) and deletes(change, key)
  }
}

// The change's file was asked for, and was missing or damaged, or doesn't delete the key.
spec fn was_sparing(id: ChangeId, key: Key) -> Bool {
  any Inbox.read(_, asked) returned reading {
    asked == id and not (reading is :whole(change, _) and deletes(change, key))
  }
}
