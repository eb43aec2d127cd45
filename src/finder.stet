// Finds the waiting changes that would delete certain records.
import error
import io
import system
import ./changes { Change, Key, RecordId }
import ./inbox { Inbox }
import ./state { Refusal, State }
import ./store { Store }
import ./streams { ChangeId, Point, Stream }
import ./wording

// `deletion` is the first change that was seen to delete a record. `gap` is the first change before
// it that couldn't be read, which may delete the record too.
pub data Threat { deletion: ChangeId, gap: ChangeId? }

// Returns the first change that may delete the record.
pub fn Threat.first(self) -> ChangeId { @gap else @deletion }

// What the search learned about a record. If it saw no deletion, then either the stream has a gap,
// or all of it was read and `next` has yet to land.
type Finding = threat(Threat) | only_gap(ChangeId) | end_of_stream(next: ChangeId)

// Returns the first change that the search didn't read, unless it saw a deletion before that.
fn Finding.first_unread(self) -> ChangeId? {
  match self {
    :threat(threat) => threat.gap
    :only_gap(id) | :end_of_stream(id) => id
  }
}

// Returns the threat to each record, in order, and fails if one has none. It takes no lock, so the
// standby may pass a threat meanwhile.
pub fn threats_to(standby: Store, records: [RecordId]) -> List<Threat> {
  claim never uses files except [files.read]
  claim never uses io.lock

  // Each record gets a waiting change of its stream that deletes it, and no earlier one does.
  claim if succeeds {
    result.size == records.size
      and last Inbox.unapplied returned waiting
      and every at, record in records { names_first_deletion(result[at], record, waiting) }
  }

  // An order before the threat leaves the record safe.
  claim if succeeds { Store.load.calls.size == 1 }
  claim if succeeds {
    last Store.load returned began
      and every at, record in records { is_safe_before(result[at].first(), record, began.applied) }
  }

  // A promotion or a failed read apart, it only gives up if no waiting change deletes one of the
  // records.
  claim succeeds
    or Store.load failed _
    or State.check_is_standby failed _
    or Inbox.open failed _
    or Inbox.unapplied failed _
    or search failed _
    or any Inbox.unapplied(_, _) returned waiting {
      any record in records { is_spared(record, waiting) }
    }

  claim before Inbox.unapplied(_, applied) {
    last Store.load returned current and applied == current.applied
  }

  current = standby.load()
  current.check_is_standby()
  files = Inbox.open(standby.inbox_folder())
  waiting = files.unapplied(current.applied)

  var found = Map<RecordId, Finding>()
  for stream in Stream.all {
    invariant every record, finding in found {
      fits_the_files(finding, record, current.applied, waiting)
    }

    keys = records.filter(record => record.stream == stream).map(record => record.key)
    for key, finding in search(files, current.applied, waiting, stream, Set.of(keys)) {
      found[RecordId { stream, key }] = finding
    }
  }

  var threats = List<Threat>()
  for record in records {
    match found[record] {
      :threat(threat) => threats.push(threat)
      :only_gap(gap) => refuse(standby, records, found, wording.no_deletion(record, gap))
      :end_of_stream(_) => refuse(standby, records, found, wording.no_deletion(record, none))
    }
  }

  threats
}

// Fails with the message, unless the standby has passed a change that the search didn't read. A
// record may have been lost to that change, which is the more urgent news.
fn refuse(standby: Store, records: [RecordId], found: Map<RecordId, Finding>, message: Str) {
  applied = standby.load().applied
  for record in records {
    if found[record].first_unread() is some(unread) and applied.includes(unread) {
      fail Refusal.too_late(:before(unread))
    }
  }

  fail error.other(system.unquoted_line(message))
}

// Returns a finding for each of a stream's keys. A deletion may be coming due, so it reads no
// further than it has to.
fn search(
  files: Inbox,
  applied: Point,
  waiting: [ChangeId],
  stream: Stream,
  take wanted: Set<Key>,
) -> Map<Key, Finding> {
  proved require every at in 0..waiting.size, later in at..waiting.size {
    waiting[at].number <= waiting[later].number
  }

  proved require every id in waiting { not applied.includes(id) }
  claim if succeeds {
    every key, finding in result {
      fits_the_files(finding, RecordId { stream, key }, applied, waiting)
    }
  }

  claim if succeeds {
    every key in old wanted { result.has(key) }
  }

  // `unread` is the stream's first change that hasn't been read whole, so it stays at a gap.
  var found = Map<Key, Finding>(), unread = applied.next_in(stream)
  for at, id in waiting {
    invariant every key in wanted {
      every done in 0..at {
        waiting[done].stream != stream or was_sparing(waiting[done], key)
      }
    }

    invariant unread.stream == stream and not applied.includes(unread)
    invariant every key in wanted { is_safe_before(unread, RecordId { stream, key }, applied) }
    invariant every done in 0..at {
      if waiting[done].stream == stream and waiting[done].number >= unread.number {
        is_gap(unread, waiting)
      }
    }

    invariant every key in old wanted { wanted.has(key) or found.has(key) }
    invariant every key, finding in found {
      fits_the_files(finding, RecordId { stream, key }, applied, waiting)
    }

    if wanted.is_empty() { return found }
    if id.stream != stream or id.number < unread.number { continue }
    prove id == unread or is_gap(unread, waiting)
    :whole(change, _) = files.read(id) else continue
    deleted = deleted_by(change, wanted)
    threat = Threat { deletion: id, gap: if id == unread { none } else { unread } }
    spec had = wanted
    spec earlier = found
    for key in deleted {
      invariant every other: Key {
        wanted.has(other) == (had.has(other) and (not deleted.has(other) or _rest.has(other)))
      }

      invariant every other, finding in found {
        finding == earlier.get(other) or (deleted.has(other) and finding == :threat(threat))
      }

      found[key] = :threat(threat)
      wanted.swap_remove(key)
    }

    if id == unread { unread.number += 1 }
  }

  // A change that's missing is only a gap if the inbox had it or a later one.
  has_gap = waiting.any(id => id.stream == stream and id.number >= unread.number)
  for key in wanted {
    invariant every other in old wanted { _rest.has(other) or found.has(other) }

    found[key] = if has_gap { :only_gap(unread) } else { :end_of_stream(unread) }
  }

  found
}

// Returns those of the keys that a change deletes.
fn deleted_by(change: Change, keys: Set<Key>) -> Set<Key> {
  claim every key: Key { result.has(key) == (keys.has(key) and deletes(change, key)) }

  var deleted = Set<Key>()
  for write in change.writes {
    if write.value is none and keys.has(write.key) { deleted.add(write.key) }
  }

  deleted
}

// `first` is an unapplied change of the record's stream. Each earlier one has been read whole, and
// doesn't delete the record.
pub spec fn is_safe_before(first: ChangeId, record: RecordId, applied: Point) -> Bool {
  first.stream == record.stream and not applied.includes(first) and every id: ChangeId {
    if id.stream == first.stream and id.number < first.number and not applied.includes(id) {
      any Inbox.read(_, asked) returned reading {
        asked == id and reading is :whole(change, _) and not deletes(change, record.key)
      }
    }
  }
}

// The files that were read bear the finding out, and the record is safe before the first change
// that it names.
spec fn fits_the_files(
  finding: Finding,
  record: RecordId,
  applied: Point,
  waiting: [ChangeId],
) -> Bool {
  match finding {
    :threat(threat) => names_first_deletion(threat, record, waiting)
      and is_safe_before(threat.first(), record, applied)
    :only_gap(id) | :end_of_stream(id) =>
      is_spared(record, waiting) and is_safe_before(id, record, applied)
  }
}

// The threat has the record's first deletion, and begins either there or at a gap.
spec fn names_first_deletion(threat: Threat, record: RecordId, waiting: [ChangeId]) -> Bool {
  is_first(threat.deletion, record, waiting)
    and (threat.first() == threat.deletion or is_gap(threat.first(), waiting))
}

// The change's file wasn't listed, or else was missing or damaged when it was asked for.
spec fn is_gap(id: ChangeId, waiting: [ChangeId]) -> Bool {
  not waiting.has(id)
    or any Inbox.read(_, asked) returned reading { asked == id and reading is not :whole(_, _) }
}

spec fn is_first(id: ChangeId, record: RecordId, waiting: [ChangeId]) -> Bool {
  waiting.has(id)
    and id.stream == record.stream
    and was_deleting(id, record.key)
    and every other in waiting {
      if other.stream == id.stream and other.number < id.number { was_sparing(other, record.key) }
    }
}

spec fn is_spared(record: RecordId, waiting: [ChangeId]) -> Bool {
  every id in waiting { id.stream != record.stream or was_sparing(id, record.key) }
}

spec fn deletes(change: Change, key: Key) -> Bool {
  any write in change.writes { write.key == key and write.value is none }
}

// The change's file was read, and it deletes the key.
spec fn was_deleting(id: ChangeId, key: Key) -> Bool {
  any Inbox.read(_, asked) returned reading {
    asked == id and reading is :whole(change, _) and deletes(change, key)
  }
}

// The change's file was asked for, and was missing or damaged, or doesn't delete the key.
spec fn was_sparing(id: ChangeId, key: Key) -> Bool {
  any Inbox.read(_, asked) returned reading {
    asked == id and not (reading is :whole(change, _) and deletes(change, key))
  }
}
