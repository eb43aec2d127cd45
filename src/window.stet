// Reads just enough of the inbox for the next commit. It asks for files by number and never lists
// the folder, so neither a long backlog nor a pile of applied files slows it down.
import ./changes { Change, Summary }
import ./inbox { Glance, Inbox }
import ./outline { Hold, Outline, is_ruled_out, summary_in }
import ./state { Arrived, State }
import ./streams { ChangeId, Point, Stream }

// How much of a stream to read. It ends at whichever of these is reached first.
pub data Portion { files: Int, bytes: Int }

// This keeps commits small. It's exceeded when changes have to go together, or the state is large.
pub const usual_portion = Portion { files: 1024, bytes: 4 << 20 }

// An entry in the state takes about this many bytes, and saving this many of them costs less than
// applying one file.
const bytes_per_entry = 64
const entries_per_file = 4

// Every commit saves the whole state, so it takes enough changes to outweigh that.
fn Portion.enlarged_for(self, current: State) -> Portion {
  entries = current.entry_count()
  Portion { files: @files + entries / entries_per_file, bytes: @bytes + entries * bytes_per_entry }
}

fn Portion.doubled(self) -> Portion { Portion { files: 2 * @files, bytes: 2 * @bytes } }

pub type Outlook = ready(Arrived) | held(List<Hold>)

// It may take a whole backlog to learn what holds a stream, so only the changes that were read at
// first are `kept`. Any others that a commit takes are read again.
type Window { seen: Outline = Map(), kept: Arrived = Map() }
  claim every id, change in @kept { summary_in(@seen, id) == Summary.of(change) }

// Returns changes with which the standby can advance, or else what holds each stream.
//
// `recalled` has the files that earlier looks left waiting, so that they aren't read for every
// commit. Any of them may have been replaced since, so each is read again before an answer rests
// on it.
pub fn look(
  files: Inbox,
  current: State,
  cutoff: Moment,
  edit recalled: Outline,
  least: Portion = usual_portion,
) -> Outlook {
  // It's only held if every further point is ruled out by a file that it asked for. So no file that
  // it left unread could have made a difference.
  claim if succeeds and result is :held(_) {
    last outline.judge(seen, _, _) returned _
      and (every id, glance in seen { was_seen(id, glance) })
      and every to: Point {
        current.applied.covers(to) or is_ruled_out(to, seen, current, cutoff)
      }
  }

  // It's only ready with changes that were read, and that take the standby further.
  claim if succeeds and result is :ready(arrived) {
    every id, change in arrived { was_read(id, change) }
  }

  claim if succeeds and result is :ready(arrived) {
    any to: Point {
      not current.applied.covers(to) and current.may_reach(to, arrived, cutoff)
    }
  }

  portion = least.enlarged_for(current)
  loop {
    if try_look(files, current, cutoff, edit recalled, portion) is some(outlook) { return outlook }

    // A file has been replaced, so it starts again and trusts nothing that it read before.
    recalled.clear()
  }
}

// Returns none if a file that the answer would rest on has changed since it was first read.
fn try_look(
  files: Inbox,
  current: State,
  cutoff: Moment,
  edit recalled: Outline,
  first_portion: Portion,
) -> Outlook? {
  var window = Window {}, portion = first_portion
  for stream in Stream.all {
    invariant every id, change in window.kept { was_read(id, change) }
    invariant every id, glance in window.seen { recalled.has(id) or was_seen(id, glance) }

    first = current.applied.next_in(stream)
    window.read_from(first, portion, files, recalled, current, cutoff, keeps_records: true)
  }

  loop {
    invariant every id, change in window.kept { was_read(id, change) }
    invariant every id, glance in window.seen { recalled.has(id) or was_seen(id, glance) }

    match outline.judge(window.seen, current, cutoff) {
      :unread(firsts) => {
        portion = portion.doubled()
        for first in firsts {
          window.read_from(first, portion, files, recalled, current, cutoff, keeps_records: false)
        }
      }
      :reachable(to) => {
        window.drop_records_beyond(to)
        if not window.read_records_up_to(to, files) { return none }
        proof outline.changes_reach(to, window.seen, window.kept, current, cutoff)
        window.note_waiting(to, edit recalled)
        return :ready(window.kept)
      }
      :held(holds) => {
        if not window.confirm(recalled, files) { return none }
        return :held(holds)
      }
    }
  }
}

spec fn was_read(id: ChangeId, change: Change) -> Bool {
  any Inbox.read(_, asked) returned reading {
    asked == id and reading is :whole(found, _) and found == change
  }
}

// The change's file was asked for, and the glance is true to it.
spec fn was_seen(id: ChangeId, glance: Glance) -> Bool {
  any Inbox.read(_, asked) returned reading {
    asked == id
      and if reading is :whole(change, _) {
        glance is :whole(summary, _)
          and summary == Summary.of(change)
          and (summary.made, summary.needs) == (change.made, change.needs)
      } else {
        glance is not :whole(_, _)
      }
  }
}

// Reads along one stream, until it has read enough or meets an obstacle. The limit is judged
// afterward, on all that has been read.
fn Window.read_from(
  edit self,
  first: ChangeId,
  portion: Portion,
  files: Inbox,
  recalled: Outline,
  current: State,
  cutoff: Moment,
  keeps_records: Bool,
) {
  claim every id, change in @kept { (old @kept).get(id) == change or was_read(id, change) }
  claim every id, glance in @seen {
    (old @seen).get(id) == glance or recalled.has(id) or was_seen(id, glance)
  }

  var id = first, left = portion
  while left.files > 0 and left.bytes > 0 and not @seen.has(id) {
    if recalled.get(id) is some(glance) {
      @seen[id] = glance
    } else {
      @read(id, files, keeps_records)
    }

    :whole(summary, size) = @seen[id] else return
    if current.obstacle(id, summary.made, cutoff, is_over: false) is not none { return }
    left.files -= 1
    left.bytes -= size
    id.number += 1
  }
}

fn Window.read(edit self, id: ChangeId, files: Inbox, keeps_records: Bool) {
  proved require not @seen.has(id)

  reading = files.read(id)
  @seen[id] = Glance.of(reading)
  if keeps_records and take reading is :whole(change, _) { @kept[id] = change }
}

fn Window.drop_records_beyond(edit self, to: Point) { @kept.retain((id, _) => to.includes(id)) }

// Reads again the changes up to a point that weren't kept. Returns false if one no longer fits the
// outline.
fn Window.read_records_up_to(edit self, to: Point, files: Inbox) -> Bool {
  claim every id, change in @kept { (old @kept).get(id) == change or was_read(id, change) }
  claim if succeeds and result {
    every id, glance in @seen {
      if to.includes(id) and glance is :whole(_, _) { @kept.has(id) }
    }
  }

  for id, glance in @seen {
    if not to.includes(id) or @kept.has(id) { continue }
    reading = files.read(id)
    if Glance.of(reading) != glance { return false }
    if take reading is :whole(change, _) { @kept[id] = change }
  }

  true
}

// Returns whether the files that were only recalled still fit the outline.
fn Window.confirm(self, recalled: Outline, files: Inbox) -> Bool {
  claim if succeeds and result {
    every id, glance in @seen { not recalled.has(id) or was_seen(id, glance) }
  }

  for id, glance in @seen {
    if recalled.has(id) and Glance.of(files.read(id)) != glance { return false }
  }

  true
}

// A missing file costs nothing to ask for again, so it's noticed as soon as it lands.
fn Window.note_waiting(self, beyond: Point, edit recalled: Outline) {
  for id, glance in @seen {
    if beyond.includes(id) {
      _ = recalled.swap_remove(id)
    } else if glance is not :missing {
      recalled[id] = glance
    }
  }
}
