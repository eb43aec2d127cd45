// Reads just enough of the inbox for the next commit. It asks for files by number and never lists
// the folder, so neither a long backlog nor a pile of applied files slows it down.
import ./changes { Change, Summary }
import ./inbox { Glance, Inbox }
import ./outline { Hold, Outline, is_ruled_out, summary_in }
import ./state { Arrived, State }
import ./streams { ChangeId, Point }

// How much of a stream to read. It ends at whichever of these is reached first.
pub data Portion { files: Int, bytes: Int }

// This keeps commits small. It's exceeded when changes have to go together, or the state is large.
pub const usual_portion = Portion { files: 1024, bytes: 4 << 20 }

// An entry in the state takes about this many bytes, and saving this many of them costs less than
// applying one file.
const bytes_per_entry = 64
const entries_per_file = 4

// Every commit saves the whole state, so it takes enough changes to outweigh that.
fn Portion.enlarged_for(self, current: State) -> Portion {
  entries = current.entry_count()
  Portion { files: @files + entries / entries_per_file, bytes: @bytes + entries * bytes_per_entry }
}

fn Portion.doubled(self) -> Portion { Portion { files: 2 * @files, bytes: 2 * @bytes } }

pub type Outlook = ready(Arrived) | held(List<Hold>)

// It may take a whole backlog to learn what holds a stream, so only the changes that were read at
// first are `kept`. Any others that a commit takes are read again.
type Window { outline: Outline = Map(), kept: Arrived = Map() }
  claim every id, change in @kept { summary_in(@outline, id) == Summary.of(change) }

// Returns changes with which the standby can advance, or else what holds each stream.
//
// `recalled` has the files that earlier looks left waiting, so that they aren't read for every
// commit. Any of them may have been replaced since, so each is read again before an answer rests
// on it.
pub fn look(
  files: Inbox,
  current: State,
  cutoff: Moment,
  edit recalled: Outline,
  least: Portion = usual_portion,
) -> Outlook {
  // It's only held if every further point is ruled out by a file that it asked for. So no file that
  // it left unread could have made a difference.
  claim if succeeds and result is :held(_) {
    last outline.judge(seen, _, _) returned _
      and (every id, glance in seen { was_seen(id, glance) })
      and every to: Point {
        current.applied.covers(to) or is_ruled_out(to, seen, current, cutoff)
      }
  }

  // It's only ready with changes that were read, and that take the standby further.
  claim if succeeds and result is :ready(arrived) {
    every id, change in arrived { was_read(id, change) }
  }

  claim if succeeds and result is :ready(arrived) {
    any to: Point {
      not current.applied.covers(to) and current.may_reach(to, arrived, cutoff)
    }
  }

  var window = Window {}, portion = least.enlarged_for(current)
  loop {
    invariant every id, change in window.kept { was_read(id, change) }
    invariant every id, glance in window.outline { recalled.has(id) or was_seen(id, glance) }

    match outline.judge(window.outline, current, cutoff) {
      :unread(firsts) => {
        keeps = window.outline.is_empty()
        for first in firsts {
          window.read_from(first, portion, keeps, files, recalled, current, cutoff)
        }

        portion = portion.doubled()
        continue
      }
      :reachable(to) => if window.keep_up_to(to, files) {
        proof outline.changes_reach(to, window.outline, window.kept, current, cutoff)
        window.note_waiting(to, edit recalled)
        return :ready(window.kept)
      }
      :held(holds) => if window.confirm(recalled, files) { return :held(holds) }
    }

    // A file has been replaced, so it starts again.
    recalled.clear()
    window = Window {}
    portion = least.enlarged_for(current)
  }
}

spec fn was_read(id: ChangeId, change: Change) -> Bool {
  any Inbox.read(_, asked) returned reading {
    asked == id and reading is :whole(found, _) and found == change
  }
}

// The change's file was asked for, and the glance is true to it.
spec fn was_seen(id: ChangeId, glance: Glance) -> Bool {
  any Inbox.read(_, asked) returned reading {
    asked == id
      and if reading is :whole(change, _) {
        glance is :whole(summary, _)
          and summary == Summary.of(change)
          and (summary.made, summary.needs) == (change.made, change.needs)
      } else {
        glance is not :whole(_, _)
      }
  }
}

// Reads along one stream, until it has read enough or meets an obstacle. The limit is judged
// afterward, on all that has been read.
fn Window.read_from(
  edit self,
  first: ChangeId,
  portion: Portion,
  keeps: Bool,
  files: Inbox,
  recalled: Outline,
  current: State,
  cutoff: Moment,
) {
  claim every id, change in @kept { (old @kept).get(id) == change or was_read(id, change) }
  claim every id, glance in @outline {
    (old @outline).get(id) == glance or recalled.has(id) or was_seen(id, glance)
  }

  var id = first, left = portion
  while left.files > 0 and left.bytes > 0 and not @outline.has(id) {
    if recalled.get(id) is some(glance) { @outline[id] = glance } else { @read(id, keeps, files) }
    :whole(summary, size) = @outline[id] else return
    if current.obstacle(id, summary.made, cutoff, is_over: false) is not none { return }
    left.files -= 1
    left.bytes -= size
    id.number += 1
  }
}

fn Window.read(edit self, id: ChangeId, keeps: Bool, files: Inbox) {
  proved require not @outline.has(id)

  reading = files.read(id)
  @outline[id] = Glance.of(reading)
  if keeps and take reading is :whole(change, _) { @kept[id] = change }
}

// Keeps just the changes up to a point. Returns false if one no longer fits the outline.
fn Window.keep_up_to(edit self, to: Point, files: Inbox) -> Bool {
  claim every id, change in @kept { (old @kept).get(id) == change or was_read(id, change) }
  claim if succeeds and result {
    every id, glance in @outline {
      if to.includes(id) and glance is :whole(_, _) { @kept.has(id) }
    }
  }

  @kept.retain((id, _) => to.includes(id))
  for id, glance in @outline {
    if not to.includes(id) or @kept.has(id) { continue }
    reading = files.read(id)
    if Glance.of(reading) != glance { return false }
    if take reading is :whole(change, _) { @kept[id] = change }
  }

  true
}

// Returns whether the files that were only recalled still fit the outline.
fn Window.confirm(self, recalled: Outline, files: Inbox) -> Bool {
  claim if succeeds and result {
    every id, glance in @outline { not recalled.has(id) or was_seen(id, glance) }
  }

  for id, glance in @outline {
    if recalled.has(id) and Glance.of(files.read(id)) != glance { return false }
  }

  true
}

// A missing file costs nothing to ask for again, so it's noticed as soon as it lands.
fn Window.note_waiting(self, beyond: Point, edit recalled: Outline) {
  for id, glance in @outline {
    if beyond.includes(id) {
      _ = recalled.swap_remove(id)
    } else if glance is not :missing {
      recalled[id] = glance
    }
  }
}
