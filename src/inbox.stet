// The folder where change files land. Others fill it, so no link in it is followed.
import io
import ./changes { Change, Header, Sighting, Summary }
import ./streams { ChangeId, Point }

const max_file_mebibytes = 256

pub type Inbox { folder: io.Folder }

pub type Reading = whole(Change, size: u32) | missing | damaged(why: Text)

// A reading without its records. There's one for each file of a backlog, and a u32 for the size
// makes it no larger.
pub type Glance = whole(Summary, size: u32) | missing | damaged(why: Text)

pub fn Glance.of(reading: Reading) -> Glance {
  match reading {
    :whole(change, size) => :whole(Summary.of(change), size)
    :missing => :missing
    :damaged(why) => :damaged(why)
  }
}

pub Glance is Sighting {
  fn header(self) -> Header? {
    :whole(summary, _) = self else return none
    Header { made: summary.made, needs: summary.needs }
  }

  fn summary(self) -> Summary? {
    claim if self is :whole(summary, _) { result == summary } else { result is none }

    if self is :whole(summary, _) { summary } else { none }
  }
}

// The change's file was there, whole or damaged.
pub spec fn is_found(id: ChangeId, seen: Map<ChangeId, Glance>) -> Bool {
  seen.get(id) is some(glance) and glance is not :missing
}

// What the inbox holds. A file that went between the listing and its reading is seen as missing.
// `strays` are the files whose names aren't those of changes.
pub data Survey { seen: Map<ChangeId, Glance> = Map(), strays: List<Text> = [] }

pub fn Inbox.open(path: Path) -> Inbox { Inbox { folder: io.Folder.open_to_read(path) } }

pub fn Inbox.open_to_prune(path: Path) -> Inbox { Inbox { folder: io.Folder.open_to_edit(path) } }

// Fails if the trouble is with the disk or the process, and not with this file.
pub fn Inbox.read(self, id: ChangeId) -> Reading {
  // It asks for the change's own file, and a file that can be read and parsed is never passed over.
  claim before io.Folder.read(_, name, _) { name == changes.file_name(id) }
  claim if succeeds {
    match result {
      :whole(change, _) => any changes.parse(_, _) returned parsed { parsed == change }
      :missing => any io.Folder.read(_, _, _) failed trouble { trouble.reason is :missing }
      :damaged(_) => io.Folder.read failed _ or changes.parse failed _
    }
  }

  claim before changes.parse(named, contents) {
    named == id and any io.Folder.read(_, _, _) returned bytes { contents == bytes }
  }

  // However large a file is, it's only read up to 256 MiB, and its size never fails the command.
  claim never uses files except [io.Folder.read]
  claim before io.Folder.read(_, _, max_bytes) { max_bytes == 268_435_456 }
  claim every io.Folder.read(_, _, _) failed trouble {
    if trouble.reason is :too_large { succeeds and result is :damaged(_) }
  }

  contents = @folder.read(changes.file_name(id), max_bytes: max_file_mebibytes << 20) catch e {
    return match e.reason {
      :missing => :missing
      :too_large => :damaged("it's larger than {max_file_mebibytes} MiB")
      :denied | :is_folder | :not_file | :link | :changed => :damaged("{e.reason}")
      else => fail e
    }
  }

  change = changes.parse(id, contents) catch e { return :damaged(e.why) }
  :whole(change, u32(contents.size))
}

// Reads every change beyond a point. A name that begins with a dot is a file that's still being
// copied.
pub fn Inbox.survey(self, applied: Point) -> Survey {
  // Each unapplied change that the folder listed is in the result, unless it has gone since.
  claim if succeeds {
    any io.Folder.list_names(_, _) returned names {
      every name in names {
        if changes.id_of_file(name) is some(id) and not applied.includes(id) {
          is_found(id, result.seen) or Inbox.read(_, id) returned :missing
        }
      }
    }
  }

  var survey = Survey {}
  names = @folder.list_names()
  for at, name in names {
    invariant every done in names[..at] {
      if changes.id_of_file(done) is some(id) and not applied.includes(id) {
        is_found(id, survey.seen) or Inbox.read(_, id) returned :missing
      }
    }

    id = changes.id_of_file(name) else {
      if not name.starts_with(".") { survey.strays.push(name) }
      continue
    }

    if not applied.includes(id) { survey.seen[id] = Glance.of(@read(id)) }
  }

  survey
}

// Returns the changes beyond a point that have a file, lowest numbers first. It reads none of them.
pub fn Inbox.unapplied(self, applied: Point) -> List<ChangeId> {
  claim if succeeds {
    any io.Folder.list_names(_, _) returned names {
      every name in names {
        if changes.id_of_file(name) is some(id) and not applied.includes(id) { result.has(id) }
      }
    }
  }

  claim if succeeds {
    every id in result { not applied.includes(id) }
  }

  claim if succeeds {
    every at in 0..result.size, later in at..result.size {
      result[at].number <= result[later].number
    }
  }

  @folder.list_names()
    .filter_map(name => changes.id_of_file(name))
    .filter(id => not applied.includes(id))
    .sorted_by(id => id.number)
}

// `trouble` is with the first entry that couldn't be removed.
pub data Pruned { count: Size = 0, trouble: io.Error? = none }

// Removes the files of the changes that a point includes.
pub fn Inbox.prune(self, applied: Point) -> Pruned {
  claim never uses files except [files.read, io.Folder.remove, io.Folder.sync]
  claim before io.Folder.remove(_, name, _) {
    changes.id_of_file(name) is some(id) and applied.includes(id)
  }

  // It tries every one that the folder listed, whatever becomes of the others.
  claim io.Folder.list_names failed _ or any io.Folder.list_names(_, _) returned names {
    every name in names {
      if changes.id_of_file(name) is some(id) and applied.includes(id) {
        io.Folder.remove(_, name, _) called
      }
    }
  }

  var pruned = Pruned {}
  names = @folder.list_names()
  for at, name in names {
    invariant every done in names[..at] {
      if changes.id_of_file(done) is some(id) and applied.includes(id) {
        io.Folder.remove(_, done, _) called
      }
    }

    if changes.id_of_file(name) is some(id) and applied.includes(id) {
      @folder.remove(name, durable: false) catch trouble {
        if pruned.trouble is none { pruned.trouble = trouble }
        continue
      }

      pruned.count += 1
    }
  }

  @folder.sync()
  pruned
}
