// The folder where change files land. Others fill it, so no link in it is followed.
import io
import ./changes { Change }
import ./streams { ChangeId }

pub type Inbox { folder: io.Folder }

pub type Reading = whole(Change, size: Size) | missing | damaged(why: Text)

pub fn Inbox.open(path: Path) -> Inbox { Inbox { folder: io.Folder.open_to_read(path) } }

// Fails if the trouble is with the disk or the process, and not with this file.
pub fn Inbox.read(self, id: ChangeId) -> Reading {
  contents = @folder.read(changes.file_name(id)) catch e {
    return match e.reason {
      :missing => :missing
      :denied | :is_folder | :not_file | :link | :changed => :damaged("{e.reason}")
      else => fail e
    }
  }

  change = changes.parse(id, contents) catch e { return :damaged(e.why) }
  :whole(change, contents.size)
}
