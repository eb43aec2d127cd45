// A standby's folder: its state file and its record files.
import error
import io
import json
import ./state { State }
import ./streams { Stream }

pub type Store { top: Path }

pub fn Store.new(top: Path) -> Store { Store { top } }

pub fn Store.inbox_folder(self) -> Path { "{@top}/inbox" }
fn Store.state_file(self) -> Path { "{@top}/state.json" }
fn Store.records_folder(self) -> Path { "{@top}/records" }
fn Store.folder_of(self, stream: Stream) -> Path { "{@records_folder()}/{stream.name}" }

// The state file comes last, so a folder that has one is complete.
pub fn Store.create(self, delay: Duration) {
  if io.exists(@state_file()) { fail @already_made() }
  io.make_folders(@top)
  io.make_folders(@inbox_folder())
  io.make_folders(@records_folder())
  for stream in Stream.all {
    io.make_folders(@folder_of(stream))

    // Positions of 0 wouldn't agree with records that are left from another copy.
    if not io.list_names(@folder_of(stream)).is_empty() {
      fail error.other("{@folder_of(stream).display()} isn't empty")
    }
  }

  io.save_new(@state_file(), encode(State.new(delay))) catch io.Error { reason: :exists, .. } {
    fail @already_made()
  }
}

fn Store.already_made(self) -> error.Error { error.other("{@top.display()} is already a standby") }

pub fn Store.load(self) -> State {
  saved = io.read(@state_file()) catch io.Error { reason: :missing, .. } {
    fail error.other("{@top.display()} isn't a standby, since it has no state.json")
  }

  @decode(saved)
}

fn Store.decode(self, saved: [u8]) -> State {
  json.decode_saved<State>(saved) catch e {
    fail error.other("{@state_file().display()} is damaged: {e}")
  }
}

fn encode(current: State) -> Text { "{json.encode(current)}\n" }
