// The format of a change file.
import json { Json }
import sha256 { Sha256 }
import ./streams { ChangeId, Number, Point, Stream }

const key_characters =
  ascii_set_where(c => c is 'a'..='z' | 'A'..='Z' | '0'..='9' | '.' | '_' | '-')

// A record is kept in the file KEY.json, and Linux allows 255 bytes in a name. Names that begin
// with a dot are left for temporary files.
pub type Key = Text
  where is_key(it),
    "must be 1 to 250 letters, digits, dots, dashes or underscores, with no dot first"

fn is_key(text: Str) -> Bool {
  1 <= text.size <= 250 and not text.starts_with(".") and text.bytes.all(c => key_characters.has(c))
}

// Names one record. It's written as in policies/P-1.
pub data RecordId { stream: Stream, key: Key }

pub RecordId is Shown {
  fn text(self) -> Text { "{@stream}/{@key}" }
}

pub RecordId is FromText {
  misfit = "must be a stream, a slash and a key, as in policies/P-1"
  fn read(text: Str) -> RecordId? { RecordId.parse(text) }
}

fn RecordId.parse(text: Str) -> RecordId? {
  (name, key) = text.cut('/')
  RecordId { stream: try Stream.from_name(name), key: try Key.of(try key) }
}

// Gives one record a new value, which is one line of JSON, or deletes it if the value is none.
pub data Write { stream: Stream, key: Key, value: Text? }

pub Write is Json

// `made` is when the main copy made the change.
pub data Change { made: Moment, needs: Point, writes: List<Write> }

// Stands for a `delete` list of any length.
pub type Digest = [u8; 32]

// A change without its records, so that a large backlog fits in memory.
pub data Summary { made: Moment, needs: Point, puts: Size, deletes: Size, digest: Digest }

pub fn Summary.of(change: Change) -> Summary {
  Summary {
    made: change.made,
    needs: change.needs,
    puts: change.writes.count(write => write.value is not none),
    deletes: change.writes.count(write => write.value is none),
    digest: digest_of(change),
  }
}

// No key has a comma, so two lists that differ are never spelled alike.
fn digest_of(change: Change) -> Digest {
  var hash = Sha256()
  for write in change.writes {
    if write.value is none {
      hash.add(write.key)
      hash.add(",")
    }
  }

  hash.digest()
}

pub type Summaries = Map<ChangeId, Summary>

// What's known of a change's file. A commit has the whole change, and all else has just a glance at
// it, but the same code judges both. Each member returns none if the file wasn't whole.
pub trait Sighting {
  header(self) -> Header?
  summary(self) -> Summary?
}

// Unlike a summary, this takes no pass over the records.
pub data Header { made: Moment, needs: Point }

pub Change is Sighting {
  fn header(self) -> Header? { Header { made: @made, needs: @needs } }

  fn summary(self) -> Summary? {
    claim result == Summary.of(self)

    Summary.of(self)
  }
}

pub data Damaged { why: Text }

data ChangeFile {
  stream: Stream,
  number: Number,
  time: Moment,
  needs: Point,
  put: Map<Key, json.RawJson> = Map(),
  delete: List<Key> = [],
}

ChangeFile is Json

pub fn file_name(id: ChangeId) -> Text { "{id}.json" }

pub fn id_of_file(name: Str) -> ChangeId? { ChangeId.parse(try name.strip_suffix(".json")) }

// Reads the file that's named for `id`. Unknown fields are refused, since a misspelled stream in
// `needs` would otherwise let the change go ahead of one that it needs.
pub fn parse(id: ChangeId, contents: [u8]) -> Change {
  // So a record's writes all come from one stream, which puts them in order.
  claim if succeeds {
    every write in result.writes { write.stream == id.stream }
  }

  file = json.decode_strict<ChangeFile>(contents) catch e { fail Damaged { why: "{e}" } }
  found = ChangeId { stream: file.stream, number: file.number }
  if found != id { fail Damaged { why: "it holds {found}" } }

  var writes = List<Write>()
  for key, value in file.put {
    writes.push(Write { stream: id.stream, key, value: value.json() })
  }

  for key in file.delete {
    if file.put.has(key) { fail Damaged { why: "it both puts and deletes {key}" } }
    writes.push(Write { stream: id.stream, key, value: none })
  }

  Change { made: file.time, needs: file.needs, writes }
}
