import io
import json
import system { FakeDisk }
import ./planner
import ./streams { Stream }

with Fs, Disk, FileInfo, FileControl = FakeDisk.new()

fn land(
  stream: Stream,
  number: Int,
  needs: Point,
  made: Moment = Moment.epoch(),
  delete: List<Text> = [],
) {
  Fs.files["inbox/{stream}-{number}.json"] = json.object()
    .put("stream", stream)
    .put("number", number)
    .put("time", made)
    .put("needs", needs)
    .put("delete", delete)
    .finish()
    .into_bytes()
}

// At first this reads two files from each stream.
fn look_from(current: State) -> Outlook {
  look(Inbox.open("inbox"), current, Moment.epoch(), 2 * block_bytes)
}

test "a long backlog is taken a little at a time" {
  for number in 1..=9 { land(:claims, number, Point {}) }
  expect look_from(State.new(0s)) is :ready(arrived) and arrived.size == 2
}

test "the window grows to take in changes that have to go together" {
  for number in 1..=9 { land(:claims, number, Point { payments: 9 }) }
  for number in 1..=9 { land(:payments, number, Point { claims: 9 }) }
  expect look_from(State.new(0s)) is :ready(arrived) and arrived.size == 18
}

test "files that pile up behind a gap aren't all read" {
  for number in 1..=50 { land(:claims, number, Point { policies: 1 }) }
  expect look_from(State.new(0s)) is :held(holds)
    and holds.map(hold => "{hold.by}") == ["policies-1", "policies-1", "payments-1"]
  expect 0 < Fs.read.calls.size < 10
}

type Need = Int where 0 <= it <= 7

test "small windows end at the same point as the whole inbox, and name the same holds" (
  files: List<(Stream, Need, Need, Need)>,
) {
  io.make_folders("inbox")
  var last = Point {}, usable = Map<ChangeId, Point>()
  for (stream, policies, claims, payments) in files {
    id = last.next_in(stream)
    last = last.moved_to(id)
    usable[id] = Point { policies, claims, payments }
    land(stream, id.number, usable[id])
  }

  var current = State.new(0s)
  while look_from(current) is :ready(arrived) { current.advance(arrived, Moment.epoch()) }
  expect current.applied == planner.furthest(Point {}, usable)
  expect look_from(current) is :held(holds)
    and holds.map(hold => planner.Step.blocked(hold.by))
      == Stream.all.map(stream => planner.step(current.applied, stream, usable))
}

type Flaw = sound | damaged | young | stopped | over_limit
type Group = Int where 1 <= it <= 5

const backlog_size = 30

// The backlog's changes go together in groups, and the other streams' may need any of them.
test "no file is read more than twice, however many commits it waits through" (
  long: Stream,
  group: Group,
  others: List<(Stream, Flaw, Stream, Need)>,
) {
  for number in 1..=backlog_size {
    last_in_group = ChangeId { stream: long, number: min(number.round_up(group), backlog_size) }
    land(long, number, Point {}.moved_to(last_in_group))
  }

  var current = State.new(0s), last = Point {}
  current.set_limit(0)
  for (stream, flaw, needed, need) in others.filter(other => other.0 != long) {
    id = last.next_in(stream)
    last = last.moved_to(id)
    number = 1 + need * if needed == long { 5 } else { 1 }
    land(
      stream,
      id.number,
      Point {}.moved_to(ChangeId { stream: needed, number }),
      made: Moment.epoch() + if flaw == :young { 1s } else { 0s },
      delete: match flaw {
        :over_limit => ["K"]
        :damaged => ["not a key"]
        else => []
      },
    )
    if flaw == :stopped { current.stop([:before(id)]) }
  }

  while look_from(current) is :ready(arrived) { current.advance(arrived, Moment.epoch()) }
  expect current.applied.at(long) == backlog_size

  var reads = Map<List<u8>, Int>()
  for call in Fs.read.calls {
    if call.args.at is :below(_, name) and Fs.files.has("inbox/{name.utf8_lossy()}") {
      reads.increment(name)
    }
  }

  expect reads.size >= backlog_size and reads.values().max() is some(most) and most <= 2
}
