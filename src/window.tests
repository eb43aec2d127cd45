import io
import json
import system { FakeDisk }
import ./planner
import ./streams { Stream }

with Fs, Disk, FileInfo, FileControl = FakeDisk.new()

fn land(stream: Stream, number: Int, needs: Point) {
  Fs.files["inbox/{stream}-{number}.json"] = json.object()
    .put("stream", stream)
    .put("number", number)
    .put("time", Moment.epoch())
    .put("needs", needs)
    .finish()
    .into_bytes()
}

// At first this reads two files from each stream.
fn look_from(current: State) -> Outlook {
  look(Inbox.open("inbox"), current, Moment.epoch(), 2 * block_bytes)
}

test "a long backlog is taken a little at a time" {
  for number in 1..=9 { land(:claims, number, Point {}) }
  expect look_from(State.new(0s)) is :ready(arrived) and arrived.size == 2
}

test "the window grows to take in changes that have to go together" {
  for number in 1..=9 { land(:claims, number, Point { payments: 9 }) }
  for number in 1..=9 { land(:payments, number, Point { claims: 9 }) }
  expect look_from(State.new(0s)) is :ready(arrived) and arrived.size == 18
}

test "files that pile up behind a gap aren't all read" {
  for number in 1..=50 { land(:claims, number, Point { policies: 1 }) }
  expect look_from(State.new(0s)) is :held(holds)
    and holds.map(hold => "{hold.by}") == ["policies-1", "policies-1", "payments-1"]
  expect 0 < Disk.open.calls.size < 10
}

type Need = Int where 0 <= it <= 7

test "small windows end at the same point as the whole inbox, and name the same holds" (
  files: List<(Stream, Need, Need, Need)>,
) {
  io.make_folders("inbox")
  var last = Point {}, usable = Map<ChangeId, Point>()
  for (stream, policies, claims, payments) in files {
    id = last.next_in(stream)
    last = last.moved_to(id)
    usable[id] = Point { policies, claims, payments }
    land(stream, id.number, usable[id])
  }

  var current = State.new(0s)
  while look_from(current) is :ready(arrived) { current.advance(arrived, Moment.epoch()) }
  expect current.applied == planner.furthest(Point {}, usable)
  expect look_from(current) is :held(holds)
    and holds.map(hold => planner.Step.blocked(hold.by))
      == Stream.all.map(stream => planner.step(current.applied, stream, usable))
}
