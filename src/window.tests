import io
import json
import system { FakeDisk }
import ./planner
import ./streams { Stream }

with Fs, Disk, FileInfo, FileControl = FakeDisk.new()

fn land(
  stream: Stream,
  number: Int,
  needs: Point,
  made: Moment = Moment.epoch(),
  delete: List<Text> = [],
) {
  Fs.files["inbox/{stream}-{number}.json"] = json.object()
    .put("stream", stream)
    .put("number", number)
    .put("time", made)
    .put("needs", needs)
    .put("delete", delete)
    .finish()
    .into_bytes()
}

// At first this reads two files from each stream.
fn look_again(current: State, edit recalled: Outline) -> Outlook {
  look(Inbox.open("inbox"), current, Moment.epoch(), edit recalled, Portion {
    files: 2,
    bytes: 8192,
  })
}

fn look_from(current: State) -> Outlook {
  var recalled = Outline()
  look_again(current, edit recalled)
}

// Commits until every stream is held.
fn catch_up<E>(edit current: State, after_commit: fn(edit State) fails E) -> List<Hold> {
  var recalled = Outline()
  loop {
    match look_again(current, edit recalled) {
      :ready(arrived) => current.advance(arrived, Moment.epoch())
      :held(holds) => return holds
    }

    after_commit(edit current)
  }
}

test "a long backlog is taken a little at a time" {
  for number in 1..=9 { land(:claims, number, Point {}) }
  expect look_from(State.new(0s)) is :ready(arrived) and arrived.size == 2
}

test "the window grows to take in changes that have to go together" {
  for number in 1..=9 { land(:claims, number, Point { payments: 9 }) }
  for number in 1..=9 { land(:payments, number, Point { claims: 9 }) }
  expect look_from(State.new(0s)) is :ready(arrived) and arrived.size == 18
}

test "files that pile up behind a gap aren't all read" {
  for number in 1..=50 { land(:claims, number, Point { policies: 1 }) }
  expect look_from(State.new(0s)) is :held(holds)
    and holds.map(hold => "{hold.by}") == ["policies-1", "policies-1", "payments-1"]
  expect 0 < Fs.read.calls.size < 10
}

type Need = Int where 0 <= it <= 7

test "small windows end at the same point as the whole inbox, and name the same holds" (
  files: List<(Stream, Need, Need, Need)>,
) {
  io.make_folders("inbox")
  var last = Point {}, usable = Map<ChangeId, Point>()
  for (stream, policies, claims, payments) in files {
    id = last.next_in(stream)
    last = last.moved_to(id)
    usable[id] = Point { policies, claims, payments }
    land(stream, id.number, usable[id])
  }

  var current = State.new(0s)
  holds = catch_up(edit current, (edit _) => {})
  expect current.applied == planner.furthest(Point {}, usable)
  expect holds.map(hold => planner.Step.blocked(hold.by))
    == Stream.all.map(stream => planner.step(current.applied, stream, usable))
}

type Flaw = sound | damaged | young | stopped | over_limit
type Group = Int where 1 <= it <= 5

const backlog_size = 30

// The caller gives any stop order, and sets a limit of 0.
fn land_flawed(id: ChangeId, flaw: Flaw, needs: Point) {
  match flaw {
    :sound | :stopped => land(id.stream, id.number, needs)
    :damaged => land(id.stream, id.number, needs, delete: ["not a key"])
    :young => land(id.stream, id.number, needs, made: Moment.epoch() + 1s)
    :over_limit => land(id.stream, id.number, needs, delete: ["K"])
  }
}

// The backlog's changes go together in groups, and the other streams' may need any of them.
test "no file is read more than twice, however many commits it waits through" (
  long: Stream,
  group: Group,
  others: List<(Stream, Flaw, Stream, Need)>,
) {
  for number in 1..=backlog_size {
    last_in_group = ChangeId { stream: long, number: min(number.round_up(group), backlog_size) }
    land(long, number, Point {}.moved_to(last_in_group))
  }

  var current = State.new(0s), last = Point {}
  current.set_limit(0)
  for (stream, flaw, needed, need) in others.filter(other => other.0 != long) {
    id = last.next_in(stream)
    last = last.moved_to(id)
    number = 1 + need * if needed == long { 5 } else { 1 }
    land_flawed(id, flaw, Point {}.moved_to(ChangeId { stream: needed, number }))
    if flaw == :stopped { current.stop([:before(id)]) }
  }

  _ = catch_up(edit current, (edit _) => {})
  expect current.applied.at(long) == backlog_size

  var reads = Map<List<u8>, Int>()
  for call in Fs.read.calls {
    if call.args.at is :below(_, name) and Fs.files.has("inbox/{name.utf8_lossy()}") {
      reads.increment(name)
    }
  }

  expect reads.size >= backlog_size and reads.values().max() is some(most) and most <= 2
}

test "a file that's replaced between commits gives the answer that it would have from the start" {
  id = ChangeId { stream: :policies, number: 1 }
  for number in 1..=6 { land(:claims, number, Point {}) }
  land_flawed(id, each(:sound, :damaged, :young, :over_limit), Point { claims: each(5, 7) })
  flaw: Flaw = each(:sound, :damaged, :young, :over_limit)
  need = each(0, 5, 7)

  var start = State.new(0s)
  start.set_limit(0)
  var current = copy start
  holds = catch_up(edit current, (edit _) => land_flawed(id, flaw, Point { claims: need }))
  expect holds == catch_up(edit start, (edit _) => {}) and current == start
}

test "a change that's stopped, replaced and resumed between commits has only its new records" {
  for number in 1..=6 { land(:claims, number, Point {}) }
  head = `{"stream":"policies","number":1,"time":"1970-01-01T00:00:00Z","needs":{},`
  Fs.files["inbox/policies-1.json"] = concat([head, `"put":{"P-1":1}}`])
  var current = State.new(0s)
  current.stop([:before(ChangeId { stream: :policies, number: 1 })])

  // The two files have the same size and the same summary.
  _ = catch_up(edit current, (edit saved) => {
    Fs.files["inbox/policies-1.json"] = concat([head, `"put":{"P-1":2}}`])
    saved.resume()
  })

  expect current.unfinished.map(write => write.value) == ["2"]
}

type Burden = approvals | tallies | stop_orders

// Every commit saves the whole state, so a large one mustn't be saved for every few changes.
test "whatever fills the state, what's saved stays in proportion to the backlog" {
  count = each(100, 400)
  long = each(Stream.all)
  for number in 1..=count { land(long, number, Point {}, delete: ["K"]) }

  var current = State.new(0s)
  ids = List.filled_by(count, at => ChangeId { stream: :claims, number: at + 1 })
  match each(Burden.all) {
    :approvals => {
      // These are the backlog's own, or else those of a stream that's held.
      for id in ids[1..] { land(:claims, id.number, Point {}, delete: ["K"]) }
      :whole(change, _) = Inbox.open("inbox").read(ids[1]) else panic("it has just landed")
      current.set_limit(if long == :claims { 0 } else { count })
      current.approve(ids[count - 1], Map.of(ids, id => (id, Summary.of(change))))
    }
    :tallies => current.set_limit(count)
    :stop_orders => current.stop(ids.map(id => state.StopOrder.before(ChangeId {
      ..id,
      number: count + id.number,
    })))
  }

  var saved_bytes = 0
  _ = catch_up(edit current, (edit saved) => {
    saved.finish()
    saved_bytes += json.encode(saved).size
  })

  expect current.applied.at(long) == count and saved_bytes / count <= 500
}
