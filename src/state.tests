fn minute(count: Int) -> Moment { Moment.epoch() + 1m * count }

// Each change sets a record to its own number, so the writes show the order.
fn arrived_of(changes: [(Str, Int, Point)]) -> Arrived {
  Map.of(changes, ((name, made, needs)) => {
    id = ChangeId.parse(name) else panic("a test names a change")
    write = Write { stream: id.stream, key: "record", value: "{id.number}" }
    (id, Change { made: minute(made), needs, writes: [write] })
  })
}

test "a change is old enough at the cutoff, and not a microsecond before" {
  arrived = arrived_of([("claims-1", 5, Point {})])
  var state = State.new(1h)
  state.advance(arrived, minute(5) - 1us)
  expect state.applied == Point {} and state.unfinished.is_empty()
  state.advance(arrived, minute(5))
  expect state.applied == Point { claims: 1 }
}

test "an old change waits for a young one that's before it or that it needs" {
  arrived = arrived_of([
    ("policies-1", 9, Point {}),
    ("policies-2", 1, Point {}),
    ("claims-1", 1, Point { policies: 1 }),
    ("payments-1", 1, Point {}),
  ])

  var state = State.new(1h)
  state.advance(arrived, minute(5))
  expect state.applied == Point { payments: 1 }
}

test "the writes are in each stream's order, whatever order the files came in" {
  var state = State.new(1h)
  state.advance(arrived_of([("claims-2", 0, Point {}), ("claims-1", 0, Point {})]), minute(0))
  expect state.unfinished.map(write => write.value else "deleted") == ["1", "2"]
  state.finish()
  expect state.unfinished.is_empty() and state.applied == Point { claims: 2 }
}
