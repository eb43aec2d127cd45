fn id(text: Str) -> ChangeId { ChangeId.parse(text) else panic("a test names a change") }

fn usable_of(changes: [(Str, Point)]) -> Usable {
  Map.of(changes, ((name, needs)) => (id(name), needs))
}

test "a gap holds back its stream and whatever needs it, and nothing else" {
  usable = usable_of([
    ("policies-1", Point {}),
    ("policies-3", Point {}),
    ("claims-1", Point { policies: 1 }),
    ("claims-2", Point { policies: 3 }),
    ("payments-1", Point { claims: 1 }),
    ("payments-2", Point {}),
    ("payments-3", Point { claims: 2 }),
  ])

  point = furthest(Point {}, usable)
  expect point == Point { policies: 1, claims: 1, payments: 2 }
  expect step(point, each(Stream.all), usable) == :blocked(id("policies-2"))
}

test "changes that need each other go together or not at all" {
  var usable = usable_of([
    ("claims-1", Point { payments: 1 }),
    ("payments-1", Point { policies: 1, claims: 1 }),
  ])

  expect furthest(Point {}, usable) == Point {}
  usable[id("policies-1")] = Point { claims: 1 }
  expect furthest(Point {}, usable) == Point { policies: 1, claims: 1, payments: 1 }
}

test "a need that's far beyond any file only blocks" {
  usable = usable_of([("claims-1", Point { policies: Int.max_value() })])
  expect step(Point {}, :claims, usable) == :blocked(id("policies-1"))
}

test "a long chain whose last link is missing is given up in one pass" {
  var usable = Map<ChangeId, Point>()
  for number in 1..=20_000 {
    usable[ChangeId { stream: :policies, number }] = Point { claims: number }
    usable[ChangeId { stream: :claims, number }] = Point { policies: number + 1 }
  }

  expect furthest(Point {}, usable) == Point {}
}
