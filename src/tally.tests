fn at(minute: Int, deletes: Size) -> Counted {
  Counted { made: Moment.epoch() + 1m * minute, deletes }
}

test "a change that was made a whole hour before is left out" {
  expect Tally.of([at(0, 1), at(10, 2), at(60, 4)]).total == 6
  just_within = Counted { made: Moment.epoch() + 1h - 1us, deletes: 4 }
  expect Tally.of([at(0, 1), at(10, 2), just_within]).total == 7
}

test "a change that's dated too early takes the latest time before it" {
  expect Tally.of([at(600, 1), at(0, 2)]).total == 3
  expect Tally.of([at(600, 1), at(0, 2), at(659, 4)]).total == 7
  expect Tally.of([at(600, 1), at(0, 2), at(660, 4)]).total == 4
}

test "only the last hour is kept" {
  expect Tally.of([at(0, 1), at(70, 2), at(5, 4)]).last_hour() == [at(70, 2), at(5, 4)]
}

type Third = Int where 0 <= it <= 12

test "a tally adds up the last hour's deletions, wherever it's saved and taken up again" (
  steps: List<(Third, u8, Bool)>,
) {
  var tally = Tally {}, earlier = List<(Int, Int)>()
  for (third, deletes, is_saved) in steps {
    minute = max(20 * third, earlier.last()?.0 else 0)
    earlier.push((minute, deletes))
    tally.add(at(20 * third, deletes))
    expect tally.total == earlier.filter(other => minute - other.0 < 60).sum(other => other.1)
    if is_saved { tally = Tally.of(tally.last_hour()) }
  }
}
