import ./inbox { Glance }

type Place = Int where 1 <= it <= 6
type Kind = whole | missing | damaged

test "a file that goes before it's read is listed as if it had never been there" (
  files: List<(Stream, Place, Kind, Place)>,
) {
  var seen = Outline()
  for (stream, number, kind, need) in files {
    change = changes.Change { made: Moment.epoch(), needs: Point { claims: need }, writes: [] }
    seen[ChangeId { stream, number }] = match kind {
      :whole => Glance.whole(Summary.of(change), 0)
      :missing => :missing
      :damaged => :damaged("it's cut short")
    }
  }

  var present = copy seen
  present.retain((_, glance) => glance is not :missing)
  current = State.new(0s)
  expect entries(seen, current, Moment.epoch()) == entries(present, current, Moment.epoch())
}
