// Adds up the deletions that one stream has made in an hour.
import json { Json }

// A change that counts toward the deletion limit.
pub data Counted { made: Moment, deletes: Size }

pub Counted is Json

// The tally of the last of these changes, which are a stream's counting ones, in order.
pub spec fn tally_of(changes: [Counted]) -> Int {
  claim if changes.last() is some(last) { result >= last.deletes }

  in_hour_before(time_of(changes), changes)
}

// `kept` is what's left of the history without the changes that are an hour behind its last.
pub spec fn is_last_hour(kept: [Counted], history: [Counted]) -> Bool {
  first = history.size - kept.size
  hour_begins_at(first, time_of(history), history) and kept == history[first..]
}

// The time that the last of these changes takes for tallies.
spec fn time_of(changes: [Counted]) -> Moment {
  claim every change in changes { change.made <= result }
  claim changes.is_empty() or any change in changes { change.made == result }

  last = changes.last() else return Moment.epoch()
  if changes.size == 1 { last.made } else { max(time_of(changes[..changes.size - 1]), last.made) }
}

spec fn in_hour_before(time: Moment, changes: [Counted]) -> Int {
  claim result >= 0

  last = changes.last() else return 0
  in_hour_before(time, changes[..changes.size - 1])
    + if time - time_of(changes) < 1h { last.deletes } else { 0 }
}

// Just the changes before `first` are an hour or more before `time`, for tallies.
spec fn hour_begins_at(first: Int, time: Moment, changes: [Counted]) -> Bool {
  0 <= first <= changes.size
    and (every at in 0..first { time - changes[at].made >= 1h })
    and (first == changes.size or time - changes[first].made < 1h)
}

// Follows a stream's counting changes, in order. One that's dated before an earlier one takes the
// latest such time. So the last hour begins with the first change whose own date is in it, and has
// all that come after that one.
pub type Tally {
  pub readonly counted: List<Counted> = [],
  latest: Moment? = none,
  // Where the last hour begins.
  first: Size = 0,
  // The tally of the last change.
  pub readonly total: i128 = 0,
}
  claim @latest == if @counted.is_empty() { none } else { time_of(@counted) }
  claim hour_begins_at(@first, time_of(@counted), @counted)
  claim @counted.is_empty() or @first < @counted.size
  claim @total == @counted[@first..].sum(change => change.deletes)

pub fn Tally.of(changes: [Counted]) -> Tally {
  claim result.counted == changes

  var tally = Tally {}
  for change in changes { tally.add(change) }
  tally
}

pub fn Tally.add(edit self, change: Counted) {
  claim @counted == old @counted + [change]
  claim @total == tally_of(@counted) by { hour_is_the_rest(@first, time_of(@counted), @counted) }

  latest = max(@latest else change.made, change.made)
  @latest = latest
  @counted.push(change)
  @total += change.deletes
  while latest - @counted[@first].made >= 1h {
    @total -= @counted[@first].deletes
    @first += 1
  }
}

// Returns the changes that may still be part of a later one's tally.
pub fn Tally.last_hour(self) -> [Counted] {
  claim is_last_hour(result, @counted)

  @counted[@first..]
}

proof fn hour_is_the_rest(first: Int, time: Moment, changes: [Counted]) {
  require hour_begins_at(first, time, changes)
  claim in_hour_before(time, changes) == changes[first..].sum(change => change.deletes)

  if changes.size > 0 {
    hour_is_the_rest(min(first, changes.size - 1), time, changes[..changes.size - 1])
  }
}

// The last hour gives any later change the tally that the whole history would.
pub proof fn last_hour_is_enough(kept: [Counted], history: [Counted], later: [Counted]) {
  require is_last_hour(kept, history)
  claim tally_of(kept + later) == tally_of(history + later)

  stale = history[..history.size - kept.size]
  stale_changes_add_nothing(time_of(history + later), stale, kept + later)
}

proof fn stale_changes_add_nothing(time: Moment, stale: [Counted], rest: [Counted]) {
  require every change in stale { time - change.made >= 1h }
  claim in_hour_before(time, stale + rest) == in_hour_before(time, rest)

  if not rest.is_empty() {
    stale_changes_add_nothing(time, stale, rest[..rest.size - 1])
  }
}
