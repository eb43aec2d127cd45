// Adds up the deletions that one stream has made in an hour.
import json { Json }

// A change that counts toward the deletion limit.
pub data Counted { made: Moment, deletes: Size }

pub Counted is Json

// Follows a stream's counting changes, in order. One that's dated before an earlier one takes the
// latest such time. So the last hour begins with the first change whose own date is in it, and has
// all that come after that one.
pub type Tally {
  counted: List<Counted> = [],
  latest: Moment? = none,
  // Where the last hour begins.
  first: Size = 0,
  // The tally of the last change.
  pub readonly total: i128 = 0,
}

pub fn Tally.of(changes: [Counted]) -> Tally {
  var tally = Tally {}
  for change in changes { tally.add(change) }
  tally
}

pub fn Tally.add(edit self, change: Counted) {
  latest = max(@latest else change.made, change.made)
  @latest = latest
  @counted.push(change)
  @total += change.deletes
  while latest - @counted[@first].made >= 1h {
    @total -= @counted[@first].deletes
    @first += 1
  }
}

// Returns the changes that may still be part of a later one's tally.
pub fn Tally.last_hour(self) -> [Counted] { @counted[@first..] }
