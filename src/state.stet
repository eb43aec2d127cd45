// All that a standby remembers, and the rules for changing it. It's saved as one file, so its parts
// can't disagree after a crash.
import json { Json }
import time
import ./changes { Change, Write }
import ./planner
import ./streams { ChangeId, Point, Stream }

pub type State {
  pub readonly delay: time.Milliseconds,
  pub readonly applied: Point,
  // The writes of the last commit, until the record files are known to have them.
  pub readonly unfinished: List<Write>,
}
  // The positions never go back.
  claim every method { @applied.covers(old @applied) }

pub State is Json { is_saved = true }

// The changes that have been read from the inbox.
pub type Arrived = Map<ChangeId, Change>

pub fn State.new(delay: Duration) -> State { State { delay, applied: Point {}, unfinished: [] } }

// Why a change can't be used, even if all that it needs has been applied.
pub type Obstacle = missing | damaged(why: Text) | too_young(made: Moment)

// `cutoff` is the latest time at which a change that's old enough was made.
pub fn State.obstacle(self, made: Moment, cutoff: Moment) -> Obstacle? {
  if made > cutoff { :too_young(made) } else { none }
}

// Returns the changes that may be applied, once those that they need are.
pub fn State.usable(self, arrived: Arrived, cutoff: Moment) -> planner.Usable {
  claim every id: ChangeId {
    result.get(id)
      == if arrived.get(id) is some(change) and change.made <= cutoff { change.needs } else { none }
  }

  var usable = Map<ChangeId, Point>()
  for id, change in arrived {
    if @obstacle(change.made, cutoff) is none { usable[id] = change.needs }
  }

  usable
}

// Every change between the standby's positions and `to` has arrived and is old enough, and `to`
// includes all that it needs.
spec fn State.may_reach(self, to: Point, arrived: Arrived, cutoff: Moment) -> Bool {
  every id: ChangeId {
    if to.includes(id) and not @applied.includes(id) {
      arrived.get(id) is some(change) and change.made <= cutoff and to.covers(change.needs)
    }
  }
}

// Moves to the furthest consistent point that's old enough, and notes the writes that it takes.
pub fn State.advance(edit self, arrived: Arrived, cutoff: Moment) {
  claim (old self).may_reach(@applied, arrived, cutoff)
  claim every other: Point {
    if (old self).may_reach(other, arrived, cutoff) { @applied.covers(other) }
  }

  target = planner.furthest(@applied, @usable(arrived, cutoff))
  for stream in Stream.all {
    for before in @applied.at(stream)..target.at(stream) {
      @unfinished.extend(arrived[ChangeId { stream, number: before + 1 }].writes)
    }
  }

  @applied = target
}

// Notes that the record files have the last commit's writes.
pub fn State.finish(edit self) { @unfinished.clear() }
