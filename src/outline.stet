// Judges how far a standby can go, by what its next files say apart from their records.
import ./changes { Summary }
import ./inbox { Glance }
import ./limit { later_changes_make_no_difference }
import ./planner
import ./state { Arrived, Obstacle, State }
import ./streams { ChangeId, Point, Stream }

pub type Outline = Map<ChangeId, Glance>

// Says which change keeps a stream from going further. It may be in another stream.
pub data Hold { stream: Stream, by: ChangeId, obstacle: Obstacle }

// If the outline doesn't settle it, `unread` says where to read on.
pub type Judgment = reachable(Point) | held(List<Hold>) | unread(List<ChangeId>)

pub fn judge(seen: Outline, current: State, cutoff: Moment) -> Judgment {
  claim if result is :held(_) {
    every to: Point {
      current.applied.covers(to) or is_ruled_out(to, seen, current, cutoff)
    }
  }

  claim if result is :reachable(to) {
    not current.applied.covers(to) and is_reachable(to, seen, current, cutoff)
  }

  over = current.over_limit(current.deletions_in(seen))
  usable = current.usable(seen, cutoff, over)
  var holds = List<Hold>(), unread = List<ChangeId>()
  for at, stream in Stream.all {
    invariant if unread.is_empty() {
      every to: Point {
        if any done in Stream.all[..at] { to.at(done) > current.applied.at(done) } {
          is_ruled_out(to, seen, current, cutoff)
        }
      }
    }

    :blocked(by) = planner.step(current.applied, stream, usable)
      else return :reachable(planner.furthest(current.applied, usable))
    obstacle: Obstacle? = match seen.get(by) {
      some(:whole(summary, _)) => current.obstacle(by, summary.made, cutoff, over.has(by))
      some(:missing) => :missing
      some(:damaged(why)) => :damaged(why)
      none => none
    }

    if obstacle is some(found) {
      holds.push(Hold { stream, by, obstacle: found })
    } else {
      unread.push_unique(by)
    }
  }

  if unread.is_empty() { :held(holds) } else { :unread(unread) }
}

pub spec fn summary_in(seen: Outline, id: ChangeId) -> Summary? {
  if seen.get(id) is some(:whole(summary, _)) { summary } else { none }
}

// The change is whole and allowed, and needs nothing beyond the point.
spec fn fits(id: ChangeId, to: Point, seen: Outline, current: State, cutoff: Moment) -> Bool {
  summary_in(seen, id) is some(summary)
    and current.allows(id, summary.made, cutoff)
    and to.covers(summary.needs)
}

// Every change on the way to the point fits, and isn't over the limit.
pub spec fn is_reachable(to: Point, seen: Outline, current: State, cutoff: Moment) -> Bool {
  every id: ChangeId {
    if to.includes(id) and not current.applied.includes(id) {
      fits(id, to, seen, current, cutoff) and not current.is_over(id, current.deletions_in(seen))
    }
  }
}

// A file on the way to the point was missing or damaged, or its change isn't allowed, needs more or
// is over the limit.
pub spec fn is_ruled_out(to: Point, seen: Outline, current: State, cutoff: Moment) -> Bool {
  any id, _ in seen {
    to.includes(id)
      and not current.applied.includes(id)
      and (not fits(id, to, seen, current, cutoff) or passes_limit(id, seen, current))
  }
}

// The change is over the limit, by the files of all those before it.
spec fn passes_limit(id: ChangeId, seen: Outline, current: State) -> Bool {
  current.is_over(id, current.deletions_in(seen)) and every earlier: ChangeId {
    if earlier.stream == id.stream and earlier.number < id.number {
      current.applied.includes(earlier) or summary_in(seen, earlier) is not none
    }
  }
}

// A point that's reachable in outline can be reached with just the changes on the way to it.
pub proof fn changes_reach(
  to: Point,
  seen: Outline,
  arrived: Arrived,
  current: State,
  cutoff: Moment,
) {
  require is_reachable(to, seen, current, cutoff)
  require every id: ChangeId {
    if to.includes(id) and summary_in(seen, id) is some(summary) {
      arrived.get(id) is some(change) and Summary.of(change) == summary
    }
  }

  claim current.may_reach(to, arrived, cutoff)

  if current.limit is some(limit) {
    later_changes_make_no_difference(
      limit,
      current.applied,
      to.joined(current.applied),
      current.deletions_in(seen),
      current.deletions_in(arrived),
    )
  }
}
