// Accounts for every change that a standby hasn't applied.
import ./changes { Summary }
import ./inbox { is_found }
import ./outline { Outline }
import ./planner
import ./state { Obstacle, State }
import ./streams { ChangeId, Number, Point, Stream }

pub type Reason = ready | obstacle(Obstacle) | needs(ChangeId) | behind(ChangeId)

// A gap runs from its entry's change to `last`.
pub type Verdict =
  | waiting(Summary, Reason, is_approved: Bool)
  | damaged(why: Text)
  | gap(last: Number)

pub data Entry { id: ChangeId, verdict: Verdict }

spec fn has_gap_at(list: [Entry], id: ChangeId) -> Bool {
  any entry in list {
    entry.verdict is :gap(last)
      and id.stream == entry.id.stream
      and entry.id.number <= id.number <= last
  }
}

spec fn is_needed(id: ChangeId, seen: Outline) -> Bool {
  any _, glance in seen { glance is :whole(summary, _) and summary.needs.includes(id) }
}

// A change that's neither applied nor found, though one that was found needs it or comes after it.
spec fn is_missing(id: ChangeId, seen: Outline, applied: Point) -> Bool {
  not applied.includes(id)
    and not is_found(id, seen)
    and (is_needed(id, seen) or any later, _ in seen {
      is_found(later, seen) and later.stream == id.stream and later.number > id.number
    })
}

// Lists the unapplied changes in each stream's order, including those that are only known to exist
// because another comes after them or needs them.
pub fn entries(seen: Outline, current: State, cutoff: Moment) -> List<Entry> {
  claim every id, _ in seen {
    if is_found(id, seen) and not current.applied.includes(id) {
      any entry in result { entry.id == id }
    }
  }

  claim every entry in result { not current.applied.includes(entry.id) }

  // The gaps are just the changes that are known to exist, but haven't been applied or found.
  claim every id: ChangeId {
    has_gap_at(result, id) == is_missing(id, seen, current.applied)
  }

  over = current.over_limit(current.deletions_in(seen))
  reach = planner.furthest(current.applied, current.usable(seen, cutoff, over))
  var all = gaps(seen, current.applied)
  for id, glance in seen {
    if current.applied.includes(id) { continue }
    verdict: Verdict = match glance {
      :whole(summary, _) => {
        obstacle = current.obstacle(id, summary.made, cutoff, over.has(id))
        :waiting(summary, reason(id, summary, reach, obstacle), current.is_approved(id, summary))
      }
      :damaged(why) => :damaged(why)
      :missing => continue
    }

    all.push(Entry { id, verdict })
  }

  all.sort_by(entry => (Int(entry.id.stream), entry.id.number))
  all
}

// `reach` is how far the standby could go now.
fn reason(id: ChangeId, summary: Summary, reach: Point, obstacle: Obstacle?) -> Reason {
  claim if result is :needs(other) {
    other != id and summary.needs.includes(other) and not reach.includes(other)
  }

  if reach.includes(id) { return :ready }
  if obstacle is some(own) { return :obstacle(own) }
  for stream in Stream.all {
    number = summary.needs.at(stream)
    is_itself = stream == id.stream and number == id.number
    if number > reach.at(stream) and not is_itself { return :needs(ChangeId { stream, number }) }
  }

  :behind(reach.next_in(id.stream))
}

fn gaps(seen: Outline, applied: Point) -> List<Entry> {
  claim every entry in result { not applied.includes(entry.id) }
  claim every id: ChangeId {
    if is_missing(id, seen, applied) { has_gap_at(result, id) }
  }

  claim every id: ChangeId {
    if has_gap_at(result, id) { is_missing(id, seen, applied) }
  }

  var all = List<Entry>(), passed = applied
  ids = seen.keys().filter(id => seen[id] is not :missing).sorted_by(id => id.number)
  for at, id in ids {
    invariant passed.covers(applied)
    invariant every done in 0..at { passed.includes(ids[done]) }
    invariant every other: ChangeId {
      if passed.includes(other) and not applied.includes(other) {
        is_found(other, seen) or has_gap_at(all, other)
      }
    }

    if passed.includes(id) { continue }
    next = passed.next_in(id.stream)
    if next != id { all.push(Entry { id: next, verdict: :gap(id.number - 1) }) }
    passed = passed.moved_to(id)
  }

  needed = all_needs(seen)
  for at, stream in Stream.all {
    invariant every other: ChangeId {
      if (passed.includes(other) or (needed.includes(other) and Int(other.stream) < at))
          and not applied.includes(other) {
        is_found(other, seen) or has_gap_at(all, other)
      }
    }

    last = needed.at(stream)
    if last > passed.at(stream) {
      all.push(Entry { id: passed.next_in(stream), verdict: :gap(last) })
    }
  }

  all
}

// Returns the nearest point that includes all that these changes need.
fn all_needs(seen: Outline) -> Point {
  claim every id: ChangeId { result.includes(id) == is_needed(id, seen) }

  var needed = Point {}
  for _, glance in seen {
    if glance is :whole(summary, _) { needed = needed.joined(summary.needs) }
  }

  needed
}
