// The deletion limit, and all that it has to remember.
import json { Json }
import ./changes { Digest, Summaries, Summary }
import ./streams { ChangeId, Point, Stream }
import ./tally { Counted, Tally }

// How many deletions each stream may make in an hour.
pub type Allowance = Int where it >= 0

pub type Limit {
  pub readonly allowance: Allowance,
  // The last hour of each stream's applied changes that count.
  recent: Map<Stream, List<Counted>>,
  // The `delete` list that each unapplied change had when it was last approved, unless it was
  // empty.
  approved: Map<ChangeId, Digest>,
}

pub Limit is Json

pub fn Limit.new(allowance: Allowance) -> Limit {
  Limit { allowance, recent: Map(), approved: Map() }
}

pub fn Limit.allow(edit self, allowance: Allowance) { @allowance = allowance }

// Approves those of these changes that are beyond `applied`, in place of any earlier approval.
pub fn Limit.approve(edit self, applied: Point, found: Summaries) {
  for id, change in found {
    if applied.includes(id) { continue }
    if change.deletes > 0 { @approved[id] = change.digest } else { _ = @approved.swap_remove(id) }
  }
}

pub fn Limit.is_approved(self, id: ChangeId, change: Summary) -> Bool {
  @approved.get(id) == change.digest
}

// Returns the changes beyond `applied` whose tallies are over the limit.
pub fn Limit.over(self, applied: Point, found: Summaries) -> Set<ChangeId> {
  var over = Set<ChangeId>()
  for stream in Stream.all {
    var tally = @tally_of(stream)
    for id in in_order(stream, applied, found) {
      change = @counted(id, found) else continue
      tally.add(change)
      if tally.total > @allowance { over.add(id) }
    }
  }

  over
}

// Notes that the changes after `from` and up to `to` have been applied.
pub fn Limit.advance(edit self, from: Point, to: Point, found: Summaries) {
  for stream in Stream.all {
    var tally = @tally_of(stream)
    for before in from.at(stream)..to.at(stream) {
      id = ChangeId { stream, number: before + 1 }
      if @counted(id, found) is some(change) { tally.add(change) }
    }

    @recent[stream] = copy tally.last_hour()
  }

  @approved.retain((id, _) => not to.includes(id))
}

fn Limit.tally_of(self, stream: Stream) -> Tally { Tally.of(@recent.get(stream) else []) }

// Returns none if the change wasn't found, or doesn't count.
fn Limit.counted(self, id: ChangeId, found: Summaries) -> Counted? {
  change = try found.get(id)
  if change.deletes == 0 or @is_approved(id, change) { return none }
  Counted { made: change.made, deletes: change.deletes }
}

fn in_order(stream: Stream, applied: Point, found: Summaries) -> List<ChangeId> {
  found.keys()
    .filter(id => id.stream == stream and not applied.includes(id))
    .sorted_by(id => id.number)
}
