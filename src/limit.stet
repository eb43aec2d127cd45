// The deletion limit, and all that it has to remember.
import json { Json }
import ./changes { Digest, Summaries, Summary }
import ./streams { ChangeId, Point, Position, Stream }
import ./tally { Counted, Tally, is_last_hour, last_hour_is_enough, tally_of }

// How many deletions each stream may make in an hour.
pub type Allowance = Int where it >= 0

pub type Limit {
  pub readonly allowance: Allowance,
  // The last hour of each stream's applied changes that count.
  recent: Map<Stream, List<Counted>>,
  // Each unapplied change's `delete` list as it was last approved. An empty one is left out.
  approved: Map<ChangeId, Digest>,
}

pub Limit is Json

pub fn Limit.new(allowance: Allowance) -> Limit {
  Limit { allowance, recent: Map(), approved: Map() }
}

pub fn Limit.allow(edit self, allowance: Allowance) { @allowance = allowance }

pub fn Limit.entry_count(self) -> Int {
  @approved.size + @recent.map((_, counted) => counted.size).sum()
}

// The tallies and the approvals are the same.
pub spec fn Limit.remembers_same(self, other: Limit) -> Bool {
  identical(@recent, other.recent) and identical(@approved, other.approved)
}

// Each change that was found beyond `applied` is approved with the `delete` list that it has, and
// with no other. All else is as it was.
pub spec fn Limit.has_approved(self, was: Limit, applied: Point, found: Summaries) -> Bool {
  @allowance == was.allowance and identical(@recent, was.recent) and every id: ChangeId {
    @approval(id)
      == if found.get(id) is some(change) and not applied.includes(id) {
        if change.deletes > 0 { change.digest } else { none }
      } else {
        was.approval(id)
      }
  }
}

pub fn Limit.approve(edit self, applied: Point, found: Summaries) {
  claim @has_approved(old self, applied, found)

  for id, change in found {
    if applied.includes(id) { continue }
    if change.deletes > 0 { @approved[id] = change.digest } else { _ = @approved.swap_remove(id) }
  }
}

pub fn Limit.is_approved(self, id: ChangeId, change: Summary) -> Bool {
  @approved.get(id) == change.digest
}

// The change is unapplied and counts, and its tally exceeds the allowance.
pub spec fn Limit.is_over(self, id: ChangeId, applied: Point, found: Summaries) -> Bool {
  not applied.includes(id)
    and @counts(id, found)
    and tally_of(
      @recent_in(id.stream) + @counting(id.stream, applied.at(id.stream), id.number, found)
    ) > @allowance
}

spec fn Limit.counts(self, id: ChangeId, found: Summaries) -> Bool {
  found.get(id) is some(change) and change.deletes > 0 and @approval(id) != change.digest
}

// The digest of the `delete` list that has been approved for a change.
pub spec fn Limit.approval(self, id: ChangeId) -> Digest? { @approved.get(id) }

pub spec fn Limit.recent_in(self, stream: Stream) -> [Counted] { @recent.get(stream) else [] }

// A stream's changes after `from` and up to `to` that were found and count, in order.
spec fn Limit.counting(
  self,
  stream: Stream,
  from: Position,
  to: Position,
  found: Summaries,
) -> [Counted] {
  if to <= from { return [] }
  id = ChangeId { stream, number: to }
  earlier = @counting(stream, from, to - 1, found)
  if found.get(id) is some(change) and @counts(id, found) {
    earlier + [Counted { made: change.made, deletes: change.deletes }]
  } else {
    earlier
  }
}

// Returns the changes beyond `applied` whose tallies are over the limit.
pub fn Limit.over(self, applied: Point, found: Summaries) -> Set<ChangeId> {
  claim every id: ChangeId { result.has(id) == @is_over(id, applied, found) }

  var over = Set<ChangeId>()
  for stream in Stream.all { over.add_all(@over_in(stream, applied, found)) }
  over
}

fn Limit.over_in(self, stream: Stream, applied: Point, found: Summaries) -> Set<ChangeId> {
  claim every id: ChangeId {
    result.has(id) == (id.stream == stream and @is_over(id, applied, found))
  }

  var over = Set<ChangeId>(), tally = @saved_tally(stream)
  ids = in_order(stream, applied, found)
  spec from = applied.at(stream)
  spec var done = from
  for at, id in ids {
    invariant done == if at == 0 { from } else { ids[at - 1].number }
    invariant tally.counted == @recent_in(stream) + @counting(stream, from, done, found)
    invariant every other: ChangeId {
      over.has(other)
        == (other.stream == stream and other.number <= done and @is_over(other, applied, found))
    }

    prove every other, _ in found {
      not (other.stream == stream and done < other.number < id.number)
    }

    proof gap_adds_nothing(self, stream, from, done, id.number - 1, found)
    spec done = id.number
    change = @counted(id, found) else continue
    tally.add(change)
    if tally.total > @allowance { over.add(id) }
  }

  over
}

proof fn gap_adds_nothing(
  limit: Limit,
  stream: Stream,
  from: Position,
  low: Position,
  high: Position,
  found: Summaries,
) {
  require from <= low <= high
  require every id, _ in found { not (id.stream == stream and low < id.number <= high) }
  claim limit.counting(stream, from, high, found) == limit.counting(stream, from, low, found)

  if high > low { gap_adds_nothing(limit, stream, from, low, high - 1, found) }
}

// Notes that the changes after `from` and up to `to` have been applied.
pub fn Limit.advance(edit self, from: Point, to: Point, found: Summaries) {
  claim @allowance == old @allowance
  claim every id: ChangeId {
    @approval(id) == if to.includes(id) { none } else { (old self).approval(id) }
  }

  // Each later change is over the limit just if it would have been in the same commit as these.
  claim every all: Summaries, id: ChangeId {
    if to.covers(from) and agree_between(from, to, found, all) and not to.includes(id) {
      @is_over(id, to, all) == (old self).is_over(id, from, all)
    }
  } by {
    commit_makes_no_difference(old self, self, from, to, found, all, id)
  }

  @recent = Map.of(
    Stream.all,
    stream => (stream, @last_hour_at(stream, from.at(stream), to.at(stream), found)),
  )
  @approved.retain((id, _) => not to.includes(id))
}

// Both have the same changes with deletions, after `from` and up to `to`.
pub spec fn agree_between(from: Point, to: Point, found: Summaries, all: Summaries) -> Bool {
  every id: ChangeId {
    if to.includes(id) and not from.includes(id) {
      with_deletions(id, found) == with_deletions(id, all)
    }
  }
}

spec fn with_deletions(id: ChangeId, found: Summaries) -> Summary? {
  if found.get(id) is some(change) and change.deletes > 0 { change } else { none }
}

proof fn commit_makes_no_difference(
  was: Limit,
  now: Limit,
  from: Point,
  to: Point,
  found: Summaries,
  all: Summaries,
  id: ChangeId,
) {
  require to.covers(from) and agree_between(from, to, found, all) and not to.includes(id)
  require now.allowance == was.allowance
  require every other: ChangeId {
    to.includes(other) or now.approval(other) == was.approval(other)
  }

  require is_last_hour(
    now.recent_in(id.stream),
    was.recent_in(id.stream) + was.counting(id.stream, from.at(id.stream), to.at(id.stream), found),
  )
  claim now.is_over(id, to, all) == was.is_over(id, from, all)

  stream = id.stream
  passed = was.counting(stream, from.at(stream), to.at(stream), found)
  later = now.counting(stream, to.at(stream), id.number, all)
  counting_splits(was, now, from, to, stream, id.number, found, all)
  last_hour_is_enough(now.recent_in(stream), was.recent_in(stream) + passed, later)
}

// Whether the changes up to `to` are over the limit doesn't depend on any beyond it.
pub proof fn later_changes_make_no_difference(
  limit: Limit,
  from: Point,
  to: Point,
  found: Summaries,
  all: Summaries,
) {
  require to.covers(from) and agree_between(from, to, found, all)
  claim every id: ChangeId {
    if to.includes(id) {
      limit.is_over(id, from, found) == limit.is_over(id, from, all)
    }
  }
}

// The counting changes up to `last` are those of a commit from `from` to `to`, and then the rest.
proof fn counting_splits(
  was: Limit,
  now: Limit,
  from: Point,
  to: Point,
  stream: Stream,
  last: Position,
  found: Summaries,
  all: Summaries,
) {
  require to.covers(from) and agree_between(from, to, found, all)
  require every id: ChangeId { to.includes(id) or now.approval(id) == was.approval(id) }
  claim was.counting(stream, from.at(stream), last, all)
    == was.counting(stream, from.at(stream), min(last, to.at(stream)), found)
      + now.counting(stream, to.at(stream), last, all)

  if last > from.at(stream) {
    counting_splits(was, now, from, to, stream, last - 1, found, all)
  }
}

fn Limit.last_hour_at(
  self,
  stream: Stream,
  from: Position,
  to: Position,
  found: Summaries,
) -> List<Counted> {
  claim is_last_hour(result, @recent_in(stream) + @counting(stream, from, to, found))

  var tally = @saved_tally(stream)
  for position in from..to {
    invariant tally.counted == @recent_in(stream) + @counting(stream, from, position, found)

    if @counted(ChangeId { stream, number: position + 1 }, found) is some(change) {
      tally.add(change)
    }
  }

  copy tally.last_hour()
}

fn Limit.saved_tally(self, stream: Stream) -> Tally { Tally.of(@recent.get(stream) else []) }

// Returns none if the change wasn't found, or doesn't count.
fn Limit.counted(self, id: ChangeId, found: Summaries) -> Counted? {
  change = try found.get(id)
  if change.deletes == 0 or @is_approved(id, change) { return none }
  Counted { made: change.made, deletes: change.deletes }
}

fn in_order(stream: Stream, applied: Point, found: Summaries) -> List<ChangeId> {
  claim every id: ChangeId {
    result.has(id) == (found.has(id) and id.stream == stream and not applied.includes(id))
  }

  claim every early in 0..result.size, late in early + 1..result.size {
    result[early].number < result[late].number
  }

  found.keys()
    .filter(id => id.stream == stream and not applied.includes(id))
    .sorted_by(id => id.number)
}
