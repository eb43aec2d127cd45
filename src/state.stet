// All that a standby remembers, and the rules for changing it. It's saved as one file, so its parts
// can't disagree after a crash.
import json { Json }
import time
import ./changes { Change, Sighting, Summaries, Summary, Write }
import ./limit { Allowance, Limit, agree_between }
import ./planner
import ./streams { ChangeId, Point, Position, Stream }

// Forbids a change and those after it in its stream, or every change made at or after a time.
pub type StopOrder = before(ChangeId) | at(Moment)

pub StopOrder is Json

pub StopOrder is Shown {
  fn text(self) -> LogLine {
    match self {
      :before(first) => "stop before {first}"
      :at(moment) => "stop at {moment}"
    }
  }
}

// `unapplied` is the list as it was printed. It's kept so that it can't be lost with the output.
pub data Promotion { at: Moment, unapplied: List<Text> }

pub type State {
  pub readonly delay: time.Milliseconds,
  pub readonly applied: Point,
  // The latest time at which any applied change was made.
  pub readonly newest: Moment?,
  pub readonly stops: List<StopOrder>,
  // How many times stop orders have been lifted.
  pub readonly resumes: Int = 0,
  pub readonly promotion: Promotion?,
  pub readonly limit: Limit? = none,
  // The writes of the last commit, until the record files are known to have them.
  pub readonly unfinished: List<Write>,
}
  // The delay is the one that the standby was made with.
  claim every method { @delay == old @delay }
  // The standby is never past a stop order.
  claim every order in @stops { not is_past(order, @applied, @newest) }
  // Only `resume` lifts one.
  claim every method except [resume] {
    every order in old @stops { @stops.has(order) }
  }
  // An order that comes and goes leaves a trace, so a commit that missed it can tell.
  claim every method {
    @resumes > old @resumes
      or (@resumes == old @resumes and every order in old @stops { @stops.has(order) })
  }
  // The positions never go back, and only `advance` moves them.
  claim every method { @applied.covers(old @applied) }
  claim every method except [advance] { @applied == old @applied and @newest == old @newest }
  // A commit's writes are kept until `finish` is told that they've been made.
  claim every method except [advance, finish] { @unfinished == old @unfinished }
  // A promotion is for good, and leaves recovery nothing to write over the new main copy's records.
  claim every method {
    if old @promotion is not none { @promotion == old @promotion and @applied == old @applied }
  }
  claim @promotion is none or @unfinished.is_empty()
  // Only `set_limit` changes the limit. Only commits and approvals change what it remembers.
  claim every method except [set_limit] { @limit?.allowance == (old @limit)?.allowance }
  claim every method except [set_limit, advance, approve] { identical(@limit, old @limit) }

pub State is Json { is_saved = true }

// The changes that have been read from the inbox.
pub type Arrived = Map<ChangeId, Change>

pub fn State.new(delay: Duration) -> State {
  claim result.delay == delay and result.applied == Point {} and result.newest is none

  State { delay, applied: Point {}, newest: none, stops: [], promotion: none, unfinished: [] }
}

// Returns how many stop orders, tallied changes and approvals it has to save.
pub fn State.entry_count(self) -> Int { @stops.size + (@limit?.entry_count() else 0) }

// The delay is the same, no position has gone back, and a promotion has frozen them for good.
pub spec fn State.follows(self, was: State) -> Bool {
  @delay == was.delay
    and @applied.covers(was.applied)
    and (was.promotion is none or (@promotion == was.promotion and @applied == was.applied))
}

fn is_past(order: StopOrder, applied: Point, newest: Moment?) -> Bool {
  match order {
    :before(first) => applied.includes(first)
    :at(moment) => newest is some(made) and made >= moment
  }
}

fn StopOrder.forbids(self, id: ChangeId, made: Moment) -> Bool {
  match self {
    :before(first) => id.stream == first.stream and id.number >= first.number
    :at(moment) => made >= moment
  }
}

// Why a change can't be used, even if all that it needs has been applied.
pub type Obstacle =
  | missing
  | damaged(why: Text)
  | promoted
  | stopped
  | over_limit
  | too_young(made: Moment)

// `cutoff` is the latest time at which a change that's old enough was made. `is_over` says whether
// this one is over the deletion limit, which depends on those before it.
pub fn State.obstacle(
  self,
  id: ChangeId,
  made: Moment,
  cutoff: Moment,
  is_over: Bool,
) -> Obstacle? {
  claim (result is none) == (@allows(id, made, cutoff) and not is_over)

  if @promotion is not none { return :promoted }
  if @stops.any(order => order.forbids(id, made)) { return :stopped }
  if is_over { return :over_limit }
  if made > cutoff { :too_young(made) } else { none }
}

pub spec fn State.allows(self, id: ChangeId, made: Moment, cutoff: Moment) -> Bool {
  @promotion is none and made <= cutoff and every order in @stops { not order.forbids(id, made) }
}

pub spec fn State.is_over(self, id: ChangeId, found: Summaries) -> Bool {
  @limit is some(limit) and limit.is_over(id, @applied, found)
}

// Returns the unapplied changes that are over the deletion limit.
pub fn State.over_limit(self, found: Summaries) -> Set<ChangeId> {
  claim every id: ChangeId { result.has(id) == @is_over(id, found) }

  if @limit is some(limit) { limit.over(@applied, found) } else { Set() }
}

pub fn State.is_approved(self, id: ChangeId, change: Summary) -> Bool {
  @limit is some(limit) and limit.is_approved(id, change)
}

// Returns what the limit needs to know of these files. That's the changes that have deletions, or
// nothing if there's no limit.
pub fn State.deletions_in<F: Sighting>(self, files: Map<ChangeId, F>) -> Summaries {
  claim if @limit is not none {
    every id: ChangeId {
      result.get(id)
        == if files.get(id) is some(file)
            and file.summary() is some(summary)
            and summary.deletes > 0 {
              summary
            } else {
              none
            }
    }
  }

  var deletions = Summaries()
  if @limit is none { return deletions }
  for id, file in files {
    invariant deletions.size + _rest.size() <= files.size

    if file.summary() is some(summary) and summary.deletes > 0 { deletions[id] = summary }
  }

  deletions
}

// Returns the changes that may be applied, once those that they need are. The list that `status`
// prints, the search for a commit and the commit itself all ask this, so they judge alike.
pub fn State.usable<F: Sighting>(
  self,
  files: Map<ChangeId, F>,
  cutoff: Moment,
  over: Set<ChangeId>,
) -> planner.Usable {
  claim every id: ChangeId {
    result.get(id)
      == if files.get(id) is some(file)
          and file.header() is some(header)
          and @allows(id, header.made, cutoff)
          and not over.has(id) {
            header.needs
          } else {
            none
          }
  }

  var usable = planner.Usable()
  for id, file in files {
    if file.header() is some(header) and @obstacle(id, header.made, cutoff, over.has(id)) is none {
      usable[id] = header.needs
    }
  }

  usable
}

// Every change between the standby's positions and `to` has arrived, is allowed and isn't over
// the limit, and `to` includes all that it needs.
pub spec fn State.may_reach(self, to: Point, arrived: Arrived, cutoff: Moment) -> Bool {
  every id: ChangeId {
    if to.includes(id) and not @applied.includes(id) {
      arrived.get(id) is some(change)
        and @allows(id, change.made, cutoff)
        and not @is_over(id, @deletions_in(arrived))
        and to.covers(change.needs)
    }
  }
}

// Moves to the furthest consistent point that's allowed, and notes the writes that it takes.
pub fn State.advance(edit self, arrived: Arrived, cutoff: Moment) {
  claim (old self).may_reach(@applied, arrived, cutoff)
  claim every other: Point {
    if (old self).may_reach(other, arrived, cutoff) { @applied.covers(other) }
  }

  // The mistake that an operator stopped never arrives. This doesn't rely on `forbids`.
  claim every order in @stops {
    match order {
      :before(first) => @applied.at(first.stream) < first.number
      :at(moment) => every id, change in arrived {
        if old @applied.at(id.stream) < id.number <= @applied.at(id.stream) { change.made < moment }
      }
    }
  }

  // More deletions than the limit never come in one change, unless that very list was approved.
  // This doesn't rely on the tallies.
  claim if old @limit is some(limit) {
    every id, change in arrived {
      if @applied.includes(id)
          and not (old @applied).includes(id)
          and change.writes.count(write => write.value is none) > limit.allowance {
        limit.approval(id) == Summary.of(change).digest
      }
    }
  }

  // Where this commit ends makes no difference to which later changes are over the limit, whatever
  // files they come in.
  claim every all: Summaries, id: ChangeId {
    if agree_between(old @applied, @applied, (old self).deletions_in(arrived), all)
        and not @applied.includes(id) {
      @is_over(id, all) == (old self).is_over(id, all)
    }
  }

  // The commit has the writes of just the changes that it passes, in each stream's order.
  claim @unfinished
    == old @unfinished
      + writes_of(:policies, old @applied.policies, @applied.policies, arrived)
      + writes_of(:claims, old @applied.claims, @applied.claims, arrived)
      + writes_of(:payments, old @applied.payments, @applied.payments, arrived)

  // No applied change is later than `newest`, which a stop order's time is compared with.
  claim if old @newest is some(was) { @newest is some(now) and now >= was }
  claim every id, change in arrived {
    if @applied.includes(id) and not (old @applied).includes(id) {
      @newest is some(now) and now >= change.made
    }
  }

  // Nor is it later than all of them, which would refuse an order that's in time.
  claim @newest == old @newest or any id, change in arrived {
    @applied.includes(id) and not (old @applied).includes(id) and @newest == change.made
  }

  deletions = @deletions_in(arrived)
  target = planner.furthest(@applied, @usable(arrived, cutoff, @over_limit(deletions)))

  // A stream only moves to a change that's allowed, so after a promotion none moves.
  prove every stream: Stream {
    if target.at(stream) > @applied.at(stream) {
      spec id = ChangeId { stream, number: target.at(stream) }
      arrived.get(id) is some(change) and @allows(id, change.made, cutoff)
    }
  }

  @newest = @newest_at(target, arrived)
  for stream in Stream.all {
    @unfinished.append(writes_between(stream, @applied.at(stream), target.at(stream), arrived))
  }

  if edit @limit is some(limit) { limit.advance(@applied, target, deletions) }
  @applied = target
}

// The writes of a stream's changes after `from` and up to `to`, in order.
spec fn writes_of(stream: Stream, from: Position, to: Position, arrived: Arrived) -> [Write] {
  if to <= from { return [] }
  change = arrived.get(ChangeId { stream, number: to }) else return []
  writes_of(stream, from, to - 1, arrived) + change.writes
}

fn writes_between(stream: Stream, from: Position, to: Position, arrived: Arrived) -> List<Write> {
  claim result == writes_of(stream, from, to, arrived)

  var writes = List<Write>()
  for position in from..to {
    writes.extend(arrived[ChangeId { stream, number: position + 1 }].writes)
  }

  writes
}

fn State.newest_at(self, target: Point, arrived: Arrived) -> Moment? {
  var newest = @newest
  for id, change in arrived {
    if target.includes(id) and not @applied.includes(id) {
      newest = max(newest else change.made, change.made)
    }
  }

  newest
}

// Notes that the record files have the last commit's writes.
pub fn State.finish(edit self) { @unfinished.clear() }

pub type Refusal = too_late(StopOrder) | promoted | no_limit | already_applied(ChangeId)

pub Refusal is Shown {
  fn text(self) -> LogLine {
    match self {
      :too_late(order) => "the order to {order} is too late, so no order was saved. With no option, stop holds the standby here"
      :promoted => "this copy has been promoted, and is no longer a standby"
      :no_limit => "there's no deletion limit, so nothing needs approval"
      :already_applied(id) =>
        "{id.stream}-{id.number} has been applied already, so nothing was approved"
    }
  }
}

pub fn State.check_is_standby(self) {
  if @promotion is not none { fail Refusal.promoted }
}

// Refuses all of the orders if the standby has already passed one, so that nobody takes the mistake
// for stopped.
pub fn State.stop(edit self, orders: [StopOrder]) {
  claim succeeds
    == (@promotion is none and every order in orders {
      match order {
        :before(first) => @applied.at(first.stream) < first.number
        :at(moment) => if @newest is some(made) { made < moment } else { true }
      }
    })

  claim if succeeds {
    every order in orders { @stops.has(order) }
  }

  claim every order in @stops { (old @stops).has(order) or orders.has(order) }
  claim if fails { identical(self, old self) }

  @check_is_standby()
  for order in orders {
    if is_past(order, @applied, @newest) { fail Refusal.too_late(order) }
  }

  for order in orders { @stops.push_unique(order) }
}

// Holds every stream where it is.
pub fn State.stop_here(edit self) {
  claim fails == (@promotion is not none)
  claim if succeeds {
    every stream: Stream { @stops.has(:before(@applied.next_in(stream))) }
  }

  @check_is_standby()
  for stream in Stream.all { @stops.push_unique(:before(@applied.next_in(stream))) }
}

pub fn State.resume(edit self) {
  @check_is_standby()
  if not @stops.is_empty() { @resumes += 1 }
  @stops.clear()
}

// Another allowance keeps the tallies and the approvals. None removes the limit, and forgets them.
pub fn State.set_limit(edit self, allowance: Allowance?) {
  claim fails == (@promotion is not none)
  claim if succeeds { @limit?.allowance == allowance }
  claim if @limit is some(limit) { limit.remembers_same(old @limit else Limit(0)) }

  @check_is_standby()
  if allowance is some(wanted) {
    if edit @limit is some(limit) { limit.allow(wanted) } else { @limit = Limit(wanted) }
  } else {
    @limit = none
  }
}

pub fn State.check_can_approve(self, last: ChangeId) {
  @check_is_standby()
  if @limit is none { fail Refusal.no_limit }
  if @applied.includes(last) { fail Refusal.already_applied(last) }
}

// `found` has the changes up to `last`, and may include some that have been applied since.
pub fn State.approve(edit self, last: ChangeId, found: Summaries) {
  claim succeeds == (@promotion is none and @limit is not none and not @applied.includes(last))
  claim if fails { identical(self, old self) }
  claim if succeeds and @limit is some(limit) and old @limit is some(was) {
    limit.has_approved(was, @applied, found)
  }

  @check_can_approve(last)
  if edit @limit is some(limit) { limit.approve(@applied, found) }
}

pub fn State.can_be_promoted(self) -> Bool { @promotion is none and @unfinished.is_empty() }

// A second promotion changes nothing.
pub fn State.promote(edit self, promotion: Promotion) {
  require @unfinished.is_empty()
  claim @promotion == (old @promotion else promotion)

  if @promotion is none { @promotion = promotion }
}
