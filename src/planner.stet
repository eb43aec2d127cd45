// Finds the furthest point at which the three streams agree.
import ./streams { ChangeId, Point, Stream }

// The changes that may be used, each with the positions that it needs.
pub type Usable = Map<ChangeId, Point>

// A point is consistent if there's no gap on the way to it, and it includes all that the changes on
// the way need.
pub spec fn is_consistent(from: Point, to: Point, usable: Usable) -> Bool {
  needs_are_met(from, to, to, usable)
}

// Every change after `from` and up to `to` is usable, and needs nothing beyond `bound`.
pub spec fn needs_are_met(from: Point, to: Point, bound: Point, usable: Usable) -> Bool {
  every id: ChangeId {
    if to.includes(id) and not from.includes(id) {
      usable.get(id) is some(needs) and bound.covers(needs)
    }
  }
}

// The point includes all that its usable changes need. It may have others, which aren't usable.
pub spec fn meets_known_needs(from: Point, to: Point, usable: Usable) -> Bool {
  every id: ChangeId {
    if to.includes(id) and not from.includes(id) and usable.get(id) is some(needs) {
      to.covers(needs)
    }
  }
}

pub type Step = reached(Point) | blocked(by: ChangeId)

// Finds the nearest consistent point that includes a stream's next change. That takes in what the
// change needs, what those changes need, and so on, so changes that need each other go together. If
// there's no such point, it names an unusable change that's in the way.
pub fn step(from: Point, stream: Stream, usable: Usable) -> Step {
  claim match result {
    :reached(to) =>
      to.covers(from) and to.at(stream) > from.at(stream) and is_consistent(from, to, usable)
    :blocked(id) => not usable.has(id) and not from.includes(id)
  }

  claim if result is :blocked(_) {
    every to: Point {
      if is_consistent(from, to, usable) { to.at(stream) <= from.at(stream) }
    }
  }

  // It names the first unusable change in that change's stream.
  claim if result is :blocked(id) {
    every earlier: ChangeId {
      if earlier.stream == id.stream and earlier.number < id.number {
        from.includes(earlier) or usable.has(earlier)
      }
    }
  }

  // There's no way around the change that it names, whichever others turn out to be usable.
  claim if result is :blocked(id) {
    every to: Point {
      if meets_known_needs(from, to, usable) and to.at(stream) > from.at(stream) { to.includes(id) }
    }
  }

  var seen = from, wanted = from.moved_to(from.next_in(stream))
  loop {
    invariant wanted.covers(seen) and seen.covers(from) and wanted.at(stream) > from.at(stream)
    invariant needs_are_met(from, seen, wanted, usable)
    invariant every to: Point {
      if meets_known_needs(from, to, usable) and to.at(stream) > from.at(stream) {
        to.joined(from).covers(wanted)
      }
    }

    behind = Stream.all.first_where(other => seen.at(other) < wanted.at(other))
      else return :reached(wanted)
    id = seen.next_in(behind)
    needs = usable.get(id) else return :blocked(id)
    seen = seen.moved_to(id)
    wanted = wanted.joined(needs)
  }
}

// Takes time in proportion to the number of usable changes, since each stream is blocked just once.
pub fn furthest(from: Point, usable: Usable) -> Point {
  claim result.covers(from) and is_consistent(from, result, usable)
  claim every other: Point {
    if is_consistent(from, other, usable) { result.covers(other) }
  }

  var point = exhaust(from, :policies, usable)
  point = exhaust(point, :claims, usable)
  exhaust(point, :payments, usable)
}

// Takes one stream as far as it can go, and the others as far as it needs.
fn exhaust(from: Point, stream: Stream, usable: Usable) -> Point {
  claim result.covers(from) and is_consistent(from, result, usable)
  claim every other: Point {
    if is_consistent(from, other, usable) { other.at(stream) <= result.at(stream) }
  }

  var point = from
  while step(point, stream, usable) is :reached(next) { point = next }

  point
}
