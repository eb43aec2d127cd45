// The three change streams, and the ways to name a place in them.
import json { Json }

pub type Stream = policies | claims | payments

pub Stream is Json

// The number of the last change that a stream includes, or 0 if it includes none.
pub type Position = Int where it >= 0
pub type Number = Int where it >= 1

// A position in each stream.
pub data Point { policies: Position = 0, claims: Position = 0, payments: Position = 0 }

pub Point is Json

pub Point is Shown {
  fn text(self) -> LogLine { "policies-{@policies} claims-{@claims} payments-{@payments}" }
}

pub fn Point.at(self, stream: Stream) -> Position {
  match stream {
    :policies => @policies
    :claims => @claims
    :payments => @payments
  }
}

pub fn Point.includes(self, id: ChangeId) -> Bool { id.number <= @at(id.stream) }

// Returns whether this point is at least as far as the other in every stream.
pub fn Point.covers(self, other: Point) -> Bool {
  claim result == every stream: Stream { @at(stream) >= other.at(stream) }

  @policies >= other.policies and @claims >= other.claims and @payments >= other.payments
}

// Returns the nearest point that covers both.
pub fn Point.joined(self, other: Point) -> Point {
  Point {
    policies: max(@policies, other.policies),
    claims: max(@claims, other.claims),
    payments: max(@payments, other.payments),
  }
}

// Returns the first change of a stream that this point doesn't include.
pub fn Point.next_in(self, stream: Stream) -> ChangeId {
  ChangeId { stream, number: @at(stream) + 1 }
}

// Returns this point with one stream's position moved to a change.
pub fn Point.moved_to(self, id: ChangeId) -> Point {
  match id.stream {
    :policies => Point { ..self, policies: id.number }
    :claims => Point { ..self, claims: id.number }
    :payments => Point { ..self, payments: id.number }
  }
}

// Names one change. It's written as in claims-7.
pub data ChangeId { stream: Stream, number: Number }

pub ChangeId is Shown {
  fn text(self) -> Text { "{@stream}-{@number}" }
}

pub ChangeId is FromText {
  misfit = "must name a change, as in claims-7"
  fn read(text: Str) -> ChangeId? { ChangeId.parse(text) }
}

// Each change has just one spelling, so claims-07 isn't a second name for claims-7.
pub fn ChangeId.parse(text: Str) -> ChangeId? {
  (name, rest) = text.cut('-')
  digits = try rest
  if digits.starts_with("0") { return none }
  ChangeId {
    stream: try Stream.from_name(name),
    number: try Number.of(try digits.parse_digits(10)),
  }
}
