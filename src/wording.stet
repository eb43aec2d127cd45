// The lines that tell an operator why changes are waiting.
import printf
import ./backlog { Entry, Reason }
import ./changes { RecordId }
import ./inbox { Survey }
import ./outline { Hold }
import ./state { Obstacle, State }
import ./streams { ChangeId }

pub fn role(current: State) -> Text {
  if current.promotion is some(promotion) {
    "main, promoted at {promotion.at}"
  } else {
    "standby, {current.delay} behind"
  }
}

pub fn hold(held: Hold, delay: Duration) -> Text {
  "{held.stream}: waiting for {held.by}, which is {obstacle(held.obstacle, delay)}"
}

pub fn stop_at_gap(record: RecordId, gap: ChangeId, deletion: ChangeId) -> Text {
  "{deletion} deletes {record}, but the order is before {gap}, "
    + "which is missing or damaged and may delete it too"
}

pub fn no_deletion(record: RecordId, gap: ChangeId?) -> Text {
  var message = "no waiting change deletes {record}"
  if gap is some(first) { message.add(", but {first} is missing or damaged") }
  message
}

// `has_over_limit` says whether any line gives the deletion limit as its reason.
pub data Listing { lines: List<Text>, has_over_limit: Bool }

// Returns a line for each unapplied change, each gap and each stray file.
pub fn unapplied(survey: Survey, current: State, now: Moment) -> Listing {
  claim every listed in backlog.entries(survey.seen, current, now - current.delay) {
    result.lines.has(entry(listed, current.delay))
  }

  entries = backlog.entries(survey.seen, current, now - current.delay)
  lines = entries.map(listed => entry(listed, current.delay))
    + survey.strays.map(name => "{printf.replace_control_chars(name)}: not a change file's name")
  Listing {
    lines,
    has_over_limit: entries.any(listed => listed.verdict is :waiting(_, :obstacle(:over_limit), _)),
  }
}

fn entry(listed: Entry, delay: Duration) -> Text {
  id = listed.id
  match listed.verdict {
    :waiting(summary, why, is_approved) => {
      mark = if is_approved { " (approved)" } else { "" }
      "{id}: made {summary.made}, puts {summary.puts}, deletes {summary.deletes}{mark}, {reason(why, delay)}"
    }
    :damaged(why) => "{id}: {obstacle(:damaged(why), delay)}"
    :gap(last) if last == id.number => "{id}: missing"
    :gap(last) => "{id} to {id.stream}-{last}: missing"
  }
}

fn reason(why: Reason, delay: Duration) -> Text {
  match why {
    :ready => "ready"
    :obstacle(own) => obstacle(own, delay)
    :needs(id) => "needs {id}"
    :behind(id) => "behind {id}"
  }
}

pub fn obstacle(own: Obstacle, delay: Duration) -> Text {
  match own {
    :missing => "missing"
    :damaged(why) => "damaged ({printf.replace_control_chars(why)})"
    :promoted => "shut out by the promotion"
    :stopped => "held by a stop order"
    :over_limit => "over the deletion limit"
    :too_young(made) => "not due until {made + delay}"
  }
}
