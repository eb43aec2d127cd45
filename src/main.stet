// standby COMMAND DIR
//
// Keeps a copy of an insurer's records a set time behind the main one. README.md has the commands.
import cli
import file_changes
import io
import sockets
import system
import ./applier
import ./approver
import ./changes { RecordId }
import ./daemon
import ./finder
import ./inbox { Inbox }
import ./limit { Allowance }
import ./state { Promotion, State, StopOrder }
import ./store { Store }
import ./streams { ChangeId, Stream }
import ./wording

// Keeps a copy of policies, claims and payments a set time behind the main one.
type Command =
  | init(dir: cli.File, Init)  // make an empty standby
  | apply(dir: cli.File, Apply)  // apply all that may be applied now
  | run(dir: cli.File)  // keep applying changes as they come due
  | status(dir: cli.File)  // show the positions, and why each change is waiting
  | export(dir: cli.File)  // print the positions and the records, all from one commit
  | stop(dir: cli.File, Stop)  // order a stop, which with no option is where the standby is now
  | resume(dir: cli.File)  // lift every stop order
  | limit(dir: cli.File, SetLimit)  // set or remove the limit on deletions
  | approve(dir: cli.File, change: ChangeId)  // approve a stream's deletions up to a change
  | promote(dir: cli.File)  // make this copy the main one, and list the unapplied changes
  | prune(dir: cli.File)  // remove the inbox's files that have been applied

data Init {
  delay: Delay = 1h,  // how old a change has to be
}

data Apply {
  delay: Delay?,  // use this delay in place of the standby's, just this once
}

data Stop {
  before: List<ChangeId>,    // never apply this change, such as policies-42
  at: List<Moment>,          // never apply a change made at or after this time
  deleting: List<RecordId>,  // never apply the first waiting change that deletes this record
}
  where before.is_empty() or at.is_empty(), "give --before or --at, but not both",
    deleting.is_empty() or (before.is_empty() and at.is_empty()),
    "--deleting can't be given with --before or --at"

data SetLimit {
  deletes: Allowance?,  // hold a stream that deletes more than this in an hour
  off: Bool,            // remove the limit, and forget the tallies and approvals
} where off == (deletes is none), "give exactly one of --deletes and --off"

type Delay = Duration
  where it >= 0s and it == Duration.from_ms(it.ms()),
    "must be a whole number of milliseconds, and not negative"

Command is cli.Cli
Init is cli.Cli
Apply is cli.Cli

Stop is cli.Cli {
  before as "--before CHANGE", at as "--at TIME", deleting as "--deleting STREAM/KEY"
}

SetLimit is cli.Cli { deletes as "--deletes N" }

// Whichever command commits, its cutoff is the clock less the delay. That's the standby's own,
// unless the command line is `apply --delay`.
claim before State.advance(_, _, cutoff) {
  any cli.read<Command>(_, _, _, _, _) returned command {
    any Clock.now() returned now {
      if command is :apply(_, options) and options.delay is some(delay) {
        cutoff == now - delay
      } else {
        last Store.load_recovered returned current and cutoff == now - current.delay
      }
    }
  }
}

// A commit is made on the very state that was loaded before its files were read. So the delay
// above is still the standby's, and nothing that an operator did meanwhile is missed.
claim before State.advance(current, _, _) {
  last Store.load_recovered returned seen and current == seen
}

// Whichever command saves the state, it carries on from the one that was on disk.
claim before store.encode(saved) {
  State.new called or (last Store.decode returned was and saved.follows(was))
}

claim before store.encode(saved) {
  State.new called
    or State.resume called
    or (last Store.decode returned was and every order in was.stops { saved.stops.has(order) })
}

// Only `init` makes a new state, and only `resume` lifts a stop order.
claim before State.new(delay) {
  any cli.read<Command>(_, _, _, _, _) returned command {
    command is :init(_, options) and delay == options.delay
  }
}

claim before State.resume(_) {
  any cli.read<Command>(_, _, _, _, _) returned command { command is :resume(_) }
}

// Only `limit` changes the limit, and only `approve` approves anything. Any other command that
// commits nothing leaves the tallies and approvals as they were on disk.
claim before store.encode(saved) {
  State.new called
    or State.set_limit called
    or (last Store.decode returned was and saved.limit?.allowance == was.limit?.allowance)
}

claim before store.encode(saved) {
  State.new called
    or State.set_limit called
    or State.approve called
    or State.advance called
    or (last Store.decode returned was and saved.limit == was.limit)
}

claim before State.set_limit(_, allowance) {
  any cli.read<Command>(_, _, _, _, _) returned command {
    command is :limit(_, options) and allowance == options.deletes
  }
}

claim before State.approve(_, through, _) {
  any cli.read<Command>(_, _, _, _, _) returned command {
    command is :approve(_, change) and through == change
  }
}

// A promotion's list is worded for the very state that's promoted, whatever commits came before it.
claim before State.promote(current, promotion) {
  last wording.unapplied(_, described, _) returned listing
    and identical(described, current)
    and promotion.unapplied == listing.lines
}

// A file is only pruned once a power loss can't take the positions back before it.
claim before Inbox.prune(_, applied) {
  last Store.load_durable returned saved and applied == saved.applied
}

// There's no way around those rules, or around the ones on a commit.
claim never uses files except [
  files.read,
  io.lock,
  file_changes.remove_temps,
  Store.create,
  Store.update,
  Store.finish,
  Inbox.open_to_prune,
  Inbox.prune,
]

claim never uses State.advance except [Store.commit]
claim never uses State.approve except [approver.approve]
claim never uses State.promote except [Store.promote]
claim never uses State.finish except [Store.finish]
claim never uses Store.finish except [Store.commit, Store.try_lock_and_recover]

// No command gets around the limit on a change file's size.
claim never uses io.Folder.read except [Inbox.read]
claim never uses changes.parse except [Inbox.read]

// Waiting won't get past a damaged file or the deletion limit, so each has an exit code.
const damaged_code = 3
const over_limit_code = 4

fn apply(standby: Store, options: Apply) -> u8 {
  outcome = applier.catch_up(standby, options.delay)
  Console.print("applied {outcome.applied}")
  for hold in outcome.holds { Console.print(wording.hold(hold, outcome.delay)) }
  if outcome.holds.any(hold => hold.obstacle is :damaged(_)) { return damaged_code }
  if outcome.holds.any(hold => hold.obstacle is :over_limit) { over_limit_code } else { 0 }
}

fn Stop.orders(self) -> List<StopOrder> {
  claim every first in @before { result.has(:before(first)) }
  claim every moment in @at { result.has(:at(moment)) }
  claim result.size == @before.size + @at.size

  @before.map(first => StopOrder.before(first)) + @at.map(moment => StopOrder.at(moment))
}

fn stop(standby: Store, options: Stop) {
  // The records are safe from every change that was unapplied before it looked in the inbox.
  claim before Inbox.open(_) { Store.load returned _ }
  claim if succeeds and not options.deleting.is_empty() {
    Store.load.calls.size == 1
      and last Store.load returned began
      and last Store.stop returned saved
      and every record in options.deleting {
        any order in saved.stops {
          order is :before(first) and finder.is_safe_before(first, record, began.applied)
        }
      }
  }

  // It changes nothing but the state, and that only once, when every search has succeeded.
  claim never uses files except [files.read, Store.update]
  claim Store.stop.calls.size <= 1
  claim before Store.stop(_, given) {
    options.deleting.is_empty()
      or (last finder.threats_to returned found
        and given == found.map(threat => StopOrder.before(threat.first())))
  }

  if options.deleting.is_empty() { return print_state(standby.stop(options.orders())) }

  threats = finder.threats_to(standby, options.deleting)
  print_state(standby.stop(threats.map(threat => StopOrder.before(threat.first()))))
  for at, threat in threats {
    if threat.gap is some(gap) {
      warning = wording.stop_at_gap(options.deleting[at], gap, threat.deletion)
      Log.line(system.unquoted_line(warning))
    }
  }
}

fn print_state(current: State) {
  Console.print(wording.role(current))
  Console.print("applied {current.applied}")
  if current.limit is some(limit) { Console.print("deletion limit {limit.allowance} an hour") }
  for order in current.stops { Console.print("{order}") }
}

// This takes no lock and writes nothing, so it works beside a busy applier and on a full disk.
fn status(standby: Store) -> u8 {
  current = standby.load()
  print_state(current)
  if not current.unfinished.is_empty() {
    Console.print("the last commit is still to be finished in the record files")
  }

  survey = Inbox.open(standby.inbox_folder()).survey(current.applied)
  listing = wording.unapplied(survey, current, Clock.now())
  for line in listing.lines { Console.print(line) }
  if listing.has_over_limit { over_limit_code } else { 0 }
}

fn approve(standby: Store, last: ChangeId) {
  deletes = approver.approve(standby, last)
  Console.print("approved through {last}, deletes {deletes}")
}

fn promote(standby: Store) {
  promoted = standby.promote(
    applied => Inbox.open(standby.inbox_folder()).survey(applied),
    (survey, current) => {
      now = Clock.now()
      Promotion { at: now, unapplied: wording.unapplied(survey, current, now).lines }
    },
  )

  print_state(promoted)
  promotion = promoted.promotion else panic("a promotion that succeeds is in the state")
  for line in promotion.unapplied { Console.print(line) }
}

fn prune(standby: Store) {
  applied = standby.load_durable().applied
  pruned = Inbox.open_to_prune(standby.inbox_folder()).prune(applied)
  Console.print("removed {pruned.count.with_noun("file", "files")}")
  if pruned.trouble is some(trouble) { fail trouble }
}

// Cancels the work at a signal, and gives a commit that's under way a minute to finish.
fn until_signal<R, E>(work: fn() -> R fails E) -> R {
  (result, received) = sockets.until_signal([:int, :term, :hup], 1m, work)
  if received is some(signal) { Signals.exit_with_signal(signal) }
  result
}

fn perform(command: Command) -> u8 {
  // A stop only succeeds once an update has saved an order for each of its options.
  claim if succeeds and command is :stop(_, options) {
    last Store.stop returned saved
      and (every first in options.before { saved.stops.has(:before(first)) })
      and (every moment in options.at { saved.stops.has(:at(moment)) })
  }

  // For `--deleting`, that's an order before each threat that the search found.
  claim if succeeds and command is :stop(_, options) and not options.deleting.is_empty() {
    last finder.threats_to(_, records) returned found
      and records == options.deleting
      and last Store.stop returned saved
      and every threat in found { saved.stops.has(:before(threat.first())) }
  }

  // With no option, those are orders that hold every stream where it is.
  claim if succeeds
      and command is :stop(_, options)
      and options.before.is_empty()
      and options.at.is_empty()
      and options.deleting.is_empty() {
    last Store.stop returned saved
      and every stream: Stream { saved.stops.has(:before(saved.applied.next_in(stream))) }
  }

  claim if succeeds and command is :limit(_, options) {
    last Store.set_limit returned saved and saved.limit?.allowance == options.deletes
  }

  claim if succeeds and command is :promote(_) { Store.promote returned _ }

  match command {
    :init(dir, options) => Store(dir.path()).create(options.delay)
    :apply(dir, options) => return until_signal(() => apply(Store(dir.path()), options))
    :run(dir) => until_signal(() => daemon.run(Store(dir.path())))
    :status(dir) => return status(Store(dir.path()))
    :export(dir) => io.with_stdout(add => Store(dir.path()).export(add))
    :stop(dir, options) => stop(Store(dir.path()), options)
    :resume(dir) => Store(dir.path()).resume()
    :limit(dir, options) => print_state(Store(dir.path()).set_limit(options.deletes))
    :approve(dir, last) => approve(Store(dir.path()), last)
    :promote(dir) => promote(Store(dir.path()))
    :prune(dir) => prune(Store(dir.path()))
  }

  0
}

// Prints the help, or says what's wrong with the command line. Help beside another option is wrong,
// since exiting with 0 would suggest that the option had been obeyed.
fn explain(e: cli.Error) -> u8 {
  if e.reason is :help and Env.args().count(arg => arg.starts_with("-")) > 1 {
    return cli.report(cli.invalid("standby", "--help can't be given with another option"))
  }

  cli.report(e)
}

fn main() -> u8 {
  command = cli.read<Command>("standby", reject_repeats: true, prints_help: false) catch e {
    return explain(e)
  }

  // `reject_repeats` lets a flag be repeated.
  if Env.args().count(arg => arg == "--off") > 1 {
    return cli.report(cli.invalid("standby", "--off was given twice"))
  }

  perform(command) catch e { io.report(1, "standby: {e}") }
}
