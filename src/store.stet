// A standby's folder: its state file and its record files.
//
// A commit takes three steps:
// 1. Save the state with the new positions and the writes that they take. This is the commit point.
// 2. Make those writes to the record files, and sync them.
// 3. Save the state without the writes.
//
// Recovery repeats steps 2 and 3. Whoever takes those steps holds the lock on records/. The state
// file has a lock of its own, which is only held while it's saved. Step 1 checks the state under
// that lock, so it's all that a stop order needs, or a promotion with no commit to finish.
import error
import file_changes
import io
import json
import tasks
import ./changes { Key, Summaries, Write }
import ./inbox { Survey }
import ./limit { Allowance }
import ./state { Arrived, Promotion, State, StopOrder }
import ./streams { ChangeId, Point, Stream }

// Positions and resumes are counted from 0, so only damage can put one this high, where counting on
// could overflow.
const impossible_count = 1 << 62

// A command that has waited this long for the lock on records/ says so.
const quiet_wait = 5s

// A promotion that's waiting for that lock looks this often at whether it needs it.
const promotion_try_time = 100ms

pub type Store { pub readonly top: Path }

pub fn Store.new(top: Path) -> Store { Store { top } }

pub fn Store.inbox_folder(self) -> Path { "{@top}/inbox" }
fn Store.state_file(self) -> Path { "{@top}/state.json" }
fn Store.records_folder(self) -> Path { "{@top}/records" }
fn Store.folder_of(self, stream: Stream) -> Path { "{@records_folder()}/{stream.name}" }

fn Store.record_file(self, stream: Stream, key: Key) -> Path { "{@folder_of(stream)}/{key}.json" }

// The state file comes last, so a folder that has one is complete.
pub fn Store.create(self, delay: Duration) {
  // It never replaces a file, so a second `init` can't undo a stop order or a promotion.
  claim never uses files except [files.read, io.make_folders, io.save_new]

  if io.exists(@state_file()) { fail @already_made() }
  io.make_folders(@top)
  io.make_folders(@inbox_folder())
  io.make_folders(@records_folder())
  for stream in Stream.all {
    io.make_folders(@folder_of(stream))

    // Positions of 0 wouldn't agree with records that are left from another copy.
    if not io.list_names(@folder_of(stream)).is_empty() {
      fail error.other("{@folder_of(stream).display()} isn't empty")
    }
  }

  io.save_new(@state_file(), encode(State.new(delay))) catch io.Error { reason: :exists, .. } {
    fail @already_made()
  }
}

fn Store.already_made(self) -> error.Error { error.other("{@top.display()} is already a standby") }

fn Store.not_made(self) -> error.Error {
  error.other("{@top.display()} isn't a standby, since it has no state.json")
}

pub fn Store.load(self) -> State {
  saved = io.read(@state_file()) catch io.Error { reason: :missing, .. } { fail @not_made() }

  @decode(saved)
}

// Every change to the state goes through here. It's durable when this returns.
fn Store.update<E>(self, change: readonly fn(edit State) fails E) -> State {
  claim if succeeds {
    io.update returned _ and last encode(saved) returned _ and saved == result
  }

  claim before io.update(file, _, _, _) { file == @state_file() }
  claim never uses files except [io.update]

  var updated: State? = none
  io.update(@state_file(), saved => {
    claim if succeeds { last encode returned text and result == text.bytes }

    var current = @decode(saved else fail @not_made())
    change(edit current)
    updated = current
    encode(current).into_bytes()
  })

  updated else panic("an update that succeeds has run its function")
}

fn Store.decode(self, saved: [u8]) -> State {
  current = json.decode_saved<State>(saved) catch e { fail @damaged("{e}") }
  if Stream.all.any(stream => current.applied.at(stream) >= impossible_count) {
    fail @damaged("no stream could have reached its positions")
  }

  if current.resumes >= impossible_count { fail @damaged("it can't have been resumed so often") }

  current
}

fn Store.damaged(self, why: LogLine) -> error.Error {
  error.other("{@state_file().display()} is damaged: {why}")
}

fn encode(current: State) -> Text { "{json.encode(current)}\n" }

// A restart finds the state as it was saved, with its stop orders, its promotion and its writes.
pub proof fn state_reads_back(current: State) {
  claim json.decode_saved<State>(encode(current)) == current
}

// Returns a state that a power loss can't undo. One that `load` returns may come from a run that
// ended before it was synced.
pub fn Store.load_durable(self) -> State {
  claim if succeeds { last Store.update returned saved and saved == result }

  @update((edit _) => {})
}

// Returns a state whose positions the record files have reached.
pub fn Store.load_recovered(self) -> State {
  current = @load()
  if current.unfinished.is_empty() { return current }
  _lock = @lock_to_apply()
  @load()
}

// Advances as far as these changes allow, but only if the state is still `seen`, which was loaded
// before they were read. Otherwise they have to be read again, since one may have been stopped,
// replaced and resumed meanwhile.
pub fn Store.commit(self, seen: State, arrived: Arrived, cutoff: Moment) {
  // The record files are only given writes that have been committed, here or in recovery.
  claim before Store.finish(_, writes) {
    last Store.update returned saved and writes == saved.unfinished
  }

  // It only advances the state that was seen, and by just the changes that it was given.
  claim before State.advance(current, given, _) { current == seen and identical(given, arrived) }

  // It only succeeds once the record files have the writes of its own commit.
  claim if succeeds {
    after State.advance(_, _, _) returned _ { Store.finish returned _ }
  }

  _lock = @lock_to_apply()

  // A signal waits for this, so that a clean shutdown leaves nothing to recover.
  tasks.uncanceled(forever, () => {
    committed = @update((edit current) => if current == seen { current.advance(arrived, cutoff) })
    @finish(committed.unfinished)
  })
}

// Saves all of these orders or none of them. With no orders, it holds every stream where it is.
// This doesn't take the lock on records/, so neither a long commit nor a slow reader can make one
// late.
pub fn Store.stop(self, orders: [StopOrder]) -> State {
  claim if succeeds {
    every order in orders { result.stops.has(order) }
  }

  claim if succeeds and orders.is_empty() {
    every stream: Stream { result.stops.has(:before(result.applied.next_in(stream))) }
  }

  // There's just one save, so neither a kill nor a commit can come between two of the orders.
  claim Store.update.calls.size <= 1

  @update((edit current) => if orders.is_empty() {
    current.stop_here()
  } else {
    current.stop(orders)
  })
}

pub fn Store.resume(self) { _ = @update((edit current) => current.resume()) }

// Like a stop order, neither this nor an approval takes the lock on records/.
pub fn Store.set_limit(self, allowance: Allowance?) -> State {
  claim if succeeds { result.limit?.allowance == allowance }
  claim never uses io.lock

  @update((edit current) => current.set_limit(allowance))
}

pub fn Store.approve(self, last: ChangeId, found: Summaries) -> State {
  claim before State.approve(_, through, given) { through == last and identical(given, found) }
  claim never uses io.lock

  @update((edit current) => current.approve(last, found))
}

// Makes this copy the main one, at the positions that it has. `survey` finds the changes beyond a
// point. Commits may go on meanwhile, so `describe` is given the very state that's promoted, which
// may include some of them. Neither is called if the copy has been promoted already.
pub fn Store.promote<E>(
  self,
  survey: fn(Point) -> Survey fails E,
  describe: readonly fn(Survey, State) -> Promotion,
) -> State {
  // It only succeeds once a promotion has been saved.
  claim if succeeds {
    last Store.update returned saved and saved == result and saved.promotion is not none
  }

  // It only promotes once it has found every stream's folder of records, and has never missed one.
  claim before State.promote(_, _) {
    every stream: Stream {
      any io.stat(path) returned found { path == @folder_of(stream) and found?.kind == :folder }
    }
  }

  claim before State.promote(_, _) {
    every io.stat(path) returned found {
      found?.kind == :folder or every stream: Stream { path != @folder_of(stream) }
    }
  }

  // It only waits for the lock a moment at a time, and only waits again if the state that it has
  // just read has a commit to finish.
  claim before io.lock(_, wait, _) { wait <= 100ms }
  claim before io.lock(_, _, _) {
    after io.lock(_, _, _) failed _ { Store.decode called }
  }

  claim before io.lock(_, _, _) {
    io.lock never called or (last Store.decode returned found and not found.unfinished.is_empty())
  }

  // The folders are checked before any recovery, and again after the survey, which can take long.
  if @load().promotion is none { @check_record_folders() }

  // Without the lock, an applier may save a commit during the survey. The promotion can't be saved
  // until that's finished, so it then goes round again.
  loop {
    invariant io.lock never called
      or (last Store.decode returned found and not found.unfinished.is_empty())

    // If the lock can be had, it keeps a busy applier from starting another commit.
    _lock = @lock_unless_finished()
    seen = @load()
    saved = if seen.promotion is none {
      @try_first_promotion(seen.applied, survey(seen.applied), describe)
    } else {
      @repeat_promotion()
    }

    if saved.promotion is not none { return saved }
  }
}

// `survey` has the changes beyond `from`. This leaves the state as it is if another promotion has
// come first, or there's now a commit to finish.
fn Store.try_first_promotion(
  self,
  from: Point,
  survey: Survey,
  describe: readonly fn(Survey, State) -> Promotion,
) -> State {
  @check_record_folders()
  @update((edit current) => if current.can_be_promoted() {
    if not current.applied.covers(from) { fail @taken_back() }
    current.promote(describe(survey, current))
  })
}

// Saves an earlier promotion again, since its run may have ended before it was durable.
fn Store.repeat_promotion(self) -> State {
  @update((edit current) => if current.can_be_promoted() { fail @taken_back() })
}

// No command takes the state back, so someone has put an older file in its place.
fn Store.taken_back(self) -> error.Error { @damaged("something has taken it back") }

fn Store.check_record_folders(self) {
  for stream in Stream.all {
    folder = @folder_of(stream)
    if io.stat(folder)?.kind != :folder {
      fail error.other(
        "{folder.display()} is missing or isn't a folder, so the copy wasn't promoted"
      )
    }
  }
}

// Writes the positions and then every record, as lines of JSON. They're all from the same commit.
pub fn Store.export(self, add: fn([u8]) fails io.Error) {
  _lock = @lock_and_recover(quiet_wait, () => {})
  add("\{\"applied\":{json.encode(@load().applied)}}\n")
  for stream in Stream.all {
    for name in io.list_names(@folder_of(stream)) {
      key = Key.of(name.strip_suffix(".json") else continue) else continue
      file = @record_file(stream, key)
      value = json.decode<json.RawJson>(io.read(file)) catch json.Error(_) {
        fail error.other("{file.display()} isn't JSON")
      }

      add("{json.object().put("stream", stream).put("key", key).put("value", value).finish()}\n")
    }
  }
}

// Gives up if the copy is promoted, so that a stalled export doesn't keep an applier from ending.
fn Store.lock_to_apply(self) -> io.Lock {
  @lock_and_recover(quiet_wait, () => @load().check_is_standby())
}

type NothingToFinish {}

// Returns none if another has the lock but there's no commit to finish. That can come about during
// the wait, as when an export finishes the commit and then stalls.
fn Store.lock_unless_finished(self) -> io.Lock? {
  @lock_and_recover(promotion_try_time, () => {
    if @load().unfinished.is_empty() { fail NothingToFinish {} }
  }) catch NothingToFinish(_) {
    return none
  }
}

// While the result is held, nobody else moves the positions or changes the record files.
// `between_tries` can end the wait by failing.
fn Store.lock_and_recover<E>(self, try_time: Duration, between_tries: fn() fails E) -> io.Lock {
  if not io.exists(@state_file()) { fail @not_made() }
  began = Clock.monotonic()
  var has_said = false
  loop {
    if @try_lock_and_recover(try_time) is some(lock) { return lock }
    if not has_said and Clock.monotonic() - began >= quiet_wait {
      Log.line("waiting for the lock on {@records_folder().display()}, which an export may have")
      has_said = true
    }

    between_tries()
  }
}

// Returns none if another has the lock for all of `wait`.
fn Store.try_lock_and_recover(self, wait: Duration) -> io.Lock? {
  claim before Store.finish(_, writes) {
    last Store.update returned saved and writes == saved.unfinished
  }

  // It only returns the lock if there was nothing to finish, or that has been finished.
  claim if succeeds and result is not none {
    Store.finish returned _ or (last Store.load returned found and found.unfinished.is_empty())
  }

  lock = io.lock("{@records_folder()}/", wait) catch io.Error { reason: :busy, .. } { return none }

  if not @load().unfinished.is_empty() {
    committed = @load_durable()
    for stream in Stream.all { _ = file_changes.remove_temps(@folder_of(stream)) }
    @finish(committed.unfinished)
  }

  lock
}

// Only the last write to each record is made, so repeating this never takes a record back.
fn Store.finish(self, writes: [Write]) {
  claim never uses files except [io.save, io.remove, io.sync_all, Store.update]

  // A record file is only ever given its last write.
  claim before io.save(file, contents, _) {
    any at, write in writes {
      is_last(writes, at)
        and file == @record_file(write.stream, write.key)
        and write.value is some(value)
        and contents == "{value}\n".bytes
    }
  }

  claim before io.remove(file, _) {
    any at, write in writes {
      is_last(writes, at) and file == @record_file(write.stream, write.key) and write.value is none
    }
  }

  // Every record has had its last write by the time of the sync, which leaves none of them out.
  claim before io.sync_all(synced) {
    every at, write in writes {
      if is_last(writes, at) { @is_made(write, synced) }
    }
  }

  claim before io.sync_all(synced) {
    every stream: Stream { synced.has(@folder_of(stream)) }
  }

  // The state only forgets the writes once they've been synced, and none is made after that.
  claim before Store.update(_, _) { io.sync_all returned _ }
  claim before io.save(_, _, _) { io.sync_all never called }
  claim before io.remove(_, _) { io.sync_all never called }
  claim if succeeds { Store.update returned _ }

  var done = Set<(Stream, Key)>(), to_sync = List<Path>()
  for at, write in reverse writes {
    invariant every stream: Stream, key: Key {
      if done.has((stream, key)) {
        any later in at..writes.size { writes[later].stream == stream and writes[later].key == key }
      }
    }

    invariant every later in at..writes.size { done.has((writes[later].stream, writes[later].key)) }

    if not done.add((write.stream, write.key)) { continue }
    file = @record_file(write.stream, write.key)
    if write.value is some(value) {
      io.save(file, "{value}\n", durable: false)
      to_sync.push(file)
    } else {
      io.remove(file, durable: false)
    }
  }

  for stream in Stream.all { to_sync.push(@folder_of(stream)) }
  io.sync_all(to_sync)
  _ = @update((edit current) => current.finish())
}

// No later write is to the same record.
spec fn is_last(writes: [Write], at: Int) -> Bool {
  0 <= at < writes.size and every later in at + 1..writes.size {
    writes[later].stream != writes[at].stream or writes[later].key != writes[at].key
  }
}

// The record's file has been removed, or else it has been saved and is among those to be synced.
spec fn Store.is_made(self, write: Write, to_sync: [Path]) -> Bool {
  file = @record_file(write.stream, write.key)
  if write.value is some(value) {
    to_sync.has(file) and any io.save(saved, contents, _) returned _ {
      saved == file and contents == "{value}\n".bytes
    }
  } else {
    any io.remove(removed, _) returned _ { removed == file }
  }
}
