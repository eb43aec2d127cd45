// Helpers for the tests that run the real main on a simulated machine. Its standby is in s/, and
// its clock starts just after 09:00 on 2027-03-01.
import io
import server/scenarios {
  CommandResult, HostProcess, main_host, read_file, run_command, start_command, wait, write_file,
}
import ./main

pub fn on_empty_machine(scene: fn()) { scenarios.run(main.main, autostart: false, scene) }

pub fn with_standby(scene: fn()) {
  on_empty_machine(() => {
    _ = output_of("init s")
    scene()
  })
}

// Runs a command that has to succeed, and returns what it prints.
pub fn output_of(command: Str) -> Text {
  result = run_command(command)
  expect (result.exit_code, result.stderr) == (0, "")
  result.stdout
}

pub fn refusal(message: Str) -> CommandResult {
  CommandResult { exit_code: 1, stderr: "standby: {message}\n" }
}

pub fn too_late(change: Str) -> CommandResult {
  refusal(
    "the order to stop before {change} is too late, so no order was saved. "
      + "With no option, stop holds the standby here"
  )
}

// Runs a command that has to be refused, and to leave the state as it was.
pub fn expect_refusal(command: Str, message: Str) {
  saved = read_file("s/state.json")
  expect run_command(command) == refusal(message) and read_file("s/state.json") == saved
}

// Runs apply, and returns the positions that it reaches.
pub fn apply(options: Str = "", exit_code: Int = 0) -> Text {
  result = run_command("apply s {options}")
  expect result.exit_code == exit_code
  positions_in(result)
}

// Returns the positions that an apply printed.
pub fn positions_in(result: CommandResult) -> Text {
  expect result.stderr == ""
  result.stdout.lines()[0].trim_prefix("applied ")
}

// Puts a change in the inbox. `needs` and `put` are the insides of their JSON objects.
pub fn ship(
  name: Str,
  at: Str = "07:00",
  on: Str = "2027-03-01",
  needs: Str = "",
  put: Str = "",
  delete: Str = "",
) {
  (stream, number) = name.cut('-')
  write_file(
    "s/inbox/{name}.json",
    "\{\"stream\":\"{stream}\",\"number\":{number else ""},\"time\":\"{on}T{at}:00Z\","
      + "\"needs\":\{{needs}},\"put\":\{{put}},\"delete\":[{delete}]}",
  )
}

// A day that's long past on this machine.
pub const last_may = "2026-05-04"

pub fn record(name: Str) -> Text? { read_file("s/records/{name}.json") }

// One change has been applied, and the next commit replaces, deletes and adds a record.
pub fn with_commit_waiting(scene: fn()) {
  with_standby(() => {
    ship("policies-1", put: `"P-1":"old","P-2":"old"`)
    _ = apply()
    ship("policies-2", needs: `"claims":1`, put: `"P-1":"new"`, delete: `"P-2"`)
    ship("claims-1", needs: `"policies":2`, put: `"C-1":"new"`)
    scene()
  })
}

// Saves that commit, which can't be finished in the record files until `meanwhile` is done.
pub fn while_commit_is_stuck(meanwhile: fn()) {
  write_file("s/records/claims/C-1.json/in-the-way", "")
  expect run_command("apply s").exit_code == 1
  meanwhile()
  main_host().run_function(() => io.remove_tree("s/records/claims/C-1.json"))
}

// Saves that commit, but leaves it unfinished in the record files.
pub fn interrupt_commit() {
  while_commit_is_stuck(() => {})
}

// Each stream has one change applied, and one record. `rest` has the state's other fields. It's
// written out by hand, so these tests also show that what earlier releases saved still opens.
pub fn with_saved_standby(delay: Duration, rest: Str, scene: fn()) {
  on_empty_machine(() => {
    write_file(
      "s/state.json",
      "\{\"delay\":{delay.ms()},"
        + `"applied":{"policies":1,"claims":1,"payments":1},`
        + `"newest":"2026-05-04T09:02:00.000Z","stops":[],"resumes":0,`
        + "{rest}}",
    )
    write_file("s/records/policies/P-1.json", `{"holder":"Ada"}`)
    write_file("s/records/claims/C-1.json", `{"cents":100}`)
    write_file("s/records/payments/Y-1.json", `{"cents":100}`)
    scene()
  })
}

// That standby has nothing else in its state, as one from before the deletion limit.
pub fn with_old_standby(scene: fn()) { with_saved_standby(1h, `"unfinished":[]`, scene) }

// A reader has the lock on records/ until `meanwhile` is done, as a stalled export would.
pub fn behind_reader<R>(meanwhile: fn() -> R) -> R {
  var lock: io.Lock? = main_host().run_function(() => io.lock("s/records/"))
  outcome = meanwhile()
  main_host().run_function(() => { lock = none })
  outcome
}

// Starts a command while a reader has the lock on records/, and keeps it until `meanwhile` is done.
pub fn start_behind_reader(command: Str, meanwhile: fn()) -> HostProcess {
  behind_reader(() => {
    process = start_command(command)
    wait(1s)
    meanwhile()
    process
  })
}

pub fn with_limit(allowance: Int, scene: fn()) {
  with_standby(() => {
    _ = output_of("limit s --deletes {allowance}")
    scene()
  })
}

// Returns what `status` says last of each unapplied change.
pub fn reasons() -> List<Text> {
  listed = run_command("status s").stdout
    .lines()
    .filter(line => line.contains(": made "))
    .map(line => copy line)
  listed.map(line => copy line.split_text(", ").last() else panic("a line has a part"))
}
