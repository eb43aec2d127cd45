// These tests run the real main on a simulated machine.
import server/scenarios {
  CommandResult, check_all_or_nothing, power_loss, read_file, run_command, write_file,
}
import ./scene { on_empty_machine, output_of, refusal, ship, with_commit_waiting, with_standby }

with scenarios

test "a new standby is an hour behind, unless it's given another delay" {
  on_empty_machine(() => {
    expect output_of("init a") == "" and output_of("init b --delay 90s") == ""
    expect output_of("status a")
      == "standby, 3600s behind\napplied policies-0 claims-0 payments-0\n"
    expect output_of("status b").starts_with("standby, 90s behind\n")
    expect run_command("init c --delay=-1s").exit_code == 2
  })
}

test "init leaves an existing standby alone, and refuses a folder that has records" {
  on_empty_machine(() => {
    _ = output_of("init a")
    expect run_command("init a --delay 0s") == refusal(`"a" is already a standby`)
    expect output_of("status a").starts_with("standby, 3600s behind\n")

    write_file("b/records/claims/C-1.json", "1\n")
    expect run_command("init b") == refusal(`"b/records/claims" isn't empty`)
    expect run_command("status b") == refusal(`"b" isn't a standby, since it has no state.json`)
  })
}

test "whatever fails, init makes a whole standby or none" {
  on_empty_machine(() => check_all_or_nothing("init s", reads: ["status s"]))
}

test "init refuses a second --delay, and makes nothing" {
  on_empty_machine(() => {
    expect run_command("init s --delay 2h --delay {each("0s", "2h")}") == delay_given_twice()
    expect run_command("status s") == refusal(`"s" isn't a standby, since it has no state.json`)
  })
}

test "apply refuses a second --delay, and applies nothing" {
  with_commit_waiting(() => {
    before = output_of("export s")
    expect run_command("apply s --delay 2h --delay {each("0s", "2h")}") == delay_given_twice()
    expect output_of("export s") == before
  })
}

fn delay_given_twice() -> CommandResult {
  CommandResult { exit_code: 2, stderr: "standby: --delay was given twice (see --help)\n" }
}

test "status says why each change is waiting" {
  with_standby(() => {
    ship("policies-1")
    _ = scene.apply()
    _ = output_of("stop s --before policies-3")
    ship("policies-2", put: `"P-1":1,"P-2":2`)
    ship("policies-3", delete: `"P-1"`)
    ship("claims-1", needs: `"policies":3`)
    ship("claims-2")
    ship("claims-10", at: "08:30", needs: `"payments":9223372036854775807`)
    write_file("s/inbox/payments-2.json", `{"stream":"claims","number":2,"needs":{}}`)
    write_file("s/inbox/claims-03.json", "")
    write_file("s/inbox/.claims-3.json.part", "")
    expect output_of("status s") == """
      standby, 3600s behind
      applied policies-1 claims-0 payments-0
      stop before policies-3
      policies-2: made 2027-03-01T07:00:00.000Z, puts 2, deletes 0, ready
      policies-3: made 2027-03-01T07:00:00.000Z, puts 0, deletes 1, held by a stop order
      claims-1: made 2027-03-01T07:00:00.000Z, puts 0, deletes 0, needs policies-3
      claims-2: made 2027-03-01T07:00:00.000Z, puts 0, deletes 0, behind claims-1
      claims-3 to claims-9: missing
      claims-10: made 2027-03-01T08:30:00.000Z, puts 0, deletes 0, not due until 2027-03-01T09:30:00.000Z
      payments-1: missing
      payments-2: damaged ("time": is needed)
      payments-3 to payments-9223372036854775807: missing
      claims-03.json: not a change file's name

      """
  })
}

test "a change whose needs include its own number isn't said to wait for itself" {
  with_standby(() => {
    ship("claims-1", needs: `"claims":1,"payments":1`)
    ship("claims-2", needs: `"claims":2`)
    expect output_of("status s").ends_with("""
      claims-1: made 2027-03-01T07:00:00.000Z, puts 0, deletes 0, needs payments-1
      claims-2: made 2027-03-01T07:00:00.000Z, puts 0, deletes 0, behind claims-1
      payments-1: missing

      """)
  })
}

test "the highest number can be listed" {
  with_standby(() => {
    ship("claims-9223372036854775807")
    expect output_of("status s").contains("claims-1 to claims-9223372036854775806: missing")
  })
}

test "prune removes only the files that have been applied" {
  with_commit_waiting(() => {
    write_file("s/inbox/policies-01.json", "")
    expect output_of("prune s") == "removed 1 file\n"
    expect read_file("s/inbox/policies-1.json") is none
    expect read_file("s/inbox/policies-01.json") is not none
    expect scene.apply() == "policies-2 claims-1 payments-0"
  })
}

test "prune goes on past what it can't remove, and then names it" {
  with_standby(() => {
    for number in 1..=3 { ship("claims-{number}") }
    _ = scene.apply()
    scenarios.remove_file("s/inbox/claims-2.json")
    write_file("s/inbox/claims-2.json/kept", "")
    expect run_command("prune s") == CommandResult {
      exit_code: 1,
      stdout: "removed 2 files\n",
      stderr: "standby: \"s/inbox/claims-2.json\": the folder isn't empty\n",
    }

    expect read_file("s/inbox/claims-{each(1, 3)}.json") is none
    expect read_file("s/inbox/claims-2.json/kept") is not none
  })
}

test "whatever interrupts a commit, pruning afterward loses no change" {
  with_commit_waiting(() => {
    _ = simulate(() => run_command("apply s"))
    _ = output_of("prune s")
    power_loss()
    expect scene.apply() == "policies-2 claims-1 payments-0"
    expect scene.record("claims/C-1") == "\"new\"\n"
  })
}
