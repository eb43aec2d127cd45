// Approvals, through the real main.
import server/scenarios {
  CommandResult, becomes_true, check_all_or_nothing, check_concurrent, power_loss, read_file,
  run_command, start_command, wait, write_file,
}
import ./races { each_pause, race }
import ./scene {
  apply, expect_refusal, last_may, output_of, positions_in, reasons, record, ship, with_limit,
  with_old_standby, with_standby,
}

with scenarios

// The limit holds three changes, which have one, two and no deletions.
fn with_deletions_held(scene: fn()) {
  with_limit(0, () => {
    ship("claims-1", delete: `"C-1"`)
    ship("claims-2", delete: `"C-2","C-3"`)
    ship("claims-3", put: `"C-4":4`)
    scene()
  })
}

test "an approval applies nothing, outlasts a restart, and counts what was approved before" {
  with_deletions_held(() => {
    expect output_of("approve s claims-1") == "approved through claims-1, deletes 1\n"
    expect output_of("approve s claims-3") == "approved through claims-3, deletes 3\n"
    expect output_of("approve s claims-1") == "approved through claims-1, deletes 1\n"
    power_loss()
    expect output_of(each("status s", "promote s")).ends_with("""
      applied policies-0 claims-0 payments-0
      deletion limit 0 an hour
      claims-1: made 2027-03-01T07:00:00.000Z, puts 0, deletes 1 (approved), ready
      claims-2: made 2027-03-01T07:00:00.000Z, puts 0, deletes 2 (approved), ready
      claims-3: made 2027-03-01T07:00:00.000Z, puts 1, deletes 0, ready

      """)
  })
}

test "an approval lifts neither the delay nor a stop order" {
  with_deletions_held(() => {
    ship("claims-2", at: "08:30", delete: `"C-2"`)
    _ = output_of("stop s --before claims-1")
    _ = output_of("approve s claims-3")
    expect apply() == "policies-0 claims-0 payments-0"
    _ = output_of("resume s")
    expect apply() == "policies-0 claims-1 payments-0"
  })
}

test "an approval covers a change only while it has the same delete list" {
  other =
    each(`"C-2"`, `"C-3","C-2"`, `"C-2","C-9"`, `"C-2","C-3","C-3"`, `"C-2C","-3"`, `"C-2C-3"`)
  with_deletions_held(() => {
    _ = output_of("approve s claims-3")
    ship("claims-2", delete: other)
    expect apply(exit_code: 4) == "policies-0 claims-1 payments-0"
    ship("claims-2", at: "07:01", put: `"C-5":5`, delete: `"C-2", "C-3"`)
    expect apply() == "policies-0 claims-3 payments-0"
  })
}

test "only the last approval of a change counts, even if it had no deletions then" {
  with_deletions_held(() => {
    _ = output_of("approve s claims-1")
    ship("claims-1", delete: each("", `"C-9"`))
    _ = output_of("approve s claims-1")
    ship("claims-1", delete: `"C-1"`)
    expect apply(exit_code: 4) == "policies-0 claims-0 payments-0"
  })
}

test "another limit keeps the approvals, and --off forgets them" {
  with_deletions_held(() => {
    _ = output_of("approve s claims-2")
    _ = output_of("limit s --deletes 1")
    expect reasons() == ["ready", "ready", "ready"]
    _ = output_of("limit s --off")
    _ = output_of("limit s --deletes 1")
    expect reasons() == ["ready", "over the deletion limit", "behind claims-2"]
  })
}

test "an approved change adds neither its deletions nor its time to a tally" {
  is_applied_first = each(false, true)
  with_limit(1, () => {
    ship("claims-1", at: "05:00", delete: `"C-1"`)
    _ = apply()
    ship("claims-2", at: "07:00", delete: `"C-2","C-3"`)
    _ = output_of("approve s claims-2")
    if is_applied_first { _ = apply() }
    ship("claims-3", at: "05:59", delete: `"C-4"`)
    expect apply(exit_code: 4) == "policies-0 claims-2 payments-0"
    ship("claims-3", at: "07:00", delete: `"C-4"`)
    expect apply() == "policies-0 claims-3 payments-0"
  })
}

test "an approval that's refused says why, and saves nothing" {
  with_standby(() => {
    ship("claims-1")
    _ = apply()
    ship("claims-2", delete: `"C-1"`)
    expect_refusal("approve s claims-2", "there's no deletion limit, so nothing needs approval")
    _ = output_of("limit s --deletes 0")
    expect_refusal(
      "approve s claims-1",
      "claims-1 has been applied already, so nothing was approved",
    )

    write_file(
      "s/inbox/claims-4.json",
      `{"stream":"claims","number":7,"time":"2027-03-01T07:00:00Z","needs":{}}`,
    )
    expect_refusal(
      "approve s claims-{Int.max_value()}",
      "claims-3.json is missing, so nothing was approved",
    )
    ship("claims-3")
    expect_refusal(
      "approve s claims-5",
      "claims-4.json is damaged (it holds claims-7), so nothing was approved",
    )
    expect run_command("approve s {each("", "claims", "claims-0", "claims-2 claims-3")}").exit_code
      == 2
  })
}

test "an approval doesn't wait for a reader, and run notices it" {
  with_deletions_held(() => {
    _ = start_command("run s")
    wait(1s)
    scene.behind_reader(() => _ = output_of("approve s claims-1"))
    wait(2s)
    _ = output_of("approve s claims-2")
    expect becomes_true(1s, () => record("claims/C-4") == "4\n")
  })
}

test "whatever fails, an approval is saved whole or not at all" {
  with_deletions_held(() => check_all_or_nothing("approve s claims-3", reads: ["status s"]))
}

test "an approval isn't lost, and doesn't bring back a limit, when another command comes at once" {
  other = each("approve s claims-1", "limit s --off", "stop s --before claims-3")
  with_deletions_held(() => check_concurrent("approve s claims-2", other, reads: ["status s"]))
}

test "an approval that races a commit and a prune approves just what's left" {
  run_as_written()  // Other tests damage the inputs of these commands.
  pause = each_pause(60)
  with_deletions_held(() => {
    _ = output_of("limit s --deletes 1")
    (printed, positions) = race(
      pause,
      () => output_of("approve s claims-2"),
      _ => {
        positions = positions_in(run_command("apply s"))
        _ = output_of("prune s")
        positions
      },
    )

    deletes = if positions == "policies-0 claims-1 payments-0" { 2 } else { 3 }
    expect printed == "approved through claims-2, deletes {deletes}\n"
    expect apply() == "policies-0 claims-3 payments-0"
  })
}

test "deletions that a commit has read never arrive on the approval of others" {
  run_as_written()  // Other tests damage the inputs of these commands.
  pause = each_pause(200)
  with_limit(0, () => {
    ship("claims-1", put: `"C-1":1,"C-2":2`)
    ship("claims-2", delete: `"C-1"`)
    (_, approval) = race(
      pause,
      () => positions_in(run_command("apply s")),
      _ => {
        ship("claims-2", delete: `"C-2"`)
        output_of("approve s claims-2")
      },
    )

    _ = apply(exit_code: if approval is none { 4 } else { 0 })
    expect record("claims/C-1") == "1\n"
      and (record("claims/C-2") is none) == (approval is not none)
  })
}

// Runs a command that has to exit with 4, and returns what it prints.
fn alarm_of(command: Str) -> Text {
  result = run_command(command)
  expect (result.exit_code, result.stderr) == (4, "")
  result.stdout
}

test "a standby from before the limit is limited, held, pruned and approved" {
  with_old_standby(() => {
    write_file("s/records/claims/C-2.json", `{"cents":200}`)
    write_file("s/records/claims/C-3.json", `{"cents":300}`)
    write_file("s/records/claims/C-4.json", `{"cents":400}`)
    ship("claims-2", at: "09:10", on: last_may, delete: `"C-1"`)
    ship("claims-3", at: "09:20", on: last_may, delete: `"C-2"`)
    ship("claims-4", at: "10:10", on: last_may, delete: `"C-3"`)
    ship("claims-5", at: "10:15", on: last_may, delete: `"C-4"`)
    ship("claims-6", at: "10:16", on: last_may, put: `"C-6": {"cents": 600}`)
    ship("policies-2", at: "10:15", on: last_may, delete: `"P-1", "P-9"`)
    ship(
      "payments-2",
      at: "10:17",
      on: last_may,
      needs: `"claims": 5`,
      put: `"Y-2": {"cents": 200}`,
    )
    expect output_of("limit s --deletes 2") == """
      standby, 3600s behind
      applied policies-1 claims-1 payments-1
      deletion limit 2 an hour

      """

    expect alarm_of("apply s") == """
      applied policies-2 claims-4 payments-1
      policies: waiting for policies-3, which is missing
      claims: waiting for claims-5, which is over the deletion limit
      payments: waiting for claims-5, which is over the deletion limit

      """

    expect output_of("prune s") == "removed 4 files\n"

    expect output_of("approve s claims-6") == "approved through claims-6, deletes 1\n"

    ship("claims-5", at: "10:15", on: last_may, delete: `"C-9"`)
    expect alarm_of("apply s --delay 0s") == """
      applied policies-2 claims-4 payments-1
      policies: waiting for policies-3, which is missing
      claims: waiting for claims-5, which is over the deletion limit
      payments: waiting for claims-5, which is over the deletion limit

      """

    ship("claims-5", at: "10:15", on: last_may, delete: `"C-4", "C-8", "C-9"`)
    expect output_of("approve s claims-5") == "approved through claims-5, deletes 3\n"

    ship("claims-7", at: "10:20", on: last_may, delete: `"C-6"`)
    ship("claims-8", at: "08:00", on: last_may, delete: `"C-7"`)
    ship("claims-10", at: "11:20", on: last_may, delete: `"C-10", "C-11"`)
    expect_refusal("approve s claims-10", "claims-9.json is missing, so nothing was approved")

    ship("policies-3", at: "00:00", on: "2099-01-01", delete: `"P-2", "P-3", "P-4"`)
    expect alarm_of("status s") == """
      standby, 3600s behind
      applied policies-2 claims-4 payments-1
      deletion limit 2 an hour
      policies-3: made 2099-01-01T00:00:00.000Z, puts 0, deletes 3, over the deletion limit
      claims-5: made 2026-05-04T10:15:00.000Z, puts 0, deletes 3 (approved), ready
      claims-6: made 2026-05-04T10:16:00.000Z, puts 1, deletes 0, ready
      claims-7: made 2026-05-04T10:20:00.000Z, puts 0, deletes 1, ready
      claims-8: made 2026-05-04T08:00:00.000Z, puts 0, deletes 1, over the deletion limit
      claims-9: missing
      claims-10: made 2026-05-04T11:20:00.000Z, puts 0, deletes 2, behind claims-8
      payments-2: made 2026-05-04T10:17:00.000Z, puts 1, deletes 0, ready

      """
  })
}
