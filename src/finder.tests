// Stopping a deletion by naming its record, through the real main.
import io
import server/scenarios {
  CommandResult, check_all_or_nothing, check_concurrent, main_host, power_loss, read_file,
  run_command, write_file,
}
import ./races { Pause, each_pause, race }
import ./scene {
  apply, expect_refusal, last_may, output_of, record, refusal, ship, too_late, with_limit,
  with_old_standby, with_standby,
}

with scenarios

// Runs a stop that has to succeed, and returns the orders that it lists.
fn orders_after(options: Str) -> List<Text> {
  output_of("stop s {options}")
    .lines()
    .filter(line => line.starts_with("stop "))
    .map(line => copy line)
}

// P-1 has been deleted once and put back. Now it's about to be deleted again, and so is C-1.
fn with_deletions_waiting(scene: fn()) {
  with_standby(() => {
    ship("policies-1", delete: `"P-1","P-0"`)
    ship("policies-2", put: `"P-1":1`)
    _ = apply()
    ship("policies-3", put: `"P-2":2`)
    ship("policies-4", delete: `"P-2","P-1"`)
    ship("claims-1", delete: `"C-1"`)
    scene()
  })
}

test "the order is listed, kept and lifted like one from --before" {
  option = each("--deleting policies/P-1", "--before policies-4")
  with_deletions_waiting(() => {
    expect output_of("stop s {option}")
      == "standby, 3600s behind\napplied policies-2 claims-0 payments-0\nstop before policies-4\n"
    power_loss()
    expect apply() == "policies-3 claims-1 payments-0" and record("policies/P-1") == "1\n"

    // It's an order on the change, whatever becomes of its file.
    ship("policies-4", delete: `"P-2"`)
    expect apply() == "policies-3 claims-1 payments-0"
    _ = output_of("resume s")
    expect apply() == "policies-4 claims-1 payments-0"
  })
}

test "only a deletion of that very key in that stream counts" {
  with_standby(() => {
    ship("claims-1", delete: `"P-1"`)
    ship("policies-1", put: `"P-1":1,"P-2":{"delete":["P-1"]}`)
    ship("policies-2", delete: `"P-10","p-1","P-","P-1.json","XP-1"`)
    expect_refusal("stop s --deleting policies/P-1", "no waiting change deletes policies/P-1")
    ship("policies-3", delete: `"P\u002d1"`)
    expect orders_after("--deleting policies/P-1") == ["stop before policies-3"]
  })
}

test "the first deletion is the one with the lowest number, even beyond a gap or a damaged file" {
  with_standby(() => {
    ship("claims-2", put: `"C-1":1`, delete: `"C-1"`)
    write_file("s/inbox/claims-3.json/inside", "")
    ship("claims-04", delete: `"C-1"`)
    ship("claims-9", at: "07:30", delete: `"C-1","C-1"`)
    ship("claims-10", delete: `"C-1"`)
    ship("claims-{Int.max_value()}", delete: `"C-1","C-2"`)
    result = run_command("stop s --deleting claims/C-1 --deleting claims/C-2")
    expect result.exit_code == 0 and result.stdout.ends_with("payments-0\nstop before claims-1\n")
    expect result.stderr.lines().map(line => copy line.cut(',').0)
      == ["claims-9 deletes claims/C-1", "claims-{Int.max_value()} deletes claims/C-2"]
  })
}

test "a deletion is found whether it's due, held or approved" {
  at = each("07:00", "23:00")
  command = each("limit s --deletes 0", "approve s claims-2", "stop s --before claims-1")
  with_limit(0, () => {
    ship("claims-1")
    ship("claims-2", at, needs: `"payments":1`, delete: `"C-1"`)
    _ = output_of(command)
    expect orders_after("--deleting claims/C-1").last() == "stop before claims-2"
  })
}

test "orders are saved in the order given, and listed once each" {
  with_deletions_waiting(() => {
    ship("payments-1", delete: `"Y-1"`)
    _ = output_of("stop s --before payments-1")
    records = ["claims/C-1", "policies/P-1", "payments/Y-1", "policies/P-2", "claims/C-1"]
    expect orders_after(records.map(name => "--deleting {name}").join(" "))
      == ["stop before payments-1", "stop before claims-1", "stop before policies-4"]
  })
}

test "if a record has no waiting deletion, the first such is named and nothing is saved" {
  name = each("payments/Y-1", "policies/P-0", "claims/{"k".repeat(250)}")
  with_deletions_waiting(
    () => expect_refusal(
      "stop s --deleting policies/P-1 --deleting {name} --deleting policies/P-9",
      "no waiting change deletes {name}",
    )
  )
}

test "a value that names no record is a wrong command line, and so is another kind of order" {
  options = each(
    "--deleting",
    "--deleting P-1",
    "--deleting policies/P-1 --deleting policies/../P-1",
    "--deleting policies/P-1 claims/C-1",
    "--deleting policies/P-1 --before claims-1",
    "--at 2027-03-01T08:00:00Z --deleting policies/P-1",
  )

  with_deletions_waiting(() => {
    saved = read_file("s/state.json")
    expect run_command("stop s {options}").exit_code == 2 and read_file("s/state.json") == saved
  })
}

test "after a promotion it's refused for that reason, whether or not there's a deletion" {
  with_deletions_waiting(() => {
    _ = output_of("promote s")
    expect_refusal(
      "stop s --deleting policies/{each("P-1", "P-9")}",
      "this copy has been promoted, and is no longer a standby",
    )
  })
}

test "a missing inbox isn't taken for one with no deletion" {
  with_standby(() => {
    main_host().run_function(() => io.remove("s/inbox"))
    expect_refusal("stop s --deleting claims/C-1", `"s/inbox": no such file or folder`)
  })
}

test "it doesn't wait for a reader, and holds a commit that's waiting for one" {
  with_deletions_waiting(() => {
    process = scene.start_behind_reader("apply s", () => {
      expect orders_after("--deleting policies/P-1") == ["stop before policies-4"]
    })

    expect process.wait_for_exit(5s) == 0
    expect apply() == "policies-3 claims-1 payments-0"
  })
}

test "it leaves an unfinished commit alone, and can't stop that commit's deletion" {
  scene.with_commit_waiting(() => {
    scene.interrupt_commit()
    ship("claims-2", delete: `"C-1"`)
    expect_refusal("stop s --deleting policies/P-2", "no waiting change deletes policies/P-2")
    expect orders_after("--deleting claims/C-1") == ["stop before claims-2"]
    expect record("claims/C-1") is none
  })
}

test "whatever fails, all of the first deletions are stopped or none is" {
  with_deletions_waiting(() => {
    ship("policies-5", delete: `"P-1"`)  // A failed read mustn't move the order here.
    check_all_or_nothing("stop s --deleting policies/P-1 --deleting claims/C-1", reads: [
      "status s",
    ])
  })
}

test "no order is lost when another comes at once" {
  other = each("stop s --deleting claims/C-1", "stop s --before payments-1", "resume s")
  with_deletions_waiting(() => {
    check_concurrent("stop s --deleting policies/P-1", other, reads: ["status s"])
  })
}

// Runs other commands just before one of a stop's file operations. Returns the stop's result, and
// whether they came before it had saved anything.
fn race_stop(options: Str, pause: Pause, others: [Str]) -> (CommandResult, Bool) {
  (result, came_first) = race(
    pause,
    () => run_command("stop s {options}"),
    _ => {
      printed = others.map(command => output_of(command)).join("")
      not printed.contains("held by a stop order")
    },
  )

  (result, came_first == true)
}

// A stop begins with the file operation that opens the state. A later one opens its first change.
const opens_state = 1
const opens_change = 5

test "a search that races a commit is either obeyed or refused" {
  run_as_written()  // Other tests damage the inputs of these commands.
  pause = each_pause(60)
  is_pruned = each(false, true)
  with_deletions_waiting(() => {
    ship("payments-1", at: "08:30", delete: `"Y-1"`)
    others: List<Str> = if is_pruned { ["apply s", "prune s"] } else { ["apply s"] }
    (result, was_passed) =
      race_stop("--deleting payments/Y-1 --deleting policies/P-1", pause, others)
    if was_passed {
      expect not output_of("status s").contains("stop")
      if pause.operation == opens_state {
        expect result == refusal("no waiting change deletes policies/P-1")
      } else {
        has_gap = is_pruned and pause.operation <= opens_change
        expect result == too_late(if has_gap { "policies-3" } else { "policies-4" })
      }
    } else {
      expect result.exit_code == 0
      expect apply("--delay 0s") == "policies-3 claims-1 payments-0"
    }
  })
}

test "a search isn't upset when earlier changes are applied, unless they go before it reads them" {
  run_as_written()  // Other tests damage the inputs of these commands.
  pause = each_pause(60)
  is_pruned = each(false, true)
  with_deletions_waiting(() => {
    ship("policies-4", at: "08:30", delete: `"P-1"`)
    others: List<Str> = if is_pruned { ["apply s", "prune s"] } else { ["apply s"] }
    (result, _) = race_stop("--deleting policies/P-1", pause, others)
    if is_pruned and opens_state < pause.operation <= opens_change {
      expect result == too_late("policies-3") and not output_of("status s").contains("stop")
    } else {
      expect result.exit_code == 0 and result.stdout.ends_with("\nstop before policies-4\n")
    }
  })
}

test "a deletion that's applied and pruned under the search makes it too late" {
  run_as_written()  // Other tests damage the inputs of these commands.
  pause = each_pause(60)
  later = each(none, some(`"P-1"`), some(`"P-2"`))
  with_standby(() => {
    ship("policies-1", put: `"P-1":1`)
    _ = apply()
    ship("policies-2", delete: `"P-1"`)
    if later is some(delete) { ship("policies-3", at: "23:00", delete: delete) }

    (result, _) = race_stop("--deleting policies/P-1", pause, ["apply s", "prune s"])
    if record("policies/P-1") is not none {
      expect result.exit_code == 0 and result.stdout.ends_with("\nstop before policies-2\n")
    } else if pause.operation > opens_state {
      expect result == too_late("policies-2") and not output_of("status s").contains("stop")
    } else if later == `"P-1"` {
      expect result.exit_code == 0 and result.stdout.ends_with("\nstop before policies-3\n")
    } else {
      expect result == refusal("no waiting change deletes policies/P-1")
    }
  })
}

test "a gap that's filled and passed under the search makes it too late, whatever else is asked" {
  run_as_written()  // Other tests damage the inputs of these commands.
  pause = each_pause(60, first: opens_state + 1)
  other = each("", "--deleting claims/C-9")
  with_standby(() => {
    ship("policies-2", at: "23:00", delete: `"P-1"`)
    (result, reached) = race(
      pause,
      () => run_command("stop s {other} --deleting policies/P-1"),
      _ => {
        ship("policies-1", delete: `"P-1"`)
        positions = apply()
        _ = output_of("prune s")
        positions
      },
    )

    if reached == "policies-1 claims-0 payments-0" {
      expect result == too_late("policies-1")
      expect not output_of("status s").contains("stop")
    } else if other == "" {
      expect result.exit_code == 0 and result.stdout.ends_with("\nstop before policies-1\n")
    } else {
      expect result == refusal("no waiting change deletes claims/C-9")
    }
  })
}

test "a deletion that lands in a gap after the search is stopped too" {
  with_old_standby(() => {
    ship("policies-2", at: "09:10", on: last_may, put: `"P-2": {"holder": "Bo"}`)
    ship("policies-5", at: "09:10", on: last_may, delete: `"P-1"`)
    write_file("s/inbox/claims-2.json", `{"stream": "claims", "num`)
    ship("claims-3", at: "09:10", on: last_may, delete: `"C-1"`)
    ship("payments-2", at: "09:10", on: last_may, delete: `"Y-1"`)
    ship("payments-4", at: "09:10", on: last_may, put: `"Y-4": {"cents": 400}`)

    state =
      "standby, 3600s behind\napplied policies-1 claims-1 payments-1\nstop before policies-3\n"
    expect run_command("stop s --deleting policies/P-1") == CommandResult {
      exit_code: 0,
      stdout: state,
      stderr: "policies-5 deletes policies/P-1, but the order is before policies-3, "
        + "which is missing or damaged and may delete it too\n",
    }

    expect_refusal(
      "stop s --deleting payments/Y-1 --deleting claims/C-9",
      "no waiting change deletes claims/C-9, but claims-2 is missing or damaged",
    )
    expect run_command("stop s --deleting claims/C-1 --deleting payments/Y-1") == CommandResult {
      exit_code: 0,
      stdout: "{state}stop before claims-2\nstop before payments-2\n",
      stderr: "claims-3 deletes claims/C-1, but the order is before claims-2, "
        + "which is missing or damaged and may delete it too\n",
    }

    ship("policies-3", at: "09:10", on: last_may, delete: `"P-1"`)
    ship("claims-2", at: "09:10", on: last_may, delete: `"C-1"`)
    expect output_of("apply s") == """
      applied policies-2 claims-1 payments-1
      policies: waiting for policies-3, which is held by a stop order
      claims: waiting for claims-2, which is held by a stop order
      payments: waiting for payments-2, which is held by a stop order

      """

    expect output_of("export s") == """
      \{"applied":\{"policies":2,"claims":1,"payments":1}}
      \{"stream":"policies","key":"P-1","value":\{"holder":"Ada"}}
      \{"stream":"policies","key":"P-2","value":\{"holder":"Bo"}}
      \{"stream":"claims","key":"C-1","value":\{"cents":100}}
      \{"stream":"payments","key":"Y-1","value":\{"cents":100}}

      """
  })
}

test "a standby with a backlog has its deletions stopped by their records" {
  with_old_standby(() => {
    write_file("s/records/policies/P-10.json", `{"holder":"Bo"}`)
    ship("policies-2", at: "09:10", on: last_may, put: `"P-1": {"holder": "Ada Lee"}`)
    ship("policies-3", at: "09:20", on: last_may, delete: `"P-10"`)
    ship("policies-4", at: "09:30", on: last_may, delete: `"P-3", "P-1"`)
    ship(
      "policies-5",
      at: "09:40",
      on: last_may,
      put: `"P-1": {"holder": "Cy"}, "P-5": {"holder": "Di"}`,
    )
    ship("policies-6", at: "09:50", on: last_may, delete: `"P-1"`)
    ship("claims-2", at: "09:05", on: last_may, delete: `"P-1"`)
    ship(
      "claims-3",
      at: "09:35",
      on: last_may,
      needs: `"policies": 4`,
      put: `"C-3": {"cents": 300}`,
    )
    ship("claims-4", at: "00:00", on: "2999-01-01", delete: `"C-1", "P-5"`)
    ship(
      "payments-2",
      at: "09:15",
      on: last_may,
      needs: `"claims": 2`,
      put: `"Y-2": {"cents": 200}`,
    )
    expect output_of("stop s --deleting policies/P-1") == """
      standby, 3600s behind
      applied policies-1 claims-1 payments-1
      stop before policies-4

      """

    expect output_of("apply s") == """
      applied policies-3 claims-2 payments-2
      policies: waiting for policies-4, which is held by a stop order
      claims: waiting for policies-4, which is held by a stop order
      payments: waiting for payments-3, which is missing

      """

    expect_refusal(
      "stop s --deleting claims/C-1 --deleting policies/P-10",
      "no waiting change deletes policies/P-10",
    )
    expect_refusal("stop s --deleting policies/P-5", "no waiting change deletes policies/P-5")
    expect run_command("stop s --deleting P-1") is CommandResult { exit_code: 2, stdout: "", .. }
    expect run_command("stop s --deleting claims/C-1 --before payments-3")
      is CommandResult { exit_code: 2, stdout: "", .. }
    expect output_of("status s") == """
      standby, 3600s behind
      applied policies-3 claims-2 payments-2
      stop before policies-4
      policies-4: made 2026-05-04T09:30:00.000Z, puts 0, deletes 2, held by a stop order
      policies-5: made 2026-05-04T09:40:00.000Z, puts 2, deletes 0, held by a stop order
      policies-6: made 2026-05-04T09:50:00.000Z, puts 0, deletes 1, held by a stop order
      claims-3: made 2026-05-04T09:35:00.000Z, puts 1, deletes 0, needs policies-4
      claims-4: made 2999-01-01T00:00:00.000Z, puts 0, deletes 2, not due until 2999-01-01T01:00:00.000Z

      """

    ship("payments-3", at: "10:00", on: last_may, delete: `"Y-2"`)
    expect output_of("stop s --deleting payments/Y-2 --deleting policies/P-3 --deleting claims/C-1")
      == """
        standby, 3600s behind
        applied policies-3 claims-2 payments-2
        stop before policies-4
        stop before payments-3
        stop before claims-4

        """
  })
}
