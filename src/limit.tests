// The deletion limit, through the real main.
import server/scenarios {
  check_all_or_nothing, check_concurrent, power_loss, run_command, becomes_true, start_command,
  wait, write_file,
}
import ./races { each_pause, race }
import ./scene {
  apply, output_of, reasons, record, ship, with_commit_waiting, with_limit, with_standby,
}

with scenarios

const over = "over the deletion limit"

test "the limit is printed right after the positions, until it's removed" {
  with_standby(() => {
    _ = output_of("stop s --before claims-1")
    positions = "standby, 3600s behind\napplied policies-0 claims-0 payments-0\n"
    limited = "{positions}deletion limit 100 an hour\nstop before claims-1\n"
    expect output_of("limit s --deletes 100") == limited
    power_loss()
    expect output_of("status s") == limited and output_of("stop s --before claims-1") == limited
    for _ in 0..2 {
      expect output_of("limit s --off") == "{positions}stop before claims-1\n"
    }

    _ = output_of("limit s --deletes {Int.max_value()}")
    expect output_of("promote s").lines()[2] == "deletion limit {Int.max_value()} an hour"
  })
}

test "limit takes exactly one option" {
  options = each(
    "",
    "--deletes 1 --off",
    "--deletes 1 --deletes 2",
    "--off --off",
    "--deletes -1",
    "--deletes x",
  )
  with_limit(7, () => {
    expect run_command("limit s {options}").exit_code == 2
    expect output_of("status s").ends_with("deletion limit 7 an hour\n")
  })
}

test "each entry is a deletion, and a change that's over holds all that follows it or needs it" {
  with_limit(2, () => {
    ship("claims-1", put: `"C-1":1`)
    ship("claims-2", delete: `"C-1","C-1","C-9"`)
    ship("claims-3")
    ship("policies-1", delete: `"P-1","P-2"`)
    ship("payments-1", needs: `"claims":2`)
    _ = output_of("resume s")
    expect apply(each("", "--delay 0s"), exit_code: 4) == "policies-1 claims-1 payments-0"
    expect record("claims/C-1") == "1\n"
      and reasons() == [over, "behind claims-2", "needs claims-2"]
  })
}

test "a tally outlasts a restart, a prune and another limit, but not --off" {
  with_limit(1, () => {
    ship("claims-1", delete: `"C-1"`)
    _ = apply()
    _ = output_of("prune s")
    power_loss()
    ship("claims-2", at: "07:59", delete: `"C-2"`)
    ship("claims-3", at: "07:59", delete: `"C-3"`)
    expect apply(exit_code: 4) == "policies-0 claims-1 payments-0"
    _ = output_of("limit s --deletes 2")
    expect apply(exit_code: 4) == "policies-0 claims-2 payments-0"
    _ = output_of("limit s --off")
    _ = output_of("limit s --deletes 1")
    expect apply() == "policies-0 claims-3 payments-0"
  })
}

test "what was applied with no limit doesn't count" {
  with_standby(() => {
    ship("claims-1", delete: `"C-1"`)
    _ = apply()
    _ = output_of("limit s --deletes 1")
    ship("claims-2", delete: `"C-2"`)
    expect apply() == "policies-0 claims-2 payments-0"
  })
}

test "the reason yields to a stop order, but shows before a change is due, and beyond a gap" {
  with_limit(1, () => {
    ship("claims-2", delete: `"C-1"`)
    write_file("s/inbox/claims-3.json", "")
    ship("claims-5", at: "07:30", needs: `"claims":4`, delete: `"C-2"`)
    ship("policies-1", at: "23:00", delete: `"P-1","P-2"`)
    expect reasons() == [over, "behind claims-1", over]
    expect run_command("apply s").stdout.contains("policies-1, which is {over}\n")
    _ = output_of("stop s --before policies-1")
    expect reasons() == ["held by a stop order", "behind claims-1", over]
  })
}

test "whatever fails, a limit that was accepted lasts" {
  command = each("limit s --deletes 5", "limit s --off")
  with_limit(7, () => check_all_or_nothing(command, reads: ["status s"]))
}

test "whatever interrupts a commit, each of its deletions counts just once" {
  with_limit(2, () => {
    ship("claims-1", delete: `"C-1"`)
    _ = simulate(() => run_command("apply s"))
    _ = output_of("prune s")
    power_loss()
    for number in 2..=3 { ship("claims-{number}", delete: `"C-2"`) }
    expect apply(exit_code: 4) == "policies-0 claims-2 payments-0"
  })
}

test "a limit that races a commit is obeyed, unless the positions that it prints are past it" {
  run_as_written()  // Other tests damage the inputs of these commands.
  pause = each_pause(120)
  with_commit_waiting(() => {
    (_, output) = race(pause, () => run_command("apply s"), _ => output_of("limit s --deletes 0"))

    printed = output else return
    was_passed = printed.contains("policies-2")
    positions = apply(exit_code: if was_passed { 0 } else { 4 })
    expect printed.lines()[1] == "applied {positions}"
    expect (record("policies/P-2") is none) == was_passed
  })
}

test "a limit doesn't wait for a reader, and a commit that does obeys it" {
  with_commit_waiting(() => {
    applier = scene.start_behind_reader("apply s", () => _ = output_of("limit s --deletes 0"))
    expect applier.wait_for_exit(1s) == 4 and record("policies/P-2") is not none
  })
}

test "neither a limit nor a stop order is lost when they come at once" {
  with_standby(() => {
    check_concurrent("limit s --deletes 1", "stop s --before claims-1", reads: ["status s"])
  })
}

test "apply and status exit with 4 when they give the reason, but a damaged file comes first" {
  with_limit(0, () => {
    ship("claims-2", delete: `"C-1"`)
    expect run_command("status s").exit_code == 4 and run_command("apply s").exit_code == 0
    ship("claims-1")
    expect run_command("apply s").exit_code == 4
    write_file("s/inbox/payments-1.json", "")
    expect run_command("status s").exit_code == 4 and run_command("apply s").exit_code == 3
    _ = output_of("stop s --before claims-2")
    expect run_command("status s").exit_code == 0
  })
}

test "promote lists the reason and exits with 0, and then it yields to the promotion" {
  with_limit(0, () => {
    ship("claims-1", delete: `"C-1"`)
    expect output_of("promote s").ends_with("deletes 1, {over}\n")
    expect output_of("status s").ends_with("deletes 1, shut out by the promotion\n")
  })
}

test "run logs a held change once, keeps going, and notices a new limit" {
  option = each("--deletes 2", "--off")
  with_limit(1, () => {
    process = start_command("run s")
    for number in 1..=2 {
      ship("claims-{number}", put: "\"C-0\":{number}", delete: `"C-1"`)
    }

    wait(22s)
    ship("policies-1", put: `"P-1":1`)
    expect becomes_true(1s, () => record("policies/P-1") == "1\n")
    wait(12s)
    expect process.stderr().count("claims: waiting for claims-2, which is {over}\n") == 1
    expect record("claims/C-0") == "1\n"

    _ = output_of("limit s {option}")
    expect becomes_true(1s, () => record("claims/C-0") == "2\n")
  })
}
