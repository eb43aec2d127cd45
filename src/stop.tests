// Stop orders, through the real main.
import server/scenarios {
  check_all_or_nothing, check_concurrent, power_loss, run_command, write_file,
}
import ./races { each_pause, race }
import ./scene { apply, output_of, record, ship, too_late, with_commit_waiting, with_standby }

with scenarios

test "a mistaken deletion is stopped, with all that follows it or needs it" {
  order = each("--before policies-2", "--at 2027-03-01T07:30:00Z")
  with_standby(() => {
    _ = output_of("stop s {order}")
    power_loss()

    // All of these files come after the order.
    ship("policies-1", put: `"P-1":1`)
    ship("policies-2", at: "07:30", delete: `"P-1"`)
    ship("policies-3")
    ship("claims-1", needs: `"policies":1`)
    ship("claims-2", needs: `"policies":2`)
    ship("payments-1", needs: `"claims":2`)
    expect apply(each("", "--delay 0s")) == "policies-1 claims-1 payments-0"
    expect record("policies/P-1") == "1\n"
    expect output_of("apply s")
      .contains("payments: waiting for policies-2, which is held by a stop")
  })
}

test "with no option, stop holds every stream until it's resumed" {
  with_commit_waiting(() => {
    expect output_of("stop s") == """
      standby, 3600s behind
      applied policies-1 claims-0 payments-0
      stop before policies-2
      stop before claims-1
      stop before payments-1

      """
    ship("payments-1")
    expect apply() == "policies-1 claims-0 payments-0"
    _ = output_of("resume s")
    expect apply() == "policies-2 claims-1 payments-1"
  })
}

test "a later order doesn't loosen an earlier one" {
  with_commit_waiting(() => {
    _ = output_of("stop s --before claims-1")
    _ = output_of("stop s --before claims-9")
    expect apply() == "policies-1 claims-0 payments-0"
  })
}

test "an order that comes too late is refused" {
  with_commit_waiting(() => {
    result = run_command("stop s {each("--before policies-1", "--at 2027-03-01T07:00:00Z")}")
    expect result.exit_code == 1 and result.stderr.contains("too late")
    expect not output_of("status s").contains("stop")
    _ = output_of("stop s --at 2027-03-01T07:00:00.000001Z")
  })
}

test "an order that makes no sense is refused" {
  options = each(
    "--before claims",
    "--at noon",
    "--before claims-1 --at 2027-03-01T07:00:00Z",
    "--before claims --before claims-1",
    "--before claims-1 claims-2",
    "--before claims-1 --at 2027-03-01T07:00:00Z --before claims-2",
  )

  with_standby(() => {
    expect run_command("stop s {options}").exit_code == 2
    expect not output_of("status s").contains("stop")
  })
}

test "a stop that also asks for help doesn't exit with 0 and save nothing" {
  command = each(
    "stop s --before claims-1 --help",
    "stop s -h --at 2027-03-01T07:00:00Z",
    "stop --help s --before=claims-1",
  )

  with_standby(() => {
    result = run_command(command)
    expect result.exit_code == 2
      and result.stderr.contains("--help can't be given with another option")
    expect not output_of("status s").contains("stop")
    expect output_of("stop s {each("--help", "-h")}").starts_with("usage: standby stop")
  })
}

test "a time at the edge of the calendar doesn't spoil the state" {
  with_standby(() => {
    write_file(
      "s/inbox/claims-1.json",
      `{"stream":"claims","number":1,"time":"0000-01-01T00:00:00+05:00","needs":{}}`,
    )
    expect apply() == "policies-0 claims-1 payments-0"
    _ = output_of("stop s --at 9999-12-31T23:59:59-05:00")
    expect apply() == "policies-0 claims-1 payments-0"
  })
}

test "whatever fails, an order that was accepted lasts" {
  command =
    each("stop s --before claims-1", "stop s", "stop s --before claims-1 --before payments-1")
  with_commit_waiting(() => check_all_or_nothing(command, reads: ["status s"]))
}

test "an order that races a commit is either obeyed or refused" {
  pause = each_pause(120, longest: 1m)
  with_commit_waiting(() => {
    (_, stop) =
      race(pause, () => run_command("apply s"), _ => run_command("stop s --before policies-2"))

    if stop?.exit_code == 0 {
      expect apply() == "policies-1 claims-0 payments-0" and record("policies/P-2") is not none
    } else {
      expect apply() == "policies-2 claims-1 payments-0"
    }
  })
}

test "one command's orders are saved together or not at all, when they race a commit" {
  stop = "stop s --before payments-1 --before policies-2 --before payments-9"
  (first, second) = each((stop, "apply s"), ("apply s", stop))
  pause = each_pause(120)
  with_commit_waiting(() => {
    (paused, other) = race(pause, () => run_command(first), _ => run_command(second))
    result = if first == stop { paused } else { other else run_command(stop) }

    ship("payments-1")
    if result.exit_code == 0 {
      expect apply() == "policies-1 claims-0 payments-0"
      expect output_of("status s")
        .contains("stop before payments-1\nstop before policies-2\nstop before payments-9\n")
    } else {
      expect result.exit_code == 1 and result.stderr.contains("policies-2 is too late")
      expect not output_of("status s").contains("stop")
      expect apply() == "policies-2 claims-1 payments-1"
    }
  })
}

test "one time is one order, however it's written" {
  with_standby(() => {
    expect output_of("stop s --at 2027-03-01T07:30:00Z --at=2027-03-01T08:30:00+01:00")
      .ends_with("payments-0\nstop at 2027-03-01T07:30:00.000Z\n")
  })
}

test "neither of two orders at once is lost" {
  with_standby(() => {
    check_concurrent("stop s --before claims-1", "stop s --before payments-1", reads: ["status s"])
  })
}

// One mistake deleted a claim, and then its policy.
fn with_two_deletions_waiting(scene: fn()) {
  with_standby(() => {
    ship("policies-1", put: `"P-1":{"holder":"Ada"}`)
    ship("claims-1", at: "07:01", needs: `"policies":1`, put: `"C-1":{"cents":42000}`)
    ship("claims-2", at: "07:30", needs: `"policies":1`, delete: `"C-1"`)
    ship("policies-2", at: "07:31", needs: `"claims":2`, delete: `"P-1"`)
    scene()
  })
}

test "a stop that names two changes or two times holds both deletions" {
  options = each(
    "--before claims-2 --before policies-2",
    "--at 2027-03-01T07:30:00Z --at 2027-03-01T07:45:00Z",
  )

  with_two_deletions_waiting(() => {
    _ = output_of("stop s {options}")
    expect apply() == "policies-1 claims-1 payments-0"
    expect record("claims/C-1") is not none and record("policies/P-1") is not none
  })
}

test "orders are listed once each in the order given, and one that's too late saves none" {
  with_two_deletions_waiting(() => {
    orders = "stop before claims-2\nstop before policies-2\n"
    expect output_of("stop s --before claims-2 --before policies-2 --before claims-2")
      == "standby, 3600s behind\napplied policies-0 claims-0 payments-0\n{orders}"
    expect apply() == "policies-1 claims-1 payments-0"

    expect run_command("stop s --before payments-1 --before claims-1 --before payments-9")
      == too_late("claims-1")

    expect output_of("stop s --at 2027-03-01T07:20:00Z --at 2027-03-01T07:45:00Z")
      == "standby, 3600s behind\napplied policies-1 claims-1 payments-0\n{orders}"
        + "stop at 2027-03-01T07:20:00.000Z\nstop at 2027-03-01T07:45:00.000Z\n"

    ship("payments-1", at: "07:10", needs: `"claims":1`, put: `"Y-1":{"cents":100}`)
    ship("payments-2", at: "07:25", needs: `"claims":1`, delete: `"Y-1"`)
    expect output_of("apply s") == """
      applied policies-1 claims-1 payments-1
      policies: waiting for policies-2, which is held by a stop order
      claims: waiting for claims-2, which is held by a stop order
      payments: waiting for payments-2, which is held by a stop order

      """
  })
}

test "a deletion that's stopped, replaced and resumed while a commit waits never arrives" {
  with_standby(() => {
    ship("policies-1", put: `"P-1":1`)
    _ = apply()
    ship("policies-2", delete: `"P-1"`)

    process = scene.start_behind_reader("apply s", () => {
      _ = output_of("stop s --before policies-2")
      ship("policies-2", put: `"P-2":2`)
      _ = output_of("resume s")
    })

    expect process.wait_for_exit(5s) == 0
    expect [record("policies/P-1"), record("policies/P-2")] == ["1\n", "2\n"]
  })
}

test "a change that's held while it's replaced or removed is never applied as it was" {
  run_as_written()  // Other tests damage the inputs of these commands.
  order = each("", "--before policies-2", "--at 2027-03-01T07:30:00Z")
  is_held_first = each(false, true)
  is_replaced = each(false, true)
  pause = each_pause(120)
  with_standby(() => {
    ship("policies-1", put: `"P-1":1`)
    _ = apply()
    ship("policies-2", at: "07:30", delete: `"P-1"`)
    ship("claims-1", put: `"C-1":1`)  // Only a stop with no option holds this.
    if is_held_first { _ = output_of("stop s {order}") }

    (applier, was_in_time) = race(
      pause,
      () => run_command("apply s"),
      _ => {
        if not is_held_first {
          // If the commit wins, a stop is refused, or with no option holds the standby after it.
          stop = run_command("stop s {order}")
          if stop.stderr.contains("too late") or stop.stdout.contains("applied policies-2") {
            return false
          }
        }

        scenarios.remove_file("s/inbox/policies-2.json")
        if is_replaced { ship("policies-2", put: `"P-2":2`) }
        _ = output_of("resume s")
        true
      },
    )

    expect applier.exit_code == 0
    if was_in_time == true {
      expect apply() == "policies-{if is_replaced { 2 } else { 1 }} claims-1 payments-0"
      expect record("policies/P-1") == "1\n" and (record("policies/P-2") is not none) == is_replaced
    }
  })
}
