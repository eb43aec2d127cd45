import sim
import server/scenarios {
  check_all_or_nothing, check_concurrent, power_loss, run_command, write_file,
}
import ./races { each_pause, race }
import ./scene {
  apply, last_may, on_empty_machine, output_of, record, ship, with_commit_waiting,
  with_saved_standby, with_standby,
}

with scenarios

const before = """
  \{"applied":\{"policies":1,"claims":0,"payments":0}}
  \{"stream":"policies","key":"P-1","value":"old"}
  \{"stream":"policies","key":"P-2","value":"old"}

  """

const after = """
  \{"applied":\{"policies":2,"claims":1,"payments":0}}
  \{"stream":"policies","key":"P-1","value":"new"}
  \{"stream":"claims","key":"C-1","value":"new"}

  """

test "export prints the positions and the records" {
  with_commit_waiting(() => {
    expect output_of("export s") == before
    _ = apply()
    expect output_of("export s") == after
  })
}

test "export refuses a record file that has been spoiled" {
  with_commit_waiting(() => {
    write_file("s/records/policies/P-1.json", "\{")
    expect run_command("export s").exit_code == 1
  })
}

test "whatever fails, records and positions agree after recovery" {
  with_commit_waiting(() => check_all_or_nothing("apply s", reads: ["export s"]))
}

test "recovery needs nothing from the inbox, and what it shows outlasts a power loss" {
  with_commit_waiting(() => {
    _ = simulate(() => run_command("apply s"))
    for name in ["policies-2", "claims-1"] { scenarios.remove_file("s/inbox/{name}.json") }
    recovered = output_of("export s")
    expect recovered == before or recovered == after
    power_loss()
    expect output_of("export s") == recovered
  })
}

// One commit writes most of its records twice.
fn with_rewrites_waiting(scene: fn()) {
  with_standby(() => {
    ship("claims-1", put: `"back":1,"gone":1,"kept":1`)
    _ = apply()
    ship("claims-2", put: `"brief":2,"gone":2,"twice":2`, delete: `"back"`)
    ship("claims-3", put: `"back":3,"twice":3`, delete: `"brief","gone"`)
    ship("payments-1", put: `"gone":1`)
    scene()
  })
}

fn expect_last_writes() {
  expect ["back", "brief", "gone", "kept", "twice"].map(key => record("claims/{key}"))
    == ["3\n", none, none, "1\n", "3\n"]
  expect record("payments/gone") == "1\n"
}

test "a commit leaves each record with its last write, even after a power loss" {
  // Beyond 32 files, io.sync_all works another way.
  more_keys = List.filled_by(each(0, 40), key => key)
  with_rewrites_waiting(() => {
    ship("policies-1", put: more_keys.map(key => "\"{key}\":1").join(","))
    _ = apply()
    power_loss()
    expect_last_writes()
    expect more_keys.all(key => record("policies/{key}") == "1\n")
  })
}

test "whatever interrupts a commit and then its recovery, each record gets its last write" {
  with_rewrites_waiting(() => {
    simulate(() => {
      _ = run_command("apply s")
      _ = run_command("export s")
    })

    expect apply() == "policies-0 claims-3 payments-1"
    power_loss()
    expect_last_writes()
  })
}

test "a commit that can't be finished holds back later ones until it can" {
  with_commit_waiting(() => {
    scene.while_commit_is_stuck(() => {
      ship("payments-1", put: `"Y-1":1`)
      expect run_command("apply s").exit_code == 1 and record("payments/Y-1") is none
      expect output_of("status s")
        .contains("policies-2 claims-1 payments-0\nthe last commit is still")
    })

    expect output_of("export s") == after
    expect apply() == "policies-2 claims-1 payments-1"
  })
}

test "a slow commit never writes over a later one" {
  run_as_written()  // Other tests damage the inputs of these commands.
  pause = each_pause(120)
  with_commit_waiting(() => {
    (slow, later) = race(
      pause,
      () => run_command("apply s"),
      _ => {
        ship("policies-3", put: `"P-1":"later","P-2":"later"`)
        ship("claims-2", delete: `"C-1"`)
        run_command("apply s")
      },
    )

    expect slow.exit_code == 0
    if later is some(result) {
      expect result.exit_code == 0
      expect [record("policies/P-1"), record("policies/P-2"), record("claims/C-1")]
        == ["\"later\"\n", "\"later\"\n", none]
    }
  })
}

test "an export or a second applier never sees half of a commit" {
  set_time_limit(5m)  // The second command polls the lock all through each pause.
  (first, second) = each(("apply s", "export s"), ("export s", "apply s"), ("apply s", "apply s"))
  with_commit_waiting(() => check_concurrent(first, second, reads: ["export s"]))
}

test "recovery leaves no temporary file among the records" {
  pause = each_pause(120)
  with_commit_waiting(() => {
    (_, killed) = race(pause, () => run_command("apply s"), caller => sim.kill(caller))
    _ = apply()
    names = scenarios.main_host().run_function(() => {
      io.list_names("s/records/policies") + io.list_names("s/records/claims")
    })

    expect names == ["P-1.json", "C-1.json"]
  })
}

test "recovery also sweeps up a temporary file for a record that it doesn't write" {
  // A real kill left this name.
  leftover = "s/records/payments/.k805.json.e9ec4731b245378f.saving~"
  with_commit_waiting(() => {
    scene.interrupt_commit()
    write_file(leftover, "1")
    expect output_of("export s") == after and scenarios.read_file(leftover) is none
  })
}

test "a large commit outlasts a power loss even if a stream's records are on another disk" {
  keys = List.filled_by(40, key => key)
  on_empty_machine(() => {
    scenarios.main_host().edit_disk((edit disk) => disk.mount("s/records/claims"))
    _ = output_of("init s")
    ship("policies-1", put: keys.map(key => "\"{key}\":1").join(","))
    ship("claims-1", put: `"C-1":1`)
    _ = apply()
    power_loss()
    expect record("claims/C-1") == "1\n" and keys.all(key => record("policies/{key}") == "1\n")
  })
}

test "a command that has waited 5 s for the lock says so once, and goes on waiting" {
  (command, is_unfinished) =
    each(("apply s", false), ("apply s", true), ("export s", false), ("promote s", true))
  with_commit_waiting(() => {
    if is_unfinished { scene.interrupt_commit() }
    process = scene.behind_reader(() => {
      waiter = scenarios.start_command(command)
      scenarios.wait(4.5s)
      expect waiter.stderr() == ""
      scenarios.wait(1s)
      expect waiter.stderr().contains("waiting for the lock")
      expect waiter.wait_for_exit(12s) is none and waiter.stdout() == ""
      waiter
    })

    expect process.wait_for_exit(1s) == 0 and process.stdout() == output_of(command)
    expect process.stderr() == "waiting for the lock on s/records, which an export may have\n"
  })
}

test "a saved commit outlasts a stop, a lifted limit and a resume, and is finished before the next" {
  rest = `"limit":{"allowance":0,"recent":[],"approved":{}},"unfinished":[`
    + `{"stream":"claims","key":"C-1","value":"{\"cents\":100}"},`
    + `{"stream":"claims","key":"C-2","value":"{\"cents\":200}"}]`
  with_saved_standby(90m, rest, () => {
    ship("policies-5", at: "09:30", on: last_may, put: `"P-5": {"holder": "Bo"}`)
    ship("claims-2", at: "09:10", on: last_may, needs: `"payments": 2`, put: `"C-1": {"cents": 0}`)
    ship("payments-2", at: "09:10", on: last_may, needs: `"claims": 2`, delete: `"Y-1"`)
    ship("claims-03", at: "09:20", on: last_may, delete: `"C-1"`)
    write_file("s/inbox/.claims-3.json", `{"stream": "cla`)
    status = run_command("status s")
    expect status.exit_code == 4 and status.stdout == """
      standby, 5400s behind
      applied policies-1 claims-1 payments-1
      deletion limit 0 an hour
      the last commit is still to be finished in the record files
      policies-2 to policies-4: missing
      policies-5: made 2026-05-04T09:30:00.000Z, puts 1, deletes 0, behind policies-2
      claims-2: made 2026-05-04T09:10:00.000Z, puts 1, deletes 0, needs payments-2
      payments-2: made 2026-05-04T09:10:00.000Z, puts 0, deletes 1, over the deletion limit
      claims-03.json: not a change file's name

      """

    expect output_of("stop s") == """
      standby, 5400s behind
      applied policies-1 claims-1 payments-1
      deletion limit 0 an hour
      stop before policies-2
      stop before claims-2
      stop before payments-2

      """

    expect output_of("limit s --off") == """
      standby, 5400s behind
      applied policies-1 claims-1 payments-1
      stop before policies-2
      stop before claims-2
      stop before payments-2

      """

    expect output_of("resume s") == ""
    expect output_of("apply s") == """
      applied policies-1 claims-2 payments-2
      policies: waiting for policies-2, which is missing
      claims: waiting for claims-3, which is missing
      payments: waiting for payments-3, which is missing

      """

    expect output_of("export s") == """
      \{"applied":\{"policies":1,"claims":2,"payments":2}}
      \{"stream":"policies","key":"P-1","value":\{"holder":"Ada"}}
      \{"stream":"claims","key":"C-1","value":\{"cents":0}}
      \{"stream":"claims","key":"C-2","value":\{"cents":200}}

      """
  })
}
