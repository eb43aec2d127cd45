// Promotion, through the real main.
import io
import server/scenarios {
  main_host, power_loss, remove_file, run_command, start_command, wait, write_file,
}
import ./races { Pause, each_pause, race }
import ./scene {
  apply, expect_refusal, last_may, output_of, record, refusal, ship, with_commit_waiting,
  with_old_standby, with_saved_standby, with_standby,
}

with scenarios

// The first line has the time of the promotion, which varies.
fn promote() -> List<Text> {
  lines = output_of("promote s").lines().map(line => copy line)
  expect lines[0].starts_with("main, promoted at 2027-03-01T")
  copy lines[1..]
}

const before_commit: List<Text> = [
  "applied policies-1 claims-0 payments-0",
  "policies-2: made 2027-03-01T07:00:00.000Z, puts 1, deletes 1, ready",
  "claims-1: made 2027-03-01T07:00:00.000Z, puts 1, deletes 0, ready",
]

// The promotion and the record files have to be both from before the commit, or both from after it.
fn expect_whole(listed: [Text]) {
  records = [record("policies/P-1"), record("policies/P-2"), record("claims/C-1")]
  if listed == before_commit {
    expect records == ["\"old\"\n", "\"old\"\n", none]
  } else {
    expect listed == ["applied policies-2 claims-1 payments-0"]
    expect records == ["\"new\"\n", none, "\"new\"\n"]
  }
}

test "promotion applies nothing, and lists what's left" {
  with_commit_waiting(() => {
    ship("payments-2", at: "08:30")
    expect promote()
      == before_commit + [
        "payments-1: missing",
        "payments-2: made 2027-03-01T08:30:00.000Z, puts 0, deletes 0, not due until 2027-03-01T09:30:00.000Z",
      ]
    expect record("policies/P-1") == "\"old\"\n"
  })
}

test "neither a restart, a late file nor a command gets past a promotion" {
  command = each(
    "apply s",
    "apply s --delay 0s",
    "resume s",
    "stop s",
    "stop s --before claims-5",
    "limit s --deletes 1",
    "limit s --off",
    "approve s policies-2",
  )
  with_commit_waiting(() => {
    first = output_of("promote s")
    power_loss()
    ship("payments-1", put: `"Y-1":1`)
    remove_file("s/inbox/claims-1.json")
    wait(2h)
    expect run_command(command)
      == refusal("this copy has been promoted, and is no longer a standby")
    expect output_of("promote s") == first and record("payments/Y-1") is none
    expect output_of("status s").ends_with("puts 1, deletes 0, shut out by the promotion\n")
  })
}

test "a promotion that an earlier release saved is printed as it was, and still holds" {
  listed = "policies-2: made 2026-05-04T09:10:00.000Z, puts 0, deletes 1, "
    + "not due until 2026-05-04T10:40:00.000Z"
  rest =
    `"promotion":{"at":"2026-05-04T10:35:00.000Z","unapplied":["` + listed + `"]},"unfinished":[]`
  with_saved_standby(90m, rest, () => {
    ship("policies-2", at: "09:10", on: last_may, delete: `"P-1"`)
    ship("claims-2", at: "09:03", on: last_may, put: `"C-2": {"cents": 200}`)
    expect output_of("promote s") == """
      main, promoted at 2026-05-04T10:35:00.000Z
      applied policies-1 claims-1 payments-1
      {listed}

      """

    expect_refusal("apply s --delay 0s", "this copy has been promoted, and is no longer a standby")
  })
}

test "promotion finishes an interrupted commit, and the records are never written again" {
  with_commit_waiting(() => {
    _ = simulate(() => run_command("apply s"))
    listed = promote()
    power_loss()
    expect_whole(listed)

    write_file("s/records/policies/P-1.json", "7\n")
    _ = run_command("apply s")
    _ = output_of("export s")
    expect record("policies/P-1") == "7\n"
  })
}

test "whatever fails, a promotion that was reported lasts" {
  with_commit_waiting(() => {
    first = simulate(() => run_command("promote s"))
    reported = if first.exit_code == 0 { first.stdout } else { output_of("promote s") }
    power_loss()
    expect run_command("apply s").exit_code == 1
    expect output_of("promote s") == reported and promote() == before_commit
  })
}

test "a promotion that races a commit comes wholly before it or after it" {
  (first, second) = each(("apply s", "promote s"), ("promote s", "apply s"))
  pause = each_pause(120)
  with_commit_waiting(() => {
    (paused, other) = race(pause, () => run_command(first), _ => run_command(second))
    promoted = if first == "promote s" { paused } else { other else run_command("promote s") }
    expect promoted.exit_code == 0 and output_of("promote s") == promoted.stdout
    expect_whole(promote())
  })
}

test "a state file that's swapped during a promotion doesn't make it panic" {
  pause = each_pause(40, longest: 1m)
  swapped = `{"delay":0,"applied":{"policies":1},"stops":[],`
    + `"unfinished":[{"stream":"policies","key":"P-9","value":"9"}]}`
  with_commit_waiting(() => {
    (result, _) =
      race(pause, () => run_command("promote s"), _ => write_file("s/state.json", swapped))

    expect result.exit_code == 0 or result.stderr.contains("is damaged")
  })
}

test "a repeated promotion that finds an older state put back doesn't promote that one" {
  with_commit_waiting(() => {
    older = scenarios.read_file("s/state.json") else panic("init saves a state")
    _ = output_of("promote s")
    promoted = scenarios.read_file("s/state.json") else panic("promote saves a state")

    // Before it has read the state, it's a first promotion, and after its save it's too late.
    var refusals = 0
    for operation in 1..=40 {
      write_file("s/state.json", promoted)
      (result, _) = race(
        Pause { operation },
        () => run_command("promote s"),
        _ => write_file("s/state.json", older),
      )

      if result.exit_code == 0 { continue }
      expect result == refusal(`"s/state.json" is damaged: something has taken it back`)
      expect scenarios.read_file("s/state.json") == older
      refusals += 1
    }

    expect refusals > 0
  })
}

test "promotion is refused while the inbox is missing" {
  with_standby(() => {
    ship("policies-1", put: `"P-1":{"holder":"Ada"}`)
    _ = apply()
    scenarios.main_host().run_function(() => io.remove_tree("s/inbox"))
    result = run_command("promote s")
    expect (result.exit_code, result.stdout) == (1, "") and result.stderr.contains("inbox")

    ship("policies-2", delete: `"P-1"`)
    expect output_of("status s") == """
      standby, 3600s behind
      applied policies-1 claims-0 payments-0
      policies-2: made 2027-03-01T07:00:00.000Z, puts 0, deletes 1, ready

      """
  })
}

fn lost(stream: Str) -> scenarios.CommandResult {
  refusal("\"s/records/{stream}\" is missing or isn't a folder, so the copy wasn't promoted")
}

test "promotion is refused while a stream's records are gone" {
  with_old_standby(() => {
    lose_records("claims", leaves_file: false)
    ship("policies-2", at: "09:10", on: last_may, delete: `"P-1"`)
    expect run_command("promote s") == lost("claims")
    write_file("s/records/claims", "not a folder\n")
    expect run_command("promote s") == lost("claims")
    expect output_of("status s") == """
      standby, 3600s behind
      applied policies-1 claims-1 payments-1
      policies-2: made 2026-05-04T09:10:00.000Z, puts 0, deletes 1, ready

      """
  })
}

fn lose_records(stream: Str, leaves_file: Bool) {
  main_host().run_function(() => io.remove_tree("s/records/{stream}"))
  if leaves_file { write_file("s/records/{stream}", "") }
}

type Situation = idle | commit_unfinished | reader_stalled

test "whichever stream's records are gone, and whatever is under way, nothing is promoted" {
  stream = each("policies", "claims", "payments")
  leaves_file = each(false, true)
  situation = each(Situation.all)
  with_commit_waiting(() => {
    if situation == :commit_unfinished { scene.interrupt_commit() }
    lose_records(stream, leaves_file)
    saved = scenarios.read_file("s/state.json")
    result = if situation == :reader_stalled {
      scene.behind_reader(() => run_command("promote s"))
    } else {
      run_command("promote s")
    }

    expect result == lost(stream) and scenarios.read_file("s/state.json") == saved
  })
}

test "records that go while promotion is reading the inbox are noticed too" {
  run_as_written()  // Other tests damage the inputs of these commands.
  with_standby(() => {
    for number in 1..=50 { ship("claims-{number}") }
    (result, _) = race(
      Pause { operation: 50 },
      () => run_command("promote s"),
      _ => lose_records("claims", leaves_file: false),
    )

    expect result == lost("claims") and output_of("status s").starts_with("standby")
  })
}

test "if all of records/ is gone, the first stream's folder is named" {
  with_standby(() => {
    main_host().run_function(() => io.remove_tree("s/records"))
    expect run_command("promote s") == lost("policies")
  })
}

test "a promotion that was saved can be repeated once a stream's records are gone" {
  with_commit_waiting(() => {
    first = output_of("promote s")
    lose_records("policies", leaves_file: each(false, true))
    expect output_of("promote s") == first
  })
}

test "promotion doesn't wait for a reader, and a commit that does applies nothing afterward" {
  (command, exit_code) = each(("apply s", 1), ("run s", 0))
  with_commit_waiting(() => {
    applier = scene.start_behind_reader(command, () => {
      expect start_command("promote s").wait_for_exit(1s) == 0
      expect promote() == before_commit
    })

    expect applier.wait_for_exit(1s) == exit_code and applier.stderr().contains("been promoted")
    expect_whole(before_commit)
  })
}

test "after a promotion, an applier stops waiting for a reader" {
  (command, exit_code) = each(("apply s", 1), ("run s", 0))
  with_commit_waiting(() => scene.behind_reader(() => {
    applier = start_command(command)
    wait(each(1s, 7s))
    expect promote() == before_commit
    expect applier.wait_for_exit(5s) == exit_code and applier.stderr().contains("been promoted")
  }))
}

type Interlude = export | commit | interrupted_commit

test "whenever a reader stalls, promotion only waits while there's a commit to finish" {
  set_time_limit(120s)
  run_as_written()  // Other tests damage the inputs of these commands.
  interlude = each(Interlude.all)
  is_unfinished_first = interlude != :interrupted_commit and each(false, true)
  is_locked_first = each(false, true)
  operation = each(1..=120)

  // Behind a reader, the first 400 operations or so just try the lock again and again.
  skipped = if is_locked_first { 380 } else { 0 }

  // A promotion that has to wait for the reader has no last operation.
  is_past_end = operation == 120 and not (is_unfinished_first and is_locked_first)
  pause = Pause { operation: skipped + operation, longest: 2s, is_past_end }
  with_commit_waiting(() => {
    if is_unfinished_first { scene.interrupt_commit() }
    process = start_command("promote s")

    // In the middle of the promotion, any reader lets go, another command has a turn, and then a
    // new reader stalls.
    var lock = race(
      pause,
      () => {
        if is_locked_first { scene.behind_reader(() => wait(500ms)) }
        wait(2s)  // The pause would end with this function.
      },
      _ => {
        wait(1s)
        match interlude {
          :export => _ = output_of("export s")
          :commit => _ = run_command("apply s")
          :interrupted_commit => scene.interrupt_commit()
        }

        main_host().run_function(() => io.lock("s/records/"))
      },
    ).1

    if operation == 1 { expect lock is not none }  // So not too many were skipped.
    if process.wait_for_exit(1s) is none {
      status = output_of("status s")
      expect status.starts_with("standby") and status.contains("still to be finished")
    }

    main_host().run_function(() => { lock = none })
    expect process.wait_for_exit(1s) == 0
    power_loss()
    expect_whole(process.stdout().lines()[1..].map(line => copy line))
    expect run_command("apply s").exit_code == 1 and output_of("promote s") == process.stdout()
  })
}
