import io
import time
import unix
import server/scenarios {
  becomes_true, consistently, move_clock, read_file, remove_file, set_disk_fault, start_command,
  wait, write_file,
}
import ./races { Pause, race }
import ./scene { output_of, record, ship, with_commit_waiting, with_standby }

with scenarios

test "a change is applied when it comes due, and a late file as soon as it lands" {
  with_standby(() => {
    process = start_command("run s")
    ship("claims-1", at: "08:02", put: `"C-1":1`)
    ship("claims-3", put: `"C-3":3`)
    wait(time_until("09:02") - 1s)
    expect record("claims/C-1") is none
    expect becomes_true(2s, () => record("claims/C-1") == "1\n")
    expect consistently(22s, () => record("claims/C-3") is none)

    ship("claims-2")
    expect becomes_true(1s, () => record("claims/C-3") == "3\n")
    process.signal(:term)
    expect process.wait_for_exit(5s) == 143
  })
}

fn time_until(time_of_day: Str) -> Duration {
  moment = time.parse("2027-03-01T{time_of_day}:00Z") else panic("a test gives a time")
  moment - Moment.from_ms(scenarios.checkpoint().at)
}

test "a running applier obeys stop, resume and promote" {
  with_standby(() => {
    process = start_command("run s")
    wait(1s)
    _ = output_of("stop s --before claims-1")
    ship("claims-1", put: `"C-1":1`)
    expect consistently(22s, () => record("claims/C-1") is none)
    _ = output_of("resume s")
    expect becomes_true(1s, () => record("claims/C-1") == "1\n")
    _ = output_of("promote s")
    expect process.wait_for_exit(1s) == 0
    expect start_command("run s").wait_for_exit(1s) == 0
  })
}

test "it notices that the clock has been set" {
  with_standby(() => {
    ship("claims-1", at: "09:00", put: `"C-1":1`)
    _ = start_command("run s")
    wait(1s)
    move_clock(1h)
    expect becomes_true(11s, () => record("claims/C-1") == "1\n")
  })
}

test "it keeps the delay that the standby has now, and not the one that it had at the start" {
  with_standby(() => {
    _ = start_command("run s")
    wait(1s)
    _ = output_of("init longer --delay 3h")
    write_file("s/state.json", read_file("longer/state.json") else panic("init saves a state"))
    ship("claims-1", at: "06:02", put: `"C-1":1`)
    wait(time_until("09:02") - 1s)
    expect record("claims/C-1") is none
    expect becomes_true(2s, () => record("claims/C-1") == "1\n")
  })
}

test "a commit that has waited for the lock keeps the delay that the standby has by then" {
  with_standby(() => {
    ship("claims-1", put: `"C-1":1`)
    _ = scene.start_behind_reader("run s", () => {
      remove_file("s/state.json")
      _ = output_of("init s --delay 3h")
    })

    expect consistently(22s, () => record("claims/C-1") is none)
    move_clock(1h)
    expect becomes_true(11s, () => record("claims/C-1") == "1\n")
  })
}

test "it outlasts a missing inbox, but not once the state has gone too" {
  with_standby(() => {
    process = start_command("run s")
    wait(1s)
    scenarios.main_host().run_function(() => io.remove_tree("s/inbox"))
    wait(30s)
    expect process.stderr().count("will try again") == 1
    remove_file("s/state.json")
    expect process.wait_for_exit(6s) == 1
  })
}

test "it outlasts a full or failing disk" {
  with_commit_waiting(() => {
    set_disk_fault(each(:full, :error))
    process = start_command("run s")
    wait(30s)
    expect process.stderr().count("will try again") == 1
    set_disk_fault(:ok)
    expect becomes_true(6s, () => record("claims/C-1") == "\"new\"\n")
  })
}

test "it carries on without inotify, if the system has run out of watches" {
  is_running_first = each(false, true)
  with_standby(() => {
    most = if is_running_first { 2 } else { 0 }  // It begins by watching s/ and s/inbox/.
    scenarios.main_host().edit_disk((edit disk) => disk.max_watches = most)
    process = start_command("run s")
    wait(1s)
    write_file("s/inbox/.incoming/part", "")
    wait(1m)
    ship("claims-1", put: `"C-1":1`)
    expect becomes_true(11s, () => record("claims/C-1") == "1\n")
    expect process.stderr().count("can't watch") == 1

    scenarios.main_host().edit_disk((edit disk) => disk.max_watches = none)
    wait(11s)
    expect_prompt_applier()
  })
}

// Only a watch can notice both of these so soon.
fn expect_prompt_applier() {
  for number in 1..=2 {
    ship("payments-{number}", put: "\"Y-1\":{number}")
    expect becomes_true(1s, () => record("payments/Y-1") == "{number}\n")
  }
}

test "it carries on if its folder is moved away and back" {
  with_standby(() => {
    _ = start_command("run s")
    wait(1s)
    scenarios.main_host().run_function(() => {
      io.rename("s", "moved")
      io.rename("moved", "s")
    })

    wait(11s)
    expect_prompt_applier()
  })
}

test "it logs a damaged file once, and ends at a damaged state" {
  with_standby(() => {
    write_file("s/inbox/claims-1.json", "")
    process = start_command("run s")
    wait(1m)
    expect process.stderr().count("claims-1, which is damaged") == 1
    write_file("s/state.json", "")
    expect process.wait_for_exit(1s) == 1
  })
}

test "a signal in the middle of a commit leaves nothing to recover" {
  (command, signal) =
    each(("run s", unix.SignalKind.term), ("apply s", :term), ("run s", :hup), ("apply s", :int))
  pause = Pause { operation: each(1..=120) }
  with_commit_waiting(() => {
    process = start_command(command)
    _ = race(pause, () => wait(2s), _ => process.signal(signal))
    process.signal(signal)
    _ = process.wait_for_exit(5s)
    expect not output_of("status s").contains("still to be finished")
  })
}

test "it reports each long wait for the lock, and a signal ends one" {
  with_standby(() => {
    process = start_command("run s")
    scene.behind_reader(() => {
      ship("claims-1", put: `"C-1":1`)
      wait(12s)
    })

    expect becomes_true(1s, () => record("claims/C-1") == "1\n")
    scene.behind_reader(() => {
      ship("claims-2")
      wait(7s)
      expect process.stderr().count("waiting for the lock") == 2
      process.signal(:term)
      expect process.wait_for_exit(1s) == 143
    })
  })
}
