// These tests run the real main on a simulated machine.
import server/scenarios { CommandResult, check_all_or_nothing, read_file, run_command, write_file }
import ./scene { on_empty_machine, output_of, refusal }

with scenarios

test "a new standby is an hour behind, unless it's given another delay" {
  on_empty_machine(() => {
    expect output_of("init a") == "" and output_of("init b --delay 90s") == ""
    expect output_of("status a")
      == "standby, 3600s behind\napplied policies-0 claims-0 payments-0\n"
    expect output_of("status b").starts_with("standby, 90s behind\n")
    expect run_command("init c --delay=-1s").exit_code == 2
  })
}

test "init leaves an existing standby alone, and refuses a folder that has records" {
  on_empty_machine(() => {
    _ = output_of("init a")
    expect run_command("init a --delay 0s") == refusal(`"a" is already a standby`)
    expect output_of("status a").starts_with("standby, 3600s behind\n")

    write_file("b/records/claims/C-1.json", "1\n")
    expect run_command("init b") == refusal(`"b/records/claims" isn't empty`)
    expect run_command("status b") == refusal(`"b" isn't a standby, since it has no state.json`)
  })
}

test "whatever fails, init makes a whole standby or none" {
  on_empty_machine(() => check_all_or_nothing("init s", reads: ["status s"]))
}
