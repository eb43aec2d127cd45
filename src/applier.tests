import server/scenarios { run_command, wait, write_file }
import ./scene { apply, output_of, record, ship, with_standby }

with scenarios

test "files that land out of order are applied once the streams agree" {
  with_standby(() => {
    ship("payments-1", needs: `"claims":1`, put: `"Y-1":{"claim":"C-1"}`)
    ship("claims-1", needs: `"policies":2`, put: `"C-1":{"policy":"P-1"}`)
    ship("policies-2", put: `"P-1":"renewed"`, delete: `"P-0"`)
    expect output_of("apply s") == """
      applied policies-0 claims-0 payments-0
      policies: waiting for policies-1, which is missing
      claims: waiting for policies-1, which is missing
      payments: waiting for policies-1, which is missing

      """
    expect record(each("policies/P-1", "claims/C-1", "payments/Y-1")) is none

    ship("policies-1", put: `"P-0":"new","P-1":"new"`)
    expect apply() == "policies-2 claims-1 payments-1"
    expect record("policies/P-0") is none and record("policies/P-1") == "\"renewed\"\n"
    expect record("payments/Y-1") == `{"claim":"C-1"}` + "\n"
  })
}

test "a change waits out the delay, unless one run is given another" {
  with_standby(() => {
    ship("claims-1", at: "08:30")
    ship("claims-2", at: "09:00")
    ship("claims-3", at: "23:00")
    expect output_of("apply s")
      .contains("claims-1, which is not due until 2027-03-01T09:30:00.000Z")
    wait(30m)
    expect apply() == "policies-0 claims-1 payments-0"
    expect apply("--delay 0s") == "policies-0 claims-2 payments-0"
    expect output_of("status s").starts_with("standby, 3600s behind")
  })
}

test "a damaged file counts as a gap until it's shipped again" {
  with_standby(() => {
    write_file(each("s/inbox/claims-1.json", "s/inbox/payments-1.json/folder"), `{"stream":"cl`)
    ship("claims-2")
    ship("policies-1")
    result = run_command("apply s")
    expect result.exit_code == 3 and result.stdout.contains("-1, which is damaged (")
    expect result.stdout.starts_with("applied policies-1 claims-0 payments-0")

    ship("claims-1")
    expect run_command("apply s").stdout.starts_with("applied policies-1 claims-2 payments-0")
  })
}

test "a file that may not be read holds only its own stream, and doesn't prevent a promotion" {
  with_standby(() => {
    ship("claims-1")
    ship("policies-1")
    scenarios.main_host().edit_disk((edit disk) => disk.denied = ["s/inbox/claims-1.json"])
    result = run_command("apply s")
    expect result.exit_code == 3
      and result.stdout.starts_with("applied policies-1 claims-0 payments-0")
    expect output_of("promote s").contains("claims-1: damaged (")
  })
}

test "a file that's shipped again isn't applied twice" {
  with_standby(() => {
    ship("claims-1", put: `"C-1":1`)
    ship("claims-2", put: `"C-1":2`)
    _ = apply()
    ship("claims-1", put: `"C-1":3`)
    expect apply() == "policies-0 claims-2 payments-0" and record("claims/C-1") == "2\n"
  })
}

test "the longest key can be saved" {
  with_standby(() => {
    key = "k".repeat(250)
    ship("claims-1", put: "\"{key}\":1")
    _ = apply()
    expect record("claims/{key}") == "1\n"
  })
}

test "nothing is applied on a damaged state" {
  with_standby(() => {
    ship("claims-1", put: `"C-1":1`)
    write_file(
      "s/state.json",
      each(
        "",
        "\{}",
        `{"delay":0,"applied":{}}`,
        `{"delay":0,"applied":{"payments":9223372036854775807},"stops":[],"unfinished":[]}`,
        `{"delay":0,"applied":{},"stops":[],"resumes":9223372036854775807,"unfinished":[]}`,
      ),
    )
    result = run_command("apply s")
    expect result.exit_code == 1 and result.stderr.contains("is damaged")
    expect record("claims/C-1") is none
  })
}

test "a file that holds another change is named, and holds back the changes that need it" {
  with_standby(() => {
    ship("policies-1", put: `"P-1":{"holder":"Ada"}`)
    write_file(
      "s/inbox/claims-1.json",
      `{"stream":"claims","number":7,"time":"2027-03-01T07:00:00Z","needs":{"policies":1}}`,
    )
    ship("payments-1", needs: `"claims":1`, put: `"Y-1":{"cents":42000}`)
    result = run_command("apply s")
    expect result.exit_code == 3 and result.stdout == """
      applied policies-1 claims-0 payments-0
      policies: waiting for policies-2, which is missing
      claims: waiting for claims-1, which is damaged (it holds claims-7)
      payments: waiting for claims-1, which is damaged (it holds claims-7)

      """

    stop = run_command("stop s --before claims-1 --help")
    expect (stop.exit_code, stop.stdout) == (2, "") and stop.stderr.contains("--help")
    expect output_of("status s") == """
      standby, 3600s behind
      applied policies-1 claims-0 payments-0
      claims-1: damaged (it holds claims-7)
      payments-1: made 2027-03-01T07:00:00.000Z, puts 1, deletes 0, needs claims-1

      """

    ship("claims-1", needs: `"policies":1`, put: `"C-1":{"cents":42000}`)
    expect apply() == "policies-1 claims-1 payments-1"
  })
}
