// No command ignores an option. The commands and their options are taken from the help, so one
// that's added later is tried too.
import server/scenarios { CommandResult, run_command }
import ./scene { on_empty_machine, output_of, ship }

with scenarios

// In the scene below, each of these would show in what a command prints or leaves behind.
fn sample_values(option: Str) -> List<Text> {
  match option {
    "--before" => ["claims-1", "claims-2", "policies-1"]
    "--at" => ["2027-03-01T07:00:00Z", "2027-03-01T07:30:00Z", "2027-03-01T08:00:00Z"]
    "--deleting" => ["claims/C-1", "claims/C-2", "policies/P-1"]
    "--delay" => ["3h", "4h", "5h"]
    "--deletes" => ["0", "1", "2"]
    "--off" => [""]
    else => panic("{option} needs sample values")
  }
}

// Returns the first word of each entry in a help text, apart from the help's own.
fn listed_by(help_command: Str) -> List<Text> {
  var names = List<Text>()
  on_empty_machine(() => {
    for line in output_of(help_command).lines() {
      if line.starts_with("  ") and not line.contains("--help") {
        names.push(line.trim().cut(' ').0)
      }
    }
  })

  names
}

data Outcome { result: CommandResult, status_before: CommandResult, status_after: CommandResult }

fn outcome_of(command: Str, options: [Text]) -> Outcome {
  var outcome: Outcome? = none
  on_empty_machine(() => {
    if command != "init" { _ = output_of("init s") }
    ship("claims-1", put: `"C-1":1`)
    ship("claims-2", delete: `"C-1"`)
    ship("claims-3", delete: `"C-2"`)
    ship("policies-1", delete: `"P-1"`)
    status_before = run_command("status s")
    result = run_command("{command} s {options.join(" ")}")
    outcome = Outcome { result, status_before, status_after: run_command("status s") }
  })

  outcome else panic("the scene has run")
}

// Returns each command that takes options, along with each way to give it one.
fn commands_with_options() -> List<(Text, List<Text>)> {
  listed_by("--help")
    .map(command => {
      names = listed_by("{command} --help")
      (command, names.flat_map(name => sample_values(name).map(value => "{name} {value}")))
    })
    .filter(((_, options)) => not options.is_empty())
}

test "every option makes a difference, or else the command line is refused" (picks: List<u8>) {
  commands = commands_with_options()
  expect commands.any(((command, _)) => command == "stop")  // So the help was understood.
  for (command, choices) in commands {
    var options = List<Text>()
    for pick in picks.first_items(3) { options.push_unique(choices[pick % choices.size]) }

    outcome = outcome_of(command, options)
    if outcome.result.exit_code == 2 {
      is_option_missing = command == "limit" and options.is_empty()
      expect (options.size > 1 or is_option_missing)
        and outcome.status_after == outcome.status_before
      continue
    }

    for left_out in options {
      expect outcome_of(command, options.filter(option => option != left_out)) != outcome
    }
  }
}

// The help is all that a command does, so any option beside it would be ignored.
test "asking for help beside any other option is refused" (pick: u8, is_help_first: Bool) {
  help: Text = each("--help", "-h")
  for (command, choices) in commands_with_options() {
    option = choices[pick % choices.size]
    outcome = outcome_of(command, if is_help_first { [help, option] } else { [option, help] })
    expect outcome.result.exit_code == 2 and outcome.status_after == outcome.status_before
  }
}
