// Compares the real main with a slow model of the spec, which tries every point. Streams are
// numbered 0 to 2 here, changes are made on the hour or the half hour, and all other times and
// delays are whole hours.
import server/scenarios {
  move_clock, power_loss, read_file, run_command, start_command, wait, write_file,
}
import ./scene { on_empty_machine, output_of, record, refusal, ship }

with scenarios

const names: [Str; 3] = ["policies", "claims", "payments"]
const keys: [Str; 3] = ["A", "B", "A.json"]
const last_number = 6

type StreamIndex = Int where 0 <= it <= 2
type KeyIndex = Int where 0 <= it <= 2
type Number = Int where 1 <= it <= last_number
type Need = Int where 0 <= it <= last_number
type Hour = Int where 6 <= it <= 10
type Delay = Int where 0 <= it <= 2

type Allowance = Int where 0 <= it <= 4

type Edit = leave | put | delete

data File {
  stream: StreamIndex,
  number: Number,
  hour: Hour,
  is_half_past: Bool,
  needs: List<(StreamIndex, Need)>,
  edits: [Edit; 3],  // There's one for each key.
}

// Only the first two of the generated needs count, or few files could ever be applied.
fn File.need(self, stream: Int) -> Int {
  @needs.first_items(2).first_where(need => need.0 == stream)?.1 else 0
}

fn File.keys_to(self, wanted: Edit) -> List<Text> {
  [0, 1, 2].filter(key => @edits[key] == wanted).map(key => copy keys[key])
}

fn File.minute(self) -> Int {
  if @is_half_past { 30 } else { 0 }
}

fn File.minute_of_day(self) -> Int { @hour * 60 + @minute() }

// A file that replaces another mostly has a different value.
fn File.value(self) -> Text { "{@number}{@hour}" }

// A stop takes at most three orders, or nearly every one would be too late or hold everything.
type Step =
  | land(File)
  | land_next(File)
  | spoil(StreamIndex, Number)
  | apply
  | apply_with_delay(Delay)
  | run_briefly
  | stop_here
  | stop_before(first: (StreamIndex, Number), more: List<(StreamIndex, Number)>)
  | stop_at(first: Hour, more: List<Hour>)
  | stop_deleting(first: (StreamIndex, KeyIndex), more: List<(StreamIndex, KeyIndex)>)
  | resume
  | limit(Allowance)
  | limit_off
  | approve(StreamIndex, Number)
  | approve_next(StreamIndex)
  | replace_next(File)
  | prune
  | pass_an_hour
  | restart

type Model {
  delay: Int,
  hour: Int = 9,
  inbox: Map<(Int, Int), File?> = Map(),
  positions: [Int; 3] = [0; 3],
  applied: List<File> = [],
  records: Map<Text, Text> = Map(),
  stops_before: List<(Int, Int)> = [],
  stops_at: List<Int> = [],
  listed_stops: List<Text> = [],
  limit: Int? = none,
  counted: List<File> = [],  // These are all the applied changes that count, however old.
  approvals: Map<(Int, Int), List<Text>> = Map(),
  promotion: Text? = none,  // This is all that the first `promote` printed.
}

fn Model.whole_file(self, stream: Int, number: Int) -> File? { try @inbox.get((stream, number)) }

fn Model.is_due(self, file: File, delay: Int) -> Bool {
  file.minute_of_day() + delay * 60 <= @hour * 60
}

fn Model.is_approved(self, file: File) -> Bool {
  @approvals.get((file.stream, file.number)) == file.keys_to(:delete)
}

fn Model.counts(self, file: File) -> Bool {
  @limit is not none and not file.keys_to(:delete).is_empty() and not @is_approved(file)
}

fn Model.is_over(self, file: File) -> Bool {
  limit = @limit else return false
  if not @counts(file) { return false }
  var counting = @counted.filter(other => other.stream == file.stream)
  for number in @positions[file.stream] + 1..=file.number {
    if @whole_file(file.stream, number) is some(other) and @counts(other) { counting.push(other) }
  }

  var tally = 0
  for at, other in counting {
    if latest_of(counting) - latest_of(counting[..at + 1]) < 60 {
      tally += other.keys_to(:delete).size
    }
  }

  tally > limit
}

fn latest_of(files: [File]) -> Int {
  files.map(file => file.minute_of_day()).max() else panic("there's a file")
}

fn Model.can_reach(self, point: [Int; 3], delay: Int) -> Bool {
  for stream in 0..3 {
    for number in @positions[stream] + 1..=point[stream] {
      file = @whole_file(stream, number) else return false
      if @promotion is not none or not @is_due(file, delay) or @is_over(file) { return false }
      if @stops_before.has((stream, number)) { return false }
      if @stops_at.any(hour => file.hour >= hour) { return false }
      for other in 0..3 {
        if file.need(other) > point[other] { return false }
      }
    }
  }

  true
}

fn Model.furthest(self, delay: Int) -> [Int; 3] {
  var best = @positions
  for policies in @positions[0]..=last_number {
    for claims in @positions[1]..=last_number {
      for payments in @positions[2]..=last_number {
        point = [policies, claims, payments]
        if point.sum() > best.sum() and @can_reach(point, delay) { best = point }
      }
    }
  }

  best
}

fn Model.advance(edit self, delay: Int) {
  best = @furthest(delay)
  for stream in 0..3 {
    for number in @positions[stream] + 1..=best[stream] {
      file = @whole_file(stream, number) else panic("a point that can be reached has no gap")
      for key in file.keys_to(:put) { @records["{names[stream]}/{key}"] = "{file.value()}\n" }
      for key in file.keys_to(:delete) { _ = @records.swap_remove("{names[stream]}/{key}") }
      @applied.push(file)
      if @counts(file) { @counted.push(file) }
    }
  }

  @positions = best
}

fn Model.land(edit self, file: File) {
  @inbox[(file.stream, file.number)] = some(file)
  ship(
    "{names[file.stream]}-{file.number}",
    at: "{file.hour.zero_pad(2)}:{file.minute().zero_pad(2)}",
    needs: [0, 1, 2].map(stream => "\"{names[stream]}\":{file.need(stream)}").join(","),
    put: file.keys_to(:put).map(key => "\"{key}\":{file.value()}").join(","),
    delete: file.keys_to(:delete).map(key => "\"{key}\"").join(","),
  )
}

fn Model.lowest_free(self, stream: Int) -> Int {
  var number = @positions[stream] + 1
  while @inbox.has((stream, number)) { number += 1 }
  number
}

// The file takes the lowest free number, and needs nothing beyond each stream's lowest free one. So
// most runs get somewhere, and some have changes that need each other.
fn Model.land_next(edit self, file: File) {
  number = Number.of(@lowest_free(file.stream)) else return
  needs: List<(StreamIndex, Need)> =
    file.needs.map(((stream, need)) => (stream, Need(min(need, @lowest_free(stream)))))
  @land(File { ..file, number, needs })
}

// Runs a command that's only for a standby. It returns none if the model expects it to be refused.
fn Model.ask_standby(self, command: Str) -> scenarios.CommandResult? {
  result = run_command(command)
  if @promotion is none { return result }
  expect result == refusal("this copy has been promoted, and is no longer a standby")
  none
}

fn Model.apply(edit self, options: Str, delay: Int) {
  result = @ask_standby("apply s {options}") else return
  @advance(delay)
  lines = lines_of(result.stdout)
  expect lines.size == 4 and lines[0] == @positions_line()
  for stream in 0..3 { expect @possible_holds(stream, delay).has(lines[stream + 1]) }
  expect result.exit_code
    == if lines.any(line => line.ends_with("damaged")) { 3 } else { alarm_code(lines) }
}

fn alarm_code(lines: [Text]) -> Int {
  if lines.any(line => line.ends_with("over the deletion limit")) { 4 } else { 0 }
}

fn Model.run_briefly(edit self) {
  process = start_command("run s")
  wait(2s)
  if @promotion is none { process.signal(:term) }
  expect process.wait_for_exit(5s) == if @promotion is none { 143 } else { 0 }
  @advance(@delay)
}

// `words` are the same in the option and in the output, as in "before claims-2".
data Order { words: Text, is_passed: Bool }

// Gives the program all of these orders in one command, and returns whether they're in time.
// `other_options` take the place of the orders' own words.
fn Model.stop(edit self, orders: [Order], other_options: Text? = none, warnings: Str = "") -> Bool {
  options = other_options else orders.map(order => "--{order.words}").join(" ")
  result = @ask_standby("stop s {options}") else return false
  passed = orders.first_where(order => order.is_passed) else {
    for order in orders { @listed_stops.push_unique("stop {order.words}") }
    expect result.exit_code == 0 and stops_in(result.stdout) == @listed_stops
    expect result.stderr == warnings
    return true
  }

  expect result.exit_code == 1 and result.stderr.contains("{passed.words} is too late")
  false
}

fn Model.stop_before(
  edit self,
  changes: [(Int, Int)],
  other_options: Text? = none,
  warnings: Str = "",
) {
  orders = changes.map(((stream, number)) => {
    Order { words: "before {names[stream]}-{number}", is_passed: number <= @positions[stream] }
  })

  if @stop(orders, other_options, warnings) { @stops_before.extend(changes) }
}

fn Model.stop_at(edit self, hours: [Int]) {
  orders = hours.map(hour => Order {
    words: "at {time_of(hour)}",
    is_passed: @applied.any(file => file.hour >= hour),
  })

  if @stop(orders) { @stops_at.extend(hours) }
}

fn Model.first_deletion(self, stream: Int, key: Int) -> Int? {
  for number in @positions[stream] + 1..=last_number {
    if @whole_file(stream, number) is some(file) and file.edits[key] == :delete { return number }
  }

  none
}

// Returns the first unapplied change that's damaged, or is missing though a later one is there.
fn Model.first_gap(self, stream: Int) -> Int? {
  for number in @positions[stream] + 1..=last_number {
    if @whole_file(stream, number) is none
        and @inbox.any(((own, other), _) => own == stream and other >= number) {
      return number
    }
  }

  none
}

fn Model.stop_deleting(edit self, records: [(StreamIndex, KeyIndex)]) {
  options = records.map(((stream, key)) => "--deleting {names[stream]}/{keys[key]}").join(" ")
  var changes = List<(Int, Int)>(), warnings = ""
  for (stream, key) in records {
    name = names[stream]
    gap = @first_gap(stream)
    number = @first_deletion(stream, key) else {
      result = @ask_standby("stop s {options}") else return
      doubt: Text = if gap is some(first) {
        ", but {name}-{first} is missing or damaged"
      } else {
        ""
      }

      expect result == refusal("no waiting change deletes {name}/{keys[key]}{doubt}")
      return
    }

    if gap is some(first) and first < number {
      changes.push((stream, first))
      warnings.add("{name}-{number} deletes {name}/{keys[key]}, but the order is before ")
      warnings.add("{name}-{first}, which is missing or damaged and may delete it too\n")
    } else {
      changes.push((stream, number))
    }
  }

  @stop_before(changes, options, warnings)
}

fn time_of(hour: Int, minute: Int = 0) -> Text {
  "2027-03-01T{hour.zero_pad(2)}:{minute.zero_pad(2)}:00.000Z"
}

fn stops_in(output: Str) -> List<Text> {
  output.lines().filter(line => line.starts_with("stop ")).map(line => copy line)
}

fn Model.resume(edit self) {
  result = @ask_standby("resume s") else return
  expect result.exit_code == 0
  @stops_before.clear()
  @stops_at.clear()
  @listed_stops.clear()
}

fn Model.set_limit(edit self, limit: Int?) {
  option: Text = if limit is some(deletes) { "--deletes {deletes}" } else { "--off" }
  result = @ask_standby("limit s {option}") else return
  @limit = limit
  if limit is none {
    @counted.clear()
    @approvals.clear()
  }

  expect result.exit_code == 0 and lines_of(result.stdout)[1..] == @state_lines()
}

fn Model.approve(edit self, stream: Int, last: Int) {
  result = @ask_standby("approve s {names[stream]}-{last}") else return
  if @limit is none or last <= @positions[stream] {
    expect (result.exit_code, result.stdout) == (1, "")
    return
  }

  var approvals = copy @approvals, deletes = 0
  for number in @positions[stream] + 1..=last {
    file = @whole_file(stream, number) else {
      expect (result.exit_code, result.stdout) == (1, "")
        and result.stderr.contains("{names[stream]}-{number}.json")
      return
    }

    approvals[(stream, number)] = file.keys_to(:delete)
    deletes += file.keys_to(:delete).size
  }

  @approvals = approvals
  expect (result.exit_code, result.stdout)
    == (0, "approved through {names[stream]}-{last}, deletes {deletes}\n")
}

fn Model.prune(edit self) {
  had = @inbox.size
  positions = @positions
  @inbox.retain(((stream, number), _) => number > positions[stream])
  expect output_of("prune s") == "removed {(had - @inbox.size).with_noun("file", "files")}\n"
}

// Takes a step in both the model and the program.
fn Model.take_step(edit self, step: Step) {
  match step {
    :land(file) => @land(file)
    :land_next(file) => @land_next(file)
    :spoil(stream, number) => {
      @inbox[(stream, number)] = none
      write_file("s/inbox/{names[stream]}-{number}.json", "\{")
    }
    :apply => @apply("", @delay)
    :apply_with_delay(delay) => @apply("--delay {delay}h", delay)
    :run_briefly => @run_briefly()
    :stop_here =>
      @stop_before([0, 1, 2].map(stream => (stream, @positions[stream] + 1)), other_options: "")
    :stop_before(first, more) => @stop_before(
      ([first] + more.first_items(2)).map(((stream, number)) => (Int(stream), Int(number)))
    )
    :stop_at(first, more) => @stop_at(([first] + more.first_items(2)).map(hour => Int(hour)))
    :stop_deleting(first, more) => @stop_deleting([first] + more.first_items(2))
    :resume => @resume()
    :limit(deletes) => @set_limit(Int(deletes))
    :limit_off => @set_limit(none)
    :approve(stream, number) => @approve(stream, number)
    :approve_next(stream) => @approve(stream, @positions[stream] + 1)
    :replace_next(file) => if Number.of(@positions[file.stream] + 1) is some(number) {
      @land(File { ..file, number, needs: [] })
    }
    :prune => @prune()
    :pass_an_hour => {
      @hour += 1
      move_clock(1h)
    }
    :restart => power_loss()
  }

  @check_files()
  @check_status()
}

fn Model.positions_line(self) -> Text {
  "applied policies-{@positions[0]} claims-{@positions[1]} payments-{@positions[2]}"
}

// Returns what every command that shows the state prints after its first line.
fn Model.state_lines(self) -> List<Text> {
  var lines: List<Text> = [@positions_line()]
  if @limit is some(limit) { lines.push("deletion limit {limit} an hour") }
  lines + @listed_stops
}

fn Model.check_files(self) {
  for stream, name in names {
    for key in keys {
      expect record("{name}/{key}") == @records.get("{name}/{key}")
    }

    for number in 1..=last_number {
      expect (read_file("s/inbox/{name}-{number}.json") is not none) == @inbox.has((stream, number))
    }
  }
}

// Says why a change can't be used, whatever it needs.
fn Model.obstacle(self, stream: Int, number: Int, delay: Int) -> Text? {
  if not @inbox.has((stream, number)) { return "missing" }
  file = @whole_file(stream, number) else return "damaged"
  if @promotion is not none { return "shut out by the promotion" }
  if @stops_before.any(((held, first)) => held == stream and first <= number)
      or @stops_at.any(hour => file.hour >= hour) {
    return "held by a stop order"
  }

  if @is_over(file) { return "over the deletion limit" }
  if @is_due(file, delay) {
    none
  } else {
    "not due until {time_of(file.hour + delay, file.minute())}"
  }
}

// A stream may be said to wait for the first obstacle in any stream that its next change draws in.
fn Model.possible_holds(self, held: Int, delay: Int) -> List<Text> {
  var wanted = @positions, lines = List<Text>()
  wanted[held] += 1
  for _ in 0..=3 * last_number {
    for stream in 0..3 {
      for number in @positions[stream] + 1..=wanted[stream] {
        if @obstacle(stream, number, delay) is some(why) {
          lines.push_unique("{names[held]}: waiting for {names[stream]}-{number}, which is {why}")
          break
        }

        file = @whole_file(stream, number) else panic("a change with no obstacle is whole")
        for other in 0..3 { wanted[other] = max(wanted[other], file.need(other)) }
      }
    }
  }

  lines
}

// `reach` is how far the standby could go now.
fn Model.reason(self, file: File, reach: [Int; 3]) -> Text {
  if file.number <= reach[file.stream] { return "ready" }
  if @obstacle(file.stream, file.number, @delay) is some(why) { return why }
  for other in 0..3 {
    need = file.need(other)
    if need > reach[other] and (other, need) != (file.stream, file.number) {
      return "needs {names[other]}-{need}"
    }
  }

  "behind {names[file.stream]}-{reach[file.stream] + 1}"
}

// Returns the last change of a stream that an unapplied file is for or needs.
fn Model.last_known(self, stream: Int) -> Int {
  var last = 0
  for (own, number), file in @inbox {
    if number <= @positions[own] { continue }
    last = max(last, file?.need(stream) else 0)
    if own == stream { last = max(last, number) }
  }

  last
}

// Returns all that `status` and `promote` print after their first line.
fn Model.report(self) -> List<Text> {
  reach = @furthest(@delay)
  var lines = @state_lines()
  for stream, name in names {
    var gap_from: Int? = none
    for number in @positions[stream] + 1..=@last_known(stream) {
      if @inbox.has((stream, number)) {
        gap_from = none
        lines.push("{name}-{number}: {@describe(stream, number, reach)}")
      } else if gap_from is some(first) {
        lines[lines.size - 1] = "{name}-{first} to {name}-{number}: missing"
      } else {
        gap_from = number
        lines.push("{name}-{number}: missing")
      }
    }
  }

  lines
}

fn Model.describe(self, stream: Int, number: Int, reach: [Int; 3]) -> Text {
  file = @whole_file(stream, number) else return "damaged"
  deletes = file.keys_to(:delete).size
  mark = if deletes > 0 and @is_approved(file) { " (approved)" } else { "" }
  "made {time_of(file.hour, file.minute())}, puts {file.keys_to(:put).size}, deletes {deletes}{mark}, {@reason(file, reach)}"
}

// This leaves out the JSON reader's own words, which come after "damaged".
fn lines_of(output: Str) -> List<Text> {
  output.lines()
    .map(line => if line.contains("damaged") { copy line.cut_text(" (").0 } else { copy line })
}

fn Model.check_status(self) {
  role: Text = if @promotion is some(printed) {
    printed.lines()[0]
  } else {
    "standby, {@delay * 3600}s behind"
  }

  result = run_command("status s")
  report = @report()
  expect lines_of(result.stdout) == [role] + report
  expect result.stderr == "" and result.exit_code == alarm_code(report)
}

fn Model.promote(edit self) {
  printed = output_of("promote s")
  if @promotion is some(first) {
    expect printed == first
  } else {
    lines = lines_of(printed)
    expect lines[0].starts_with("main, promoted at ") and lines[1..] == @report()
    @promotion = printed
  }
}

// A promotion ends what the other steps can do, so it isn't drawn among them.
test "the program agrees with the model" (
  delay: Delay,
  first: List<File>,
  steps: List<Step>,
  last: List<File>,
  after_promotion: List<Step>,
) {
  on_empty_machine(() => {
    _ = output_of("init s --delay {delay}h")
    var model = Model { delay }
    for file in first { model.land_next(file) }
    for step in steps { model.take_step(step) }
    model.take_step(:apply)
    for file in last { model.land_next(file) }

    model.promote()
    for step in after_promotion { model.take_step(step) }
    model.promote()
    model.check_files()
  })
}

// Here there's a limit from the start, and every file is in one stream, so that tallies build up.
test "the program agrees with the model on a burst of deletions" (
  limit: Allowance,
  rounds: List<(File, Step)>,
) {
  on_empty_machine(() => {
    _ = output_of("init s --delay 0h")
    var model = Model { delay: 0 }
    model.set_limit(Int(limit))
    for (file, step) in rounds {
      model.land_next(File { ..file, stream: 0, needs: [] })
      model.take_step(step)
      model.take_step(:apply)
    }

    model.promote()
  })
}

// Few of the steps above name records that all have a deletion waiting, so here the inbox is
// fuller.
test "the program agrees with the model on which changes delete some records" (
  files: [File; 12],
  before: List<Step>,
  stops: [[(StreamIndex, KeyIndex); 2]; 3],
) {
  on_empty_machine(() => {
    _ = output_of("init s")
    var model = Model { delay: 1 }
    for file in files { model.land(file) }
    for step in before.first_items(3) { model.take_step(step) }
    for [first, second] in stops { model.take_step(:stop_deleting(first, [second])) }
    model.take_step(:apply)
  })
}
