// Compares the real main with a slow model of the spec, which tries every point. Streams are
// numbered 0 to 2 here, times are whole hours of the day, and delays are whole hours too.
import server/scenarios {
  move_clock, power_loss, read_file, run_command, start_command, wait, write_file,
}
import ./scene { on_empty_machine, output_of, record, refusal, ship }

with scenarios

const names: [Str; 3] = ["policies", "claims", "payments"]
const keys: [Str; 3] = ["A", "B", "A.json"]
const last_number = 6

type StreamIndex = Int where 0 <= it <= 2
type Number = Int where 1 <= it <= last_number
type Need = Int where 0 <= it <= last_number
type Hour = Int where 6 <= it <= 10
type Delay = Int where 0 <= it <= 2

type Edit = leave | put | delete

data File {
  stream: StreamIndex,
  number: Number,
  hour: Hour,
  needs: List<(StreamIndex, Need)>,
  edits: [Edit; 3],  // There's one for each key.
}

// Only the first two of the generated needs count, or few files could ever be applied.
fn File.need(self, stream: Int) -> Int {
  @needs.first_items(2).first_where(need => need.0 == stream)?.1 else 0
}

fn File.keys_to(self, wanted: Edit) -> List<Text> {
  [0, 1, 2].filter(key => @edits[key] == wanted).map(key => copy keys[key])
}

// A file that replaces another mostly has a different value.
fn File.value(self) -> Text { "{@number}{@hour}" }

// A stop takes at most three orders, or nearly every one would be too late or hold everything.
type Step =
  | land(File)
  | land_next(File)
  | spoil(StreamIndex, Number)
  | apply
  | apply_with_delay(Delay)
  | run_briefly
  | stop_here
  | stop_before(first: (StreamIndex, Number), more: List<(StreamIndex, Number)>)
  | stop_at(first: Hour, more: List<Hour>)
  | resume
  | prune
  | pass_an_hour
  | restart

type Model {
  delay: Int,
  hour: Int = 9,
  inbox: Map<(Int, Int), File?> = Map(),
  positions: [Int; 3] = [0; 3],
  applied: List<File> = [],
  records: Map<Text, Text> = Map(),
  stops_before: List<(Int, Int)> = [],
  stops_at: List<Int> = [],
  listed_stops: List<Text> = [],
  promotion: Text? = none,  // This is all that the first `promote` printed.
}

fn Model.whole_file(self, stream: Int, number: Int) -> File? { try @inbox.get((stream, number)) }

fn Model.can_reach(self, point: [Int; 3], delay: Int) -> Bool {
  for stream in 0..3 {
    for number in @positions[stream] + 1..=point[stream] {
      file = @whole_file(stream, number) else return false
      if @promotion is not none or file.hour + delay > @hour { return false }
      if @stops_before.has((stream, number)) { return false }
      if @stops_at.any(hour => file.hour >= hour) { return false }
      for other in 0..3 {
        if file.need(other) > point[other] { return false }
      }
    }
  }

  true
}

fn Model.furthest(self, delay: Int) -> [Int; 3] {
  var best = @positions
  for policies in @positions[0]..=last_number {
    for claims in @positions[1]..=last_number {
      for payments in @positions[2]..=last_number {
        point = [policies, claims, payments]
        if point.sum() > best.sum() and @can_reach(point, delay) { best = point }
      }
    }
  }

  best
}

fn Model.advance(edit self, delay: Int) {
  best = @furthest(delay)
  for stream in 0..3 {
    for number in @positions[stream] + 1..=best[stream] {
      file = @whole_file(stream, number) else panic("a point that can be reached has no gap")
      for key in file.keys_to(:put) { @records["{names[stream]}/{key}"] = "{file.value()}\n" }
      for key in file.keys_to(:delete) { _ = @records.swap_remove("{names[stream]}/{key}") }
      @applied.push(file)
    }
  }

  @positions = best
}

fn Model.land(edit self, file: File) {
  @inbox[(file.stream, file.number)] = some(file)
  ship(
    "{names[file.stream]}-{file.number}",
    at: "{file.hour.zero_pad(2)}:00",
    needs: [0, 1, 2].map(stream => "\"{names[stream]}\":{file.need(stream)}").join(","),
    put: file.keys_to(:put).map(key => "\"{key}\":{file.value()}").join(","),
    delete: file.keys_to(:delete).map(key => "\"{key}\"").join(","),
  )
}

fn Model.lowest_free(self, stream: Int) -> Int {
  var number = @positions[stream] + 1
  while @inbox.has((stream, number)) { number += 1 }
  number
}

// The file takes the lowest free number, and needs nothing beyond each stream's lowest free one. So
// most runs get somewhere, and some have changes that need each other.
fn Model.land_next(edit self, file: File) {
  number = Number.of(@lowest_free(file.stream)) else return
  needs: List<(StreamIndex, Need)> =
    file.needs.map(((stream, need)) => (stream, Need(min(need, @lowest_free(stream)))))
  @land(File { ..file, number, needs })
}

// Runs a command that's only for a standby. It returns none if the model expects it to be refused.
fn Model.ask_standby(self, command: Str) -> scenarios.CommandResult? {
  result = run_command(command)
  if @promotion is none { return result }
  expect result == refusal("this copy has been promoted, and is no longer a standby")
  none
}

fn Model.apply(edit self, options: Str, delay: Int) {
  result = @ask_standby("apply s {options}") else return
  @advance(delay)
  expect result.stdout.lines()[0] == @positions_line()
}

fn Model.run_briefly(edit self) {
  process = start_command("run s")
  wait(2s)
  if @promotion is none { process.signal(:term) }
  expect process.wait_for_exit(5s) == if @promotion is none { 143 } else { 0 }
  @advance(@delay)
}

// `words` are the same in the option and in the output, as in "before claims-2".
data Order { words: Text, is_passed: Bool }

// Gives the program all of these orders in one command, and returns whether they're in time.
fn Model.stop(edit self, orders: [Order], has_options: Bool = true) -> Bool {
  options = if has_options { orders.map(order => "--{order.words}").join(" ") } else { "" }
  result = @ask_standby("stop s {options}") else return false
  passed = orders.first_where(order => order.is_passed) else {
    for order in orders { @listed_stops.push_unique("stop {order.words}") }
    expect result.exit_code == 0 and stops_in(result.stdout) == @listed_stops
    return true
  }

  expect result.exit_code == 1 and result.stderr.contains("{passed.words} is too late")
  false
}

fn Model.stop_before(edit self, changes: [(Int, Int)], has_options: Bool) {
  orders = changes.map(((stream, number)) => {
    Order { words: "before {names[stream]}-{number}", is_passed: number <= @positions[stream] }
  })

  if @stop(orders, has_options) { @stops_before.extend(changes) }
}

fn Model.stop_at(edit self, hours: [Int]) {
  orders = hours.map(hour => Order {
    words: "at {time_of(hour)}",
    is_passed: @applied.any(file => file.hour >= hour),
  })

  if @stop(orders) { @stops_at.extend(hours) }
}

fn time_of(hour: Int) -> Text { "2027-03-01T{hour.zero_pad(2)}:00:00.000Z" }

fn stops_in(output: Str) -> List<Text> {
  output.lines().filter(line => line.starts_with("stop ")).map(line => copy line)
}

fn Model.resume(edit self) {
  result = @ask_standby("resume s") else return
  expect result.exit_code == 0
  @stops_before.clear()
  @stops_at.clear()
  @listed_stops.clear()
}

fn Model.prune(edit self) {
  had = @inbox.size
  positions = @positions
  @inbox.retain(((stream, number), _) => number > positions[stream])
  expect output_of("prune s") == "removed {(had - @inbox.size).with_noun("file", "files")}\n"
}

// Takes a step in both the model and the program.
fn Model.take_step(edit self, step: Step) {
  match step {
    :land(file) => @land(file)
    :land_next(file) => @land_next(file)
    :spoil(stream, number) => {
      @inbox[(stream, number)] = none
      write_file("s/inbox/{names[stream]}-{number}.json", "\{")
    }
    :apply => @apply("", @delay)
    :apply_with_delay(delay) => @apply("--delay {delay}h", delay)
    :run_briefly => @run_briefly()
    :stop_here =>
      @stop_before([0, 1, 2].map(stream => (stream, @positions[stream] + 1)), has_options: false)
    :stop_before(first, more) => @stop_before(
      ([first] + more.first_items(2)).map(((stream, number)) => (Int(stream), Int(number))),
      has_options: true,
    )
    :stop_at(first, more) => @stop_at(([first] + more.first_items(2)).map(hour => Int(hour)))
    :resume => @resume()
    :prune => @prune()
    :pass_an_hour => {
      @hour += 1
      move_clock(1h)
    }
    :restart => power_loss()
  }

  @check_files()
  @check_status()
}

fn Model.positions_line(self) -> Text {
  "applied policies-{@positions[0]} claims-{@positions[1]} payments-{@positions[2]}"
}

fn Model.check_files(self) {
  for stream, name in names {
    for key in keys {
      expect record("{name}/{key}") == @records.get("{name}/{key}")
    }

    for number in 1..=last_number {
      expect (read_file("s/inbox/{name}-{number}.json") is not none) == @inbox.has((stream, number))
    }
  }
}

fn Model.check_status(self) {
  status = output_of("status s")
  expect status.lines()[1] == @positions_line() and stops_in(status) == @listed_stops
}

fn Model.promote(edit self) {
  printed = output_of("promote s")
  if @promotion is some(first) {
    expect printed == first
    return
  }

  lines = printed.lines()
  expect lines[1] == @positions_line()
  for stream in 0..3 {
    for number in 1..=last_number {
      is_left = @inbox.has((stream, number)) and number > @positions[stream]
      name = "{names[stream]}-{number}:"
      listings = lines.count(line => line.starts_with(name) and not line.ends_with(": missing"))
      expect listings == if is_left { 1 } else { 0 }
    }
  }

  @promotion = printed
}

// A promotion ends what the other steps can do, so it isn't drawn among them.
test "the program agrees with the model" (
  delay: Delay,
  first: List<File>,
  steps: List<Step>,
  last: List<File>,
  after_promotion: List<Step>,
) {
  on_empty_machine(() => {
    _ = output_of("init s --delay {delay}h")
    var model = Model { delay }
    for file in first { model.land_next(file) }
    for step in steps { model.take_step(step) }
    model.take_step(:apply)
    for file in last { model.land_next(file) }

    model.promote()
    for step in after_promotion { model.take_step(step) }
    model.promote()
    model.check_files()
  })
}
