// Compares the real main with a slow model of the spec, which tries every point. Streams are
// numbered 0 to 2 here, and times are whole hours of the day.
import server/scenarios { move_clock, power_loss, run_command, write_file }
import ./scene { output_of, record, ship, with_standby }

with scenarios

const names: [Str; 3] = ["policies", "claims", "payments"]
const keys: [Str; 2] = ["A", "B"]

type StreamIndex = Int where 0 <= it <= 2
type Number = Int where 1 <= it <= 3
type Need = Int where 0 <= it <= 3
type Hour = Int where 7 <= it <= 10

data File {
  stream: StreamIndex,
  number: Number,
  hour: Hour,
  needs: List<(StreamIndex, Need)>,
  key: Int where 0 <= it <= 1,
  deletes: Bool,
}

// Only the first two of the generated needs count, or few files could ever be applied.
fn File.need(self, stream: Int) -> Int {
  @needs.first_items(2).first_where(need => need.0 == stream)?.1 else 0
}

// A stop takes at most three orders, or nearly every one would be too late or hold everything.
type Step =
  | land(File)
  | land_next(File)  // The file takes the lowest free number, so that most runs get somewhere.
  | spoil(StreamIndex, Number)
  | apply
  | stop_before(first: (StreamIndex, Number), more: List<(StreamIndex, Number)>)
  | stop_at(first: Hour, more: List<Hour>)
  | resume
  | pass_an_hour
  | restart

type Model {
  hour: Int = 9,
  inbox: Map<(Int, Int), File?> = Map(),
  positions: [Int; 3] = [0; 3],
  applied: List<File> = [],
  records: Map<Text, Text> = Map(),
  stops_before: List<(Int, Int)> = [],
  stops_at: List<Int> = [],
  listed_stops: List<Text> = [],
}

fn Model.whole_file(self, stream: Int, number: Int) -> File? { try @inbox.get((stream, number)) }

fn Model.can_reach(self, point: [Int; 3]) -> Bool {
  for stream in 0..3 {
    if point[stream] < @positions[stream] { return false }
    for number in @positions[stream] + 1..=point[stream] {
      file = @whole_file(stream, number) else return false
      if file.hour + 1 > @hour or @stops_before.has((stream, number)) { return false }
      if @stops_at.any(hour => file.hour >= hour) { return false }
      for other in 0..3 {
        if file.need(other) > point[other] { return false }
      }
    }
  }

  true
}

fn Model.apply(edit self) {
  var best = @positions
  for code in 0..64 {
    point = [code / 16, code / 4 % 4, code % 4]
    if @can_reach(point) and point.sum() > best.sum() { best = point }
  }

  for stream in 0..3 {
    for number in @positions[stream] + 1..=best[stream] {
      file = @whole_file(stream, number) else panic("a point that can be reached has no gap")
      name = "{names[stream]}/{keys[file.key]}"
      if file.deletes { _ = @records.swap_remove(name) } else { @records[name] = "{number}\n" }
      @applied.push(file)
    }
  }

  @positions = best
}

fn Model.land(edit self, file: File) {
  @inbox[(file.stream, file.number)] = some(file)
  ship(
    "{names[file.stream]}-{file.number}",
    at: "{file.hour.zero_pad(2)}:00",
    needs: [0, 1, 2].map(stream => "\"{names[stream]}\":{file.need(stream)}").join(","),
    put: if file.deletes { "" } else { "\"{keys[file.key]}\":{file.number}" },
    delete: if file.deletes { "\"{keys[file.key]}\"" } else { "" },
  )
}

// `words` are the same in the option and in the output, as in "before claims-2".
data Order { words: Text, is_passed: Bool }

// Gives the program all of these orders in one command, and returns whether they're in time.
fn Model.stop(edit self, orders: [Order]) -> Bool {
  result = run_command("stop s {orders.map(order => "--{order.words}").join(" ")}")
  passed = orders.filter(order => order.is_passed)
  if passed.is_empty() {
    for order in orders {
      if not @listed_stops.has("stop {order.words}") { @listed_stops.push("stop {order.words}") }
    }

    expect result.exit_code == 0 and stops_in(result.stdout) == @listed_stops
  } else {
    expect result.exit_code == 1 and result.stderr.contains("too late")
    expect passed.any(order => result.stderr.contains(order.words))
  }

  expect stops_in(output_of("status s")) == @listed_stops
  passed.is_empty()
}

fn stops_in(output: Str) -> List<Text> {
  output.lines().filter(line => line.starts_with("stop ")).map(line => copy line)
}

// Takes a step in both the model and the program.
fn Model.take_step(edit self, step: Step) {
  match step {
    :land(file) => @land(file)
    :land_next(file) => {
      free = [1, 2, 3].first_where(number => not @inbox.has((file.stream, number))) else return
      @land(File { ..file, number: free })
    }
    :spoil(stream, number) => {
      @inbox[(stream, number)] = none
      write_file("s/inbox/{names[stream]}-{number}.json", "\{")
    }
    :apply => {
      @apply()
      expect run_command("apply s").stdout.lines()[0] == @positions_line()
    }
    :stop_before(first, more) => {
      changes = [first] + more.first_items(2)
      orders = changes.map(((stream, number)) => {
        Order { words: "before {names[stream]}-{number}", is_passed: number <= @positions[stream] }
      })

      if @stop(orders) {
        for (stream, number) in changes { @stops_before.push((stream, number)) }
      }
    }
    :stop_at(first, more) => {
      hours = [first] + more.first_items(2)
      orders = hours.map(hour => Order {
        words: "at 2027-03-01T{hour.zero_pad(2)}:00:00.000Z",
        is_passed: @applied.any(file => file.hour >= hour),
      })

      if @stop(orders) {
        for hour in hours { @stops_at.push(hour) }
      }
    }
    :resume => {
      @stops_before.clear()
      @stops_at.clear()
      @listed_stops.clear()
      _ = output_of("resume s")
    }
    :pass_an_hour => {
      @hour += 1
      move_clock(1h)
    }
    :restart => power_loss()
  }
}

fn Model.positions_line(self) -> Text {
  "applied policies-{@positions[0]} claims-{@positions[1]} payments-{@positions[2]}"
}

fn Model.check_records(self) {
  for stream in names {
    for key in keys {
      expect record("{stream}/{key}") == @records.get("{stream}/{key}")
    }
  }
}

fn Model.check_promotion(self) {
  lines = output_of("promote s").lines().map(line => copy line)
  expect lines[1] == @positions_line()
  for stream in 0..3 {
    for number in 1..=3 {
      is_left = @inbox.has((stream, number)) and number > @positions[stream]
      name = "{names[stream]}-{number}:"
      listings = lines.count(line => line.starts_with(name) and not line.ends_with(": missing"))
      expect listings == if is_left { 1 } else { 0 }
    }
  }
}

test "the program agrees with the model" (first: List<File>, steps: List<Step>) {
  with_standby(() => {
    var model = Model {}
    for step in first.map(file => Step.land_next(file)) + steps + [:apply] {
      model.take_step(step)
      model.check_records()
    }

    model.check_promotion()
  })
}
