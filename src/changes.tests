import time

const claim_7 = ChangeId { stream: :claims, number: 7 }

const sample = `{"stream":"claims","number":7,"time":"2027-03-01T10:00:00+01:00",`
  + `"needs":{"policies":12},"put":{"C-1":{"cents": 1.50}},"delete":["C-0"]}`

test "a change file gives its time, its needs and its writes" {
  change = parse(claim_7, sample)
  expect change.made == time.parse("2027-03-01T09:00:00Z")
  expect change.needs == Point { policies: 12 }
  expect change.writes == [
    Write { stream: :claims, key: "C-1", value: `{"cents":1.50}` },
    Write { stream: :claims, key: "C-0", value: none },
  ]
}

test "a put or a delete that's left out is the same as an empty one" {
  (field, empty) =
    each((`,"put":{"C-1":{"cents": 1.50}}`, `,"put":{}`), (`,"delete":["C-0"]`, `,"delete":[]`))
  change = parse(claim_7, sample.replace(field, ""))
  expect change.writes.size == 1 and change == parse(claim_7, sample.replace(field, empty))
}

test "spaces between the fields, and a line's end after them, make no difference" {
  expect parse(claim_7, sample.replace(",", ", ") + "\n") == parse(claim_7, sample)
}

test "a time may have nanoseconds" {
  expect parse(claim_7, sample.replace(":00+", ":00.123456789+")).needs.policies == 12
}

test "a file that's only partly copied is damaged" {
  expect parse(claim_7, sample.bytes[..each(0..sample.size)]) fails Damaged { .. }
}

test "a file under another change's name is damaged" {
  expect parse(ChangeId { ..claim_7, number: 8 }, sample) fails Damaged { why: "it holds claims-7" }
  expect parse(ChangeId { ..claim_7, stream: :payments }, sample) fails Damaged { .. }
}

test "needs that are missing, misspelled, repeated or negative are refused" {
  needs = each(
    "",
    `"needs":{"polices":12},`,
    `"needs":{"policies":12,"policies":1},`,
    `"needs":{"policies":-1},`,
  )
  expect parse(claim_7, sample.replace(`"needs":{"policies":12},`, needs)) fails Damaged { .. }
}

test "a key has to be a plain file name" {
  key = each("", ".", "..", "../state", "a/b", ".hidden", "a b", "é", "k".repeat(251))
  expect parse(claim_7, sample.replace(each("C-0", "C-1"), key)) fails Damaged { .. }
}

test "a change can't both put and delete a record" {
  expect parse(claim_7, sample.replace("C-0", "C-1")) fails Damaged {
    why: "it both puts and deletes C-1",
  }
}

test "no damage makes the parser panic" (position: u8, byte: u8) {
  var contents = copy sample.bytes
  contents[Int(position) % sample.size] = byte
  _ = parse(claim_7, contents) catch _ { return }
}

expect id_of_file(file_name(claim_7)) == claim_7
expect id_of_file("claims-7.json.part") is none

test "a record's name reads back as it was given" {
  text = "{each(Stream.all)}/{each("P-1", "-", "a.json", "k".repeat(250))}"
  expect RecordId.parse(text) is some(record) and "{record}" == text
}

test "a record's name needs a stream, one slash and a valid key" {
  text = each(
    "",
    "P-1",
    "policies",
    "policies/",
    "/P-1",
    "policy/P-1",
    "Policies/P-1",
    "policies//P-1",
    "policies/P-1/",
    "policies/.P-1",
    "policies/P 1",
    "policies/{"k".repeat(251)}",
  )

  expect RecordId.parse(text) is none
}
