import ../helpers { hour, scan }

fn line_with(fields: Str) -> Text {
  `{"at":"1970-01-01T02:00:00+01:00","place":"York",` + fields + "}"
}

fn parse_scan(text: Str) -> Scan {
  :scan(parsed) = parse_entry(text) else panic("it was read as a record")
  parsed
}

fn refusal(text: Str) -> Text {
  _ = parse_entry(text) catch e { return e.reason }
  "accepted"
}

test "each event is read" {
  expect parse_scan(line_with(`"container":"bag","event":"emptied"`))
    == scan(1, "York", "bag", :emptied)

  cases: List<(Str, Event)> = [
    (`"seen"`, :seen),
    (`"unpacked","from":"bag"`, :unpacked("bag")),
    (`"packed","into":"bag"`, :packed("bag")),
    (`"departed","to":"Hull"`, :departed("Hull")),
    (`"attempted"`, :attempted),
    (`"sent_back"`, :sent_back),
    (`"delivered"`, :delivered),
    (`"returned"`, :returned),
  ]

  for (text, event) in cases {
    expect parse_scan(line_with(`"parcel":"P1","event":` + text)) == scan(1, "York", "P1", event)
  }
}

test "each record is read, and only for a parcel" {
  (name, event) = each(
    ("searched", RecordEvent.searched),
    ("paid", :paid),
    ("waived", :waived),
    ("recovered", :recovered),
  )

  field = "\"event\":\"{name}\""
  expect parse_entry(line_with(`"parcel":"P1",` + field))
    == :record(Record { at: hour(1), place: "York", parcel: "P1", event })
  expect refusal(line_with(`"container":"bag",` + field)) == "the event {name} is only for a parcel"
  expect refusal(line_with(`"parcel":"P1","container":"bag",` + field))
    == `a scan needs either "parcel" or "container"`
  expect refusal(line_with(`"parcel":"P1","to":"Hull",` + field))
    == `"to" only goes with the event departed`
}

// This spells out README.md's format, and doesn't use the reader's own Line.
fn line_for(scan: Scan) -> Text {
  item = if scan.item is :parcel(_) { "parcel" } else { "container" }
  event: Text = match scan.event {
    :seen => `"seen"`
    :unpacked(from) => `"unpacked","from":` + json.encode(from)
    :emptied => `"emptied"`
    :packed(into) => `"packed","into":` + json.encode(into)
    :departed(to) => `"departed","to":` + json.encode(to)
    :attempted => `"attempted"`
    :sent_back => `"sent_back"`
    :delivered => `"delivered"`
    :returned => `"returned"`
  }

  "\{\"at\":{json.encode(scan.at)},\"place\":{json.encode(scan.place)},"
    + "\"{item}\":{json.encode(scan.item.name())},\"event\":{event}}"
}

test "any scan is read back exactly as it was written" (written: Scan) {
  expect parse_scan(line_for(written)) == written
}

test "a line that isn't an object is refused" {
  expect refusal("[1]") == "must be an object"
  expect refusal("nope") == "must be JSON, but has a syntax error at byte 0"
}

test "a time with no zone, or a field that's given twice, isn't guessed at" {
  expect refusal(`{"at":"2027-01-01T00:00:00","place":"York","parcel":"P1","event":"seen"}`)
    == `"at": must be a date and time, such as 2026-01-02T03:04:05Z`
  expect refusal(line_with(`"parcel":"P1","parcel":"P2","event":"seen"`))
    == `"parcel": appears twice`
}

test "a scan names exactly one item" {
  fields = each(`"event":"seen"`, `"parcel":"P1","container":"bag","event":"seen"`)
  expect refusal(line_with(fields)) == `a scan needs either "parcel" or "container"`
}

test "an event has its own field, and no other's" {
  expect refusal(line_with(`"parcel":"P1","event":"packed"`)) == `the event packed needs "into"`
  expect refusal(line_with(`"parcel":"P1","event":"seen","into":"bag"`))
    == `"into" only goes with the event packed`
  expect refusal(line_with(`"parcel":"P1","event":"seen","from":"bag"`))
    == `"from" only goes with the event unpacked`
  expect refusal(line_with(`"parcel":"P1","event":"seen","to":"Hull"`))
    == `"to" only goes with the event departed`
}

test "a scan that can't have happened is refused" {
  expect refusal(line_with(`"container":"bag","event":"packed","into":"bag"`))
    == "a container can't be inside itself"
}

test "a bad field is named" {
  expect refusal(line_with(`"parcel":"","event":"seen"`)) == `"parcel": can't be empty`
  expect refusal(line_with(`"parcel":"P1","event":"eaten"`)).starts_with(`"event": `)
  expect refusal(line_with(`"parcel":"P1","event":"seen","wieght":3`))
    == `"wieght": the name at column 79 isn't allowed here`
  expect refusal(`{"at":"noon","place":"York","parcel":"P1","event":"seen"}`).starts_with(`"at": `)
}
