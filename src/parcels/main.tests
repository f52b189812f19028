// These tests run the real main on a simulated machine.

import server/scenarios { CommandResult, run_command, start_command, write_file }
import ../helpers { january }

const example_scans: Str = embed "../../examples/scans.jsonl"
const example_standings: Str = embed "../../examples/standings.txt"
const example_case: Str = embed "../../examples/case.jsonl"
const readme: Str = embed "../../README.md"

const limits = "--search-after 48h --lost-after 240h --max-attempts 2"
const options = "{limits} --now 2027-01-07T09:00:00Z"

fn with_tool(scene: fn()) {
  scenarios.run(main, autostart: false, files: [("scans", example_scans)], scene)
}

// One line of input, from an item such as "container bag" and an event such as "packed into cage".
// Names go between the quotes just as they're given, so a test writes its own escapes.
fn line_of(at: Str, place: Str, item: Str, event: Str) -> Text {
  (event_name, event_field) = event.cut(' ')
  var fields: List<Text> = ["at {at}", "place {place}", item, "event {event_name}"]
  if event_field is some(field) { fields.push(field) }

  members = fields.map(field => {
    (key, some(value)) = field.cut(' ') else panic("a field is a key and then its value")
    "\"{key}\":\"{value}\""
  })

  "\{{members.join(",")}}\n"
}

test "the example is reported, from a file or from standard input" with scenarios {
  with_tool(() => {
    expect run_command("{options} scans") == CommandResult { stdout: example_standings }
    expect run_command(options, input: example_scans) == CommandResult { stdout: example_standings }
  })
}

fn case_report(day: Int) -> Text {
  run_command("{limits} --now {january(day, "09:00:00")}", input: example_case).stdout
}

test "a parcel's case goes from search to recovery as README.md shows" with scenarios {
  with_tool(() => {
    steps: List<(Int, Str)> = [
      (7, "search"),
      (8, "search"),
      (9, "nothing"),
      (13, "nothing"),
      (14, "loss claim"),
      (16, "nothing"),
      (21, "recovery"),
      (22, "nothing"),
    ]

    for (day, due) in steps {
      expect case_report(day).starts_with("P1: outbound, {due} due\n")
    }

    expect case_report(8).ends_with("  inside    bag\n  look at   Leeds\n")
    for day in [7, 14, 21, 22] {
      shown = case_report(day).lines().map(line => "    {line}\n").join("")
      expect readme.contains("\n\n{shown}\n")
    }
  })
}

test "a parcel that's missing after a failed delivery is looked for at its depot" with scenarios {
  with_tool(() => {
    input = line_of("2027-01-03T20:00:00Z", "Leeds", "parcel P1", "seen")
      + line_of("2027-01-04T07:00:00Z", "York", "parcel P1", "packed into van")
      + line_of("2027-01-04T12:00:00Z", "1 High St", "parcel P1", "attempted")
      + line_of("2027-01-04T18:00:00Z", "York", "container van", "seen")
    stdout = """
      P1: outbound, search due
        proven    at 1 High St, 2027-01-04T12:00:00Z
        presumed  at 1 High St, 2027-01-04T12:00:00Z
        attempts  1 failed
        look at   York

      """
    expect run_command("{limits} --now 2027-01-06T12:00:00Z", input: input)
      == CommandResult { stdout }
  })
}

test "an attempted parcel goes back in its van, whatever else departs then" with scenarios {
  with_tool(() => {
    input = line_of("2027-01-04T07:00:00Z", "York", "parcel P1", "packed into van")
      + line_of("2027-01-04T11:58:00Z", "1 High St", "parcel P1", "seen")
      + line_of("2027-01-04T12:00:00Z", "1 High St", "container van", "seen")
      + line_of("2027-01-04T12:00:00Z", "1 High St", "parcel P1", "attempted")
      + line_of("2027-01-06T18:00:00Z", "Hull", "container van", "seen")
    unrelated =
      line_of("2027-01-04T12:00:00Z", "Glasgow", "container trailer-9", "departed to Perth")
    stdout = """
      P1: outbound, nothing due
        proven    at 1 High St, 2027-01-04T12:00:00Z
        presumed  at Hull, 2027-01-06T18:00:00Z, by a scan of van
        inside    van
        attempts  1 failed

      """
    expect run_command(options, input: input + unrelated) == CommandResult { stdout }
    expect run_command(options, input: input) == CommandResult { stdout }
  })
}

test "a parcel that departs as it's sent back is looked for where it was going" with scenarios {
  with_tool(() => {
    input = line_of("2027-01-04T07:00:00Z", "York", "parcel P1", "packed into cage")
      + line_of("2027-01-04T10:00:00Z", "York", "parcel P1", "sent_back")
      + line_of("2027-01-04T10:00:00Z", "York", "parcel P1", "departed to Leeds")
      + line_of("2027-01-06T18:00:00Z", "Hull", "container cage", "seen")
    stdout = """
      P1: returning, search due
        proven    left York for Leeds, 2027-01-04T10:00:00Z
        presumed  left York for Leeds, 2027-01-04T10:00:00Z
        look at   Leeds
        look at   York

      """
    expect run_command(options, input: input) == CommandResult { stdout }
  })
}

test "scans with one time go by event and then by name, and the last one wins" with scenarios {
  with_tool(() => {
    input = line_of("2027-01-04T08:00:00Z", "York", "parcel P1", "packed into B")
      + line_of("2027-01-04T08:00:00Z", "York", "parcel P1", "unpacked from B")
      + line_of("2027-01-04T08:00:00Z", "York", "parcel P1", "packed into A")
      + line_of("2027-01-06T18:00:00Z", "Hull", "container B", "departed to Derby")
      + line_of("2027-01-06T18:00:00Z", "Derby", "container B", "seen")
    stdout = """
      P1: outbound, nothing due
        proven    at York, 2027-01-04T08:00:00Z
        presumed  left Hull for Derby, 2027-01-06T18:00:00Z, by a scan of B
        inside    B

      """
    expect run_command(options, input: input) == CommandResult { stdout }
  })
}

test "parcels are reported in the order of their names' bytes" with scenarios {
  with_tool(() => {
    input = line_of("2027-01-07T08:00:00Z", "York", "parcel p1", "seen")
      + line_of("2027-01-07T08:00:00Z", "York", "parcel P2", "seen")
      + line_of("2027-01-07T08:00:00Z", "York", "parcel P10", "seen")
    report = run_command(options, input: input).stdout
    expect report.lines().filter(line => not line.starts_with(" "))
      == ["P10: outbound, nothing due", "P2: outbound, nothing due", "p1: outbound, nothing due"]
  })
}

test "uploads can be split, reordered and repeated, and can have blank lines" with scenarios {
  with_tool(() => {
    lines = example_scans.lines()
    write_file("early", lines[..6].reversed().join("\r\n \n"))
    write_file("late", lines[4..].join("\n"))
    expect run_command("{options} late early late") == CommandResult { stdout: example_standings }
  })
}

test "the last line needs no line break" with scenarios {
  with_tool(() => {
    expect run_command(options, input: example_scans.trim())
      == CommandResult { stdout: example_standings }
  })
}

test "with no --now, the report is for the present" with scenarios {
  with_tool(() => {
    // The simulated clock starts in March 2027.
    expect run_command("{limits} scans").stdout.count("loss claim due") == 4
  })
}

test "no scans make an empty report" with scenarios {
  with_tool(() => { expect run_command(options, input: "") == CommandResult {} })
}

test "scans with the wrong year are left out, and one line says how many" with scenarios {
  with_tool(() => {
    attempts = line_of("2027-01-06T12:00:00Z", "1 High St", "parcel P2", "attempted")
      + line_of("2027-01-06T12:00:01Z", "1 High St", "parcel P2", "attempted")
      + line_of("2027-01-06T12:10:00Z", "1 High St", "parcel P2", "attempted")
    stdout = """
      P2: outbound, nothing due
        proven    at 1 High St, 2027-01-06T12:10:00Z
        presumed  at 1 High St, 2027-01-06T12:10:00Z
        attempts  1 failed

      """
    wrong_year = line_of("2072-01-06T12:00:00Z", "Leeds", "parcel P5", "seen")
    expect run_command(options, input: attempts + wrong_year + wrong_year) == CommandResult {
      stdout,
      stderr: "parcels: scans left out for being after the time of the report: 2\n",
    }
  })
}

// Each line is of a different parcel, and is dated that many microseconds after the report.
test "every line is either reported or counted as left out" (offsets: List<i8>) with scenarios {
  with_tool(() => {
    var lines = List<Text>()
    for i, offset in offsets {
      at = january(7, "09:00:00") + Int(offset) * 1us
      lines.push(line_of("{at}", "Leeds", "parcel P{i}", "seen"))
    }

    write_file("first", lines[..lines.size / 2].join("\n"))
    write_file("second", lines[lines.size / 2..].join("\n"))
    result = run_command("{options} first second")
    reported = result.stdout.count("nothing due")
    expect result.exit_code == 0 and reported == offsets.count(offset => offset <= 0)

    left_out = offsets.size - reported
    warning = "parcels: scans left out for being after the time of the report: {left_out}\n"
    expect result.stderr == if left_out == 0 { "" } else { warning }
  })
}

// P1 is due a search and P6 is due nothing. Two records are for a parcel with no scan, and one has
// the wrong year.
fn mixed_input() -> Text {
  line_of("2027-01-04T08:00:00Z", "Leeds", "parcel P1", "packed into bag")
    + line_of("2027-01-04T14:00:00Z", "York", "container bag", "seen")
    + line_of("2027-01-04T15:00:00Z", "York", "container bag", "departed to Hull")
    + line_of("2027-01-07T08:00:00Z", "Leeds", "parcel P6", "seen")
    + line_of("2027-01-06T10:00:00Z", "Claims", "parcel P9", "paid").repeat(2)
    + line_of("2072-01-06T10:00:00Z", "Claims", "parcel P1", "paid")
}

const p1_lines = """
  P1: outbound, search due
    proven    at Leeds, 2027-01-04T08:00:00Z
    presumed  left York for Hull, 2027-01-04T15:00:00Z, by a scan of bag
    inside    bag
    look at   Hull
    look at   York
    look at   Leeds

  """

const p6_lines = """
  P6: outbound, nothing due
    proven    at Leeds, 2027-01-07T08:00:00Z
    presumed  at Leeds, 2027-01-07T08:00:00Z

  """

const mixed_warnings = """
  parcels: scans left out for being after the time of the report: 1
  parcels: records left out for naming a parcel with no scan: 2

  """

test "records that are too late, or have no scan, are left out and counted" with scenarios {
  with_tool(() => {
    expect run_command(options, input: mixed_input())
      == CommandResult { stdout: p1_lines + p6_lines, stderr: mixed_warnings }
  })
}

test "a scan of a container isn't one of a parcel with the same name" with scenarios {
  with_tool(() => {
    input = line_of("2027-01-04T08:00:00Z", "York", "container P1", "seen")
      + line_of("2027-01-05T08:00:00Z", "Claims", "parcel P1", "paid")
    expect run_command(options, input: input)
      == CommandResult { stderr: "parcels: records left out for naming a parcel with no scan: 1\n" }
  })
}

test "--due-only leaves out the parcels with nothing due, and warns just the same" with scenarios {
  with_tool(() => {
    // P6 isn't printed, but it has a scan, so this isn't counted.
    search = line_of("2027-01-07T08:30:00Z", "Claims", "parcel P6", "searched")
    expect run_command("{options} --due-only", input: mixed_input() + each(Text(), search))
      == CommandResult { stdout: p1_lines, stderr: mixed_warnings }
  })
}

test "--due-only prints each kind of thing that's due" with scenarios {
  with_tool(() => {
    write_file("records", line_of("2027-01-04T07:00:00Z", "Claims", "parcel P1", "paid"))
    report = run_command("{options} --due-only scans records").stdout
    expect report.lines().filter(line => line.starts_with("P")) == [
      "P1: outbound, recovery due",
      "P2: outbound, search due",
      "P3: outbound, return due",
      "P4: outbound, loss claim due",
    ]
  })
}

test "a waived parcel's search is reported along with its payment" with scenarios {
  with_tool(() => {
    input = line_of("2027-01-01T08:00:00Z", "Leeds", "parcel P1", "seen")
      + line_of("2027-01-12T08:00:00Z", "Claims", "parcel P1", "paid")
      + line_of("2027-01-13T08:00:00Z", "Claims", "parcel P1", "waived")
      + line_of("2027-01-15T07:00:00Z", "York", "parcel P1", "seen")
      + line_of("2027-01-15T12:00:00Z", "1 High St", "parcel P1", "attempted")
      + line_of("2027-01-16T12:00:00Z", "1 High St", "parcel P1", "attempted")
    stdout = """
      P1: outbound, search due
        proven    at 1 High St, 2027-01-16T12:00:00Z
        presumed  at 1 High St, 2027-01-16T12:00:00Z
        attempts  2 failed
        look at   York
        paid      2027-01-12T08:00:00Z, waived

      """
    for now in [january(18, "12:00:00"), january(31, "09:00:00")] {
      expect run_command("{limits} --now {now}", input: input) == CommandResult { stdout }
    }
  })
}

test "a record for a container is a bad line" with scenarios {
  with_tool(() => {
    input = mixed_input() + line_of("2027-01-06T10:00:00Z", "Claims", "container bag", "paid")
    expect run_command(options, input: input) == CommandResult {
      exit_code: 1,
      stderr: "parcels: standard input, line 8: the event paid is only for a parcel\n",
    }
  })
}

// Each parcel has one payment, and may have one scan. They're that many microseconds after the
// report.
test "every record is either reported or counted once as left out" (offsets: List<(i8, i8?)>)
    with scenarios {
  with_tool(() => {
    now = january(7, "09:00:00")
    var input = "", paid = 0, too_late = 0, unscanned = 0
    for i, (record, scan) in offsets {
      input += line_of("{now + Int(record) * 1us}", "Claims", "parcel P{i}", "paid")
      if scan is some(offset) {
        input += line_of("{now + Int(offset) * 1us}", "Leeds", "parcel P{i}", "seen")
        if offset > 0 { too_late += 1 }
      }

      if record > 0 {
        too_late += 1
      } else if scan is some(offset) and offset <= 0 {
        paid += 1
      } else {
        unscanned += 1
      }
    }

    result = run_command(options, input: input)
    expect result.exit_code == 0 and result.stdout.count("\n  paid ") == paid

    late = "parcels: scans left out for being after the time of the report: {too_late}\n"
    stray = "parcels: records left out for naming a parcel with no scan: {unscanned}\n"
    expect result.stderr == late.repeat(Int(too_late > 0)) + stray.repeat(Int(unscanned > 0))
  })
}

test "a bad line is named, and nothing is reported" with scenarios {
  with_tool(() => {
    write_file("bad", "\n\{}\n")
    expect run_command("{options} scans bad")
      == CommandResult { exit_code: 1, stderr: "parcels: bad, line 2: \"at\": is needed\n" }
  })
}

test "an unknown event is refused, with a list of the known ones" with scenarios {
  with_tool(() => {
    input = line_of("2027-01-04T08:00:00Z", "York", "parcel P1", "lost")
    stderr = `parcels: standard input, line 1: "event": must be seen, unpacked, emptied, packed, `
      + "departed, attempted, sent_back, delivered, returned, searched, paid or one of 2 others\n"
    expect run_command(options, input: input) == CommandResult { exit_code: 1, stderr }
  })
}

test "a name can't add a line to the report" with scenarios {
  with_tool(() => {
    input = line_of("2027-01-07T08:00:00Z", "York", `parcel P1\nP2`, "seen")
    expect run_command(options, input: input).stdout.lines()[0]
      == `P1\u000aP2: outbound, nothing due`
  })
}

test "a place that's copied from the report can be crossed off" with scenarios {
  with_tool(() => {
    input = line_of("2027-01-04T07:00:00Z", `Bay\t\"5\"\u200f`, "parcel P1", "seen")
    lines = run_command(options, input: input).stdout.lines().map(line => copy line)
    expect lines == [
      `P1: outbound, search due`,
      `  proven    at Bay\u0009\"5\"\u200f, 2027-01-04T07:00:00Z`,
      `  presumed  at Bay\u0009\"5\"\u200f, 2027-01-04T07:00:00Z`,
      `  look at   Bay\u0009\"5\"\u200f`,
    ]

    place = lines[3].trim_prefix("  look at   ")
    search = line_of("2027-01-06T09:00:00Z", place, "parcel P1", "searched")
    expect run_command(options, input: input + search).stdout.lines()[0]
      == "P1: outbound, nothing due"
  })
}

test "a backslash in a name is doubled, and other letters are printed as they are" with scenarios {
  with_tool(() => {
    input = line_of("2027-01-07T08:00:00Z", "Łódź", `parcel P\\2`, "seen")
    expect run_command(options, input: input).stdout.lines()[..2]
      == [`P\\2: outbound, nothing due`, `  proven    at Łódź, 2027-01-07T08:00:00Z`]
  })
}

test "a wrong command line exits with 2" with scenarios {
  with_tool(() => {
    expect run_command("{options} x")
      == CommandResult { exit_code: 2, stderr: "parcels: \"x\": no such file or folder\n" }
    expect run_command("--search-after 1h --lost-after 2h --max-attempts 0") == CommandResult {
      exit_code: 2,
      stderr: "parcels: there has to be at least one delivery attempt\n",
    }

    expect run_command("scans").exit_code == 2
  })
}

test "a reader that goes away ends the tool with 141" with scenarios {
  with_tool(() => {
    process = start_command("{options} scans")
    process.close_output()
    expect process.wait_for_exit(1m) == 141
  })
}
