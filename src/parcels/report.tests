import json
import parcels { Name, Payment, Record, Status }
import ./feed
import ../helpers { hour }

const own = Sighting { at: hour(1), place: "Leeds", bound_for: none, item: :parcel("P1") }

fn plain_standing() -> Standing {
  Standing {
    parcel: "P1",
    status: :outbound,
    proven: own,
    presumed: own,
    inside: [],
    failed_attempts: 0,
    due: none,
    look_at: [],
    payment: none,
  }
}

test "every part of a standing is printed, each in its own place" {
  standing = Standing {
    ..plain_standing(),
    status: :returning,
    presumed: Sighting {
      at: hour(5) + 1500us,
      place: "York",
      bound_for: "Hull",
      item: :container("cage"),
    },
    inside: ["bag", "cage"],
    failed_attempts: 1,
    due: :search,
    look_at: ["Hull", "York"],
  }

  expect describe(standing) == """
    P1: returning, search due
      proven    at Leeds, 1970-01-01T01:00:00Z
      presumed  left York for Hull, 1970-01-01T05:00:00.0015Z, by a scan of cage
      inside    bag in cage
      attempts  1 failed
      look at   Hull
      look at   York

    """
}

test "a payment comes last, and says if it was waived" {
  payment = Payment { at: hour(2), is_waived: false }
  paid = Standing { ..plain_standing(), failed_attempts: 1, due: :recovery, payment }
  expect describe(paid) == """
    P1: outbound, recovery due
      proven    at Leeds, 1970-01-01T01:00:00Z
      presumed  at Leeds, 1970-01-01T01:00:00Z
      attempts  1 failed
      paid      1970-01-01T02:00:00Z

    """

  waived = Standing { ..paid, due: none, payment: Payment { ..payment, is_waived: true } }
  expect describe(waived).ends_with("\n  paid      1970-01-01T02:00:00Z, waived\n")
}

test "a handover is reported as what it was" {
  (status, word) = each((Status.delivered, "delivered"), (:returned, "returned"))
  expect describe(Standing { ..plain_standing(), status }).lines()[0] == "P1: {word}, nothing due"
}

test "no name can add a line, or take one away" (standing: Standing) {
  lines = 3
    + Int(not standing.inside.is_empty())
    + Int(standing.failed_attempts > 0)
    + standing.look_at.size
    + Int(standing.payment is not none)
  expect describe(standing).count("\n") == lines
  expect not describe(standing).contains("\r")
}

test "only a character that's unsafe to show is written as a number, in two halves if it's large" {
  plain = "/ \u{a0}\u{fffd}\u{1f4e6}"
  expect describe(Standing { ..plain_standing(), parcel: "{plain}\u{7f}\u{2028}\u{10fe80}" })
    .starts_with(plain + `\u007f\u2028\udbff\ude80: `)
}

// Prints a standing that has this name wherever one can be, and copies it into a line of input.
fn expect_to_read_back(name: Name) {
  proven = Sighting { at: hour(1), place: name, bound_for: none, item: :parcel(name) }
  presumed = Sighting { at: hour(2), place: name, bound_for: name, item: :container(name) }
  report = describe(Standing {
    ..plain_standing(),
    parcel: name,
    proven,
    presumed,
    inside: [name, name],
    look_at: [name],
  })

  printed = report.lines()[4].trim_prefix("  look at   ")
  expect report == """
    {printed}: outbound, nothing due
      proven    at {printed}, 1970-01-01T01:00:00Z
      presumed  left {printed} for {printed}, 1970-01-01T02:00:00Z, by a scan of {printed}
      inside    {printed} in {printed}
      look at   {printed}

    """
  expect not printed.char_list().any(c => c.is_unsafe_to_print())

  names = "\"place\":\"{printed}\",\"parcel\":\"{printed}\""
  line = "\{\"at\":\"{hour(3)}\",{names},\"event\":\"searched\"}"
  expect feed.parse_entry(line)
    == :record(Record { at: hour(3), place: name, parcel: name, event: :searched })
}

test "any name that's copied from the report is the same name" (name: Name) {
  expect_to_read_back(name)
}

test "every character of a name is safe to show, and reads back" {
  for first in 0..0x110000 by 0x1000 {
    var name = ""
    for code in first..first + 0x1000 {
      if Char.of(u32(code)) is some(c) { name.push_char(c) }
    }

    expect_to_read_back(name)
  }

  // A line that's all ASCII is written another way.
  for byte in 0..128 { expect_to_read_back("{Char(u8(byte))}") }
}

// A scan's zone can put it there, as in 0000-01-01T00:00:00+01:00.
test "a time outside the years 0000 to 9999 isn't printed as one inside them" {
  first = time.parse("0000-01-01T00:00:00Z") else panic("it's a time")
  last = time.parse("9999-12-31T23:59:59.999999Z") else panic("it's a time")
  (at, text) = each(
    (first - 1us, "-000001-12-31T23:59:59.999999Z"),
    (first, "0000-01-01T00:00:00Z"),
    (last, "9999-12-31T23:59:59.999999Z"),
    (last + 1us, "+010000-01-01T00:00:00.000Z"),
  )

  expect sighting_text(Sighting { ..own, at }) == "at Leeds, {text}"
}

test "any time that's printed reads back as the same time" (at: Moment) {
  printed = sighting_text(Sighting { ..own, at })
  expect json.decode<Moment>("\"{printed.trim_prefix("at Leeds, ")}\"") == at
}
