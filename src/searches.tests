import parcels { Action, Event, Standing, standings }
import ./helpers { bound_for_hull, hour, january, limits, reused_sack, scan_at, searched }
import ./helpers { standing_at, standing_on }

fn sighting(at_hour: Int, place: Name, bound_for: Name?) -> Sighting {
  Sighting { at: hour(at_hour), place, bound_for, item: :parcel("P1") }
}

test "a destination comes before its place, and the presumed sighting before the proven one" {
  expect named_places(sighting(2, "York", "Hull"), sighting(1, "Leeds", "Derby"))
    == ["Hull", "York", "Derby", "Leeds"]
}

test "each place is listed once, where it first comes" {
  expect named_places(sighting(1, "York", "York"), sighting(1, "York", "York")) == ["York"]
  expect named_places(sighting(2, "York", "Leeds"), sighting(1, "Leeds", "York"))
    == ["Leeds", "York"]
}

test "a search crosses off its place, from the time that the search fell due" {
  now = january(7, "09:00:00")
  before = standing_at(now, bound_for_hull())
  expect before.due == :search and before.look_at == ["Hull", "York", "Leeds"]

  recorded = [
    searched(january(6, "14:59:59"), "Hull", "P1"),
    searched(january(6, "15:00:00"), "York", "P1"),
    searched(january(6, "16:00:00"), "Derby", "P1"),
  ]

  expect standings(bound_for_hull(), limits, now, recorded)
    == [Standing { ..before, look_at: ["Hull", "Leeds"] }]
}

test "a search for another parcel, or one that's still to come, crosses nothing off" {
  now = january(7, "09:00:00")
  record = each(searched(now, "Hull", "P2"), searched(now + 1us, "Hull", "P1"))
  expect standings(bound_for_hull(), limits, now, [record])
    == standings(bound_for_hull(), limits, now)
}

fn searched_everywhere() -> List<Record> {
  ["Hull", "York", "Leeds"].map(place => searched(january(6, "16:00:00"), place, "P1"))
}

test "with no place left, nothing is due until the parcel's own silence makes it a loss" {
  (now, due) = each<(Moment, Action?)>(
    (january(7, "09:00:00"), none),
    (january(14, "07:59:59"), none),
    (january(14, "08:00:00"), :loss_claim),
  )

  standing = standing_at(now, bound_for_hull(), searched_everywhere())
  expect standing.due == due and standing.look_at.is_empty()
}

test "a late scan brings places back" {
  uploaded = bound_for_hull() + [scan_at(january(4, "20:00:00"), "Hull", "bag", :seen)]
  standing = standing_on(7, uploaded, searched_everywhere())
  expect standing.due == :search and standing.look_at == ["Hull", "Leeds"]
}

test "a parcel that's missing from a reused sack is lost once it's been searched for everywhere" {
  uploaded = reused_sack("Leeds", 30)
  var recorded: List<Record> = [
    searched(january(13, "12:00:00"), "Hull", "P1"),
    searched(january(15, "12:00:00"), "Leeds", "P1"),
  ]

  missing = standing_on(30, uploaded, recorded)
  expect missing.due == :search and missing.look_at == ["Hull"]

  recorded.push(searched(january(16, "12:00:00"), "Hull", "P1"))
  lost = standing_on(30, uploaded, recorded)
  expect lost.due == :loss_claim and lost.look_at.is_empty() and lost.inside == ["sack"]
}

test "a search doesn't undo a delivery, or stop a parcel from going back in its cage" {
  uploaded = [
    scan_at(january(4, "12:00:00"), "1 High St", "P3", :delivered),
    scan_at(january(4, "08:00:00"), "Leeds", "P5", :packed("cage")),
    scan_at(january(4, "13:59:00"), "York", "P5", :seen),
    scan_at(january(4, "14:00:00"), "York", "cage", :seen),
  ]

  recorded = [
    searched(january(5, "12:00:00"), "Leeds", "P3"),
    searched(january(4, "13:59:30"), "Derby", "P5"),
  ]

  [p3, p5] = standings(uploaded, limits, january(6, "09:00:00"), recorded)
    else panic("there are two parcels")
  expect p3.due is none and p3.status == :delivered and p3.proven.place == "1 High St"
  expect p5.due is none and p5.inside == ["cage"]
  expect p5.proven.place == "York" and p5.proven.at == january(4, "13:59:00")
}

test "a parcel that was searched for and not found can't be returned" {
  uploaded = [4, 5].map(day => scan_at(january(day, "12:00:00"), "1 High St", "P2", :attempted))
  recorded = [searched(january(7, "13:00:00"), "1 High St", "P2")]
  standing = standing_at(january(7, "14:00:00"), uploaded, recorded)
  expect standing.due is none and standing.failed_attempts == 2
}

// On the 4th P1 goes out from York in a van, which comes back after a failed delivery.
fn failed_delivery() -> List<Scan> {
  [
    scan_at(january(3, "20:00:00"), "Leeds", "P1", :seen),
    scan_at(january(4, "07:00:00"), "York", "P1", :packed("van")),
    scan_at(january(4, "12:00:00"), "1 High St", "P1", :attempted),
    scan_at(january(4, "18:00:00"), "York", "van", :seen),
  ]
}

// The standing of the last parcel by name, at 09:00 on that day.
fn after_failed_delivery(day: Int, extra: List<Scan>, recorded: List<Record> = []) -> Standing {
  all = standings(failed_delivery() + extra, limits, january(day, "09:00:00"), recorded)
  all[all.size - 1]
}

test "after a failed delivery, a search falls due as ever, but at the depot" {
  expect standing_at(january(6, "11:59:59"), failed_delivery()).due is none

  standing = standing_at(january(6, "12:00:00"), failed_delivery())
  expect standing.due == :search and standing.look_at == ["York"]
}

test "neither an early search of the depot, nor one of the doorstep, crosses the depot off" {
  standing = after_failed_delivery(
    7,
    [],
    [
      searched(january(6, "11:00:00"), "York", "P1"),
      searched(january(6, "13:00:00"), "1 High St", "P1"),
    ],
  )

  expect standing.due == :search and standing.look_at == ["York"]
}

test "a search of the depot is enough, until a late scan shows another" {
  recorded: List<Record> = [searched(january(6, "13:00:00"), "York", "P1")]
  expect after_failed_delivery(7, [], recorded).due is none
  expect standing_at(january(14, "11:59:59"), failed_delivery(), recorded).due is none
  expect standing_at(january(14, "12:00:00"), failed_delivery(), recorded).due == :loss_claim

  late = scan_at(january(4, "10:00:00"), "Selby", "P1", :seen)
  standing = after_failed_delivery(7, [late], recorded)
  expect standing.due == :search and standing.look_at == ["Selby"]
}

test "an attempt that doesn't count makes a doorstep, and no scan at one is a depot's" {
  standing = after_failed_delivery(7, [
    scan_at(january(4, "12:05:00"), "3 High St", "P1", :attempted),
    scan_at(january(4, "12:20:00"), "1 High St", "P1", :seen),
  ])

  expect standing.failed_attempts == 1 and standing.due == :search and standing.look_at == ["York"]
}

test "the depot comes after the van's places, unless it's one of them" {
  (place, event, look_at) = each<(Name, Event, List<Name>)>(
    ("Hull", :seen, ["Hull", "York"]),
    ("York", :seen, ["York"]),
    ("Hull", :departed("Derby"), ["Derby", "Hull", "York"]),
    ("Hull", :departed("York"), ["York", "Hull"]),
    ("Hull", :departed("1 High St"), ["Hull", "York"]),
  )

  standing = after_failed_delivery(8, [
    scan_at(january(4, "12:02:00"), "1 High St", "P1", :packed("van")),
    scan_at(january(5, "19:00:00"), place, "van", event),
  ])

  expect standing.due == :search and standing.look_at == look_at
}

test "a doorstep is left out as a destination, which adds no depot" {
  departure = scan_at(january(5, "08:00:00"), "Selby", "P1", :departed("1 High St"))
  standing = after_failed_delivery(7, [departure])
  expect standing.due == :search and standing.look_at == ["Selby"]
}

test "another parcel's attempt, or one that's still to come, makes no doorstep" {
  standing = after_failed_delivery(7, [
    scan_at(january(4, "08:00:00"), "York", "P2", :departed("1 High St")),
    scan_at(january(9, "12:00:00"), "1 High St", "P2", :attempted),
  ])

  expect standing.due == :search and standing.look_at == ["1 High St", "York"]
}

test "the depot is the place of the last scan in a tie, and not its destination" {
  standing = after_failed_delivery(7, [
    scan_at(january(4, "08:00:00"), "York", "P3", :departed("Round 5")),
    scan_at(january(4, "08:00:00"), "Selby", "P3", :seen),
    scan_at(january(4, "12:00:00"), "9 Mill Lane", "P3", :attempted),
  ])

  expect standing.due == :search and standing.look_at == ["York"]
}

test "an attempt that's scanned at a depot makes that a doorstep, even for earlier scans" {
  standing = after_failed_delivery(7, [scan_at(january(4, "18:00:00"), "York", "P1", :attempted)])
  expect standing.due == :search and standing.look_at == ["Leeds"]
}

test "a parcel that's only known at its doorstep is searched for there before it's lost" {
  attempt = scan_at(january(4, "12:00:00"), "9 Mill Lane", "P3", :attempted)
  standing = after_failed_delivery(7, [attempt])
  expect standing.due == :search and standing.look_at == ["9 Mill Lane"]

  search = searched(january(6, "13:00:00"), "9 Mill Lane", "P3")
  expect after_failed_delivery(7, [attempt], [search]).due is none
  expect after_failed_delivery(15, [attempt]).due == :loss_claim
}

test "a parcel whose cage is still scanned at its doorstep isn't lost without a search" {
  uploaded: List<Scan> = [
    scan_at(january(4, "12:00:00"), "York", "P3", :attempted),
    scan_at(january(4, "13:00:00"), "York", "P3", :packed("cage")),
    scan_at(january(15, "08:00:00"), "York", "cage", :seen),
  ]

  standing = after_failed_delivery(15, uploaded)
  expect standing.due == :search and standing.look_at == ["York"]

  // Once there's anywhere else to look, the doorstep is left out.
  moved = scan_at(january(15, "08:30:00"), "York", "cage", :departed("Hull"))
  expect after_failed_delivery(15, uploaded + [moved]).look_at == ["Hull"]
}
