import random
import ./src/helpers { hour, january, limits, loading, on_the_4th, reused_sack, scan, scan_at }
import ./src/helpers { standing_at, standing_on }

test "a standing has the proven place and the presumed one" {
  uploaded = loading() + [scan(5, "York", "trailer", :seen)]
  expect standings(uploaded, limits, hour(6)) == [
    Standing {
      parcel: "P1",
      status: :outbound,
      proven: Sighting { at: hour(1), place: "Leeds", bound_for: none, item: :parcel("P1") },
      presumed: Sighting {
        at: hour(5),
        place: "York",
        bound_for: none,
        item: :container("trailer"),
      },
      inside: ["bag", "cage", "trailer"],
      failed_attempts: 0,
      due: none,
      look_at: [],
      payment: none,
    },
  ]
}

test "each parcel has one standing, in order of name, and a container has none" {
  uploaded = [
    scan(1, "York", "P2", :seen),
    scan(2, "York", "P2", :seen),
    scan(3, "York", "P1", :packed("bag")),
  ]
  expect standings(uploaded, limits, hour(9)).map(each => copy each.parcel) == ["P1", "P2"]
  expect standings([], limits, hour(9)).is_empty()
}

test "a late trailer scan withdraws a loss claim" {
  expect standing_at(hour(250), loading()).due == :loss_claim
  expect standing_at(hour(250), loading() + [scan(100, "York", "trailer", :seen)]).due == :search

  // With a fresh scan of the trailer, only the parcel's own silence since hour 1 counts.
  expect standing_at(hour(240), loading() + [scan(240, "York", "trailer", :seen)]).due is none
  expect standing_at(hour(250), loading() + [scan(240, "York", "trailer", :seen)]).due == :search
}

test "a late scan of the parcel withdraws what was inferred since" {
  uploaded = loading() + [scan(60, "York", "trailer", :seen)]
  expect standing_at(hour(61), uploaded).presumed.place == "York"

  revised = standing_at(hour(61), uploaded + [scan(4, "Hull", "P1", :seen)])
  expect revised.presumed.place == "Hull" and revised.inside.is_empty() and revised.due == :search
}

test "a bag that's used again doesn't hide a parcel that never came out of it" {
  uploaded = loading() + [scan(5, "York", "bag", :emptied), scan(245, "Hull", "bag", :seen)]
  expect standing_at(hour(245), uploaded).due == :loss_claim
}

test "a scan from the future counts only once its time has come" {
  uploaded = loading() + [scan(900_000, "door", "P1", :delivered)]
  expect standing_at(hour(250), uploaded).due == :loss_claim
  expect standing_at(hour(900_000), uploaded).status == :delivered
  expect standings(uploaded, limits, hour(0)).is_empty()
}

test "an attempt that's uploaded twice doesn't send a parcel back" {
  attempt = scan(1, "door", "P1", :attempted)
  expect standing_at(hour(3), [attempt, attempt]).due is none
  expect standing_at(hour(3), [attempt, scan(2, "door", "P1", :attempted)]).due == :return_to_sender
}

fn attempts_at(clocks: List<Str>) -> List<Scan> {
  clocks.map(clock => scan_at(january(6, clock), "1 High St", "P2", :attempted))
}

test "a label that's read again within 10 minutes doesn't use up an attempt" {
  standing = standing_on(7, attempts_at(["12:00:00", "12:00:01", "12:10:00"]))
  expect standing.failed_attempts == 1 and standing.due is none
  expect standing.proven.place == "1 High St" and standing.proven.at == january(6, "12:10:00")
}

test "the 10 minutes run from the last attempt that counted" {
  standing = standing_on(7, attempts_at(["12:00:00", "12:00:01", "12:10:00", "12:11:00"]))
  expect standing.failed_attempts == 2 and standing.due == :return_to_sender
}

// P3 is delivered at noon on the 4th, is scanned once more that day, and is reported on the 20th.
fn after_delivery(clock: Str, event: Event) -> Standing {
  uploaded = [
    scan_at(january(4, "12:00:00"), "1 High St", "P3", :delivered),
    scan_at(january(4, clock), "1 High Street", "P3", event),
  ]

  standing_on(20, uploaded)
}

test "a read within 10 minutes doesn't undo a delivery, however it spells the place" {
  clock = each("12:00:01", "12:10:00")
  standing = after_delivery(clock, each(Event.seen, :unpacked("van")))
  expect standing.status == :delivered and standing.due is none
  expect standing.proven.place == "1 High Street" and standing.proven.at == january(4, clock)
}

test "a later read elsewhere, or any other event, undoes a delivery" {
  for standing in [after_delivery("12:10:01", :seen), after_delivery("12:00:01", :attempted)] {
    expect standing.status == :outbound and standing.due == :loss_claim
  }
}

test "a parcel that's silent for the limit for a loss is searched for, though its bag isn't" {
  uploaded = reused_sack("Leeds", 30)
  expect standing_at(january(14, "07:59:59"), uploaded).due is none

  (day, clock) = each((14, "08:00:00"), (30, "09:00:00"))
  standing = standing_at(january(day, clock), uploaded)
  expect standing.due == :search and standing.inside == ["sack"]
  expect standing.presumed.place == "Hull" and standing.presumed.at == january(day, "07:00:00")
}

test "a loss claim still waits until the bag is silent too" {
  uploaded = reused_sack("Leeds", 30)
  ninth_of_february = january(31, "07:00:00") + 9 * 24h
  expect standing_at(ninth_of_february - 1s, uploaded).due == :search
  expect standing_at(ninth_of_february, uploaded).due == :loss_claim
}

// P1's trailer leaves Leeds for York at 11:00 on the 4th, and is seen at Hull on the 6th.
fn trip_with(extra: List<Scan>) -> List<Scan> {
  extra + [
    on_the_4th("08:00:00", "Leeds", "P1", :packed("bag")),
    on_the_4th("09:00:00", "Leeds", "bag", :packed("cage")),
    on_the_4th("10:00:00", "Leeds", "cage", :packed("trailer")),
    on_the_4th("11:00:00", "Leeds", "trailer", :departed("York")),
    scan_at(january(6, "15:00:00"), "Hull", "trailer", :seen),
  ]
}

fn standing_in(inside: List<Name>, presumed_by: Scan, due: Action?) -> Standing {
  Standing {
    parcel: "P1",
    status: :outbound,
    proven: Sighting.of(on_the_4th("08:00:00", "Leeds", "P1", :packed("bag"))),
    presumed: Sighting.of(presumed_by),
    inside,
    failed_attempts: 0,
    due,
    look_at: [],
    payment: none,
  }
}

fn following_the_trailer() -> Standing {
  trailer_scan = scan_at(january(6, "15:00:00"), "Hull", "trailer", :seen)
  standing_in(["bag", "cage", "trailer"], trailer_scan, none)
}

fn off_the_trailer(last_bag_scan: Scan) -> Standing {
  var look_at: List<Name> = if last_bag_scan.event is :departed(to) { [to] } else { [] }
  look_at.push(last_bag_scan.place)
  look_at.push_unique("Leeds")
  Standing { ..standing_in(["bag"], last_bag_scan, :search), look_at }
}

test "a bag that departs within 10 minutes after its trailer stays on it" {
  departure = on_the_4th(each("11:00:01", "11:10:00"), "Leeds", "bag", :departed("York"))
  expect standing_on(7, trip_with([departure])) == following_the_trailer()

  // Until the trailer is scanned again, the bag's scan is the latest news.
  expect standings(trip_with([departure]), limits, january(4, "12:00:00"))
    == [standing_in(["bag", "cage", "trailer"], departure, none)]
}

test "a bag whose scan doesn't fit its trailer's departure is off it" {
  bag_scan = each(
    on_the_4th("10:49:59", "Leeds", "bag", :departed("York")),
    on_the_4th("11:10:01", "Leeds", "bag", :departed("York")),
    on_the_4th("10:59:00", "Leeds", "bag", :departed("Hull")),
    on_the_4th("11:00:01", "Leeds", "bag", :departed("Hull")),
    on_the_4th("11:00:01", "Derby", "bag", :departed("York")),
    on_the_4th("11:00:01", "Leeds", "bag", :seen),
  )

  expect standing_on(7, trip_with([bag_scan])) == off_the_trailer(bag_scan)
}

test "a bag's 10 minutes run from the latest departure of any container around it" {
  expect standing_on(7, trip_with([
    on_the_4th("11:08:00", "Leeds", "cage", :departed("York")),
    on_the_4th("11:16:00", "Leeds", "bag", :departed("York")),
  ])) == following_the_trailer()
}

test "a bag that departs within 10 minutes before its trailer goes back on it" {
  departure = on_the_4th(each("10:50:00", "10:59:59"), "Leeds", "bag", :departed("York"))
  expect standing_on(7, trip_with([departure])) == following_the_trailer()
}

// The bag is read twice at York, just before its trailer is.
fn arrival() -> List<Scan> {
  [
    on_the_4th("13:59:00", "York", "bag", :seen),
    on_the_4th("13:59:01", "York", "bag", :seen),
    on_the_4th("14:00:00", "York", "trailer", :seen),
  ]
}

test "a bag that's seen just before its trailer is off it until the trailer is seen too" {
  expect standings(trip_with(arrival()), limits, january(4, "13:59:30"))
    == [standing_in(["bag"], arrival()[1], none)]
  expect standing_on(7, trip_with(arrival())) == following_the_trailer()
}

test "a bag doesn't go back if by then its cage was emptied, or it had another scan" {
  clock = each("13:59:30", "14:00:00")
  emptying = on_the_4th(clock, "York", "cage", :emptied)
  expect standing_on(7, trip_with(arrival() + [emptying])) == off_the_trailer(arrival()[1])

  other = on_the_4th(clock, "York", "bag", :unpacked("cage"))
  expect standing_on(7, trip_with(arrival() + [other])) == off_the_trailer(other)
}

// The trailer makes two trips. Each time that it arrives or leaves, some of its load is read up to
// twice, and all of those scans are within 10 minutes, in any order.
test "a load that's scanned within 10 minutes of its trailer stays whole" (seed: u64) {
  var rng = random.new(seed), uploaded = loading()
  stops: List<(Int, Name, Event)> = [
    (4, "Leeds", :departed("York")),
    (5, "York", :seen),
    (6, "York", :departed("Hull")),
    (7, "Hull", :seen),
  ]

  for (at_hour, place, event) in stops {
    for name in ["P1", "bag", "cage", "trailer"] {
      for _ in 0..if name == "trailer" { 1 } else { rng.below(3) } {
        uploaded.push(scan_at(hour(at_hour) + rng.below(11) * 1m, place, name, event))
      }
    }
  }

  standing = standing_at(hour(100), uploaded + [scan(99, "Derby", "trailer", :seen)])
  expect standing.inside == ["bag", "cage", "trailer"]
  expect standing.presumed.place == "Derby" and standing.due is none
}

// P1 moves from A to B at York at 10:01 on the 4th, and B is seen at Hull each day up to the 14th.
fn transfer_with(extra: List<Scan>) -> List<Scan> {
  var uploaded = extra + [
    on_the_4th("07:00:00", "Leeds", "P1", :packed("A")),
    on_the_4th("10:01:00", "York", "P1", :packed("B")),
  ]

  for day in 5..=14 {
    uploaded.push(scan_at(january(day, "08:00:00"), "Hull", "B", :seen))
  }

  uploaded
}

fn out_of_a(clock: Str) -> Scan { on_the_4th(clock, "York", "P1", :unpacked("A")) }

test "an unpacking from the old bag that's read within 10 minutes leaves a parcel in its new one" {
  late = out_of_a(each("10:02:00", "10:11:00"))
  scanned: List<Scan> = [late, out_of_a("10:00:00")]
  uploaded = transfer_with(scanned[..each(1, 2)])
  standing = standing_on(7, uploaded)
  expect standing.inside == ["B"] and standing.due is none
  expect standing.proven == Sighting.of(late) and standing.presumed.place == "Hull"

  later = standing_at(january(14, "11:00:00"), uploaded)
  expect later.due == :search and later.look_at == ["Hull", "York"]
}

test "an unpacking that's later still, from the new bag or elsewhere takes a parcel out" {
  last = each(
    out_of_a("10:11:01"),
    on_the_4th("10:02:00", "York", "P1", :unpacked("B")),
    on_the_4th("10:02:00", "Selby", "P1", :unpacked("A")),
  )

  standing = standing_on(7, transfer_with([out_of_a("10:00:00"), last]))
  expect standing.inside.is_empty() and standing.due == :search and standing.look_at == [last.place]
}

test "a late unpacking still shows that a parcel was left behind by its new bag" {
  departure = on_the_4th("10:01:30", "York", "B", :departed("Hull"))
  scanned: List<Scan> = [out_of_a("10:00:00"), departure, out_of_a("10:02:00")]
  standing = standing_on(7, transfer_with(scanned))
  expect standing.inside.is_empty() and standing.due == :search and standing.look_at == ["York"]
}

// At each stop P1, its bag or its cage moves into a new container, which takes the old one's place.
// The unpacking is read up to three times, each within 10 minutes before or after the packing.
test "a load that's repacked stays whole, whenever its unpackings are read" (seed: u64) {
  var rng = random.new(seed), uploaded = loading()
  var load: List<Name> = ["P1", "bag", "cage", "trailer"]
  for stop in 4..9 {
    place: Name = "depot {stop}"
    uploaded.push(scan(stop, place, load[3], :seen))

    level = rng.below(3)
    moved_at = hour(stop) + 30m
    for _ in 0..rng.below(4) {
      read_at = moved_at + (rng.below(21) - 10) * 1m
      uploaded.push(scan_at(read_at, place, load[level], :unpacked(load[level + 1])))
    }

    load[level + 1] = "container {stop}"
    for i in level..min(level + 2, 3) {
      uploaded.push(scan_at(moved_at, place, load[i], :packed(load[i + 1])))
    }
  }

  standing = standing_at(hour(100), uploaded + [scan(99, "Derby", load[3], :seen)])
  expect standing.inside == load[1..]
  expect standing.presumed.place == "Derby" and standing.due is none
}

fn leaving_york(name: Name) -> Scan { on_the_4th("10:00:00", "York", name, :departed("Leeds")) }

// P1 is in a cage at York, and departs for Leeds at the same time as these scans.
fn departing_with(tied: List<Scan>) -> Standing {
  standing_on(
    7,
    tied + [
      on_the_4th("07:00:00", "York", "P1", :packed("cage")),
      leaving_york("P1"),
      scan_at(january(6, "18:00:00"), "Hull", "cage", :seen),
    ],
  )
}

test "a parcel that departs as it's attempted leaves its cage" {
  standing = departing_with([on_the_4th("10:00:00", "York", "P1", :attempted)])
  expect standing.status == :outbound and standing.inside.is_empty()
  expect standing.failed_attempts == 1 and standing.due == :search and standing.look_at == ["Leeds"]
}

test "a parcel that departs as it's sent back stays in a cage that departs too" {
  standing =
    departing_with([on_the_4th("10:00:00", "York", "P1", :sent_back), leaving_york("cage")])
  expect standing.proven == Sighting.of(leaving_york("P1")) and standing.inside == ["cage"]
  expect standing.presumed.place == "Hull" and standing.due is none
}

test "whatever else a parcel is scanned doing as it departs, it doesn't follow a cage that stays" {
  events: List<Event> = [
    :seen,
    :unpacked("bag"),
    :packed("cage"),
    :attempted,
    :sent_back,
    :delivered,
    :returned,
  ]

  var tied = List<Scan>()
  for event in events {
    if each(false, true) { tied.push(on_the_4th("10:00:00", "York", "P1", event)) }
  }

  standing = departing_with(tied)
  expect standing.inside.is_empty()
  expect standing.look_at.has("Leeds") != tied.any(each => each.event is :delivered | :returned)
}
