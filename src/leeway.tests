// A load that's scanned within 10 minutes of its trailer: what stays on, and what goes back.

import parcels { Action, Event, Name, Scan, Sighting, Standing, standings }
import random
import ./helpers { after_loading, hour, january, limits, loading, minute, on_the_4th, scan }
import ./helpers { scan_at, standing_at, standing_on }

// P1's trailer leaves Leeds for York at 11:00 on the 4th, and is seen at Hull on the 6th.
fn trip_with(extra: List<Scan>) -> List<Scan> {
  extra + [
    on_the_4th("08:00:00", "Leeds", "P1", :packed("bag")),
    on_the_4th("09:00:00", "Leeds", "bag", :packed("cage")),
    on_the_4th("10:00:00", "Leeds", "cage", :packed("trailer")),
    on_the_4th("11:00:00", "Leeds", "trailer", :departed("York")),
    scan_at(january(6, "15:00:00"), "Hull", "trailer", :seen),
  ]
}

fn standing_in(inside: List<Name>, presumed_by: Scan, due: Action?) -> Standing {
  Standing {
    parcel: "P1",
    status: :outbound,
    proven: Sighting.of(on_the_4th("08:00:00", "Leeds", "P1", :packed("bag"))),
    presumed: Sighting.of(presumed_by),
    inside,
    failed_attempts: 0,
    due,
    look_at: [],
    payment: none,
  }
}

fn following_the_trailer() -> Standing {
  trailer_scan = scan_at(january(6, "15:00:00"), "Hull", "trailer", :seen)
  standing_in(["bag", "cage", "trailer"], trailer_scan, none)
}

fn off_the_trailer(last_bag_scan: Scan) -> Standing {
  var look_at: List<Name> = if last_bag_scan.event is :departed(to) { [to] } else { [] }
  look_at.push(last_bag_scan.place)
  look_at.push_unique("Leeds")
  Standing { ..standing_in(["bag"], last_bag_scan, :search), look_at }
}

test "a bag that departs within 10 minutes after its trailer stays on it" {
  departure = on_the_4th(each("11:00:01", "11:10:00"), "Leeds", "bag", :departed("York"))
  expect standing_on(7, trip_with([departure])) == following_the_trailer()

  // Until the trailer is scanned again, the bag's scan is the latest news.
  expect standings(trip_with([departure]), limits, january(4, "12:00:00"))
    == [standing_in(["bag", "cage", "trailer"], departure, none)]
}

test "a bag whose scan doesn't fit its trailer's departure is off it" {
  bag_scan = each(
    on_the_4th("10:49:59", "Leeds", "bag", :departed("York")),
    on_the_4th("11:10:01", "Leeds", "bag", :departed("York")),
    on_the_4th("10:59:00", "Leeds", "bag", :departed("Hull")),
    on_the_4th("11:00:01", "Leeds", "bag", :departed("Hull")),
    on_the_4th("11:00:01", "Derby", "bag", :departed("York")),
    on_the_4th("11:00:01", "Leeds", "bag", :seen),
  )

  expect standing_on(7, trip_with([bag_scan])) == off_the_trailer(bag_scan)
}

test "a bag's 10 minutes run from the latest departure of any container around it" {
  expect standing_on(7, trip_with([
    on_the_4th("11:08:00", "Leeds", "cage", :departed("York")),
    on_the_4th("11:16:00", "Leeds", "bag", :departed("York")),
  ])) == following_the_trailer()
}

test "a bag that departs within 10 minutes before its trailer goes back on it" {
  departure = on_the_4th(each("10:50:00", "10:59:59"), "Leeds", "bag", :departed("York"))
  expect standing_on(7, trip_with([departure])) == following_the_trailer()
}

// The bag is read twice at York, just before its trailer is.
fn arrival() -> List<Scan> {
  [
    on_the_4th("13:59:00", "York", "bag", :seen),
    on_the_4th("13:59:01", "York", "bag", :seen),
    on_the_4th("14:00:00", "York", "trailer", :seen),
  ]
}

test "a bag that's seen just before its trailer is off it until the trailer is seen too" {
  expect standings(trip_with(arrival()), limits, january(4, "13:59:30"))
    == [standing_in(["bag"], arrival()[1], none)]
  expect standing_on(7, trip_with(arrival())) == following_the_trailer()
}

test "a bag doesn't go back if by then its cage was emptied, or it had another scan" {
  clock = each("13:59:30", "14:00:00")
  emptying = on_the_4th(clock, "York", "cage", :emptied)
  expect standing_on(7, trip_with(arrival() + [emptying])) == off_the_trailer(arrival()[1])

  other = on_the_4th(clock, "York", "bag", :unpacked("cage"))
  expect standing_on(7, trip_with(arrival() + [other])) == off_the_trailer(other)
}

// The trailer makes two trips. Each time that it arrives or leaves, some of its load is read up to
// twice, and all of those scans are within 10 minutes, in any order.
test "a load that's scanned within 10 minutes of its trailer stays whole" (seed: u64) {
  var rng = random.new(seed), uploaded = loading()
  stops: List<(Int, Name, Event)> = [
    (4, "Leeds", :departed("York")),
    (5, "York", :seen),
    (6, "York", :departed("Hull")),
    (7, "Hull", :seen),
  ]

  for (at_hour, place, event) in stops {
    for name in ["P1", "bag", "cage", "trailer"] {
      for _ in 0..if name == "trailer" { 1 } else { rng.below(3) } {
        uploaded.push(scan_at(hour(at_hour) + rng.below(11) * 1m, place, name, event))
      }
    }
  }

  standing = standing_at(hour(100), uploaded + [scan(99, "Derby", "trailer", :seen)])
  expect standing.inside == ["bag", "cage", "trailer"]
  expect standing.presumed.place == "Derby" and standing.due is none
}

test "a repeat doesn't restart the 10 minutes in which a bag can go back" {
  reads: List<Scan> = [minute(0, "York", "bag", :seen), minute(9, "York", "bag", :seen)]
  expect after_loading(reads + [minute(10, "York", "trailer", :seen)]).inside
    == ["bag", "cage", "trailer"]
  expect after_loading(reads + [minute(11, "York", "trailer", :seen)]).inside == ["bag"]
}

test "a repeat has to be the same in all but its time" {
  first = minute(0, "York", "P2", :unpacked("bag"))
  arrival = minute(2, "York", "trailer", :seen)
  expect after_loading([first, minute(1, "York", "P2", :unpacked("bag")), arrival]).inside
    == ["bag", "cage", "trailer"]

  other = each(minute(1, "York", "P3", :unpacked("bag")), minute(1, "York", "bag", :seen))
  expect after_loading([first, other, arrival]).inside == ["bag"]
}

test "a bag waits through its trailer's other scans for one that matches" {
  waiting: List<Scan> = [
    minute(0, "Leeds", "bag", :departed("York")),
    minute(1, "Leeds", "trailer", :seen),
    minute(2, "Leeds", "trailer", :departed("Hull")),
    minute(3, "Derby", "trailer", :departed("York")),
    minute(4, "Leeds", "van", :departed("York")),
  ]

  expect after_loading(waiting).inside == ["bag"]
  expect after_loading(waiting + [minute(5, "Leeds", "trailer", :departed("York"))]).inside
    == ["bag", "cage", "trailer"]
}

test "a bag is matched by the containers that are around its cage by then" {
  moved: List<Scan> = [
    minute(0, "Leeds", "bag", :departed("York")),
    minute(1, "Leeds", "cage", :packed("van")),
  ]

  expect after_loading(moved + [minute(2, "Leeds", "van", :departed("York"))]).inside
    == ["bag", "cage", "van"]
  expect after_loading(moved + [minute(2, "Leeds", "trailer", :departed("York"))]).inside == ["bag"]
}

test "a parcel is matched through a bag that has itself gone back" {
  expect after_loading([
    minute(0, "York", "bag", :seen),
    minute(1, "York", "P1", :departed("Hull")),
    minute(2, "York", "trailer", :seen),
    minute(each(2, 3), "York", "trailer", :departed("Hull")),
  ]).inside == ["bag", "cage", "trailer"]
}

test "a trailer's scan doesn't match through a cage that's elsewhere at that time" {
  expect after_loading([
    minute(0, "York", "bag", :seen),
    minute(1, "York", "trailer", :seen),
    minute(1, "Hull", "cage", :seen),
  ]).inside == ["bag"]
}

test "emptying a trailer matches a bag that came out of one of its cages" {
  expect after_loading([
    minute(0, "York", "bag", :seen),
    minute(1, "York", "trailer", :emptied),
  ]).inside == ["bag", "cage"]
}

test "a bag that's been packed into something else doesn't go back" {
  expect after_loading([
    minute(0, "York", "bag", :seen),
    minute(1, "York", "bag", :packed("van")),
    minute(2, "York", "trailer", :seen),
  ]).inside == ["bag", "van"]
}

test "a cage doesn't go back into a trailer that's now inside it" {
  expect after_loading([
    minute(0, "York", "cage", :seen),
    minute(1, "York", "trailer", :packed("bag")),
  ]).inside == ["bag", "cage"]
}

test "of two containers that would each go back inside the other, the first scanned does" {
  expect after_loading([
    scan(1, "Leeds", "pouch", :packed("sack")),
    scan(2, "Leeds", "sack", :packed("van")),
    minute(0, "York", "sack", :seen),
    minute(0, "York", "cage", :seen),
    minute(1, "York", "van", :packed("bag")),
    minute(1, "York", "trailer", :packed("pouch")),
  ]).inside == ["bag", "cage"]
}

// The cage waits for the trailer, which can't take it while it's inside the cage. At minute 3 the
// first look puts the trailer back in the bag, and only the second can put the cage back in that.
test "a match is looked for twice, even at a time that has no attempt or departure" {
  scanned: List<Scan> = [
    scan(3, "Leeds", "P1", :packed("cage")),
    minute(0, "York", "cage", :seen),
    minute(1, "York", "trailer", :packed("bag")),
    minute(2, "York", "trailer", :seen),
    minute(2, "Hull", "bag", :seen),
    minute(3, "York", "bag", :seen),
  ]

  unrelated = minute(3, "Glasgow", "van", :departed("Perth"))
  expect after_loading(scanned + [unrelated]).inside == ["cage", "trailer", "bag"]
  expect after_loading(scanned).inside == ["cage", "trailer", "bag"]
}
