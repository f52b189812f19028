// An unpacking that's read just after the item was packed into its next container.

import parcels { Name, Scan, Sighting }
import random
import ./helpers { after_loading, hour, january, loading, minute, on_the_4th, scan, scan_at }
import ./helpers { standing_at, standing_on }

// P1 moves from A to B at York at 10:01 on the 4th, and B is seen at Hull each day up to the 14th.
fn transfer_with(extra: List<Scan>) -> List<Scan> {
  var uploaded = extra + [
    on_the_4th("07:00:00", "Leeds", "P1", :packed("A")),
    on_the_4th("10:01:00", "York", "P1", :packed("B")),
  ]

  for day in 5..=14 {
    uploaded.push(scan_at(january(day, "08:00:00"), "Hull", "B", :seen))
  }

  uploaded
}

fn out_of_a(clock: Str) -> Scan { on_the_4th(clock, "York", "P1", :unpacked("A")) }

test "an unpacking from the old bag that's read within 10 minutes leaves a parcel in its new one" {
  late = out_of_a(each("10:02:00", "10:11:00"))
  scanned: List<Scan> = [late, out_of_a("10:00:00")]
  uploaded = transfer_with(scanned[..each(1, 2)])
  standing = standing_on(7, uploaded)
  expect standing.inside == ["B"] and standing.due is none
  expect standing.proven == Sighting.of(late) and standing.presumed.place == "Hull"

  later = standing_at(january(14, "11:00:00"), uploaded)
  expect later.due == :search and later.look_at == ["Hull", "York"]
}

test "an unpacking that's later still, from the new bag or elsewhere takes a parcel out" {
  last = each(
    out_of_a("10:11:01"),
    on_the_4th("10:02:00", "York", "P1", :unpacked("B")),
    on_the_4th("10:02:00", "Selby", "P1", :unpacked("A")),
  )

  standing = standing_on(7, transfer_with([out_of_a("10:00:00"), last]))
  expect standing.inside.is_empty() and standing.due == :search and standing.look_at == [last.place]
}

test "a late unpacking still shows that a parcel was left behind by its new bag" {
  departure = on_the_4th("10:01:30", "York", "B", :departed("Hull"))
  scanned: List<Scan> = [out_of_a("10:00:00"), departure, out_of_a("10:02:00")]
  standing = standing_on(7, transfer_with(scanned))
  expect standing.inside.is_empty() and standing.due == :search and standing.look_at == ["York"]
}

// At each stop P1, its bag or its cage moves into a new container, which takes the old one's place.
// The unpacking is read up to three times, each within 10 minutes before or after the packing.
test "a load that's repacked stays whole, whenever its unpackings are read" (seed: u64) {
  var rng = random.new(seed), uploaded = loading()
  var load: List<Name> = ["P1", "bag", "cage", "trailer"]
  for stop in 4..9 {
    place: Name = "depot {stop}"
    uploaded.push(scan(stop, place, load[3], :seen))

    level = rng.below(3)
    moved_at = hour(stop) + 30m
    for _ in 0..rng.below(4) {
      read_at = moved_at + (rng.below(21) - 10) * 1m
      uploaded.push(scan_at(read_at, place, load[level], :unpacked(load[level + 1])))
    }

    load[level + 1] = "container {stop}"
    for i in level..min(level + 2, 3) {
      uploaded.push(scan_at(moved_at, place, load[i], :packed(load[i + 1])))
    }
  }

  standing = standing_at(hour(100), uploaded + [scan(99, "Derby", load[3], :seen)])
  expect standing.inside == load[1..]
  expect standing.presumed.place == "Derby" and standing.due is none
}

test "only the latest packing decides whether an unpacking is late" {
  moves: List<Scan> = [
    minute(0, "Leeds", "P1", :packed("sack")),
    minute(1, "Leeds", "P1", :packed("pouch")),
  ]

  expect after_loading(moves + [minute(11, "Leeds", "P1", :unpacked("sack"))]).inside == ["pouch"]
  expect after_loading(moves + [minute(2, "Leeds", "P1", :unpacked("pouch"))]).inside.is_empty()
}

test "a late unpacking is still a scan of the container that it names" {
  expect after_loading([
    minute(0, "York", "P2", :packed("sack")),
    minute(1, "York", "P2", :unpacked("bag")),
  ]).inside == ["bag"]
}

test "a parcel that a late unpacking takes out can go back, as after any scan that doesn't fit" {
  left_behind: List<Scan> = [
    minute(0, "Leeds", "P1", :packed("van")),
    minute(1, "Leeds", "van", :departed("York")),
    minute(2, "Leeds", "P1", :unpacked("bag")),
    minute(3, "Leeds", "P1", :unpacked("bag")),
  ]

  van_seen = minute(12, "Leeds", "van", :seen)
  expect after_loading(left_behind).inside.is_empty()
  expect after_loading(left_behind + [van_seen]).inside == ["van"]
  expect after_loading(left_behind + [minute(11, "Leeds", "P1", :unpacked("bag")), van_seen]).inside
    .is_empty()
}

test "going back isn't a packing, so an unpacking just after it isn't late" {
  expect after_loading([
    minute(0, "York", "P1", :seen),
    minute(1, "York", "trailer", :seen),
    minute(2, "York", "P1", :unpacked("sack")),
  ]).inside.is_empty()
}
