import ./helpers { after_loading, hour, scan, scan_at }

// Says where P1 is presumed to be after loading, by whose scan at which hour, and what it's inside.
fn placed_after(later: List<Scan>) -> Text {
  standing = after_loading(later)
  best = standing.presumed
  place = if best.bound_for is some(to) { "{best.place} to {to}" } else { "{best.place}" }
  inside = standing.inside.join(" ")
  "{place} by {best.item.name()} at {(best.at - hour(0)) / 1h} in [{inside}]"
}

test "a trailer's scans pass down to a parcel three levels in" {
  departure = scan(4, "Leeds", "trailer", :departed("York"))
  expect placed_after([departure]) == "Leeds to York by trailer at 4 in [bag cage trailer]"
  expect placed_after([departure, scan(5, "York", "trailer", :seen)])
    == "York by trailer at 5 in [bag cage trailer]"
}

test "a container's scans from before the packing don't pass down" {
  expect placed_after([scan(4, "Hull", "van", :seen), scan(5, "York", "P1", :packed("van"))])
    == "York by P1 at 5 in [van]"
}

test "an unpacked bag takes its parcels with it" {
  expect placed_after([
    scan(4, "York", "bag", :unpacked("cage")),
    scan(5, "Hull", "trailer", :seen),
  ]) == "York by bag at 4 in [bag]"
}

test "packing a parcel takes it out of the bag that it was in" {
  expect placed_after([scan(4, "Leeds", "P1", :packed("sack")), scan(5, "York", "bag", :seen)])
    == "Leeds by P1 at 4 in [sack]"
}

test "an emptied bag leaves its parcels where it was emptied" {
  expect placed_after([scan(4, "York", "bag", :emptied), scan(5, "Hull", "bag", :seen)])
    == "York by bag at 4 in []"
}

test "an emptied trailer leaves its cages packed" {
  expect placed_after([scan(4, "York", "trailer", :emptied), scan(5, "Hull", "trailer", :seen)])
    == "York by trailer at 4 in [bag cage]"
}

test "emptying a bag doesn't touch a parcel that has moved to another" {
  expect placed_after([scan(4, "Leeds", "P1", :packed("sack")), scan(5, "York", "bag", :emptied)])
    == "Leeds by P1 at 4 in [sack]"
}

test "a parcel that's handed over no longer travels with its bag" {
  handover = scan(4, "Leeds", "P1", each(scans.Event.delivered, :returned))
  expect placed_after([handover, scan(5, "York", "bag", :seen)]) == "Leeds by P1 at 4 in []"
}

test "a parcel that turns up elsewhere stops following its bag" {
  expect placed_after([
    scan(4, "York", "trailer", :seen),
    scan(5, "Hull", "P1", :seen),
    scan(6, "Derby", "trailer", :seen),
  ]) == "Hull by P1 at 5 in []"
}

test "a bag that turns up elsewhere brings its parcels" {
  expect placed_after([scan(4, "Hull", "bag", :seen), scan(5, "York", "trailer", :seen)])
    == "Hull by bag at 4 in [bag]"
}

test "a bag turns up elsewhere when something is packed into it or taken out of it there" {
  event = each(scans.Event.packed("bag"), :unpacked("bag"))
  expect placed_after([scan(4, "Hull", "P2", event), scan(5, "York", "trailer", :seen)])
    == "Hull by bag at 4 in [bag]"
}

test "a parcel that's checked where its trailer is stays inside" {
  expect placed_after([
    scan(4, "York", "trailer", :seen),
    scan(5, "York", "P1", :seen),
    scan(6, "Hull", "trailer", :seen),
  ]) == "Hull by trailer at 6 in [bag cage trailer]"
}

test "a parcel that's scanned after its trailer has gone was left behind" {
  expect placed_after([
    scan(4, "Leeds", "trailer", :departed("York")),
    scan(5, "Leeds", "P1", :seen),
    scan(6, "York", "trailer", :seen),
  ]) == "Leeds by P1 at 5 in []"
}

test "a parcel that leaves without its bag is no longer in it" {
  expect placed_after([scan(4, "Leeds", "P1", :departed("York")), scan(5, "Leeds", "bag", :seen)])
    == "Leeds to York by P1 at 4 in []"
}

test "a parcel's own scan wins a tie with its trailer's" {
  event = each(scans.Event.seen, :departed("Derby"))
  expect placed_after([scan(4, "York", "trailer", event), scan(4, "Hull", "P1", :seen)])
    == "Hull by P1 at 4 in []"
}

test "a bag that's scanned at the same time as its trailer stays on it" {
  event = each(scans.Event.seen, :departed("Hull"))
  expect placed_after([
    scan(4, "York", "bag", event),
    scan(4, "York", "trailer", event),
    scan(5, "Hull", "trailer", :seen),
  ]) == "Hull by trailer at 5 in [bag cage trailer]"
}

test "a cage that's loaded as its trailer leaves goes with it" {
  expect placed_after([
    scan(3, "Leeds", "trailer", :departed("York")),
    scan(4, "York", "trailer", :seen),
  ]) == "York by trailer at 4 in [bag cage trailer]"
}

test "a parcel is left behind even if its cage was loaded as the trailer left" {
  departure = scan(3, "Leeds", "trailer", :departed("York"))
  expect placed_after([departure]) == "Leeds to York by trailer at 3 in [bag cage trailer]"
  expect placed_after([departure, scan(4, "Leeds", "P1", :seen)]) == "Leeds by P1 at 4 in []"
}

// A scan that's made some minutes after hour 4.
fn minute(n: Int, place: Name, name: Name, event: scans.Event) -> Scan {
  scan_at(hour(4) + n * 1m, place, name, event)
}

test "a repeat doesn't restart the 10 minutes in which a bag can go back" {
  reads: List<Scan> = [minute(0, "York", "bag", :seen), minute(9, "York", "bag", :seen)]
  expect after_loading(reads + [minute(10, "York", "trailer", :seen)]).inside
    == ["bag", "cage", "trailer"]
  expect after_loading(reads + [minute(11, "York", "trailer", :seen)]).inside == ["bag"]
}

test "a repeat has to be the same in all but its time" {
  first = minute(0, "York", "P2", :unpacked("bag"))
  arrival = minute(2, "York", "trailer", :seen)
  expect after_loading([first, minute(1, "York", "P2", :unpacked("bag")), arrival]).inside
    == ["bag", "cage", "trailer"]

  other = each(minute(1, "York", "P3", :unpacked("bag")), minute(1, "York", "bag", :seen))
  expect after_loading([first, other, arrival]).inside == ["bag"]
}

test "a bag waits through its trailer's other scans for one that matches" {
  waiting: List<Scan> = [
    minute(0, "Leeds", "bag", :departed("York")),
    minute(1, "Leeds", "trailer", :seen),
    minute(2, "Leeds", "trailer", :departed("Hull")),
    minute(3, "Derby", "trailer", :departed("York")),
    minute(4, "Leeds", "van", :departed("York")),
  ]

  expect after_loading(waiting).inside == ["bag"]
  expect after_loading(waiting + [minute(5, "Leeds", "trailer", :departed("York"))]).inside
    == ["bag", "cage", "trailer"]
}

test "a bag is matched by the containers that are around its cage by then" {
  moved: List<Scan> = [
    minute(0, "Leeds", "bag", :departed("York")),
    minute(1, "Leeds", "cage", :packed("van")),
  ]

  expect after_loading(moved + [minute(2, "Leeds", "van", :departed("York"))]).inside
    == ["bag", "cage", "van"]
  expect after_loading(moved + [minute(2, "Leeds", "trailer", :departed("York"))]).inside == ["bag"]
}

test "a parcel is matched through a bag that has itself gone back" {
  expect after_loading([
    minute(0, "York", "bag", :seen),
    minute(1, "York", "P1", :departed("Hull")),
    minute(2, "York", "trailer", :seen),
    minute(each(2, 3), "York", "trailer", :departed("Hull")),
  ]).inside == ["bag", "cage", "trailer"]
}

test "a trailer's scan doesn't match through a cage that's elsewhere at that time" {
  expect after_loading([
    minute(0, "York", "bag", :seen),
    minute(1, "York", "trailer", :seen),
    minute(1, "Hull", "cage", :seen),
  ]).inside == ["bag"]
}

test "emptying a trailer matches a bag that came out of one of its cages" {
  expect after_loading([
    minute(0, "York", "bag", :seen),
    minute(1, "York", "trailer", :emptied),
  ]).inside == ["bag", "cage"]
}

test "a bag that's been packed into something else doesn't go back" {
  expect after_loading([
    minute(0, "York", "bag", :seen),
    minute(1, "York", "bag", :packed("van")),
    minute(2, "York", "trailer", :seen),
  ]).inside == ["bag", "van"]
}

test "a cage doesn't go back into a trailer that's now inside it" {
  expect after_loading([
    minute(0, "York", "cage", :seen),
    minute(1, "York", "trailer", :packed("bag")),
  ]).inside == ["bag", "cage"]
}

test "of two containers that would each go back inside the other, the first scanned does" {
  expect after_loading([
    scan(1, "Leeds", "pouch", :packed("sack")),
    scan(2, "Leeds", "sack", :packed("van")),
    minute(0, "York", "sack", :seen),
    minute(0, "York", "cage", :seen),
    minute(1, "York", "van", :packed("bag")),
    minute(1, "York", "trailer", :packed("pouch")),
  ]).inside == ["bag", "cage"]
}

// The cage waits for the trailer, which can't take it while it's inside the cage. At minute 3 the
// first look puts the trailer back in the bag, and only the second can put the cage back in that.
test "a match is looked for twice, even at a time that has no attempt or departure" {
  scanned: List<Scan> = [
    scan(3, "Leeds", "P1", :packed("cage")),
    minute(0, "York", "cage", :seen),
    minute(1, "York", "trailer", :packed("bag")),
    minute(2, "York", "trailer", :seen),
    minute(2, "Hull", "bag", :seen),
    minute(3, "York", "bag", :seen),
  ]

  unrelated = minute(3, "Glasgow", "van", :departed("Perth"))
  expect after_loading(scanned + [unrelated]).inside == ["cage", "trailer", "bag"]
  expect after_loading(scanned).inside == ["cage", "trailer", "bag"]
}

test "only the latest packing decides whether an unpacking is late" {
  moves: List<Scan> = [
    minute(0, "Leeds", "P1", :packed("sack")),
    minute(1, "Leeds", "P1", :packed("pouch")),
  ]

  expect after_loading(moves + [minute(11, "Leeds", "P1", :unpacked("sack"))]).inside == ["pouch"]
  expect after_loading(moves + [minute(2, "Leeds", "P1", :unpacked("pouch"))]).inside.is_empty()
}

test "a late unpacking is still a scan of the container that it names" {
  expect after_loading([
    minute(0, "York", "P2", :packed("sack")),
    minute(1, "York", "P2", :unpacked("bag")),
  ]).inside == ["bag"]
}

test "a parcel that a late unpacking takes out can go back, as after any scan that doesn't fit" {
  left_behind: List<Scan> = [
    minute(0, "Leeds", "P1", :packed("van")),
    minute(1, "Leeds", "van", :departed("York")),
    minute(2, "Leeds", "P1", :unpacked("bag")),
    minute(3, "Leeds", "P1", :unpacked("bag")),
  ]

  van_seen = minute(12, "Leeds", "van", :seen)
  expect after_loading(left_behind).inside.is_empty()
  expect after_loading(left_behind + [van_seen]).inside == ["van"]
  expect after_loading(left_behind + [minute(11, "Leeds", "P1", :unpacked("bag")), van_seen]).inside
    .is_empty()
}

test "going back isn't a packing, so an unpacking just after it isn't late" {
  expect after_loading([
    minute(0, "York", "P1", :seen),
    minute(1, "York", "trailer", :seen),
    minute(2, "York", "P1", :unpacked("sack")),
  ]).inside.is_empty()
}
