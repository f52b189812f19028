// How a container's scans pass down to its contents, and what takes an item out of it.

import ./helpers { after_loading, hour, scan }

// Says where P1 is presumed to be after loading, by whose scan at which hour, and what it's inside.
fn placed_after(later: List<Scan>) -> Text {
  standing = after_loading(later)
  best = standing.presumed
  place = if best.bound_for is some(to) { "{best.place} to {to}" } else { "{best.place}" }
  inside = standing.inside.join(" ")
  "{place} by {best.item.name()} at {(best.at - hour(0)) / 1h} in [{inside}]"
}

test "a trailer's scans pass down to a parcel three levels in" {
  departure = scan(4, "Leeds", "trailer", :departed("York"))
  expect placed_after([departure]) == "Leeds to York by trailer at 4 in [bag cage trailer]"
  expect placed_after([departure, scan(5, "York", "trailer", :seen)])
    == "York by trailer at 5 in [bag cage trailer]"
}

test "a container's scans from before the packing don't pass down" {
  expect placed_after([scan(4, "Hull", "van", :seen), scan(5, "York", "P1", :packed("van"))])
    == "York by P1 at 5 in [van]"
}

test "an unpacked bag takes its parcels with it" {
  expect placed_after([
    scan(4, "York", "bag", :unpacked("cage")),
    scan(5, "Hull", "trailer", :seen),
  ]) == "York by bag at 4 in [bag]"
}

test "packing a parcel takes it out of the bag that it was in" {
  expect placed_after([scan(4, "Leeds", "P1", :packed("sack")), scan(5, "York", "bag", :seen)])
    == "Leeds by P1 at 4 in [sack]"
}

test "an emptied bag leaves its parcels where it was emptied" {
  expect placed_after([scan(4, "York", "bag", :emptied), scan(5, "Hull", "bag", :seen)])
    == "York by bag at 4 in []"
}

test "an emptied trailer leaves its cages packed" {
  expect placed_after([scan(4, "York", "trailer", :emptied), scan(5, "Hull", "trailer", :seen)])
    == "York by trailer at 4 in [bag cage]"
}

test "emptying a bag doesn't touch a parcel that has moved to another" {
  expect placed_after([scan(4, "Leeds", "P1", :packed("sack")), scan(5, "York", "bag", :emptied)])
    == "Leeds by P1 at 4 in [sack]"
}

test "a parcel that's handed over no longer travels with its bag" {
  handover = scan(4, "Leeds", "P1", each(scans.Event.delivered, :returned))
  expect placed_after([handover, scan(5, "York", "bag", :seen)]) == "Leeds by P1 at 4 in []"
}

test "a parcel that turns up elsewhere stops following its bag" {
  expect placed_after([
    scan(4, "York", "trailer", :seen),
    scan(5, "Hull", "P1", :seen),
    scan(6, "Derby", "trailer", :seen),
  ]) == "Hull by P1 at 5 in []"
}

test "a bag that turns up elsewhere brings its parcels" {
  expect placed_after([scan(4, "Hull", "bag", :seen), scan(5, "York", "trailer", :seen)])
    == "Hull by bag at 4 in [bag]"
}

test "a bag turns up elsewhere when something is packed into it or taken out of it there" {
  event = each(scans.Event.packed("bag"), :unpacked("bag"))
  expect placed_after([scan(4, "Hull", "P2", event), scan(5, "York", "trailer", :seen)])
    == "Hull by bag at 4 in [bag]"
}

test "a parcel that's checked where its trailer is stays inside" {
  expect placed_after([
    scan(4, "York", "trailer", :seen),
    scan(5, "York", "P1", :seen),
    scan(6, "Hull", "trailer", :seen),
  ]) == "Hull by trailer at 6 in [bag cage trailer]"
}

test "a parcel that's scanned after its trailer has gone was left behind" {
  expect placed_after([
    scan(4, "Leeds", "trailer", :departed("York")),
    scan(5, "Leeds", "P1", :seen),
    scan(6, "York", "trailer", :seen),
  ]) == "Leeds by P1 at 5 in []"
}

test "a parcel that leaves without its bag is no longer in it" {
  expect placed_after([scan(4, "Leeds", "P1", :departed("York")), scan(5, "Leeds", "bag", :seen)])
    == "Leeds to York by P1 at 4 in []"
}

test "a parcel's own scan wins a tie with its trailer's" {
  event = each(scans.Event.seen, :departed("Derby"))
  expect placed_after([scan(4, "York", "trailer", event), scan(4, "Hull", "P1", :seen)])
    == "Hull by P1 at 4 in []"
}

test "a bag that's scanned at the same time as its trailer stays on it" {
  event = each(scans.Event.seen, :departed("Hull"))
  expect placed_after([
    scan(4, "York", "bag", event),
    scan(4, "York", "trailer", event),
    scan(5, "Hull", "trailer", :seen),
  ]) == "Hull by trailer at 5 in [bag cage trailer]"
}

test "a cage that's loaded as its trailer leaves goes with it" {
  expect placed_after([
    scan(3, "Leeds", "trailer", :departed("York")),
    scan(4, "York", "trailer", :seen),
  ]) == "York by trailer at 4 in [bag cage trailer]"
}

test "a parcel is left behind even if its cage was loaded as the trailer left" {
  departure = scan(3, "Leeds", "trailer", :departed("York"))
  expect placed_after([departure]) == "Leeds to York by trailer at 3 in [bag cage trailer]"
  expect placed_after([departure, scan(4, "Leeds", "P1", :seen)]) == "Leeds by P1 at 4 in []"
}
