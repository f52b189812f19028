import ./helpers { hour, item_named, loading, scan }

// Says where P1 is presumed to be, once it has been loaded and these scans have followed.
fn after_loading(later: List<Scan>) -> Text {
  tracker = Tracker.replay(scans.history(loading() + later, hour(99)))
  parcel = item_named("P1")
  direct = tracker.records[tracker.number_of(parcel)].direct
  best = best_evidence(direct, tracker.inferred(parcel))
  place = if best.bound_for is some(to) { "{best.place} to {to}" } else { "{best.place}" }
  inside = tracker.containers_around(parcel).join(" ")
  "{place} by {best.item.name()} at {(best.at - hour(0)) / 1h} in [{inside}]"
}

test "a trailer's scans pass down to a parcel three levels in" {
  departure = scan(4, "Leeds", "trailer", :departed("York"))
  expect after_loading([departure]) == "Leeds to York by trailer at 4 in [bag cage trailer]"
  expect after_loading([departure, scan(5, "York", "trailer", :seen)])
    == "York by trailer at 5 in [bag cage trailer]"
}

test "a container's scans from before the packing don't pass down" {
  expect after_loading([scan(4, "Hull", "van", :seen), scan(5, "York", "P1", :packed("van"))])
    == "York by P1 at 5 in [van]"
}

test "an unpacked bag takes its parcels with it" {
  expect after_loading([
    scan(4, "York", "bag", :unpacked("cage")),
    scan(5, "Hull", "trailer", :seen),
  ]) == "York by bag at 4 in [bag]"
}

test "packing a parcel takes it out of the bag that it was in" {
  expect after_loading([scan(4, "Leeds", "P1", :packed("sack")), scan(5, "York", "bag", :seen)])
    == "Leeds by P1 at 4 in [sack]"
}

test "an emptied bag leaves its parcels where it was emptied" {
  expect after_loading([scan(4, "York", "bag", :emptied), scan(5, "Hull", "bag", :seen)])
    == "York by bag at 4 in []"
}

test "an emptied trailer leaves its cages packed" {
  expect after_loading([scan(4, "York", "trailer", :emptied), scan(5, "Hull", "trailer", :seen)])
    == "York by trailer at 4 in [bag cage]"
}

test "emptying a bag doesn't touch a parcel that has moved to another" {
  expect after_loading([scan(4, "Leeds", "P1", :packed("sack")), scan(5, "York", "bag", :emptied)])
    == "Leeds by P1 at 4 in [sack]"
}

test "a parcel that's handed over no longer travels with its bag" {
  handover = scan(4, "Leeds", "P1", each(scans.Event.delivered, :returned))
  expect after_loading([handover, scan(5, "York", "bag", :seen)]) == "Leeds by P1 at 4 in []"
}
