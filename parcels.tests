// The report as a whole. The tests of each rule are in src/, in a file that's named for it.

import ./src/helpers { hour, limits, loading, scan, standing_at }

test "a standing has the proven place and the presumed one" {
  uploaded = loading() + [scan(5, "York", "trailer", :seen)]
  expect standings(uploaded, limits, hour(6)) == [
    Standing {
      parcel: "P1",
      status: :outbound,
      proven: Sighting { at: hour(1), place: "Leeds", bound_for: none, item: :parcel("P1") },
      presumed: Sighting {
        at: hour(5),
        place: "York",
        bound_for: none,
        item: :container("trailer"),
      },
      inside: ["bag", "cage", "trailer"],
      failed_attempts: 0,
      due: none,
      look_at: [],
      payment: none,
    },
  ]
}

test "each parcel has one standing, in order of name, and a container has none" {
  uploaded = [
    scan(1, "York", "P2", :seen),
    scan(2, "York", "P2", :seen),
    scan(3, "York", "P1", :packed("bag")),
  ]
  expect standings(uploaded, limits, hour(9)).map(each => copy each.parcel) == ["P1", "P2"]
  expect standings([], limits, hour(9)).is_empty()
}

test "a late trailer scan withdraws a loss claim" {
  expect standing_at(hour(250), loading()).due == :loss_claim
  expect standing_at(hour(250), loading() + [scan(100, "York", "trailer", :seen)]).due == :search

  // With a fresh scan of the trailer, only the parcel's own silence since hour 1 counts.
  expect standing_at(hour(240), loading() + [scan(240, "York", "trailer", :seen)]).due is none
  expect standing_at(hour(250), loading() + [scan(240, "York", "trailer", :seen)]).due == :search
}

test "a late scan of the parcel withdraws what was inferred since" {
  uploaded = loading() + [scan(60, "York", "trailer", :seen)]
  expect standing_at(hour(61), uploaded).presumed.place == "York"

  revised = standing_at(hour(61), uploaded + [scan(4, "Hull", "P1", :seen)])
  expect revised.presumed.place == "Hull" and revised.inside.is_empty() and revised.due == :search
}

test "a scan from the future counts only once its time has come" {
  uploaded = loading() + [scan(900_000, "door", "P1", :delivered)]
  expect standing_at(hour(250), uploaded).due == :loss_claim
  expect standing_at(hour(900_000), uploaded).status == :delivered
  expect standings(uploaded, limits, hour(0)).is_empty()
}
