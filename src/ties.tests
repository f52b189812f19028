// What comes of scans that have the same time. scans.tests has the order in which they count.

import parcels { Event, Name, Scan, Sighting, Standing }
import ./helpers { january, on_the_4th, scan_at, standing_on }

fn leaving_york(name: Name) -> Scan { on_the_4th("10:00:00", "York", name, :departed("Leeds")) }

// P1 is in a cage at York, and departs for Leeds at the same time as these scans.
fn departing_with(tied: List<Scan>) -> Standing {
  standing_on(
    7,
    tied + [
      on_the_4th("07:00:00", "York", "P1", :packed("cage")),
      leaving_york("P1"),
      scan_at(january(6, "18:00:00"), "Hull", "cage", :seen),
    ],
  )
}

test "a parcel that departs as it's attempted leaves its cage" {
  standing = departing_with([on_the_4th("10:00:00", "York", "P1", :attempted)])
  expect standing.status == :outbound and standing.inside.is_empty()
  expect standing.failed_attempts == 1 and standing.due == :search and standing.look_at == ["Leeds"]
}

test "a parcel that departs as it's sent back stays in a cage that departs too" {
  standing =
    departing_with([on_the_4th("10:00:00", "York", "P1", :sent_back), leaving_york("cage")])
  expect standing.proven == Sighting.of(leaving_york("P1")) and standing.inside == ["cage"]
  expect standing.presumed.place == "Hull" and standing.due is none
}

test "whatever else a parcel is scanned doing as it departs, it doesn't follow a cage that stays" {
  events: List<Event> = [
    :seen,
    :unpacked("bag"),
    :packed("cage"),
    :attempted,
    :sent_back,
    :delivered,
    :returned,
  ]

  var tied = List<Scan>()
  for event in events {
    if each(false, true) { tied.push(on_the_4th("10:00:00", "York", "P1", event)) }
  }

  standing = departing_with(tied)
  expect standing.inside.is_empty()
  expect standing.look_at.has("Leeds") != tied.any(each => each.event is :delivered | :returned)
}
