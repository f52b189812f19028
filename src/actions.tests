// What falls due, and when. searches.tests and payments.tests have what the records change.

import ./helpers { hour, january, loading, reused_sack, scan, standing_at }

const limits = Limits { search_after: 48h, lost_after: 240h, max_attempts: 3 }

test "silence makes a search due, and then a loss claim, as each limit is reached" {
  status = each(Status.outbound, :returning)
  expect due(status, 48h - 1us, 48h - 1us, 0, limits) is none
  expect due(status, 48h, 48h, 0, limits) == :search
  expect due(status, 240h - 1us, 240h - 1us, 0, limits) == :search
  expect due(status, 240h, 240h, 0, limits) == :loss_claim
}

test "a return is due after the last attempt, until the parcel is sent back" {
  expect due(:outbound, 0s, 0s, 2, limits) is none
  expect due(:outbound, 0s, 0s, 3, limits) == :return_to_sender
  expect due(:returning, 0s, 0s, 3, limits) is none
}

test "a silent parcel has to be found before it's returned" {
  expect due(:outbound, 48h, 48h, 3, limits) == :search
}

test "a parcel's own silence makes a search due at the limit for a loss, even ahead of a return" {
  expect due(:outbound, 0s, 240h - 1us, 3, limits) == :return_to_sender
  expect due(each(Status.outbound, :returning), 0s, each(240h, 9999h), 3, limits) == :search
}

test "a bag that's used again doesn't hide a parcel that never came out of it" {
  uploaded = loading() + [scan(5, "York", "bag", :emptied), scan(245, "Hull", "bag", :seen)]
  expect standing_at(hour(245), uploaded).due == :loss_claim
}

test "a parcel that's silent for the limit for a loss is searched for, though its bag isn't" {
  uploaded = reused_sack("Leeds", 30)
  expect standing_at(january(14, "07:59:59"), uploaded).due is none

  (day, clock) = each((14, "08:00:00"), (30, "09:00:00"))
  standing = standing_at(january(day, clock), uploaded)
  expect standing.due == :search and standing.inside == ["sack"]
  expect standing.presumed.place == "Hull" and standing.presumed.at == january(day, "07:00:00")
}

test "a loss claim still waits until the bag is silent too" {
  uploaded = reused_sack("Leeds", 30)
  ninth_of_february = january(31, "07:00:00") + 9 * 24h
  expect standing_at(ninth_of_february - 1s, uploaded).due == :search
  expect standing_at(ninth_of_february, uploaded).due == :loss_claim
}

test "nothing is due once a parcel has been handed over" {
  expect due(each(Status.delivered, :returned), 9999h, 9999h, 9, limits) is none
}

test "limits that make no sense are refused" {
  expect Limits(0s, 1h, 1) fails :search_too_soon
  expect Limits(1h, 1h, 1) fails :loss_too_soon
  expect Limits(1h, 2h, 0) fails :no_attempts
  expect Limits(48h, 240h, 3) == limits
}
