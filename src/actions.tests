// What falls due, and when. searches.tests and payments.tests have what the records change.

import ./helpers { hour, january, loading, reused_sack, scan, standing_at }

const limits = Limits { search_after: 48h, lost_after: 240h, max_attempts: 3 }

// What's due after these silences, for a parcel that has no payment and a place left to search.
fn due_after(status: Status, silence: Duration, own_silence: Duration, attempts: Int) -> Action? {
  now = hour(0)
  facts = Facts {
    status,
    failed_attempts: attempts,
    proven_at: now - own_silence,
    presumed_at: now - silence,
    payment: none,
  }

  due(facts, limits, now, () => ["York"]).action
}

test "silence makes a search due, and then a loss claim, as each limit is reached" {
  status = each(Status.outbound, :returning)
  expect due_after(status, 48h - 1us, 48h - 1us, 0) is none
  expect due_after(status, 48h, 48h, 0) == :search
  expect due_after(status, 240h - 1us, 240h - 1us, 0) == :search
  expect due_after(status, 240h, 240h, 0) == :loss_claim
}

test "a return is due after the last attempt, until the parcel is sent back" {
  expect due_after(:outbound, 0s, 0s, 2) is none
  expect due_after(:outbound, 0s, 0s, 3) == :return_to_sender
  expect due_after(:returning, 0s, 0s, 3) is none
}

test "a silent parcel has to be found before it's returned" {
  expect due_after(:outbound, 48h, 48h, 3) == :search
}

test "a parcel's own silence makes a search due at the limit for a loss, even ahead of a return" {
  expect due_after(:outbound, 0s, 240h - 1us, 3) == :return_to_sender
  expect due_after(each(Status.outbound, :returning), 0s, each(240h, 9999h), 3) == :search
}

test "a bag that's used again doesn't hide a parcel that never came out of it" {
  uploaded = loading() + [scan(5, "York", "bag", :emptied), scan(245, "Hull", "bag", :seen)]
  expect standing_at(hour(245), uploaded).due == :loss_claim
}

test "a parcel that's silent for the limit for a loss is searched for, though its bag isn't" {
  uploaded = reused_sack("Leeds", 30)
  expect standing_at(january(14, "07:59:59"), uploaded).due is none

  (day, clock) = each((14, "08:00:00"), (30, "09:00:00"))
  standing = standing_at(january(day, clock), uploaded)
  expect standing.due == :search and standing.inside == ["sack"]
  expect standing.presumed.place == "Hull" and standing.presumed.at == january(day, "07:00:00")
}

test "a loss claim still waits until the bag is silent too" {
  uploaded = reused_sack("Leeds", 30)
  ninth_of_february = january(31, "07:00:00") + 9 * 24h
  expect standing_at(ninth_of_february - 1s, uploaded).due == :search
  expect standing_at(ninth_of_february, uploaded).due == :loss_claim
}

test "nothing is due once a parcel has been handed over" {
  expect due_after(each(Status.delivered, :returned), 9999h, 9999h, 9) is none
}

test "limits that make no sense are refused" {
  expect Limits(0s, 1h, 1) fails :search_too_soon
  expect Limits(1h, 1h, 1) fails :loss_too_soon
  expect Limits(1h, 2h, 0) fails :no_attempts
  expect Limits(48h, 240h, 3) == limits
}
