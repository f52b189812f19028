// A parcel's status, the rereads that leave its handover alone, and its failed attempts.

import parcels { Standing }
import ./helpers { hour, january, scan, scan_at, standing_at, standing_on }
import ./scans { Event }

// Each step is an hour after the last.
fn progress_after(steps: List<(Str, Event)>) -> Progress {
  Progress.of(List.filled_by(steps.size, i => scan(i, steps[i].0, "P1", steps[i].1)))
}

test "the last scan is the proven one" {
  proven = progress_after([("Leeds", :seen), ("York", :departed("Hull"))]).proven
  expect proven == Sighting { at: hour(1), place: "York", bound_for: "Hull", item: :parcel("P1") }
}

test "a parcel is outbound until it's delivered or sent back" {
  expect progress_after([("Leeds", :seen), ("door", :attempted)]).status == :outbound
  expect progress_after([("door", :attempted), ("door", :delivered)]).status == :delivered
  expect progress_after([("York", :sent_back), ("Leeds", :seen)]).status == :returning
  expect progress_after([("York", :sent_back), ("shop", :returned)]).status == :returned
}

test "a parcel that turns up after its handover is open again" {
  expect progress_after([("door", :delivered), ("York", :seen)]).status == :outbound
  expect progress_after([("door", :delivered), ("door", :packed("van"))]).status == :outbound
  expect progress_after([("shop", :returned), ("York", :seen)]).status == :returning
}

test "another read at the door doesn't undo a delivery" {
  event = each(Event.seen, :unpacked("van"))
  expect progress_after([("door", :delivered), ("door", event)]).status == :delivered
}

test "a later read is judged by the handover's own place and time, and not by the read before" {
  (event, closed, open) = each(
    (Event.delivered, Status.delivered, Status.outbound),
    (Event.returned, Status.returned, Status.returning),
  )

  own: List<Scan> = [
    scan(1, "1 High St", "P1", event),
    scan_at(hour(1) + 9m, "1 High Street", "P1", :seen),
  ]

  expect Progress.of(own + [scan(2, "1 High St", "P1", :seen)]).status == closed
  expect Progress.of(own + [scan_at(hour(1) + 11m, "1 High Street", "P1", :seen)]).status == open
}

// P3 is delivered at noon on the 4th, is scanned once more that day, and is reported on the 20th.
fn after_delivery(clock: Str, event: Event) -> Standing {
  uploaded = [
    scan_at(january(4, "12:00:00"), "1 High St", "P3", :delivered),
    scan_at(january(4, clock), "1 High Street", "P3", event),
  ]

  standing_on(20, uploaded)
}

test "a read within 10 minutes doesn't undo a delivery, however it spells the place" {
  clock = each("12:00:01", "12:10:00")
  standing = after_delivery(clock, each(Event.seen, :unpacked("van")))
  expect standing.status == :delivered and standing.due is none
  expect standing.proven.place == "1 High Street" and standing.proven.at == january(4, clock)
}

test "a later read elsewhere, or any other event, undoes a delivery" {
  for standing in [after_delivery("12:10:01", :seen), after_delivery("12:00:01", :attempted)] {
    expect standing.status == :outbound and standing.due == :loss_claim
  }
}

test "attempts at the same time count once" {
  own = [
    scan(1, "1 High St", "P1", :attempted),
    scan(1, "1 High Street", "P1", :attempted),
    scan(2, "1 High St", "P1", :attempted),
  ]

  expect Progress.of(own).failed_attempts == 2
}

test "an attempt that's uploaded twice doesn't send a parcel back" {
  attempt = scan(1, "door", "P1", :attempted)
  expect standing_at(hour(3), [attempt, attempt]).due is none
  expect standing_at(hour(3), [attempt, scan(2, "door", "P1", :attempted)]).due == :return_to_sender
}

fn attempts_at(clocks: List<Str>) -> List<Scan> {
  clocks.map(clock => scan_at(january(6, clock), "1 High St", "P2", :attempted))
}

test "a label that's read again within 10 minutes doesn't use up an attempt" {
  standing = standing_on(7, attempts_at(["12:00:00", "12:00:01", "12:10:00"]))
  expect standing.failed_attempts == 1 and standing.due is none
  expect standing.proven.place == "1 High St" and standing.proven.at == january(6, "12:10:00")
}

test "the 10 minutes run from the last attempt that counted" {
  standing = standing_on(7, attempts_at(["12:00:00", "12:00:01", "12:10:00", "12:11:00"]))
  expect standing.failed_attempts == 2 and standing.due == :return_to_sender
}

test "a parcel that's sent back, delivered and then seen again is due a second return" {
  uploaded = [
    scan_at(january(2, "12:00:00"), "1 High St", "P1", :attempted),
    scan_at(january(3, "12:00:00"), "1 High St", "P1", :attempted),
    scan_at(january(4, "08:00:00"), "York", "P1", :sent_back),
    scan_at(january(5, "12:00:00"), "1 High St", "P1", :delivered),
    scan_at(january(6, "12:00:00"), "York", "P1", :seen),
  ]

  for (day, status) in [(5, Status.returning), (6, :delivered)] {
    standing = standing_on(day, uploaded)
    expect standing.status == status and standing.due is none
  }

  again = standing_on(7, uploaded)
  expect again.status == :outbound and again.failed_attempts == 2 and again.due == :return_to_sender
}
