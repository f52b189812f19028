import ./helpers { hour, scan, scan_at }
import ./scans { Event }

// Each step is an hour after the last.
fn progress_after(steps: List<(Str, Event)>) -> Progress {
  Progress.of(List.filled_by(steps.size, i => scan(i, steps[i].0, "P1", steps[i].1)))
}

test "the last scan is the proven one" {
  proven = progress_after([("Leeds", :seen), ("York", :departed("Hull"))]).proven
  expect proven == Sighting { at: hour(1), place: "York", bound_for: "Hull", item: :parcel("P1") }
}

test "a parcel is outbound until it's delivered or sent back" {
  expect progress_after([("Leeds", :seen), ("door", :attempted)]).status == :outbound
  expect progress_after([("door", :attempted), ("door", :delivered)]).status == :delivered
  expect progress_after([("York", :sent_back), ("Leeds", :seen)]).status == :returning
  expect progress_after([("York", :sent_back), ("shop", :returned)]).status == :returned
}

test "a parcel that turns up after its handover is open again" {
  expect progress_after([("door", :delivered), ("York", :seen)]).status == :outbound
  expect progress_after([("door", :delivered), ("door", :packed("van"))]).status == :outbound
  expect progress_after([("shop", :returned), ("York", :seen)]).status == :returning
}

test "another read at the door doesn't undo a delivery" {
  event = each(Event.seen, :unpacked("van"))
  expect progress_after([("door", :delivered), ("door", event)]).status == :delivered
}

test "attempts at the same time count once" {
  own = [
    scan(1, "1 High St", "P1", :attempted),
    scan(1, "1 High Street", "P1", :attempted),
    scan(2, "1 High St", "P1", :attempted),
  ]

  expect Progress.of(own).failed_attempts == 2
}

test "a later read is judged by the handover's own place and time, and not by the read before" {
  (event, closed, open) = each(
    (Event.delivered, Status.delivered, Status.outbound),
    (Event.returned, Status.returned, Status.returning),
  )

  own: List<Scan> = [
    scan(1, "1 High St", "P1", event),
    scan_at(hour(1) + 9m, "1 High Street", "P1", :seen),
  ]

  expect Progress.of(own + [scan(2, "1 High St", "P1", :seen)]).status == closed
  expect Progress.of(own + [scan_at(hour(1) + 11m, "1 High Street", "P1", :seen)]).status == open
}
