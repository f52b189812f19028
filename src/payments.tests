import parcels { RecordEvent, Scan, Standing, standings }
import ./helpers { bound_for_hull, january, limits, record_on, reused_sack, scan_at, searched }
import ./helpers { standing_at, standing_on }

// P1 is paid for at 10:00 on the 15th.
fn paid_for(now: Moment, scanned: List<Scan>, recorded: List<Record>) -> Standing {
  standing_at(now, bound_for_hull() + scanned, recorded + [record_on(15, "10:00:00", :paid)])
}

fn first_payment() -> Payment { Payment { at: january(15, "10:00:00"), is_waived: false } }

fn paid_twice(scanned: List<Scan>) -> Standing {
  paid_for(january(30, "09:00:00"), scanned, [record_on(16, "10:00:00", :paid)])
}

test "a payment settles a loss claim, and another changes nothing" {
  unpaid = standing_on(30, bound_for_hull())
  expect unpaid.status == :outbound and unpaid.due == :loss_claim
  expect paid_twice([]) == Standing { ..unpaid, due: none, payment: first_payment() }
}

test "no recovery is due for a scan of the bag, or one at the very time of the payment" {
  scan = each(
    scan_at(january(29, "12:00:00"), "Hull", "bag", :seen),
    scan_at(january(15, "10:00:00"), "Hull", "P1", :seen),
  )

  expect paid_twice([scan]).due is none
}

test "a recovery is due for a parcel that's scanned after its payment, or was handed over" {
  scan = each(
    scan_at(january(15, "10:00:01"), "Hull", "P1", :seen),
    scan_at(january(5, "12:00:00"), "1 High St", "P1", :delivered),
    scan_at(january(5, "12:00:00"), "shop", "P1", :returned),
  )

  expect paid_twice([scan]).due == :recovery
}

fn seen_at_derby(now: Moment, recorded: List<Record>) -> Standing {
  paid_for(now, [scan_at(january(20, "12:00:00"), "Derby", "P1", :seen)], recorded)
}

test "a waived payment still stands, with no recovery due" {
  waiver = each(record_on(21, "12:00:00", :waived), record_on(15, "10:00:00", :waived))
  recorded: List<Record> = [waiver, record_on(22, "12:00:00", :paid)]
  standing = seen_at_derby(january(30, "12:00:00"), recorded[..each(1, 2)])
  expect standing.due == :search and standing.look_at == ["Derby"]
  expect standing.payment == Payment { ..first_payment(), is_waived: true }
}

test "once its payment is recovered, a parcel is treated as never paid for" {
  recovery = each(record_on(21, "12:00:00", :recovered), record_on(15, "10:00:00", :recovered))
  quiet = seen_at_derby(january(22, "09:00:00"), [recovery])
  expect quiet.payment is none and quiet.due is none

  missing = seen_at_derby(january(22, "12:00:00"), [recovery])
  expect missing.payment is none and missing.due == :search and missing.look_at == ["Derby"]

  lost = seen_at_derby(january(30, "12:00:00"), [recovery])
  expect lost.payment is none and lost.due == :loss_claim
}

test "a search that's made while a payment stands still counts once that's recovered" {
  uploaded = [scan_at(january(1, "08:00:00"), "Leeds", "P1", :departed("York"))]
  recorded = [
    record_on(2, "08:00:00", :paid),
    searched(january(4, "12:00:00"), "York", "P1"),
    record_on(6, "12:00:00", :recovered),
  ]

  expect standing_on(5, uploaded, recorded).due is none

  standing = standing_on(7, uploaded, recorded)
  expect standing.due == :search and standing.look_at == ["Leeds"]
}

test "a waiver or a recovery changes nothing when no payment stands" {
  early = record_on(14, "12:00:00", each(RecordEvent.waived, :recovered))
  standing = seen_at_derby(january(30, "12:00:00"), [early])
  expect standing.due == :recovery and standing.payment == first_payment()
}

test "a payment after a recovery starts afresh, unless it has the very same time" {
  settled: List<Record> = [
    record_on(16, "10:00:00", :waived),
    record_on(17, "10:00:00", :recovered),
  ]
  again = seen_at_derby(january(30, "12:00:00"), settled + [record_on(17, "10:00:01", :paid)])
  expect again.due == :recovery
  expect again.payment == Payment { at: january(17, "10:00:01"), is_waived: false }

  tied = seen_at_derby(january(30, "12:00:00"), settled + [record_on(17, "10:00:00", :paid)])
  expect tied.payment is none
}

test "no return or search is due while a payment stands, though no claim was due" {
  uploaded = [4, 5].map(day => scan_at(january(day, "12:00:00"), "1 High St", "P1", :attempted))
  (day, due) = each((6, parcels.Action.return_to_sender), (8, :search))
  expect standing_on(day, uploaded).due == due

  paid = standing_on(day, uploaded, [record_on(5, "13:00:00", :paid)])
  expect paid.due is none and paid.look_at.is_empty()
}

test "a record gives no standing to a parcel with no scan, and counts once there is one" {
  recorded = [record_on(3, "10:00:00", :paid)]
  expect standings(bound_for_hull(), limits, january(4, "07:59:59"), recorded).is_empty()
  expect standing_at(january(4, "08:00:00"), bound_for_hull(), recorded).due == :recovery
}

// P1 is paid for on the 12th, turns up at York on the 15th, and then has two failed deliveries.
fn found_again(now: Moment, recorded: List<Record>) -> Standing {
  uploaded = [
    scan_at(january(1, "08:00:00"), "Leeds", "P1", :seen),
    scan_at(january(15, "07:00:00"), "York", "P1", :seen),
    scan_at(january(15, "12:00:00"), "1 High St", "P1", :attempted),
    scan_at(january(16, "12:00:00"), "1 High St", "P1", :attempted),
  ]

  standing_at(now, uploaded, recorded + [record_on(12, "08:00:00", :paid)])
}

fn waiver_on_the_13th() -> Record { record_on(13, "08:00:00", :waived) }

test "a parcel that's found is sent back as usual, if its payment was waived" {
  expect found_again(january(14, "09:00:00"), [waiver_on_the_13th()]).due is none
  expect found_again(january(16, "13:00:00"), []).due == :recovery

  standing = found_again(january(16, "13:00:00"), [waiver_on_the_13th()])
  expect standing.due == :return_to_sender
  expect standing.payment == Payment { at: january(12, "08:00:00"), is_waived: true }
}

test "a waived parcel that goes missing again is searched for, but never declared lost" {
  now = each(january(18, "12:00:00"), january(20, "09:00:00"), january(31, "09:00:00"))
  standing = found_again(now, [waiver_on_the_13th()])
  expect standing.due == :search and standing.look_at == ["York"]

  search = searched(january(19, "09:00:00"), "York", "P1")
  if search.at <= now {
    expect found_again(now, [waiver_on_the_13th(), search]).due is none
  }
}

test "a waived parcel that's missing from a reused sack is only lost once the money is back" {
  uploaded = reused_sack("York", 20) + [scan_at(january(1, "08:00:00"), "Leeds", "P1", :seen)]
  var recorded: List<Record> = [record_on(2, "08:00:00", :paid), record_on(3, "08:00:00", :waived)]
  expect standing_at(january(14, "07:59:59"), uploaded, recorded).due is none

  missing = standing_at(january(14, "08:00:00"), uploaded, recorded)
  expect missing.due == :search and missing.look_at == ["Hull", "York"]

  for place in missing.look_at {
    recorded.push(searched(january(15, "12:00:00"), place, "P1"))
  }

  expect standing_on(16, uploaded, recorded).due is none

  recorded.push(record_on(15, "13:00:00", :recovered))
  lost = standing_on(16, uploaded, recorded)
  expect lost.due == :loss_claim and lost.inside == ["sack"]
}

test "nothing is due for a waived parcel that has no later scan of its own, or was handed over" {
  scan = each(
    scan_at(january(20, "12:00:00"), "Hull", "bag", :seen),
    scan_at(january(15, "10:00:00"), "Hull", "P1", :seen),
    scan_at(january(20, "12:00:00"), "1 High St", "P1", :delivered),
  )

  expect paid_for(january(30, "09:00:00"), [scan], [record_on(16, "10:00:00", :waived)]).due is none
}
