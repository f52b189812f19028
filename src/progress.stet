// What a parcel's own scans prove, whatever became of the containers around it.

import ./scans { Scan, is_oldest_first, leeway }
import ./sightings { Sighting }

pub table Status | is_closed: Bool {
  outbound       | false
  returning      | false
  delivered      | true
  returned       | true
}

pub data Progress { status: Status, failed_attempts: Size, proven: Sighting }

// The times of the failed attempts that count. `own` is oldest first.
pub spec fn attempt_times(own: [Scan]) -> [Moment] {
  decreases own.size
  claim result.size <= own.count(scan => scan.event is :attempted)
  claim result.strictly_sorted((a, b) => b - a > 10m)
  claim every time in result {
    any scan in own { scan.event is :attempted and scan.at == time }
  }

  scan = own.last() else return []
  earlier = attempt_times(own[..own.size - 1])
  counts = scan.event is :attempted and every time in earlier { scan.at - time > 10m }
  if counts { earlier + [scan.at] } else { earlier }
}

// An attempt that doesn't count is within 10 minutes after one that does.
pub proof fn attempts_are_covered(own: [Scan]) {
  require is_oldest_first(own)
  decreases own.size

  claim every scan in own {
    scan.event is not :attempted or any time in attempt_times(own) { 0s <= scan.at - time <= 10m }
  }

  if own.size > 0 { attempts_are_covered(own[..own.size - 1]) }
}

// True if a scan only reads the label again, just after the handover or in the same place.
pub spec fn is_reread(scan: Scan, handover: Scan) -> Bool {
  scan.event is :seen | :unpacked(_) | :emptied
    and (scan.at - handover.at <= 10m or scan.place == handover.place)
}

// The status goes by the last scan that set one, and by whether the parcel has turned up since.
pub spec fn status_by_rule(own: [Scan]) -> Status {
  last = own.find_last_where(scan => scan.event is :sent_back | :delivered | :returned)
    else return :outbound
  stands = every i in last + 1..own.size { is_reread(own[i], own[last]) }
  match own[last].event {
    :delivered => if stands { :delivered } else { :outbound }
    :returned => if stands { :returned } else { :returning }
    else => :returning
  }
}

// `own` is all of one parcel's scans, in the order that `scans.history` gives.
pub fn Progress.of(own: [Scan]) -> Progress {
  require not own.is_empty()
  proved require is_oldest_first(own)
  claim result.proven == Sighting.of(own[own.size - 1])
  claim result.failed_attempts == attempt_times(own).size
  claim result.status == status_by_rule(own)
  claim if result.status.is_closed { own.any(scan => scan.event is :delivered | :returned) }
  claim if own[own.size - 1].event is :delivered { result.status is :delivered }
  claim if own[own.size - 1].event is :returned { result.status is :returned }

  var status = Status.outbound, handover = 0
  for i, scan in own {
    // Each step keeps to the rule, for the scans so far.
    invariant status == status_by_rule(own[..i])
    invariant if status.is_closed {
      own[..i].find_last_where(each => each.event is :sent_back | :delivered | :returned)
        == handover
    }

    if scan.event is :delivered | :returned { handover = i }
    has_moved = scan.place != own[handover].place and scan.at - own[handover].at > leeway
    status = status_after(status, scan.event, has_moved)
  }

  Progress { status, failed_attempts: count_attempts(own), proven: Sighting.of(own[own.size - 1]) }
}

// `has_moved` is about the last handover, so it only matters while that stands.
fn status_after(status: Status, event: scans.Event, has_moved: Bool) -> Status {
  match event {
    :delivered => :delivered
    :returned => :returned
    :sent_back => :returning
    // Another read of the label at the door doesn't undo a handover.
    :seen | :unpacked(_) | :emptied => if has_moved { reopened(status) } else { status }
    :packed(_) | :departed(_) | :attempted => reopened(status)
  }
}

// A parcel that turns up after its handover is the carrier's again.
table reopened(status: Status) -> Status {
  :outbound or :delivered => :outbound
  :returning or :returned => :returning
}

// A label that's read again at the door is the same attempt, even if it names the place
// differently.
fn count_attempts(own: [Scan]) -> Size {
  claim result == attempt_times(own).size

  var count = 0, last_counted: Moment? = none
  for i, scan in own {
    invariant count == attempt_times(own[..i]).size and count <= i
    invariant last_counted == attempt_times(own[..i]).last()

    if scan.event is not :attempted { continue }
    if last_counted is some(time) and scan.at - time <= leeway { continue }
    count += 1
    last_counted = scan.at
  }

  count
}
