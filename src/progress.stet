// What a parcel's own scans prove, whatever became of the containers around it.

import ./scans { Scan, is_oldest_first }
import ./sightings { Sighting }

pub table Status | is_closed: Bool {
  outbound       | false
  returning      | false
  delivered      | true
  returned       | true
}

pub data Progress { status: Status, failed_attempts: Size, proven: Sighting }

// The different times at which a delivery failed.
pub spec fn attempt_times(own: [Scan]) -> SpecSet<Moment> {
  claim every scan in own { scan.event is not :attempted or result.has(scan.at) }
  claim every time in result.keys() {
    any scan in own { scan.event is :attempted and scan.at == time }
  }

  SpecSet.of(own.filter(scan => scan.event is :attempted).map(scan => scan.at))
}

// True if a scan only reads the label again where the parcel was handed over.
pub spec fn is_reread(scan: Scan, handover: Scan) -> Bool {
  scan.event is :seen | :unpacked(_) | :emptied and scan.place == handover.place
}

// The status goes by the last scan that set one, and by whether the parcel has turned up since.
pub spec fn status_by_rule(own: [Scan]) -> Status {
  last = own.find_last_where(scan => scan.event is :sent_back | :delivered | :returned)
    else return :outbound
  stands = every i in last + 1..own.size { is_reread(own[i], own[last]) }
  match own[last].event {
    :delivered => if stands { :delivered } else { :outbound }
    :returned => if stands { :returned } else { :returning }
    else => :returning
  }
}

// `own` is all of one parcel's scans, in the order that `scans.history` gives.
pub fn Progress.of(own: [Scan]) -> Progress {
  require not own.is_empty()
  proved require is_oldest_first(own)
  claim result.proven == Sighting.of(own[own.size - 1])
  claim result.failed_attempts <= own.count(scan => scan.event is :attempted)
  claim result.failed_attempts == attempt_times(own).size()
  claim result.status == status_by_rule(own)
  claim if result.status.is_closed { own.any(scan => scan.event is :delivered | :returned) }
  claim if own[own.size - 1].event is :delivered { result.status is :delivered }
  claim if own[own.size - 1].event is :returned { result.status is :returned }

  var status = Status.outbound
  for i, scan in own {
    // Each step keeps to the rule, for the scans so far.
    invariant status == status_by_rule(own[..i])

    has_moved = i > 0 and scan.place != own[i - 1].place
    status = status_after(status, scan.event, has_moved)
  }

  Progress { status, failed_attempts: count_attempts(own), proven: Sighting.of(own[own.size - 1]) }
}

fn status_after(status: Status, event: scans.Event, has_moved: Bool) -> Status {
  match event {
    :delivered => :delivered
    :returned => :returned
    :sent_back => :returning
    // Another read of the label at the door doesn't undo a handover.
    :seen | :unpacked(_) | :emptied => if has_moved { reopened(status) } else { status }
    :packed(_) | :departed(_) | :attempted => reopened(status)
  }
}

// A parcel that turns up after its handover is the carrier's again.
table reopened(status: Status) -> Status {
  :outbound or :delivered => :outbound
  :returning or :returned => :returning
}

// Two reports with the same time are one attempt, even if they name the place differently.
fn count_attempts(own: [Scan]) -> Size {
  proved require is_oldest_first(own)
  claim result <= own.count(scan => scan.event is :attempted)
  claim result == attempt_times(own).size()

  var times = own.filter(scan => scan.event is :attempted).map(scan => scan.at)
  prove times.sorted((a, b) => a < b)
  times.dedup()
  prove times.strictly_sorted((a, b) => a < b)
  proof pigeonhole(times, time => time, attempt_times(own).keys())
  proof pigeonhole(attempt_times(own).keys(), time => time, times)
  times.size
}
