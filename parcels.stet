// The library's entry point: from a carrier's scans and records to where each of its parcels
// stands.

pub module

import ./src/actions { Due, Facts }
import ./src/payments
import ./src/progress { Progress }
import ./src/records { own_records }
import ./src/rules { World }
import ./src/scans { own_scans }
import ./src/searches
import ./src/sightings { best_evidence }
import ./src/tracker { Tracker }

pub type Action = actions.Action
pub type BadLimit = actions.BadLimit
pub type Event = scans.Event
pub type Item = scans.Item
pub type Limits = actions.Limits
pub type Misfit = scans.Misfit
pub type Name = scans.Name
pub type Payment = payments.Payment
pub type Record = records.Record
pub type RecordEvent = records.RecordEvent
pub type Scan = scans.Scan
pub type Sighting = sightings.Sighting
pub type Status = progress.Status

pub data Standing {
  parcel: Name,
  status: Status,
  proven: Sighting,    // the parcel's own last scan
  presumed: Sighting,  // that, or a later scan of a container that it's presumed to have been in
  inside: List<Name>,  // the containers that it's presumed to be in, innermost first
  failed_attempts: Size,
  due: Action?,
  look_at: List<Name>,  // the places that are left to search, in order, while a search is due
  payment: Payment?,    // the payment of a loss claim, while it stands
}

// Returns the standing at `now` of each parcel that had been scanned by then, in order of name. The
// scans and records may be in any order, and may have repeats. When late ones arrive, add them and
// ask again.
pub fn standings(
  uploaded: [Scan],
  limits: Limits,
  now: Moment,
  recorded: [Record] = [],
) -> List<Standing> {
  // No scan, however odd, can stop the report for all the others.
  claim never panics
  claim terminates

  // No parcel is forgotten.
  claim every scan in uploaded {
    if scan.at <= now and scan.item is :parcel(name) {
      any each in result { each.parcel == name }
    }
  }

  // No parcel has two standings.
  claim result.strictly_sorted((a, b) => a.parcel < b.parcel)

  claim every standing in result {
    is_backed_by(standing, own_scans(scans.history(uploaded, now), standing.parcel))
  }

  claim every standing in result { keeps_limits(standing, limits, now) }
  claim every standing in result {
    follows_records(
      standing,
      own_scans(scans.history(uploaded, now), standing.parcel),
      own_records(records.history(recorded, now), standing.parcel),
      limits,
      now,
    )
  }

  claim every standing in result { standing.presumed.is_among(scans.history(uploaded, now)) }
  claim every standing in result {
    follows_containers(standing, World.of(scans.history(uploaded, now)))
  }

  standings_after(scans.history(uploaded, now), records.history(recorded, now), limits, now)
}

// What a standing owes to the parcel's own scans, which are oldest first.
internal spec fn is_backed_by(standing: Standing, own: [Scan]) -> Bool {
  opaque

  last = own.last() else return false
  standing.proven == Sighting.of(last)
    and (standing.presumed == standing.proven or standing.presumed.at > last.at)
    and standing.failed_attempts == progress.attempt_times(own).size
    and standing.status == progress.status_by_rule(own)
    and (not standing.status.is_closed or own.any(scan => scan.event is :delivered | :returned))
    and (last.event is not :delivered or standing.status is :delivered)
    and (last.event is not :returned or standing.status is :returned)
}

// What a standing owes to the scans of containers. They only speak for the time after its own.
internal spec fn follows_containers(standing: Standing, world: World) -> Bool {
  inferred = world.inferred(:parcel(standing.parcel)) else standing.proven
  standing.inside == world.around(:parcel(standing.parcel))
    and standing.presumed
      == if inferred.at > standing.proven.at { inferred } else { standing.proven }
}

internal spec fn facts_of(standing: Standing) -> Facts {
  Facts {
    status: standing.status,
    failed_attempts: standing.failed_attempts,
    proven_at: standing.proven.at,
    presumed_at: standing.presumed.at,
    payment: standing.payment,
  }
}

// What's due follows from the rest of the standing.
internal spec fn keeps_limits(standing: Standing, limits: Limits, now: Moment) -> Bool {
  actions.is_by_rule(standing.due, standing.look_at, facts_of(standing), limits, now)
}

// What a standing owes to the parcel's own records. `own` is its scans, which give its doorsteps.
spec fn follows_records(
  standing: Standing,
  own: [Scan],
  recorded: [Record],
  limits: Limits,
  now: Moment,
) -> Bool {
  opaque

  payments.is_by_rule(standing.payment, recorded)
    and (not actions.is_sought(facts_of(standing), limits, now)
      or searches.are_left(
        standing.look_at, standing.presumed, standing.proven, own, recorded, limits,
      ))
}

fn standings_after(
  history: [Scan],
  recorded: [Record],
  limits: Limits,
  now: Moment,
) -> List<Standing> {
  proved require scans.is_oldest_first(history) and rules.is_in_turn(history)
  proved require records.is_in_order(recorded)
  claim every scan in history {
    if scan.item is :parcel(name) {
      any each in result { each.parcel == name }
    }
  }

  claim result.strictly_sorted((a, b) => a.parcel < b.parcel)
  claim every standing in result { is_backed_by(standing, own_scans(history, standing.parcel)) }
  claim every standing in result { keeps_limits(standing, limits, now) }
  claim every standing in result {
    follows_records(
      standing,
      own_scans(history, standing.parcel),
      own_records(recorded, standing.parcel),
      limits,
      now,
    )
  }

  claim every standing in result { standing.presumed.is_among(history) }
  claim every standing in result { follows_containers(standing, World.of(history)) }

  tracker = Tracker.replay(history)
  var all = List<Standing>()
  groups = history.group_by(scan => scan.item)
  records_by_parcel = recorded.group_by(record => record.parcel)
  for item, own in groups {
    invariant all.all_distinct(each => each.parcel)
    invariant every each in all { each.presumed.is_among(history) }
    invariant every each in all { follows_containers(each, tracker.world) }
    invariant every each in all {
      follows_records(
        each,
        own_scans(history, each.parcel),
        own_records(recorded, each.parcel),
        limits,
        now,
      )
    }

    invariant every each in all { not _rest.has(:parcel(each.parcel)) }

    :parcel(name) = item else continue
    its_records = records_by_parcel.get(name) else []
    prove identical(own, own_scans(history, name))
    prove identical(its_records, own_records(recorded, name))
    proof rules.parcel_sighting_is_last(history, name)
    proof rules.inference_is_real(history, item)
    all.push(standing_of(name, own, its_records, tracker, limits, now))
  }

  all.sort_with((a, b) => a.parcel < b.parcel)
  all
}

// `own` is all of the parcel's scans, and `recorded` is all of its records. Both are oldest first.
fn standing_of(
  parcel: Name,
  own: [Scan],
  recorded: [Record],
  tracker: Tracker,
  limits: Limits,
  now: Moment,
) -> Standing {
  require not own.is_empty()
  proved require scans.is_oldest_first(own) and own[own.size - 1].item == :parcel(parcel)
  proved require tracker.world.sightings.has(:parcel(parcel))
  proved require records.is_in_order(recorded)
  claim result.parcel == parcel and is_backed_by(result, own) and keeps_limits(result, limits, now)
  claim follows_containers(result, tracker.world)
    and follows_records(result, own, recorded, limits, now)

  Progress { status, failed_attempts, proven } = Progress.of(own)
  presumed = best_evidence(proven, tracker.inferred(proven.item))
  payment = Payment.of(recorded)
  facts = Facts { status, failed_attempts, proven_at: proven.at, presumed_at: presumed.at, payment }
  Due { action, look_at } = actions.due(
    facts,
    limits,
    now,
    () => searches.places_left(presumed, proven, own, recorded, limits),
  )

  Standing {
    parcel,
    status,
    proven,
    presumed,
    inside: tracker.containers_around(proven.item),
    failed_attempts,
    due: action,
    look_at,
    payment,
  }
}
