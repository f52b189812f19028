// What users rely on about searches and payments, stated for all that they could upload.

import ./parcels { Limits, Name, Record, Scan, Standing, standings }
import ./src/proofs/backing { goes_by_containers, goes_by_limits_and_records, goes_by_own_scans }
import ./src/scans { own_scans }
import ./src/searches

// A record changes nothing about where a parcel is or how it got there, and no parcel gains or
// loses a standing by one.
pub proof fn records_are_not_scans(
  uploaded: [Scan],
  limits: Limits,
  now: Moment,
  recorded: [Record],
  standing: Standing,
  other_records: [Record],
) {
  require standings(uploaded, limits, now, recorded).has(standing)

  claim any other in standings(uploaded, limits, now, other_records) {
    other.parcel == standing.parcel
      and other.status == standing.status
      and other.proven == standing.proven
      and other.presumed == standing.presumed
      and other.inside == standing.inside
      and other.failed_attempts == standing.failed_attempts
  }

  // The parcel has a scan, so it has a standing in both reports, and each goes by the scans alone.
  goes_by_own_scans(uploaded, limits, now, recorded, standing)
  goes_by_containers(uploaded, limits, now, recorded, standing)
  others = standings(uploaded, limits, now, other_records)
  if others.first_where(other => other.parcel == standing.parcel) is some(other) {
    goes_by_own_scans(uploaded, limits, now, other_records, other)
    goes_by_containers(uploaded, limits, now, other_records, other)
  }
}

// True if the record is for this parcel, and had been made by `now`.
spec fn is_for(record: Record, standing: Standing, now: Moment) -> Bool {
  record.parcel == standing.parcel and record.at <= now
}

// True if the record is a payment for the parcel, and no money has come back from that time on.
spec fn is_outstanding(paid: Record, recorded: [Record], standing: Standing, now: Moment) -> Bool {
  is_for(paid, standing, now) and paid.event is :paid and every record in recorded {
    not (is_for(record, standing, now) and record.event is :recovered and record.at >= paid.at)
  }
}

// True if the parcel has turned up since it was paid for, and the money won't be asked back.
spec fn is_back_in_play(standing: Standing) -> Bool {
  standing.payment is some(payment) and payment.is_waived and standing.proven.at > payment.at
}

// Nobody pays twice for a parcel, or goes on looking for one that they've paid for, unless it's
// back in play.
pub proof fn nothing_is_paid_twice(
  uploaded: [Scan],
  limits: Limits,
  now: Moment,
  recorded: [Record],
  standing: Standing,
  paid: Record,
) {
  require standings(uploaded, limits, now, recorded).has(standing)
  require recorded.has(paid) and is_outstanding(paid, recorded, standing, now)

  claim standing.due != :loss_claim
  claim standing.due is none | some(:recovery) or is_back_in_play(standing)
  claim standing.payment is some(payment) and payment.at <= paid.at

  goes_by_limits_and_records(uploaded, limits, now, recorded, standing)
}

// A payment is only reported if it was made and is still outstanding, so nothing else can silence a
// loss claim. It's waived just if a waiver came at that time or later.
pub proof fn payment_is_real(
  uploaded: [Scan],
  limits: Limits,
  now: Moment,
  recorded: [Record],
  standing: Standing,
) {
  require standings(uploaded, limits, now, recorded).has(standing)

  claim if standing.payment is some(payment) {
    (any paid in recorded {
      is_outstanding(paid, recorded, standing, now) and paid.at == payment.at
    })
      and payment.is_waived == any record in recorded {
        is_for(record, standing, now) and record.event is :waived and record.at >= payment.at
      }
  }

  goes_by_limits_and_records(uploaded, limits, now, recorded, standing)
}

// Money is asked back just when a paid parcel has turned up, unless that was waived.
pub proof fn recovery_is_due(
  uploaded: [Scan],
  limits: Limits,
  now: Moment,
  recorded: [Record],
  standing: Standing,
) {
  require standings(uploaded, limits, now, recorded).has(standing)

  claim (standing.due == :recovery)
    == (standing.payment is some(payment)
      and not payment.is_waived
      and (standing.status is :delivered | :returned or standing.proven.at > payment.at))
}

// True if the parcel was searched for at this place, at or after the time that a search fell due.
pub spec fn was_searched(
  place: Name,
  standing: Standing,
  recorded: [Record],
  limits: Limits,
  now: Moment,
) -> Bool {
  any record in recorded {
    is_for(record, standing, now)
      and searches.crosses_off(record, place, standing.presumed, standing.proven, limits)
  }
}

// True if this is one of the places of the parcel's search, whether or not it's crossed off.
pub spec fn is_listed(place: Name, standing: Standing, uploaded: [Scan], now: Moment) -> Bool {
  own = own_scans(scans.history(uploaded, now), standing.parcel)
  searches.is_listed(place, standing.presumed, standing.proven, own)
}

// True if each of those places has been searched.
pub spec fn is_searched_out(
  standing: Standing,
  uploaded: [Scan],
  recorded: [Record],
  limits: Limits,
  now: Moment,
) -> Bool {
  every place: Name {
    not is_listed(place, standing, uploaded, now)
      or was_searched(place, standing, recorded, limits, now)
  }
}

// Nobody is sent where they've already looked, and no place is skipped.
pub proof fn searches_are_heeded(
  uploaded: [Scan],
  limits: Limits,
  now: Moment,
  recorded: [Record],
  standing: Standing,
) {
  require standings(uploaded, limits, now, recorded).has(standing)

  spec silence = now - standing.presumed.at
  spec own_silence = now - standing.proven.at

  claim (standing.due == :search) == not standing.look_at.is_empty()
  claim if standing.due == :search {
    standing.look_at.all_distinct(place => place) and every place: Name {
      standing.look_at.has(place)
        == (is_listed(place, standing, uploaded, now)
          and not was_searched(place, standing, recorded, limits, now))
    }
  }

  // A missing parcel is searched for until no place is left, and then waits to be declared lost.
  claim if standing.status is :outbound | :returning
      and standing.payment is none
      and silence < limits.lost_after
      and (silence >= limits.search_after or own_silence >= limits.lost_after) {
    if not is_searched_out(standing, uploaded, recorded, limits, now) {
      standing.due == :search
    } else if own_silence >= limits.lost_after {
      standing.due == :loss_claim
    } else {
      standing.due is none
    }
  }

  goes_by_limits_and_records(uploaded, limits, now, recorded, standing)
  if standing.look_at.first() is some(place) {
    prove not was_searched(place, standing, recorded, limits, now)
  }
}

// A waiver doesn't let a parcel that has turned up be forgotten. It's searched for while it's
// missing and any place is left, and otherwise sent back after its last attempt.
pub proof fn waived_parcel_is_not_forgotten(
  uploaded: [Scan],
  limits: Limits,
  now: Moment,
  recorded: [Record],
  standing: Standing,
) {
  require standings(uploaded, limits, now, recorded).has(standing) and is_back_in_play(standing)

  spec is_missing = now - standing.presumed.at >= limits.search_after
    or now - standing.proven.at >= limits.lost_after

  claim (standing.due == :search)
    == (standing.status is :outbound | :returning
      and is_missing
      and not is_searched_out(standing, uploaded, recorded, limits, now))
  claim (standing.due == :return_to_sender)
    == (standing.status is :outbound
      and not is_missing
      and standing.failed_attempts >= limits.max_attempts)

  goes_by_limits_and_records(uploaded, limits, now, recorded, standing)
  searches_are_heeded(uploaded, limits, now, recorded, standing)
  if standing.look_at.first() is some(place) {
    prove standing.look_at.has(place)
    prove not was_searched(place, standing, recorded, limits, now)
  }
}
