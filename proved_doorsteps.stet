// What users rely on about where a search goes, stated for all that they could upload.
//
// `look_at` is proved to follow src/searches.stet. These go by the uploaded scans instead, so
// they'd catch a mistake that was made in both that rule and the code.

import ./parcels { Limits, Name, Record, Scan, Standing, standings }
import ./proved { is_own }
import ./proved_records { is_listed, searches_are_heeded, was_searched }
import ./src/scans { own_scans }
import ./src/searches

spec fn was_attempted_at(place: Name, uploaded: [Scan], standing: Standing, now: Moment) -> Bool {
  any scan in uploaded {
    is_own(scan, standing, now) and scan.event is :attempted and scan.place == place
  }
}

// Nobody is sent to a recipient's door, if the parcel was ever scanned anywhere but at one.
pub proof fn doorsteps_are_left_out(
  uploaded: [Scan],
  limits: Limits,
  now: Moment,
  recorded: [Record],
  standing: Standing,
  elsewhere: Scan,
) {
  require standings(uploaded, limits, now, recorded).has(standing)
  require uploaded.has(elsewhere) and is_own(elsewhere, standing, now)
  require not was_attempted_at(elsewhere.place, uploaded, standing, now)

  claim every place in standing.look_at { not was_attempted_at(place, uploaded, standing, now) }

  searches_are_heeded(uploaded, limits, now, recorded, standing)
  doorsteps_are_real(uploaded, standing, now)
  own = own_scans(scans.history(uploaded, now), standing.parcel)
  prove own.has(elsewhere)
  prove searches.is_lead(standing.proven.place, standing.presumed, standing.proven, own)
    or (own.last_where(scan => not searches.is_doorstep(scan.place, own)) is some(last)
      and searches.is_lead(last.place, standing.presumed, standing.proven, own))
}

// A parcel that was last scanned at a door is looked for at the last place that isn't one.
pub proof fn depot_is_searched(
  uploaded: [Scan],
  limits: Limits,
  now: Moment,
  recorded: [Record],
  standing: Standing,
  at_depot: Scan,
) {
  require standings(uploaded, limits, now, recorded).has(standing) and standing.due == :search
  require was_attempted_at(standing.proven.place, uploaded, standing, now)
  require uploaded.has(at_depot) and is_own(at_depot, standing, now)
  require not was_attempted_at(at_depot.place, uploaded, standing, now)
  require every scan in uploaded {
    if is_own(scan, standing, now) and scan.at >= at_depot.at {
      scan.place == at_depot.place or was_attempted_at(scan.place, uploaded, standing, now)
    }
  }

  claim standing.look_at.has(at_depot.place)
    or was_searched(at_depot.place, standing, recorded, limits, now)

  searches_are_heeded(uploaded, limits, now, recorded, standing)
  doorsteps_are_real(uploaded, standing, now)
  own = own_scans(scans.history(uploaded, now), standing.parcel)
  prove own.has(at_depot) and scans.is_oldest_first(own)
}

// A parcel with no failed attempt is looked for at just the places that its sightings name.
pub proof fn only_attempts_move_a_search(uploaded: [Scan], now: Moment, standing: Standing) {
  require every scan in uploaded {
    not (is_own(scan, standing, now) and scan.event is :attempted)
  }

  claim every place: Name {
    is_listed(place, standing, uploaded, now)
      == searches.is_named(place, standing.presumed, standing.proven)
  }

  doorsteps_are_real(uploaded, standing, now)
}

// However its doorsteps fall, a missing parcel stays due a search until somebody has really looked
// for it, or it and its containers have all been silent for the limit for a loss.
pub proof fn no_search_is_skipped(
  uploaded: [Scan],
  limits: Limits,
  now: Moment,
  recorded: [Record],
  standing: Standing,
) {
  spec silence = now - standing.presumed.at

  require standings(uploaded, limits, now, recorded).has(standing)
  require standing.status is :outbound | :returning and standing.payment is none
  require silence >= limits.search_after or now - standing.proven.at >= limits.lost_after
  require silence < limits.lost_after

  claim standing.due == :search
    or any place: Name { was_searched(place, standing, recorded, limits, now) }

  searches_are_heeded(uploaded, limits, now, recorded, standing)
}

proof fn doorsteps_are_real(uploaded: [Scan], standing: Standing, now: Moment) {
  spec own = own_scans(scans.history(uploaded, now), standing.parcel)

  claim every scan in own { uploaded.has(scan) and is_own(scan, standing, now) }
  claim every scan in uploaded { own.has(scan) or not is_own(scan, standing, now) }
  claim every place: Name {
    searches.is_doorstep(place, own) == was_attempted_at(place, uploaded, standing, now)
  }
}
