// Where to look for a parcel that's missing.

import ./actions { Limits }
import ./records { Record }
import ./scans { Name, Scan }
import ./sightings { Sighting }

pub spec fn is_named(place: Name, presumed: Sighting, proven: Sighting) -> Bool {
  presumed.bound_for == place
    or presumed.place == place
    or proven.bound_for == place
    or proven.place == place
}

// `own` is the parcel's own scans, in the order that `scans.history` gives.
pub spec fn is_doorstep(place: Name, own: [Scan]) -> Bool {
  any scan in own { scan.event is :attempted and scan.place == place }
}

// True if this is the place of the parcel's latest scan that isn't at a doorstep.
pub spec fn is_depot(place: Name, own: [Scan]) -> Bool {
  own.last_where(scan => not is_doorstep(scan.place, own)) is some(last) and last.place == place
}

// True if the place is worth searching, with the depot standing in for a doorstep.
pub spec fn is_lead(place: Name, presumed: Sighting, proven: Sighting, own: [Scan]) -> Bool {
  (is_named(place, presumed, proven) and not is_doorstep(place, own))
    or (is_doorstep(proven.place, own) and is_depot(place, own))
}

// A search's places are its leads. With none, they're the ones that its sightings name.
pub spec fn is_listed(place: Name, presumed: Sighting, proven: Sighting, own: [Scan]) -> Bool {
  if any lead: Name { is_lead(lead, presumed, proven, own) } {
    is_lead(place, presumed, proven, own)
  } else {
    is_named(place, presumed, proven)
  }
}

// True if the record is of a search at this place, at or after the time that one fell due.
pub spec fn crosses_off(
  record: Record,
  place: Name,
  presumed: Sighting,
  proven: Sighting,
  limits: Limits,
) -> Bool {
  record.event is :searched
    and record.place == place
    and (record.at - presumed.at >= limits.search_after
      or record.at - proven.at >= limits.lost_after)
}

// True if `left` has just the places that no record has crossed off, each only once.
pub spec fn are_left(
  left: [Name],
  presumed: Sighting,
  proven: Sighting,
  own: [Scan],
  recorded: [Record],
  limits: Limits,
) -> Bool {
  left.all_distinct(place => place) and every place: Name {
    left.has(place)
      == (is_listed(place, presumed, proven, own)
        and not any record in recorded { crosses_off(record, place, presumed, proven, limits) })
  }
}

// `own` is the parcel's own scans, oldest first, and `recorded` is its own records.
pub fn places_left(
  presumed: Sighting,
  proven: Sighting,
  own: [Scan],
  recorded: [Record],
  limits: Limits,
) -> List<Name> {
  claim are_left(result, presumed, proven, own, recorded, limits)

  var left = places(presumed, proven, own)
  for i, record in recorded {
    invariant are_left(left, presumed, proven, own, recorded[..i], limits)

    // A search only counts if one was already due, going by these sightings.
    was_due = limits.call_for_search(record.at - presumed.at, record.at - proven.at)
    if record.event is :searched and was_due { left.retain(place => place != record.place) }
  }

  left
}

// After a failed attempt the driver takes the parcel away again, so the place to look isn't the
// door, but the depot that it went out from.
fn places(presumed: Sighting, proven: Sighting, own: [Scan]) -> List<Name> {
  claim result.all_distinct(place => place)
  claim every place: Name { result.has(place) == is_listed(place, presumed, proven, own) }

  var doorsteps = Set<Str>()
  for i, scan in own {
    invariant every place: Name { doorsteps.has(place) == is_doorstep(place, own[..i]) }

    if scan.event is :attempted { doorsteps.add(scan.place) }
  }

  var all = named_places(presumed, proven)
  all.retain(place => not doorsteps.has(place))
  if doorsteps.has(proven.place)
      and own.last_where(scan => not doorsteps.has(scan.place)) is some(at_depot) {
    all.push_unique(at_depot.place)
  }

  prove every place: Name { all.has(place) == is_lead(place, presumed, proven, own) }
  prove all.is_empty() or is_lead(all[0], presumed, proven, own)

  // With no place at all, the parcel would be declared lost without ever being searched for.
  if all.is_empty() { named_places(presumed, proven) } else { all }
}

// Returns the likeliest place first, and each only once.
fn named_places(presumed: Sighting, proven: Sighting) -> List<Name> {
  var all = List<Name>()
  if presumed.bound_for is some(to) { all.push(to) }
  all.push_unique(presumed.place)
  if proven.bound_for is some(to) { all.push_unique(to) }
  all.push_unique(proven.place)
  all
}
