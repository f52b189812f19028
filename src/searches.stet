// Where to look for a parcel that's missing.

import ./actions { Limits }
import ./records { Record }
import ./scans { Name }
import ./sightings { Sighting }

// `recorded` is the parcel's own records.
pub fn places_left(
  presumed: Sighting,
  proven: Sighting,
  recorded: [Record],
  limits: Limits,
) -> List<Name> {
  var left = places(presumed, proven)
  for record in recorded {
    // A search only counts if one was already due, going by these sightings.
    was_due = limits.call_for_search(record.at - presumed.at, record.at - proven.at)
    if record.event is :searched and was_due { left.retain(place => place != record.place) }
  }

  left
}

// Returns the likeliest place first, and each only once.
fn places(presumed: Sighting, proven: Sighting) -> List<Name> {
  var all = List<Name>()
  if presumed.bound_for is some(to) { all.push(to) }
  all.push_unique(presumed.place)
  if proven.bound_for is some(to) { all.push_unique(to) }
  all.push_unique(proven.place)
  all
}
