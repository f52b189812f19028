// Where to look for a parcel that's missing.

import ./scans { Name }
import ./sightings { Sighting }

// Returns the likeliest place first, and each only once.
pub fn places(presumed: Sighting, proven: Sighting) -> List<Name> {
  var all = List<Name>()
  if presumed.bound_for is some(to) { all.push(to) }
  all.push_unique(presumed.place)
  if proven.bound_for is some(to) { all.push_unique(to) }
  all.push_unique(proven.place)
  all
}
