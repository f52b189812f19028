// Where a scan shows an item to be, and which of two sightings to believe.

import ./scans { Item, Name, Scan }

pub data Sighting {
  at: Moment,
  place: Name,
  bound_for: Name?,  // where the item was going, if it was leaving `place`
  item: Item,        // the parcel or container that was scanned
}

pub fn Sighting.of(scan: Scan) -> Sighting {
  claim result.at == scan.at and result.place == scan.place and result.item == scan.item

  bound_for: Name? = if scan.event is :departed(to) { to } else { none }
  Sighting { at: scan.at, place: scan.place, bound_for, item: scan.item }
}

// Chooses between an item's own last scan and what's inferred from its containers. An inference
// only speaks for the time after that scan.
pub fn best_evidence(direct: Sighting, inferred: Sighting?) -> Sighting {
  claim result == if inferred is some(other) and other.at > direct.at { other } else { direct }

  if inferred is some(other) and other.at > direct.at { other } else { direct }
}
