// Where a scan shows an item to be, and which of two sightings to believe.

import ./scans { Item, Name, Scan, leeway }

pub data Sighting {
  at: Moment,
  place: Name,
  bound_for: Name?,  // where the item was going, if it was leaving `place`
  item: Item,        // the parcel or container that was scanned
}

pub fn Sighting.of(scan: Scan) -> Sighting {
  claim result.at == scan.at and result.place == scan.place and result.item == scan.item

  bound_for: Name? = if scan.event is :departed(to) { to } else { none }
  Sighting { at: scan.at, place: scan.place, bound_for, item: scan.item }
}

// True if one of the scans was made at the sighting's time and place.
pub spec fn Sighting.is_among(self, history: [Scan]) -> Bool {
  any scan in history { scan.at == @at and scan.place == @place }
}

// Chooses between an item's own last scan and what's inferred from its containers. An inference
// only speaks for the time after that scan.
pub fn best_evidence(direct: Sighting, inferred: Sighting?) -> Sighting {
  claim result == direct or (result == inferred and result.at > direct.at)
  claim if inferred is some(other) { result.at >= other.at }

  if inferred is some(other) and other.at > direct.at { other } else { direct }
}

// True if an item's own scan agrees with where its container is presumed to be, so that it may
// still be inside.
pub fn is_together(item: Sighting, container: Sighting) -> Bool {
  claim if item.place != container.place { not result }

  if item.place != container.place { return false }
  if container.bound_for is none { return item.bound_for is none }

  // An item that's merely seen after its container has gone was left behind.
  if item.bound_for is none { return item.at == container.at }
  item.bound_for == container.bound_for and 0s <= item.at - container.at <= leeway
}

// Returns the sighting that a container passes down to its contents. That's its best evidence,
// unless it was scanned just as it was carried off, in which case its contents have left too.
pub fn passed_down(direct: Sighting, inferred: Sighting?) -> Sighting {
  claim result == direct or result == inferred

  if inferred is some(outer)
      and outer.bound_for is not none
      and outer.at == direct.at
      and is_together(direct, outer) {
    return outer
  }

  best_evidence(direct, inferred)
}
