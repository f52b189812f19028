// Which scans a World's sightings come from.

part of rules

// True if the scan is a direct one of this item. Packing and unpacking scan the container too.
pub spec fn names(scan: Scan, item: Item) -> Bool {
  scan.item == item or (scan.event is :packed(name) | :unpacked(name) and item == :container(name))
}

pub proof fn scan_sights(world: World, scan: Scan, item: Item) {
  claim world.after(scan).sightings.get(item)
    == if names(scan, item) { sighting_of(scan, item) } else { world.sightings.get(item) }
}

// An item keeps its place among a World's sightings, and a new one comes last.
pub proof fn order_is_kept(world: World, scan: Scan, item: Item) {
  claim world.seeing(scan, item).sightings.keys()
    == if world.sightings.has(item) {
      world.sightings.keys()
    } else {
      world.sightings.keys() + [item]
    }
}

pub proof fn sightings_are_real(history: [Scan], item: Item) {
  decreases history.size

  spec world = World.with_strays(history)

  claim if history.find_last_where(scan => names(scan, item)) is some(last) {
    world.sightings.get(item) == sighting_of(history[last], item)
  } else {
    not world.sightings.has(item)
  }

  if history.last() is some(scan) {
    earlier = history[..history.size - 1]
    sightings_are_real(earlier, item)
    scan_sights(before_last(history), scan, item)
  }
}

// True if one of the scans shows just this.
pub spec fn is_shown_by(sighting: Sighting, history: [Scan]) -> Bool {
  any scan in history {
    names(scan, sighting.item) and sighting == sighting_of(scan, sighting.item)
  }
}

pub proof fn inference_is_real(history: [Scan], item: Item) {
  decreases depth(World.of(history).containers, item)

  claim if World.of(history).inferred(item) is some(sighting) { is_shown_by(sighting, history) }

  tipping_is_real(history, item)
  if World.of(history).containers.get(item) is some(name) {
    sightings_are_real(history, :container(name))
    inference_is_real(history, :container(name))
  }
}

// Only a parcel's own scans name it.
pub proof fn parcel_sighting_is_last(history: [Scan], parcel: Name) {
  decreases history.size

  claim if scans.own_scans(history, parcel).last() is some(last) {
    World.with_strays(history).sightings.get(:parcel(parcel)) == sighting_of(last, :parcel(parcel))
  }

  if history.last() is some(scan) {
    earlier = history[..history.size - 1]
    parcel_sighting_is_last(earlier, parcel)
  }
}
