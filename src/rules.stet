// The rules of packing and passing down, as plainly as they can be put. Only proofs use this
// module.
//
// The tracker is proved to give the same answers. So don't share any logic with it, or one slip
// would change both.

part proofs/depth, proofs/leaving, proofs/links, proofs/passing, proofs/sources, proofs/strays

import ./scans { Item, Name, Scan, is_oldest_first }
import ./sightings { Sighting }

// All that some scans show.
pub spec type World {
  pub readonly sightings: SpecMap<Item, Sighting>,   // each item's own last scan
  pub readonly containers: SpecMap<Item, Name>,      // what each item is directly inside
  pub readonly tipped_out: SpecMap<Item, Sighting>,  // the last emptying that left it loose
}
  claim has_no_cycle(@containers)

pub spec fn World.new() -> World {
  World { sightings: SpecMap(), containers: SpecMap(), tipped_out: SpecMap() }
}

// `history` is oldest first.
pub spec fn World.of(history: [Scan]) -> World { World.with_strays(history).without_strays() }

// Strays are only taken out once all the scans of one time are in.
pub spec fn World.with_strays(history: [Scan]) -> World {
  decreases history.size

  scan = history.last() else return World.new()
  earlier = history[..history.size - 1]
  world = World.with_strays(earlier)
  if earlier.last()?.at == scan.at { world.after(scan) } else { world.without_strays().after(scan) }
}

// The containers around an item, innermost first.
pub spec fn World.around(self, item: Item) -> [Name] {
  decreases depth(@containers, item)

  name = @containers.get(item) else return []
  [name] + @around(:container(name))
}

// True if `item` is `outer`, or is inside it at any depth.
pub spec fn World.is_within(self, item: Item, outer: Item) -> Bool {
  decreases depth(@containers, item)

  item == outer or (@containers.get(item) is some(name) and @is_within(:container(name), outer))
}

// What an item's containers say about where it is.
pub spec fn World.inferred(self, item: Item) -> Sighting? {
  decreases depth(@containers, item)

  name = @containers.get(item) else return @tipped_out.get(item)
  passed_on(@sightings.get(:container(name)), @inferred(:container(name)))
}

// What a container tells its contents: the later of its own scan and what it's told itself. Its own
// wins a tie, unless it was carried off just then.
pub spec fn passed_on(own: Sighting?, inferred: Sighting?) -> Sighting? {
  direct = own else return none
  outer = inferred else return direct
  is_carried_off = outer.bound_for is not none and outer.at == direct.at and agrees(direct, outer)
  if outer.at > direct.at or is_carried_off { outer } else { direct }
}

// True if an item could have been scanned like this while it was inside that container.
pub spec fn agrees(item: Sighting, container: Sighting) -> Bool {
  item.place == container.place and match (item.bound_for, container.bound_for) {
    (none, none) => true
    (some(_), none) => false
    (none, some(_)) => item.at == container.at
    (some(own_to), some(to)) => own_to == to and 0s <= item.at - container.at <= 10m
  }
}

// True if an item has turned up away from its container, and nothing later is known of that.
pub spec fn World.is_stray(self, item: Item) -> Bool {
  @containers.has(item)
    and @sightings.get(item) is some(own)
    and @inferred(item) is some(outer)
    and own.at >= outer.at
    and not agrees(own, outer)
}

pub spec fn World.without_strays(self) -> World {
  claim identical(result.sightings, @sightings) and identical(result.tipped_out, @tipped_out)
  claim every item: Item {
    result.containers.get(item) == if @is_stray(item) { none } else { @containers.get(item) }
  }

  containers = @containers.filter((item, _) => not @is_stray(item))
  taking_out_makes_no_cycle(self, containers)
  World { ..self, containers }
}

pub spec fn World.after(self, scan: Scan) -> World {
  world = @seeing(sighting_of(scan, scan.item))
  match scan.event {
    :packed(into) => world.seeing(sighting_of(scan, :container(into))).packing(scan.item, into)
    :unpacked(from) => world.seeing(sighting_of(scan, :container(from))).taking_out(scan.item)
    :emptied => world.emptying(sighting_of(scan, scan.item))
    :delivered | :returned => world.taking_out(scan.item)
    :seen | :departed(_) | :attempted | :sent_back => world
  }
}

// What a scan shows of an item that it names.
pub spec fn sighting_of(scan: Scan, item: Item) -> Sighting {
  bound_for: Name? = if scan.event is :departed(to) { to } else { none }
  Sighting { at: scan.at, place: scan.place, bound_for, item }
}

pub spec fn World.seeing(self, sighting: Sighting) -> World {
  World { ..self, sightings: @sightings.with_entry(sighting.item, sighting) }
}

pub spec fn World.taking_out(self, item: Item) -> World {
  taking_out_makes_no_cycle(self, @containers.without(item))
  World { ..self, containers: @containers.without(item) }
}

// If the container was thought to be inside the item, it must have come out first.
pub spec fn World.packing(self, item: Item, into: Name) -> World {
  require item != :container(into)

  world = if @is_within(:container(into), item) { @taking_out(:container(into)) } else { self }
  packing_makes_no_cycle(world, item, into)
  World { ..world, containers: world.containers.with_entry(item, into) }
}

// What was directly inside the sighted container is left loose, where it was emptied.
pub spec fn World.emptying(self, sighting: Sighting) -> World {
  claim identical(result.sightings, @sightings)
  claim every item: Item {
    if @containers.get(item) is some(name) and sighting.item == :container(name) {
      not result.containers.has(item) and result.tipped_out.get(item) == sighting
    } else {
      result.containers.get(item) == @containers.get(item)
        and result.tipped_out.get(item) == @tipped_out.get(item)
    }
  }

  contents = @containers.filter((_, name) => sighting.item == :container(name))
  containers = @containers.filter((_, name) => sighting.item != :container(name))
  taking_out_makes_no_cycle(self, containers)
  World { ..self, containers, tipped_out: with_each(@tipped_out, contents.keys(), sighting) }
}

spec fn with_each(
  map: SpecMap<Item, Sighting>,
  items: [Item],
  sighting: Sighting,
) -> SpecMap<Item, Sighting> {
  decreases items.size
  claim every item: Item {
    result.get(item) == if items.has(item) { sighting } else { map.get(item) }
  }

  last = items.last() else return map
  with_each(map, items[..items.size - 1], sighting).with_entry(last, sighting)
}
