// What a World's containers say about the list around an item, and which scans put an item in one.

part of rules

// The item that's `steps` outward from `item`, when `around` is the containers around it.
pub spec fn outward(item: Item, around: [Name], steps: Int) -> Item {
  require 0 <= steps <= around.size

  if steps == 0 { item } else { :container(around[steps - 1]) }
}

pub proof fn around_follows_links(world: World, item: Item, steps: Int) {
  spec around = world.around(item)

  require 0 <= steps <= around.size
  decreases steps

  claim world.containers.get(outward(item, around, steps)) == around.get(steps)

  if steps > 0 {
    around_follows_links(world, :container(around[0]), steps - 1)
  }
}

pub proof fn around_has_no_repeats(world: World, item: Item) {
  decreases depth(world.containers, item)

  claim world.around(item).all_distinct(name => name)
  claim every name in world.around(item) {
    depth(world.containers, :container(name)) < depth(world.containers, item)
  }

  if world.containers.get(item) is some(name) { around_has_no_repeats(world, :container(name)) }
}

pub spec fn packs(scan: Scan, item: Item, into: Name) -> Bool {
  scan.item == item and scan.event == :packed(into)
}

// True if the scan shows that an item is no longer where its latest packing put it.
pub spec fn releases(scan: Scan, packing: Scan) -> Bool {
  match scan.event {
    :unpacked(_) => scan.item == packing.item and not is_late_unpacking(scan, packing)
    :delivered | :returned => scan.item == packing.item
    :emptied => packing.event == :packed(scan.item.name())
    :seen | :packed(_) | :departed(_) | :attempted | :sent_back => false
  }
}

pub spec fn latest_packing(history: [Scan], item: Item) -> Scan? {
  history.last_where(scan => scan.item == item and scan.event is :packed(_))
}

proof fn packings_are_real(history: [Scan], item: Item) {
  decreases history.size

  claim World.with_strays(history).packings.get(item) == latest_packing(history, item)
  claim if history.size > 0 {
    before_last(history).packings.get(item) == latest_packing(history[..history.size - 1], item)
  }

  if history.size > 0 { packings_are_real(history[..history.size - 1], item) }
}

// True if the item was last packed into that container, and no scan since has released it.
pub spec fn was_left_in(history: [Scan], item: Item, name: Name) -> Bool {
  history.find_last_where(scan => scan.item == item and scan.event is :packed(_)) is some(last)
    and packs(history[last], item, name)
    and every i in last + 1..history.size { not releases(history[i], history[last]) }
}

// True if the item is directly inside that container, or is absent from it.
pub spec fn World.is_tied(self, item: Item, name: Name) -> Bool {
  @containers.get(item) == name or @absences.get(item)?.from == name
}

proof fn scan_links(world: World, scan: Scan, item: Item) {
  claim every name: Name {
    if world.after(scan).is_tied(item, name) {
      if scan.item == item and scan.event is :packed(into) {
        into == name
      } else {
        world.is_tied(item, name)
          and if world.packings.get(item) is some(packing) and packs(packing, item, name) {
            not releases(scan, packing)
          }
      }
    }
  }
}

// Only a packing ties an item to a container.
proof fn between_keeps_ties(world: World, previous: Scan, next: Scan, item: Item) {
  claim every name: Name {
    if world.between(previous, next).is_tied(item, name) { world.is_tied(item, name) }
  }
}

pub proof fn links_are_real(history: [Scan], item: Item) {
  decreases history.size

  claim every name: Name {
    if World.with_strays(history).is_tied(item, name) { was_left_in(history, item, name) }
  }

  claim every name: Name {
    if World.of(history).is_tied(item, name) { World.with_strays(history).is_tied(item, name) }
  }

  if history.last() is some(scan) {
    earlier = history[..history.size - 1]
    links_are_real(earlier, item)
    packings_are_real(history, item)

    scan_links(before_last(history), scan, item)
  }
}

// True if a scan that's no earlier than a packing could cast doubt on it: it's of the item, or
// empties the container, or has the container in another place at the same time.
pub spec fn disturbs(scan: Scan, packing: Scan, into: Name) -> Bool {
  names(scan, packing.item)
    or (scan.item == :container(into) and scan.event is :emptied)
    or (names(scan, :container(into)) and scan.at == packing.at and scan.place != packing.place)
}

proof fn scan_keeps_link(world: World, scan: Scan, item: Item, into: Name) {
  claim if packs(scan, item, into) { world.after(scan).containers.get(item) == into }
  claim if world.containers.get(item) == into
      and not names(scan, item)
      and not (scan.item == :container(into) and scan.event is :emptied) {
    world.after(scan).containers.get(item) == into
  }
}

pub proof fn packing_lasts(history: [Scan], at: Int, into: Name) {
  require is_oldest_first(history), 0 <= at < history.size, history[at].event == :packed(into)
  require every i in at + 1..history.size { not disturbs(history[i], history[at], into) }
  decreases history.size

  spec packing = history[at]
  spec world = World.with_strays(history)

  claim world.containers.get(packing.item) == into
  claim World.of(history).containers.get(packing.item) == into
  claim world.sightings.get(packing.item) == sighting_of(packing, packing.item)
  claim if history[history.size - 1].at == packing.at {
    world.sightings.get(:container(into)) is some(sighting)
      and sighting.at == packing.at
      and sighting.place == packing.place
  }

  scan = history[history.size - 1]
  earlier = history[..history.size - 1]
  if at < earlier.size { packing_lasts(earlier, at, into) }
  history_is_sound(history)
  before = before_last(history)
  prove identical(world, before.after(scan))
  prove at == earlier.size or before.containers.get(packing.item) == into
  scan_keeps_link(before, scan, packing.item, into)
  scan_sights(before, scan, packing.item)
  prove world.containers.get(packing.item) == into
  prove before.sightings.get(:container(into))
    == World.with_strays(earlier).sightings.get(:container(into))
  prove if scan.at == packing.at {
    world.sightings.get(:container(into)) is some(sighting)
      and sighting.at == packing.at
      and sighting.place == packing.place
  }

  settling_keeps_link(world, scan, packing, into)
}

proof fn settling_keeps_link(world: World, last: Scan, packing: Scan, into: Name) {
  require world.is_as_of(last.at), world.has_only_strays_at(last.at)
  require packing.event == :packed(into), world.containers.get(packing.item) == into
  require world.sightings.get(packing.item) == sighting_of(packing, packing.item)
  require if last.at == packing.at {
    world.sightings.get(:container(into)) is some(sighting)
      and sighting.at == packing.at
      and sighting.place == packing.place
  }

  spec looked = world.after_first_look(last)

  claim looked.containers.get(packing.item) == into
  claim looked.settled(last.at).containers.get(packing.item) == into

  settling_is_sound(world, last)
  prove looked.containers.get(packing.item) == into
  prove not looked.putting_back(last.at).is_stray(packing.item)
}
