// Which containers' scans reach an item.

part of rules

pub proof fn every_container_is_heard(world: World, time: Moment, item: Item, name: Name) {
  require world.is_as_of(time), world.around(item).has(name)
  decreases depth(world.containers, item)

  claim world.sightings.get(:container(name)) is some(sighting)
    and world.inferred(item) is some(inferred)
    and sighting.at <= inferred.at

  if world.containers.get(item) is some(next) and next != name {
    every_container_is_heard(world, time, :container(next), name)
  }
}

pub proof fn only_containers_are_heard(world: World, item: Item) {
  decreases depth(world.containers, item)

  spec around = world.around(item)

  claim world.inferred(item) is none
    or world.inferred(item) == world.tipped_out.get(outward(item, around, around.size))
    or any name in around {
      world.inferred(item) == world.sightings.get(:container(name))
    }

  if world.containers.get(item) is some(next) { only_containers_are_heard(world, :container(next)) }
}

// True if the sighting is of a container being emptied, and the item had been left in it.
pub spec fn was_tipped_out(history: [Scan], item: Item, sighting: Sighting) -> Bool {
  any i, scan in history {
    scan.event is :emptied
      and sighting == sighting_of(scan, scan.item)
      and was_left_in(history[..i], item, scan.item.name())
  }
}

pub proof fn tipping_is_real(history: [Scan], item: Item) {
  decreases history.size

  claim if World.with_strays(history).tipped_out.get(item) is some(sighting) {
    was_tipped_out(history, item, sighting)
  }

  if history.last() is some(scan) {
    earlier = history[..history.size - 1]
    tipping_is_real(earlier, item)
    links_are_real(earlier, item)
    if earlier.last() is some(previous) {
      between_keeps_ties(World.with_strays(earlier), previous, scan, item)
    }
  }
}

pub proof fn contents_share_a_place(world: World, time: Moment, item: Item, name: Name) {
  require world.is_as_of(time), world.has_no_strays(), world.around(item).has(name)
  decreases depth(world.containers, item)

  claim world.position(item) is some(inner)
    and world.position(:container(name)) is some(outer)
    and inner.place == outer.place

  if world.containers.get(item) is some(next) and next != name {
    contents_share_a_place(world, time, :container(next), name)
  }
}
