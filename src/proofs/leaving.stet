// Why an item that has left its container goes by its own scans until it's packed again.

part of rules

// True if the item is in no container, and hasn't been tipped out of one since its own last scan.
pub spec fn World.is_alone(self, item: Item) -> Bool {
  not @containers.has(item)
    and @sightings.get(item) is some(own)
    and if @tipped_out.get(item) is some(emptying) { emptying.at <= own.at }
}

pub spec fn is_never_packed(history: [Scan], from: Int, item: Item) -> Bool {
  every i, scan in history {
    i < from or scan.item != item or scan.event is not :packed(_)
  }
}

proof fn scan_leaves_alone(world: World, scan: Scan, item: Item) {
  require world.is_as_of(scan.at), scan.item != item or scan.event is not :packed(_)
  require world.is_alone(item)
    or (scan.item == item and scan.event is :unpacked(_) | :delivered | :returned)

  claim world.after(scan).is_alone(item)
}

// `World.with_strays(history)` is this world after the last scan.
spec fn before_last(history: [Scan]) -> World {
  require history.size > 0

  earlier = history[..history.size - 1]
  is_same_time = earlier.last()?.at == history[history.size - 1].at
  if is_same_time { World.with_strays(earlier) } else { World.of(earlier) }
}

proof fn last_step(history: [Scan]) {
  require history.size > 0, is_oldest_first(history)

  spec scan = history[history.size - 1]

  claim identical(World.with_strays(history), before_last(history).after(scan))
  claim before_last(history).is_as_of(scan.at)

  earlier = history[..history.size - 1]
  if earlier.size > 0 { history_is_sound(earlier) }
  world_is_settled(earlier, scan.at)
}

pub proof fn release_lasts(history: [Scan], at: Int) {
  require is_oldest_first(history), 0 <= at < history.size
  require history[at].event is :unpacked(_) | :delivered | :returned
  require is_never_packed(history, at, history[at].item)
  decreases history.size

  claim World.with_strays(history).is_alone(history[at].item)

  if at < history.size - 1 { release_lasts(history[..history.size - 1], at) }
  last_step(history)
}

// True if the scans before `at` have different times from the rest.
pub spec fn is_between_moments(history: [Scan], at: Int) -> Bool {
  0 < at <= history.size and history.get(at)?.at != history[at - 1].at
}

pub proof fn being_alone_lasts(history: [Scan], from: Int, item: Item) {
  require is_oldest_first(history), is_between_moments(history, from)
  require World.of(history[..from]).is_alone(item), is_never_packed(history, from, item)
  decreases history.size

  claim World.of(history).is_alone(item)
  claim history.size == from or World.with_strays(history).is_alone(item)

  if from == history.size { return }

  earlier = history[..history.size - 1]
  being_alone_lasts(earlier, from, item)
  last_step(history)
  scan_leaves_alone(before_last(history), history[history.size - 1], item)
}

// True if all that's known of these containers is as it is in `world`.
spec fn World.keeps(self, world: World, chain: [Name]) -> Bool {
  every name in chain {
    @sightings.get(:container(name)) == world.sightings.get(:container(name))
      and @containers.get(:container(name)) == world.containers.get(:container(name))
      and @tipped_out.get(:container(name)) == world.tipped_out.get(:container(name))
  }
}

// True if the container of each of these containers is one of them.
spec fn World.encloses(self, chain: [Name]) -> Bool {
  every name in chain {
    if @containers.get(:container(name)) is some(outer) { chain.has(outer) }
  }
}

proof fn around_encloses(world: World, item: Item) {
  decreases depth(world.containers, item)

  claim world.encloses(world.around(item))

  if world.containers.get(item) is some(name) { around_encloses(world, :container(name)) }
}

proof fn kept_chain_infers_the_same(world: World, after: World, chain: [Name], name: Name) {
  require world.encloses(chain), after.keeps(world, chain), chain.has(name)
  decreases depth(world.containers, :container(name))

  claim after.inferred(:container(name)) == world.inferred(:container(name))

  if world.containers.get(:container(name)) is some(outer) {
    kept_chain_infers_the_same(world, after, chain, outer)
  }
}

proof fn scan_keeps_chain(world: World, scan: Scan, chain: [Name]) {
  require world.encloses(chain), every name in chain { not names(scan, :container(name)) }

  claim world.after(scan).keeps(world, chain)
}

proof fn settling_keeps_chain(world: World, after: World, chain: [Name]) {
  require world.encloses(chain), after.keeps(world, chain), world.has_no_strays()

  claim after.without_strays().keeps(world, chain)

  prove every name in chain { not after.is_stray(:container(name)) } by {
    kept_chain_infers_the_same(world, after, chain, name)
  }
}

// True if no scan from position `from` on names any of these containers.
pub spec fn is_never_named(history: [Scan], from: Int, chain: [Name]) -> Bool {
  every i, scan in history {
    i < from or every name in chain { not names(scan, :container(name)) }
  }
}

// `start` is the world after the scans before `from`.
proof fn unscanned_chain_lasts(history: [Scan], from: Int, start: World, item: Item) {
  require is_oldest_first(history), is_between_moments(history, from), from < history.size
  require identical(start, World.of(history[..from])), start.has_no_strays()
  require is_never_named(history, from, start.around(item)), is_never_packed(history, from, item)
  decreases history.size

  spec world = World.with_strays(history)

  claim world.keeps(start, start.around(item))
  claim not world.containers.has(item) or world.containers.get(item) == start.containers.get(item)

  earlier = history[..history.size - 1]
  chain = start.around(item)
  around_encloses(start, item)
  if from < earlier.size {
    unscanned_chain_lasts(earlier, from, start, item)
    settling_keeps_chain(start, World.with_strays(earlier), chain)
  } else {
    prove identical(earlier, history[..from])
  }

  last_step(history)
  prove before_last(history).keeps(start, chain)
  scan_keeps_chain(before_last(history), history[history.size - 1], chain)
}

// The item has just been scanned away from where it was, and its containers haven't been scanned.
pub proof fn stray_is_left_alone(history: [Scan], from: Int, item: Item, own: Sighting) {
  require is_oldest_first(history), is_between_moments(history, from), from < history.size

  spec start = World.of(history[..from])

  require is_never_named(history, from, start.around(item)), is_never_packed(history, from, item)
  require World.with_strays(history).sightings.get(item) == own
  require own.at == history[history.size - 1].at, start.position(item)?.place != own.place

  claim World.of(history).is_alone(item)

  world = World.with_strays(history)
  world_is_settled(history[..from], own.at)
  history_is_sound(history)
  unscanned_chain_lasts(history, from, start, item)
  if world.containers.get(item) is some(name) {
    around_encloses(start, item)
    kept_chain_infers_the_same(start, world, start.around(item), name)
    nothing_is_inferred_later(world, own.at, item)
  }
}
