// Why an item that has left its container goes by its own scans until it's packed again.

part of rules

// True if the item is in no container, and hasn't been tipped out of one since its own last scan.
pub spec fn World.is_alone(self, item: Item) -> Bool {
  not @containers.has(item)
    and @sightings.get(item) is some(own)
    and if @tipped_out.get(item) is some(emptying) { emptying.at <= own.at }
}

pub spec fn is_never_packed(history: [Scan], from: Int, item: Item) -> Bool {
  every i, scan in history {
    i < from or scan.item != item or scan.event is not :packed(_)
  }
}

proof fn scan_leaves_alone(world: World, scan: Scan, item: Item) {
  require world.is_as_of(scan.at), scan.item != item or scan.event is not :packed(_)

  spec is_release = scan.item == item
    and scan.event is :unpacked(_) | :delivered | :returned
    and not is_late_unpacking(scan, world.packings.get(item))
  spec after = world.after(scan)

  require world.is_alone(item) or is_release

  claim after.is_alone(item)
  claim if after.absences.has(item) {
    not is_release
      and after.absences.get(item) == world.absences.get(item)
      and after.sightings.get(item)?.place == world.sightings.get(item)?.place
  }
}

pub proof fn release_lasts(history: [Scan], at: Int) {
  require is_oldest_first(history), 0 <= at < history.size
  require history[at].event is :unpacked(_) | :delivered | :returned
  require is_never_packed(history, at, history[at].item)
  require not is_late_unpacking(history[at], latest_packing(history, history[at].item))
  decreases history.size

  spec item = history[at].item

  claim World.with_strays(history).is_alone(item)
    and not World.with_strays(history).absences.has(item)
  claim World.of(history).is_alone(item)

  if at < history.size - 1 { release_lasts(history[..history.size - 1], at) }
  history_is_sound(history)
  packings_are_real(history, item)
  scan_leaves_alone(before_last(history), history[history.size - 1], item)
}

// True if it's too late, after `then`, for the item to go back into anything.
pub spec fn World.is_at_rest(self, item: Item, then: Moment) -> Bool {
  if @absences.get(item) is some(absence) { then - absence.since >= 10m }
}

// True if, after `then`, only a packing could put the item in a container that isn't one of these.
pub spec fn World.confines(self, item: Item, chain: [Name], then: Moment) -> Bool {
  (if @containers.get(item) is some(outer) { chain.has(outer) })
    and if @absences.get(item) is some(absence) {
      chain.has(absence.from) or then - absence.since >= 10m
    }
}

pub spec fn World.encloses(self, chain: [Name], then: Moment) -> Bool {
  every name in chain { @confines(:container(name), chain, then) }
}

// True if these containers are as they are in `world`, and none can go back into another.
spec fn World.keeps(self, world: World, chain: [Name], then: Moment) -> Bool {
  every name in chain {
    @sightings.get(:container(name)) == world.sightings.get(:container(name))
      and @containers.get(:container(name)) == world.containers.get(:container(name))
      and @tipped_out.get(:container(name)) == world.tipped_out.get(:container(name))
      and @is_at_rest(:container(name), then)
  }
}

// Of an item and the containers around it, only the outermost can be absent.
proof fn around_encloses(world: World, item: Item, then: Moment) {
  spec around = world.around(item)

  require world.is_as_of(then), world.is_at_rest(outward(item, around, around.size), then)
  decreases depth(world.containers, item)

  claim world.is_at_rest(item, then) and world.confines(item, around, then)
  claim world.encloses(around, then) and world.keeps(world, around, then)

  if world.containers.get(item) is some(name) { around_encloses(world, :container(name), then) }
}

proof fn kept_chain_infers_the_same(
  world: World,
  after: World,
  chain: [Name],
  then: Moment,
  name: Name,
) {
  require world.encloses(chain, then), after.keeps(world, chain, then), chain.has(name)
  decreases depth(world.containers, :container(name))

  claim after.inferred(:container(name)) == world.inferred(:container(name))

  if world.containers.get(:container(name)) is some(outer) {
    kept_chain_infers_the_same(world, after, chain, then, outer)
  }
}

proof fn scan_keeps_chain(start: World, world: World, scan: Scan, chain: [Name], then: Moment) {
  require start.encloses(chain, then), world.keeps(start, chain, then)
  require every name in chain { not names(scan, :container(name)) }

  claim world.after(scan).keeps(start, chain, then)
}

proof fn settling_keeps_chain(start: World, world: World, chain: [Name], then: Moment, last: Scan) {
  require start.encloses(chain, then),
    world.keeps(start, chain, then),
    start.has_no_strays(),
    then < last.at

  spec looked = world.after_first_look(last)

  claim looked.keeps(start, chain, then)
  claim looked.putting_back(last.at).keeps(start, chain, then)
  claim looked.settled(last.at).keeps(start, chain, then)

  after = looked.putting_back(last.at)
  prove every name in chain { not after.is_stray(:container(name)) } by {
    kept_chain_infers_the_same(start, after, chain, then, name)
  }
}

// True if, after `then`, only a packing could put the item in another container than it has in
// `start`.
spec fn World.holds_to(self, start: World, item: Item, then: Moment) -> Bool {
  (not @containers.has(item) or @containers.get(item) == start.containers.get(item))
    and if @absences.get(item) is some(absence) {
      start.containers.get(item) == absence.from or then - absence.since >= 10m
    }
}

// True if no scan from position `from` on names any of these containers.
pub spec fn is_never_named(history: [Scan], from: Int, chain: [Name]) -> Bool {
  every i, scan in history {
    i < from or every name in chain { not names(scan, :container(name)) }
  }
}

// True if just the scans before position `from` had been made by `then`.
pub spec fn is_split_at(history: [Scan], from: Int, then: Moment) -> Bool {
  0 < from <= history.size and every i, scan in history { (i < from) == (scan.at <= then) }
}

// `start` is the world after the scans before `from`.
proof fn unscanned_chain_lasts(history: [Scan], from: Int, then: Moment, start: World, item: Item) {
  spec chain = start.around(item)

  require is_oldest_first(history), is_split_at(history, from, then), from < history.size
  require identical(start, World.of(history[..from])), start.has_no_strays()
  require start.encloses(chain, then), start.keeps(start, chain, then), start.is_at_rest(item, then)
  require is_never_named(history, from, chain), is_never_packed(history, from, item)
  decreases history.size

  claim World.with_strays(history).keeps(start, chain, then)
  claim World.with_strays(history).holds_to(start, item, then)

  scan = history[history.size - 1]
  earlier = history[..history.size - 1]
  before = before_last(history)
  if from < earlier.size {
    unscanned_chain_lasts(earlier, from, then, start, item)
    settling_keeps_chain(start, World.with_strays(earlier), chain, then, earlier[earlier.size - 1])
  } else {
    prove identical(before, start)
  }

  prove before.holds_to(start, item, then)
  scan_keeps_chain(start, before, scan, chain, then)
  prove before.after(scan).holds_to(start, item, then)
}

// The item has just been scanned away from where it was, and its containers haven't been scanned.
pub proof fn stray_is_left_alone(
  history: [Scan],
  from: Int,
  then: Moment,
  item: Item,
  own: Sighting,
) {
  require is_oldest_first(history), is_split_at(history, from, then), from < history.size

  spec start = World.of(history[..from])
  spec chain = start.around(item)

  require start.is_at_rest(outward(item, chain, chain.size), then)
  require is_never_named(history, from, chain), is_never_packed(history, from, item)
  require World.with_strays(history).sightings.get(item) == own
  require own.at == history[history.size - 1].at, start.position(item)?.place != own.place

  claim World.of(history).is_alone(item) and World.of(history).confines(item, chain, then)
  claim World.of(history).encloses(chain, then)

  unsettled = World.with_strays(history)
  last = history[history.size - 1]
  world = unsettled.after_first_look(last).putting_back(own.at)
  world_is_settled(history[..from], then)
  history_is_sound(history)
  around_encloses(start, item, then)
  unscanned_chain_lasts(history, from, then, start, item)
  settling_keeps_chain(start, unsettled, chain, then, last)
  prove world.holds_to(start, item, then)
  if world.containers.get(item) is some(name) {
    kept_chain_infers_the_same(start, world, chain, then, name)
    nothing_is_inferred_later(start, then, item)
    prove world.is_stray(item)
  }

  prove identical(World.of(history), world.without_strays())
}
