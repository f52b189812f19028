// Why only an item that has just been scanned can be a stray, and why strays can be taken out in
// any order. The tracker relies on both.

part of rules

// What's true of a world whose scans were all made by `time`.
pub spec fn World.is_as_of(self, time: Moment) -> Bool {
  (every item, sighting in @sightings { sighting.at <= time and sighting.item == item })
    and (every _, sighting in @tipped_out { sighting.at <= time and sighting.bound_for is none })
    and every item, name in @containers {
      @sightings.has(:container(name))
        and @sightings.get(item) is some(own)
        and if @tipped_out.get(item) is some(emptying) { emptying.at <= own.at }
    }
}

pub spec fn World.has_only_strays_at(self, time: Moment) -> Bool {
  every item, own in @sightings { own.at == time or not @is_stray(item) }
}

pub spec fn World.has_no_strays(self) -> Bool {
  every item: Item { not @is_stray(item) }
}

// What an item would tell its contents.
pub spec fn World.position(self, item: Item) -> Sighting? {
  passed_on(@sightings.get(item), @inferred(item))
}

pub proof fn nothing_is_inferred_later(world: World, time: Moment, item: Item) {
  require world.is_as_of(time)
  decreases depth(world.containers, item)

  claim if world.inferred(item) is some(sighting) { sighting.at <= time }

  if world.containers.get(item) is some(name) {
    nothing_is_inferred_later(world, time, :container(name))
  }
}

// True if this is `world` with some of its strays taken out.
pub spec fn World.lacks_strays_of(self, world: World) -> Bool {
  identical(@sightings, world.sightings)
    and identical(@tipped_out, world.tipped_out)
    and every item: Item {
      @containers.get(item) == world.containers.get(item)
        or (not @containers.has(item) and world.is_stray(item))
    }
}

// A stray already goes by its own scan, so taking it out moves nothing.
pub proof fn strays_move_nothing(world: World, after: World, time: Moment, item: Item) {
  require world.is_as_of(time), after.lacks_strays_of(world)
  decreases depth(world.containers, item)

  claim after.position(item) == world.position(item)
  claim if after.containers.has(item) { after.inferred(item) == world.inferred(item) }

  if world.containers.get(item) is some(name) {
    strays_move_nothing(world, after, time, :container(name))
  }
}

pub proof fn no_strays_are_left(world: World, time: Moment) {
  require world.is_as_of(time)

  claim world.without_strays().is_as_of(time)
  claim world.without_strays().has_no_strays()

  after = world.without_strays()
  prove every item: Item { not after.is_stray(item) } by {
    strays_move_nothing(world, after, time, item)
  }
}

// True if this is `world` after changes that were all made at `time`.
pub spec fn World.is_update_of(self, world: World, time: Moment) -> Bool {
  every item: Item {
    @sightings.get(item)?.at == time
      or (@sightings.get(item) == world.sightings.get(item)
        and if @containers.get(item) == world.containers.get(item) {
          @containers.has(item) or @tipped_out.get(item) == world.tipped_out.get(item)
        } else {
          not @containers.has(item) and @tipped_out.get(item)?.at == time
        })
  }
}

pub proof fn scan_is_update(world: World, scan: Scan) {
  require world.is_as_of(scan.at)

  claim world.after(scan).is_as_of(scan.at)
  claim world.after(scan).is_update_of(world, scan.at)

  cases scan.event
}

// A scan never brings older news of an item.
pub proof fn update_is_news(world: World, after: World, time: Moment, item: Item) {
  require world.is_as_of(time), after.is_as_of(time), after.is_update_of(world, time)
  decreases depth(after.containers, item)

  claim after.position(item) == world.position(item) or after.position(item)?.at == time

  nothing_is_inferred_later(after, time, item)
  if after.containers.get(item) is some(name) {
    update_is_news(world, after, time, :container(name))
  }
}

proof fn only_the_scanned_stray(world: World, after: World, time: Moment) {
  require world.is_as_of(time), after.is_as_of(time), after.is_update_of(world, time)
  require world.has_only_strays_at(time)

  claim after.has_only_strays_at(time)

  prove every item, own in after.sightings { own.at == time or not after.is_stray(item) } by {
    if after.containers.get(item) is some(name) {
      update_is_news(world, after, time, :container(name))
    }
  }
}

pub proof fn history_is_sound(history: [Scan]) {
  require history.size > 0, is_oldest_first(history)
  decreases history.size

  spec time = history[history.size - 1].at

  claim World.with_strays(history).is_as_of(time)
  claim World.with_strays(history).has_only_strays_at(time)

  scan = history[history.size - 1]
  earlier = history[..history.size - 1]
  world = World.with_strays(earlier)
  if earlier.last() is some(previous) {
    history_is_sound(earlier)
    no_strays_are_left(world, previous.at)
  }

  before = if earlier.last()?.at == scan.at { world } else { world.without_strays() }
  scan_is_update(before, scan)
  only_the_scanned_stray(before, before.after(scan), scan.at)
}

pub proof fn world_is_settled(history: [Scan], now: Moment) {
  require is_oldest_first(history), every scan in history { scan.at <= now }

  claim World.of(history).is_as_of(now)
  claim World.of(history).has_no_strays()

  if history.size > 0 { history_is_sound(history) }
  no_strays_are_left(World.with_strays(history), now)
}
