// Why only an item that has just been scanned can be a stray, and why strays can be taken out in
// any order. The tracker relies on both.

part of rules

// What's true of a world whose scans were all made by `time`.
pub spec fn World.is_as_of(self, time: Moment) -> Bool {
  (every item, sighting in @sightings { sighting.at <= time and sighting.item == item })
    and (every _, sighting in @tipped_out { sighting.at <= time and sighting.bound_for is none })
    and every item, name in @containers {
      @sightings.has(:container(name))
        and @sightings.get(item) is some(own)
        and if @tipped_out.get(item) is some(emptying) { emptying.at <= own.at }
    }
    and (every item, scan in @last_scans { @sightings.get(item) == sighting_of(scan, item) })
    and every item, absence in @absences {
      not @containers.has(item)
        and @sightings.has(:container(absence.from))
        and @sightings.get(item) is some(own)
        and absence.since <= own.at
        and if @tipped_out.get(item) is some(emptying) { emptying.at <= own.at }
    }
}

pub spec fn World.has_only_strays_at(self, time: Moment) -> Bool {
  every item, own in @sightings { own.at == time or not @is_stray(item) }
}

pub spec fn World.has_no_strays(self) -> Bool {
  every item: Item { not @is_stray(item) }
}

pub proof fn nothing_is_inferred_later(world: World, time: Moment, item: Item) {
  require world.is_as_of(time)
  decreases depth(world.containers, item)

  claim if world.inferred(item) is some(sighting) { sighting.at <= time }

  if world.containers.get(item) is some(name) {
    nothing_is_inferred_later(world, time, :container(name))
  }
}

// True if this is `world` with some of its strays taken out.
pub spec fn World.lacks_strays_of(self, world: World) -> Bool {
  @has_same_scans(world) and every item: Item {
    @containers.get(item) == world.containers.get(item)
      or (not @containers.has(item) and world.is_stray(item))
  }
}

// A stray already goes by its own scan, so taking it out moves nothing.
pub proof fn strays_move_nothing(world: World, after: World, time: Moment, item: Item) {
  require world.is_as_of(time), after.lacks_strays_of(world)
  decreases depth(world.containers, item)

  claim after.position(item) == world.position(item)
  claim if after.containers.has(item) { after.inferred(item) == world.inferred(item) }

  if world.containers.get(item) is some(name) {
    strays_move_nothing(world, after, time, :container(name))
  }
}

pub proof fn no_strays_are_left(world: World, time: Moment) {
  require world.is_as_of(time)

  claim world.without_strays().is_as_of(time)
  claim world.without_strays().has_no_strays()

  after = world.without_strays()
  prove every item: Item { not after.is_stray(item) } by {
    strays_move_nothing(world, after, time, item)
  }
}

// True if this is `world` after changes that were all made at `time`.
pub spec fn World.is_update_of(self, world: World, time: Moment) -> Bool {
  every item: Item {
    @sightings.get(item)?.at == time
      or (@sightings.get(item) == world.sightings.get(item)
        and if @containers.get(item) == world.containers.get(item) {
          @containers.has(item) or @tipped_out.get(item) == world.tipped_out.get(item)
        } else if @containers.get(item) is some(name) {
          world.position(:container(name))?.at == time
        } else {
          @tipped_out.get(item)?.at == time
        })
  }
}

pub proof fn scan_is_update(world: World, scan: Scan) {
  require world.is_as_of(scan.at)

  claim world.after(scan).is_as_of(scan.at)
  claim world.after(scan).is_update_of(world, scan.at)

  cases scan.event
}

// A scan never brings older news of an item.
pub proof fn update_is_news(world: World, after: World, time: Moment, item: Item) {
  require world.is_as_of(time), after.is_as_of(time), after.is_update_of(world, time)
  decreases depth(after.containers, item)

  claim after.position(item) == world.position(item) or after.position(item)?.at == time

  nothing_is_inferred_later(after, time, item)
  if after.containers.get(item) is some(name) {
    update_is_news(world, after, time, :container(name))
  }
}

proof fn only_the_scanned_stray(world: World, after: World, time: Moment) {
  require world.is_as_of(time), after.is_as_of(time), after.is_update_of(world, time)
  require world.has_only_strays_at(time)

  claim after.has_only_strays_at(time)

  prove every item, own in after.sightings { own.at == time or not after.is_stray(item) } by {
    if after.containers.get(item) is some(name) {
      update_is_news(world, after, time, :container(name))
    }
  }
}

// An item only goes back into a container that has just been sighted.
pub proof fn putting_back_is_sound(world: World, time: Moment) {
  require world.is_as_of(time), world.has_only_strays_at(time)

  claim world.putting_back(time).is_as_of(time)
  claim world.putting_back(time).has_only_strays_at(time)

  after = world.putting_back(time)
  prove after.is_as_of(time)
  prove after.is_update_of(world, time)
  only_the_scanned_stray(world, after, time)
}

// The same goes for both of the looks that may follow a time's last scan.
pub proof fn settling_is_sound(world: World, last: Scan) {
  require world.is_as_of(last.at), world.has_only_strays_at(last.at)

  spec looked = world.after_first_look(last)

  claim looked.is_as_of(last.at) and looked.has_only_strays_at(last.at)
  claim looked.putting_back(last.at).is_as_of(last.at)
  claim looked.putting_back(last.at).has_only_strays_at(last.at)
  claim looked.settled(last.at).is_as_of(last.at) and looked.settled(last.at).has_no_strays()

  putting_back_is_sound(world, last.at)
  putting_back_is_sound(looked, last.at)
  no_strays_are_left(looked.putting_back(last.at), last.at)
}

// `World.with_strays(history)` is this world after the last scan.
pub spec fn before_last(history: [Scan]) -> World {
  require history.size > 0

  earlier = history[..history.size - 1]
  previous = earlier.last() else return World.new()
  World.with_strays(earlier).between(previous, history[history.size - 1])
}

pub proof fn history_is_sound(history: [Scan]) {
  require history.size > 0, is_oldest_first(history)
  decreases history.size

  spec time = history[history.size - 1].at

  claim before_last(history).is_as_of(time)
  claim World.with_strays(history).is_as_of(time)
  claim World.with_strays(history).has_only_strays_at(time)

  scan = history[history.size - 1]
  earlier = history[..history.size - 1]
  before = before_last(history)
  if earlier.last() is some(previous) {
    history_is_sound(earlier)
    between_is_sound(World.with_strays(earlier), previous, scan)
  }

  scan_is_update(before, scan)
  only_the_scanned_stray(before, before.after(scan), scan.at)
}

proof fn between_is_sound(world: World, previous: Scan, next: Scan) {
  require world.is_as_of(previous.at), world.has_only_strays_at(previous.at), previous.at <= next.at

  claim world.between(previous, next).is_as_of(next.at)
  claim world.between(previous, next).has_only_strays_at(next.at)

  settling_is_sound(world, previous)
}

pub proof fn world_is_settled(history: [Scan], now: Moment) {
  require is_oldest_first(history), every scan in history { scan.at <= now }

  claim World.of(history).is_as_of(now)
  claim World.of(history).has_no_strays()

  if history.last() is some(last) {
    history_is_sound(history)
    settling_is_sound(World.with_strays(history), last)
  }
}
