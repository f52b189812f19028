// Why the items of one feed fare the same, whatever is scanned of other items.

part of rules

pub spec fn is_in_feed(item: Item, feed: [Scan]) -> Bool {
  opaque

  any scan in feed { names(scan, item) }
}

// True if no scan names both one of the feed's items and another.
pub spec fn never_mixes(history: [Scan], feed: [Scan]) -> Bool {
  every scan in history { keeps_apart(scan, feed) }
}

pub spec fn keeps_apart(scan: Scan, feed: [Scan]) -> Bool {
  if scan.event is :packed(name) | :unpacked(name) {
    is_in_feed(:container(name), feed) == is_in_feed(scan.item, feed)
  }
}

pub spec fn scans_of(history: [Scan], feed: [Scan]) -> [Scan] {
  history.filter(scan => is_in_feed(scan.item, feed))
}

// True if `alone` has the same of the feed's items as this world, in which none is tied to another.
pub spec fn World.includes(self, alone: World, feed: [Scan]) -> Bool {
  alone.sightings.keys() == @sightings.keys().filter(item => is_in_feed(item, feed))
    and (every item: Item { not is_in_feed(item, feed) or @agrees_on(alone, item) })
    and (every item, name in @containers {
      is_in_feed(:container(name), feed) == is_in_feed(item, feed)
    })
    and every item, absence in @absences {
      is_in_feed(:container(absence.from), feed) == is_in_feed(item, feed)
    }
}

spec fn World.agrees_on(self, other: World, item: Item) -> Bool {
  @sightings.get(item) == other.sightings.get(item)
    and @containers.get(item) == other.containers.get(item)
    and @tipped_out.get(item) == other.tipped_out.get(item)
    and @last_scans.get(item) == other.last_scans.get(item)
    and @packings.get(item) == other.packings.get(item)
    and @absences.get(item) == other.absences.get(item)
}

pub proof fn same_surroundings(world: World, alone: World, feed: [Scan], item: Item) {
  require world.includes(alone, feed), is_in_feed(item, feed)
  decreases depth(world.containers, item)

  claim world.inferred(item) == alone.inferred(item)
  claim world.around(item) == alone.around(item)

  if world.containers.get(item) is some(name) {
    same_surroundings(world, alone, feed, :container(name))
  }
}

proof fn same_nesting(world: World, alone: World, feed: [Scan], item: Item, outer: Item) {
  require world.includes(alone, feed), is_in_feed(item, feed)
  decreases depth(world.containers, item)

  claim world.is_within(item, outer) == alone.is_within(item, outer)

  if world.containers.get(item) is some(name) {
    same_nesting(world, alone, feed, :container(name), outer)
  }
}

proof fn seeing_apart(world: World, alone: World, feed: [Scan], scan: Scan, item: Item) {
  require world.includes(alone, feed)

  claim world.seeing(scan, item)
    .includes(if is_in_feed(item, feed) { alone.seeing(scan, item) } else { alone }, feed)

  order_is_kept(world, scan, item)
  order_is_kept(alone, scan, item)
}

proof fn packing_apart(world: World, alone: World, feed: [Scan], item: Item, into: Name) {
  require world.includes(alone, feed), item != :container(into)
  require is_in_feed(:container(into), feed) == is_in_feed(item, feed)

  claim world.packing(item, into)
    .includes(if is_in_feed(item, feed) { alone.packing(item, into) } else { alone }, feed)

  if is_in_feed(item, feed) { same_nesting(world, alone, feed, :container(into), item) }
}

proof fn taking_out_apart(world: World, alone: World, feed: [Scan], item: Item) {
  require world.includes(alone, feed)

  claim world.taking_out(item)
    .includes(if is_in_feed(item, feed) { alone.taking_out(item) } else { alone }, feed)
}

proof fn emptying_apart(world: World, alone: World, feed: [Scan], sighting: Sighting) {
  require world.includes(alone, feed)

  claim world.emptying(sighting)
    .includes(if is_in_feed(sighting.item, feed) { alone.emptying(sighting) } else { alone }, feed)
}

proof fn noting_apart(world: World, alone: World, feed: [Scan], scan: Scan) {
  require world.includes(alone, feed)

  claim world.noting_packing(scan)
    .includes(if is_in_feed(scan.item, feed) { alone.noting_packing(scan) } else { alone }, feed)
}

proof fn scan_apart(world: World, alone: World, feed: [Scan], scan: Scan) {
  require world.includes(alone, feed), keeps_apart(scan, feed)

  spec is_ours = is_in_feed(scan.item, feed)

  claim world.after(scan).includes(if is_ours { alone.after(scan) } else { alone }, feed)

  seeing_apart(world, alone, feed, scan, scan.item)
  seen = world.seeing(scan, scan.item)
  seen_alone = if is_ours { alone.seeing(scan, scan.item) } else { alone }
  match scan.event {
    :packed(name) | :unpacked(name) => {
      seeing_apart(seen, seen_alone, feed, scan, :container(name))
      both = seen.seeing(scan, :container(name))
      both_alone = if is_ours { seen_alone.seeing(scan, :container(name)) } else { alone }
      if scan.event is :packed(_) {
        packing_apart(both, both_alone, feed, scan.item, name)
        packed_alone = if is_ours { both_alone.packing(scan.item, name) } else { alone }
        noting_apart(both.packing(scan.item, name), packed_alone, feed, scan)
      } else {
        taking_out_apart(both, both_alone, feed, scan.item)
      }
    }
    :emptied => emptying_apart(seen, seen_alone, feed, sighting_of(scan, scan.item))
    :delivered | :returned => taking_out_apart(seen, seen_alone, feed, scan.item)
    :seen | :departed(_) | :attempted | :sent_back => {}
  }
}

proof fn going_back_apart(world: World, alone: World, feed: [Scan], item: Item) {
  require world.includes(alone, feed)

  claim world.going_back(item)
    .includes(if is_in_feed(item, feed) { alone.going_back(item) } else { alone }, feed)

  if world.absences.get(item) is some(absence) {
    if is_in_feed(item, feed) {
      same_nesting(world, alone, feed, :container(absence.from), item)
    }

    if item != :container(absence.from) { packing_apart(world, alone, feed, item, absence.from) }
  }
}

proof fn going_back_in_turn_apart(world: World, alone: World, feed: [Scan], items: [Item]) {
  require world.includes(alone, feed)
  decreases items.size

  spec ours = items.filter(item => is_in_feed(item, feed))

  claim world.going_back_in_turn(items).includes(alone.going_back_in_turn(ours), feed)

  if items.last() is some(last) {
    earlier = items[..items.size - 1]
    our_earlier = earlier.filter(item => is_in_feed(item, feed))
    going_back_in_turn_apart(world, alone, feed, earlier)
    going_back_apart(
      world.going_back_in_turn(earlier),
      alone.going_back_in_turn(our_earlier),
      feed,
      last,
    )
  }
}

proof fn looking_apart(world: World, alone: World, feed: [Scan], time: Moment) {
  require world.includes(alone, feed)

  claim world.putting_back(time).includes(alone.putting_back(time), feed)

  prove every item: Item {
    not is_in_feed(item, feed) or world.is_matched(item, time) == alone.is_matched(item, time)
  } by {
    if is_in_feed(item, feed) and world.absences.get(item) is some(absence) {
      same_surroundings(world, alone, feed, :container(absence.from))
    }
  }

  keys = world.sightings.keys()
  filter_twice(keys, item => is_in_feed(item, feed), item => alone.is_matched(item, time))
  filter_twice(keys, item => world.is_matched(item, time), item => is_in_feed(item, feed))
  filter_same(
    keys,
    item => is_in_feed(item, feed) and alone.is_matched(item, time),
    item => world.is_matched(item, time) and is_in_feed(item, feed),
  )

  going_back_in_turn_apart(world, alone, feed, world.matched(time))
}

proof fn straying_apart(world: World, alone: World, feed: [Scan]) {
  require world.includes(alone, feed)

  claim world.without_strays().includes(alone.without_strays(), feed)
  claim if alone.has_no_strays() { world.without_strays().includes(alone, feed) }

  prove every item: Item {
    not is_in_feed(item, feed) or world.is_stray(item) == alone.is_stray(item)
  } by {
    if is_in_feed(item, feed) { same_surroundings(world, alone, feed, item) }
  }
}

// The world of `history`, once it's ready for a scan that comes no earlier than its last.
spec fn ready_for(history: [Scan], next: Scan) -> World {
  last = history.last() else return World.new()
  World.with_strays(history).between(last, next)
}

// `world` has just had the scan `last`, and `ours` are the feed's scans up to there.
proof fn settling_apart(world: World, ours: [Scan], feed: [Scan], last: Scan) {
  require is_oldest_first(ours), world.includes(ready_for(ours, last), feed)
  require if ours.last() is some(own) { may_follow(own, last) }

  spec looked = world.after_first_look(last)

  claim looked.includes(ready_for(ours, last).after_first_look(last), feed)
  claim if ours.last()?.at != last.at { looked.includes(World.of(ours), feed) }
  claim looked.settled(last.at).includes(World.of(ours), feed)

  alone = ready_for(ours, last)
  looked_alone = alone.after_first_look(last)

  // Both worlds get both looks, and then lose their strays.
  looking_apart(world, alone, feed, last.at)
  looking_apart(looked, looked_alone, feed, last.at)
  straying_apart(looked.putting_back(last.at), looked_alone.putting_back(last.at), feed)

  // If the feed has no scan at this time, that does nothing to its own world.
  if ours.last() is some(own) {
    if own.at < last.at {
      world_is_settled(ours, own.at)
      prove identical(alone, World.of(ours))
      looking_later_is_idle(alone, own.at, last.at)
    }
  }
}

proof fn between_apart(world: World, ours: [Scan], feed: [Scan], last: Scan, next: Scan) {
  require is_oldest_first(ours), world.includes(ready_for(ours, last), feed)
  require if ours.last() is some(own) { may_follow(own, last) }
  require may_follow(last, next)

  claim world.between(last, next).includes(ready_for(ours, next), feed)

  settling_apart(world, ours, feed, last)
}

proof fn replay_apart(history: [Scan], feed: [Scan]) {
  require history.size > 0, is_in_turn(history), never_mixes(history, feed)
  decreases history.size

  spec scan = history[history.size - 1]
  spec ours = scans_of(history, feed)

  claim is_oldest_first(ours) and if ours.last() is some(own) { may_follow(own, scan) }
  claim World.with_strays(history).includes(ready_for(ours, scan), feed)

  earlier = history[..history.size - 1]
  our_earlier = scans_of(earlier, feed)
  if earlier.last() is some(previous) {
    replay_apart(earlier, feed)
    between_apart(World.with_strays(earlier), our_earlier, feed, previous, scan)
  }

  scan_apart(before_last(history), ready_for(our_earlier, scan), feed, scan)
  if not is_in_feed(scan.item, feed) { prove identical(ours, our_earlier) }
}

pub proof fn feed_fares_the_same(history: [Scan], feed: [Scan], item: Item) {
  require is_in_turn(history), never_mixes(history, feed), is_in_feed(item, feed)

  spec alone = World.of(scans_of(history, feed))

  claim World.of(history).inferred(item) == alone.inferred(item)
  claim World.of(history).around(item) == alone.around(item)

  if history.last() is some(last) {
    replay_apart(history, feed)
    settling_apart(World.with_strays(history), scans_of(history, feed), feed, last)
    same_surroundings(World.of(history), alone, feed, item)
  }
}
