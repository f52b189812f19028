// The rules of packing and passing down, as plainly as they can be put. Only proofs use this
// module.
//
// The tracker is proved to give the same answers. So don't share any logic with it, or one slip
// would change both.

part proofs/apart, proofs/depth, proofs/leaving, proofs/links, proofs/moments, proofs/passing
part proofs/sources, proofs/staying_out, proofs/strays

import ./proofs/lists { filter_twice }
import ./scans { Item, Name, Scan, is_oldest_first }
import ./sightings { Sighting }

// All that some scans show.
pub spec type World {
  pub readonly sightings: SpecMap<Item, Sighting>,   // each item's own last scan
  pub readonly containers: SpecMap<Item, Name>,      // what each item is directly inside
  pub readonly tipped_out: SpecMap<Item, Sighting>,  // the last emptying that left it loose
  pub readonly last_scans: SpecMap<Item, Scan>,      // where each of `sightings` comes from
  pub readonly packings: SpecMap<Item, Scan>,        // each item's latest packing
  pub readonly absences: SpecMap<Item, Absence>,     // the strays that may still go back
}
  claim has_no_cycle(@containers)

// An item was taken out of this container, because its scan at this time didn't fit.
pub data Absence { from: Name, since: Moment }

pub spec fn World.new() -> World {
  World {
    sightings: SpecMap(),
    containers: SpecMap(),
    tipped_out: SpecMap(),
    last_scans: SpecMap(),
    packings: SpecMap(),
    absences: SpecMap(),
  }
}

// `history` is oldest first.
pub spec fn World.of(history: [Scan]) -> World {
  last = history.last() else return World.new()
  World.with_strays(history).after_first_look(last).settled(last.at)
}

// The world just after the last scan, which others of the same time may follow.
pub spec fn World.with_strays(history: [Scan]) -> World {
  decreases history.size

  scan = history.last() else return World.new()
  earlier = history[..history.size - 1]
  previous = earlier.last() else return World.new().after(scan)
  World.with_strays(earlier).between(previous, scan).after(scan)
}

// Strays are only taken out once all the scans of one time are in. Matches are looked for then, and
// after that time's packings.
pub spec fn World.between(self, previous: Scan, next: Scan) -> World {
  if previous.at != next.at { return @after_first_look(previous).settled(previous.at) }
  if is_up_to_packing(next) { self } else { @after_first_look(previous) }
}

pub spec fn is_up_to_packing(scan: Scan) -> Bool {
  scan.event is not :attempted | :sent_back | :departed(_) | :delivered | :returned
}

// Makes the first look for matches at the time of `last`, unless that scan came after it.
pub spec fn World.after_first_look(self, last: Scan) -> World {
  if is_up_to_packing(last) { @putting_back(last.at) } else { self }
}

pub spec fn World.settled(self, time: Moment) -> World { @putting_back(time).without_strays() }

// The containers around an item, innermost first.
pub spec fn World.around(self, item: Item) -> [Name] {
  decreases depth(@containers, item)

  name = @containers.get(item) else return []
  [name] + @around(:container(name))
}

// True if `item` is `outer`, or is inside it at any depth.
pub spec fn World.is_within(self, item: Item, outer: Item) -> Bool {
  decreases depth(@containers, item)

  item == outer or (@containers.get(item) is some(name) and @is_within(:container(name), outer))
}

// What an item's containers say about where it is.
pub spec fn World.inferred(self, item: Item) -> Sighting? {
  decreases depth(@containers, item)

  name = @containers.get(item) else return @tipped_out.get(item)
  passed_on(@sightings.get(:container(name)), @inferred(:container(name)))
}

// What an item would tell its contents.
pub spec fn World.position(self, item: Item) -> Sighting? {
  passed_on(@sightings.get(item), @inferred(item))
}

// What a container tells its contents: the later of its own scan and what it's told itself. Its own
// wins a tie, unless it was carried off just then.
pub spec fn passed_on(own: Sighting?, inferred: Sighting?) -> Sighting? {
  direct = own else return none
  outer = inferred else return direct
  is_carried_off = outer.bound_for is not none and outer.at == direct.at and agrees(direct, outer)
  if outer.at > direct.at or is_carried_off { outer } else { direct }
}

// True if an item could have been scanned like this while it was inside that container.
pub spec fn agrees(item: Sighting, container: Sighting) -> Bool {
  item.place == container.place and match (item.bound_for, container.bound_for) {
    (none, none) => true
    (some(_), none) => false
    (none, some(_)) => item.at == container.at
    (some(own_to), some(to)) => own_to == to and 0s <= item.at - container.at <= 10m
  }
}

// True if an item has turned up away from its container, and nothing later is known of that.
pub spec fn World.is_stray(self, item: Item) -> Bool {
  @containers.has(item)
    and @sightings.get(item) is some(own)
    and @inferred(item) is some(outer)
    and own.at >= outer.at
    and not agrees(own, outer)
}

pub spec fn World.without_strays(self) -> World {
  claim result.has_same_scans(self)
  claim every item: Item {
    result.containers.get(item) == if @is_stray(item) { none } else { @containers.get(item) }
  }

  claim every item: Item {
    result.absences.get(item) == if @is_stray(item) { @absence(item) } else { @absences.get(item) }
  }

  containers = @containers.filter((item, _) => not @is_stray(item))
  taking_out_makes_no_cycle(self, containers)
  strays = @containers.filter((item, _) => @is_stray(item))
  World { ..self, containers, absences: @absences_with(strays.keys()) }
}

// Takes out just one of the strays.
pub spec fn World.without_stray(self, item: Item) -> World {
  absence = @absence(item) else return self
  World { ..@taking_out(item), absences: @absences.with_entry(item, absence) }
}

// The absence that would begin if the item were taken out as a stray.
pub spec fn World.absence(self, item: Item) -> Absence? {
  from = @containers.get(item) else return none
  own = @sightings.get(item) else return none
  Absence { from, since: own.at }
}

spec fn World.absences_with(self, items: [Item]) -> SpecMap<Item, Absence> {
  decreases items.size
  claim every item: Item {
    result.get(item)
      == if items.has(item) and @absence(item) is not none {
        @absence(item)
      } else {
        @absences.get(item)
      }
  }

  last = items.last() else return @absences
  others = @absences_with(items[..items.size - 1])
  if @absence(last) is some(absence) { others.with_entry(last, absence) } else { others }
}

// True if the container that an item is absent from has been sighted at `time` to match its scan.
pub spec fn World.is_matched(self, item: Item, time: Moment) -> Bool {
  @absences.get(item) is some(absence)
    and time - absence.since <= 10m
    and @sightings.get(item) is some(own)
    and @position(:container(absence.from)) is some(outer)
    and outer.at == time
    and outer.place == own.place
    and outer.bound_for == own.bound_for
}

// In the order that they were first scanned, which only matters if two items would each end up
// inside the other.
pub spec fn World.matched(self, time: Moment) -> [Item] {
  claim every item: Item { result.has(item) == @is_matched(item, time) }

  @sightings.keys().filter(item => @is_matched(item, time))
}

pub spec fn World.putting_back(self, time: Moment) -> World { @going_back_in_turn(@matched(time)) }

// Each of the items goes back in turn.
pub spec fn World.going_back_in_turn(self, items: [Item]) -> World {
  decreases items.size
  claim result.has_same_scans(self)
  claim every item: Item {
    (result.containers.get(item) == @containers.get(item)
        and result.absences.get(item) == @absences.get(item))
      or (items.has(item)
        and @absences.get(item) is some(absence)
        and result.containers.get(item) == absence.from
        and not result.absences.has(item))
  }

  item = items.last() else return self
  @going_back_in_turn(items[..items.size - 1]).going_back(item)
}

// An item stays absent if going back would put it inside itself.
pub spec fn World.going_back(self, item: Item) -> World {
  absence = @absences.get(item) else return self
  if @is_within(:container(absence.from), item) { self } else { @packing(item, absence.from) }
}

// True if the worlds only differ in what's inside what.
pub spec fn World.has_same_scans(self, other: World) -> Bool {
  identical(@sightings, other.sightings)
    and identical(@tipped_out, other.tipped_out)
    and identical(@last_scans, other.last_scans)
    and identical(@packings, other.packings)
}

pub spec fn World.after(self, scan: Scan) -> World {
  world = @seeing(scan, scan.item)
  match scan.event {
    :packed(into) => {
      world.seeing(scan, :container(into)).packing(scan.item, into).noting_packing(scan)
    }
    :unpacked(from) => {
      seen = world.seeing(scan, :container(from))
      if is_late_unpacking(scan, @packings.get(scan.item)) {
        seen
      } else {
        seen.taking_out(scan.item)
      }
    }
    :emptied => world.emptying(sighting_of(scan, scan.item))
    :delivered | :returned => world.taking_out(scan.item)
    :seen | :departed(_) | :attempted | :sent_back => world
  }
}

// True if the scan unpacks an item from another container than its latest packing put it in, at the
// same place and within 10 minutes.
pub spec fn is_late_unpacking(scan: Scan, latest: Scan?) -> Bool {
  latest is some(packing)
    and scan.event is :unpacked(from)
    and packing.event is :packed(into)
    and into != from
    and packing.place == scan.place
    and scan.at - packing.at <= 10m
}

pub spec fn World.noting_packing(self, scan: Scan) -> World {
  World { ..self, packings: @packings.with_entry(scan.item, scan) }
}

// What a scan shows of an item that it names.
pub spec fn sighting_of(scan: Scan, item: Item) -> Sighting {
  bound_for: Name? = if scan.event is :departed(to) { to } else { none }
  Sighting { at: scan.at, place: scan.place, bound_for, item }
}

// An absent item can't go back once it has had any scan but a repeat.
pub spec fn World.seeing(self, scan: Scan, item: Item) -> World {
  is_repeat = @last_scans.get(item) is some(last) and scan == (Scan { ..last, at: scan.at })
  World {
    ..self,
    sightings: @sightings.with_entry(item, sighting_of(scan, item)),
    last_scans: @last_scans.with_entry(item, scan),
    absences: if is_repeat { @absences } else { @absences.without(item) },
  }
}

pub spec fn World.taking_out(self, item: Item) -> World {
  taking_out_makes_no_cycle(self, @containers.without(item))
  World { ..self, containers: @containers.without(item), absences: @absences.without(item) }
}

// If the container was thought to be inside the item, it must have come out first.
pub spec fn World.packing(self, item: Item, into: Name) -> World {
  require item != :container(into)

  world = if @is_within(:container(into), item) { @taking_out(:container(into)) } else { self }
  packing_makes_no_cycle(world, item, into)
  World {
    ..world,
    containers: world.containers.with_entry(item, into),
    absences: world.absences.without(item),
  }
}

// What was directly inside the sighted container is left loose, where it was emptied. What was
// absent from it can no longer go back.
pub spec fn World.emptying(self, sighting: Sighting) -> World {
  claim identical(result.sightings, @sightings) and identical(result.last_scans, @last_scans)
  claim identical(result.packings, @packings)
  claim every item: Item {
    if @absences.get(item) is some(absence) and sighting.item == :container(absence.from) {
      not result.absences.has(item)
    } else {
      result.absences.get(item) == @absences.get(item)
    }
  }

  claim every item: Item {
    if @containers.get(item) is some(name) and sighting.item == :container(name) {
      not result.containers.has(item) and result.tipped_out.get(item) == sighting
    } else {
      result.containers.get(item) == @containers.get(item)
        and result.tipped_out.get(item) == @tipped_out.get(item)
    }
  }

  contents = @containers.filter((_, name) => sighting.item == :container(name))
  containers = @containers.filter((_, name) => sighting.item != :container(name))
  taking_out_makes_no_cycle(self, containers)
  absences = @absences.filter((_, absence) => sighting.item != :container(absence.from))
  World {
    ..self,
    containers,
    absences,
    tipped_out: with_each(@tipped_out, contents.keys(), sighting),
  }
}

spec fn with_each(
  map: SpecMap<Item, Sighting>,
  items: [Item],
  sighting: Sighting,
) -> SpecMap<Item, Sighting> {
  decreases items.size
  claim every item: Item {
    result.get(item) == if items.has(item) { sighting } else { map.get(item) }
  }

  last = items.last() else return map
  with_each(map, items[..items.size - 1], sighting).with_entry(last, sighting)
}
