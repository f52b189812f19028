// How the tracker's numbers and lists stand for a World.

part of tracker

spec fn Tracker.item(self, number: Int) -> Item {
  require 0 <= number < @states.size

  @states[number].direct.item
}

spec fn are_numbered(numbers: Map<Item, Size>, states: [ItemState]) -> Bool {
  (every number, state in states { numbers.get(state.direct.item) == number })
    and every item, number in numbers {
      number < states.size and states[number].direct.item == item
    }
}

// True if emptying any container would find all that's directly inside it.
spec fn lists_contents(states: [ItemState], containers: [Size?]) -> Bool {
  every number, container in containers {
    if container is some(outer) {
      outer < states.size
        and states[outer].direct.item is :container(_)
        and states[outer].packed.has(number)
    }
  }
}

spec fn mirrors(
  world: World,
  numbers: Map<Item, Size>,
  states: [ItemState],
  containers: [Size?],
) -> Bool {
  (every item: Item {
    numbers.has(item)
      or not (world.sightings.has(item)
        or world.containers.has(item)
        or world.tipped_out.has(item)
        or world.last_scans.has(item)
        or world.packings.has(item)
        or world.absences.has(item))
  })
    and every number, state in states {
      world.sightings.get(state.direct.item) == state.direct
        and world.tipped_out.get(state.direct.item) == state.tipped_out
        and world.last_scans.get(state.direct.item) == state.last_scan
        and world.packings.get(state.direct.item) == state.packing
        and (if state.absence is some(absence) {
          absence.from < states.size
            and not world.containers.has(state.direct.item)
            and states[absence.from].packed.has(number)
            and world.absences.get(state.direct.item) is some(ruled)
            and ruled.since == absence.since
            and states[absence.from].direct.item == :container(ruled.from)
        } else {
          not world.absences.has(state.direct.item)
        })
        and if containers.get(number) is some(some(outer)) and outer < states.size {
          world.containers.get(state.direct.item) is some(name)
            and states[outer].direct.item == :container(name)
        } else {
          not world.containers.has(state.direct.item)
        }
    }
}

// True if `last_visits` has taken this scan into account.
spec fn is_foreseen(scan: Scan, last_visits: Map<Name, Moment>) -> Bool {
  if scan.item is :container(_) or scan.event is :packed(_) | :unpacked(_) {
    is_visited(last_visits, scan.place, scan.at)
  }
}

// True if the state's sightings come from scans that `last_visits` has taken into account.
spec fn ItemState.is_sound(self, last_visits: Map<Name, Moment>) -> Bool {
  @direct == rules.sighting_of(@last_scan, @direct.item)
    and (@direct.item is :parcel(_) or is_visited(last_visits, @direct.place, @direct.at))
    and if @tipped_out is some(emptying) { is_visited(last_visits, emptying.place, emptying.at) }
}

// True if the item is on the waitlist, or can't go back at `time` or later.
spec fn ItemState.is_listed(
  self,
  number: Size,
  waitlist: Waitlist,
  last_visits: Map<Name, Moment>,
  time: Moment,
) -> Bool {
  if @awaited(time) is some(container) and is_visited(last_visits, @direct.place, time) {
    waitlist.has(container, Course.of(@direct), number)
  }
}

// True unless something still waits for a sighting that the item has had at `time`.
spec fn ItemState.has_woken(self, number: Size, waitlist: Waitlist, time: Moment) -> Bool {
  (@direct.at != time or not waitlist.awaits(number, Course.of(@direct)))
    and if @tipped_out is some(emptying) and emptying.at == time {
      not waitlist.awaits(number, Course.of(emptying))
    }
}

// A container hasn't just been sighted on a course that's still awaited, or where none is scanned.
proof fn sighting_is_noticed(tracker: Tracker, number: Size) {
  require number < tracker.states.size, tracker.item(number) is :container(_)
  decreases rules.depth(tracker.world.containers, tracker.item(number))

  claim if tracker.world.position(tracker.item(number)) is some(sighting)
      and sighting.at == tracker.time {
    not tracker.waitlist.awaits(number, Course.of(sighting))
      and is_visited(tracker.last_visits, sighting.place, sighting.at)
  }

  if tracker.nesting.containers[number] is some(outer) { sighting_is_noticed(tracker, outer) }
}

proof fn match_is_woken(tracker: Tracker, item: Item) {
  require tracker.world.is_matched(item, tracker.time)

  claim tracker.numbers.get(item) is some(number) and tracker.waitlist.woken.has(number)

  if tracker.numbers.get(item) is some(number) and tracker.states[number].absence is some(absence) {
    sighting_is_noticed(tracker, absence.from)
  }
}

spec fn Tracker.is_older(self, a: Item, b: Item) -> Bool {
  (@numbers.get(a) else 0) < (@numbers.get(b) else 0)
}

// Looking at the woken items finds the same matches as looking at them all.
proof fn same_matches(tracker: Tracker, found: [Size]) {
  spec world = tracker.world

  require every number in found {
    number < tracker.states.size and world.is_matched(tracker.item(number), tracker.time)
  }

  require every number in tracker.waitlist.woken {
    found.has(number) or not world.is_matched(tracker.item(number), tracker.time)
  }

  require found.strictly_sorted((a, b) => a < b)

  claim found.size == world.matched(tracker.time).size
  claim every i, number in found {
    tracker.numbers.get(world.matched(tracker.time)[i]) == number
  }

  items = found.map(number => tracker.item(number))
  prove every item in world.matched(tracker.time) { items.has(item) } by {
    match_is_woken(tracker, item)
  }

  prove world.sightings.keys().strictly_sorted((a, b) => tracker.is_older(a, b))
  prove world.matched(tracker.time).strictly_sorted((a, b) => tracker.is_older(a, b))
  same_members_sorted(items, world.matched(tracker.time), (a, b) => tracker.is_older(a, b))
}

// True if `scanned` has the numbers of just those items whose last scan was made at `time`.
spec fn Tracker.lists_scanned_at(self, time: Moment, scanned: [Size]) -> Bool {
  (every number in scanned { number < @states.size }) and every item, number in @numbers {
    scanned.has(number) == (@world.sightings.get(item)?.at == time)
  }
}

proof fn same_within(tracker: Tracker, number: Size, outer: Size) {
  require number < tracker.states.size, outer < tracker.states.size
  decreases rules.depth(tracker.world.containers, tracker.item(number))

  claim tracker.nesting.is_within(number, outer)
    == tracker.world.is_within(tracker.item(number), tracker.item(outer))

  if tracker.nesting.containers[number] is some(next) { same_within(tracker, next, outer) }
}

proof fn same_chain(tracker: Tracker, number: Size, around: [Size]) {
  require number < tracker.states.size
  require around.first() == tracker.nesting.containers[number]
  require every i, outer in around {
    outer < tracker.states.size and tracker.nesting.containers[outer] == around.get(i + 1)
  }

  decreases around.size

  spec names = tracker.world.around(tracker.item(number))

  claim names.size == around.size
  claim every i, outer in around { tracker.item(outer) == :container(names[i]) }

  if around.first() is some(next) { same_chain(tracker, next, around[1..]) }
}

// True if these scans are all of the tracker's time, and `last_visits` has taken them into account.
spec fn Tracker.is_ready_for(self, tied: [Scan]) -> Bool {
  every scan in tied { scan.at == @time and is_foreseen(scan, @last_visits) }
}

spec fn Tracker.are_numbers_of(self, items: [Item], numbers: [Size]) -> Bool {
  numbers.size == items.size and every i, number in numbers { @numbers.get(items[i]) == number }
}
