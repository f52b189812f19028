// How the tracker's numbers and lists stand for a World.

part of tracker

spec fn Tracker.item(self, number: Int) -> Item {
  require 0 <= number < @records.size

  @records[number].direct.item
}

spec fn are_numbered(numbers: Map<Item, Size>, records: [Record]) -> Bool {
  (every number, record in records { numbers.get(record.direct.item) == number })
    and every item, number in numbers {
      number < records.size and records[number].direct.item == item
    }
}

// True if emptying any container would find all that's directly inside it.
spec fn lists_contents(records: [Record], containers: [Size?]) -> Bool {
  every number, container in containers {
    if container is some(outer) {
      outer < records.size
        and records[outer].direct.item is :container(_)
        and records[outer].packed.has(number)
    }
  }
}

spec fn mirrors(
  world: World,
  numbers: Map<Item, Size>,
  records: [Record],
  containers: [Size?],
) -> Bool {
  (every item: Item {
    numbers.has(item)
      or not (world.sightings.has(item) or world.containers.has(item) or world.tipped_out.has(item))
  })
    and every number, record in records {
      world.sightings.get(record.direct.item) == record.direct
        and world.tipped_out.get(record.direct.item) == record.tipped_out
        and if containers.get(number) is some(some(outer)) and outer < records.size {
          world.containers.get(record.direct.item) is some(name)
            and records[outer].direct.item == :container(name)
        } else {
          not world.containers.has(record.direct.item)
        }
    }
}

// True if `scanned` has the numbers of just those items whose last scan was made at `time`.
spec fn Tracker.lists_scanned_at(self, time: Moment, scanned: [Size]) -> Bool {
  (every number in scanned { number < @records.size }) and every item, number in @numbers {
    scanned.has(number) == (@world.sightings.get(item)?.at == time)
  }
}

proof fn same_within(tracker: Tracker, number: Size, outer: Size) {
  require number < tracker.records.size, outer < tracker.records.size
  decreases rules.depth(tracker.world.containers, tracker.item(number))

  claim tracker.nesting.is_within(number, outer)
    == tracker.world.is_within(tracker.item(number), tracker.item(outer))

  if tracker.nesting.containers[number] is some(next) { same_within(tracker, next, outer) }
}

proof fn same_chain(tracker: Tracker, number: Size, around: [Size]) {
  require number < tracker.records.size
  require around.first() == tracker.nesting.containers[number]
  require every i, outer in around {
    outer < tracker.records.size and tracker.nesting.containers[outer] == around.get(i + 1)
  }

  decreases around.size

  spec names = tracker.world.around(tracker.item(number))

  claim names.size == around.size
  claim every i, outer in around { tracker.item(outer) == :container(names[i]) }

  if around.first() is some(next) { same_chain(tracker, next, around[1..]) }
}

// True if the scan at `i` has the same time as the one before it.
spec fn is_amid_moment(history: [Scan], i: Int) -> Bool {
  0 < i < history.size and history[i - 1].at == history[i].at
}

spec fn world_before(history: [Scan], i: Int) -> World {
  require 0 <= i <= history.size

  if is_amid_moment(history, i) {
    World.with_strays(history[..i])
  } else if i == 0 {
    World.new()
  } else {
    World.of(history[..i])
  }
}

proof fn next_world(history: [Scan], i: Int) {
  require is_oldest_first(history), 0 <= i < history.size

  spec next = World.with_strays(history[..i + 1])

  claim identical(next, world_before(history, i).after(history[i]))
  claim next.is_as_of(history[i].at) and next.has_only_strays_at(history[i].at)
  claim is_amid_moment(history, i)
    or every _, sighting in world_before(history, i).sightings { sighting.at < history[i].at }

  prove identical(history[..i + 1][..i], history[..i])
  rules.history_is_sound(history[..i + 1])
  if i > 0 { rules.history_is_sound(history[..i]) }
}
