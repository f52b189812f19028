// Why a history can be replayed a whole moment at a time, as the tracker does, though the rules go
// a scan at a time. A moment is all the scans that have one time.

part of rules

// True if `b` doesn't come before `a`, going by their times and the first look for matches.
spec fn may_follow(a: Scan, b: Scan) -> Bool {
  a.at < b.at or (a.at == b.at and (is_up_to_packing(a) or not is_up_to_packing(b)))
}

pub spec fn is_in_turn(history: [Scan]) -> Bool {
  every j in 0..history.size {
    every i in 0..j { may_follow(history[i], history[j]) }
  }
}

// True if no moment has scans both before `i` and from there on.
pub spec fn is_between_moments(history: [Scan], i: Int) -> Bool {
  not (0 < i < history.size and history[i - 1].at == history[i].at)
}

pub spec fn World.is_settled_before(self, time: Moment) -> Bool {
  @is_as_of(time) and @has_no_strays() and every _, sighting in @sightings { sighting.at < time }
}

pub spec fn World.after_each(self, tied: [Scan]) -> World {
  decreases tied.size

  last = tied.last() else return self
  @after_each(tied[..tied.size - 1]).after(last)
}

pub spec fn World.after_moment(
  self,
  time: Moment,
  up_to_packings: [Scan],
  others: [Scan],
) -> World {
  @after_each(up_to_packings).putting_back(time).after_each(others).settled(time)
}

// Nothing is matched at a time that has none of a world's scans.
proof fn looking_later_is_idle(world: World, then: Moment, time: Moment) {
  require world.is_as_of(then), then < time

  claim identical(world.putting_back(time), world)

  prove every item: Item { not world.is_matched(item, time) } by {
    if world.absences.get(item) is some(absence) {
      nothing_is_inferred_later(world, then, :container(absence.from))
    }
  }
}

proof fn each_is_sound(world: World, time: Moment, tied: [Scan]) {
  require world.is_as_of(time), world.has_only_strays_at(time)
  require every scan in tied { scan.at == time }
  decreases tied.size

  claim world.after_each(tied).is_as_of(time) and world.after_each(tied).has_only_strays_at(time)

  if tied.last() is some(last) {
    earlier = tied[..tied.size - 1]
    each_is_sound(world, time, earlier)
    scan_is_update(world.after_each(earlier), last)
    only_the_scanned_stray(world.after_each(earlier), world.after_each(tied), time)
  }
}

// By the end of a moment, only the items that were scanned in it can be strays.
pub proof fn moment_is_sound(world: World, time: Moment, up_to_packings: [Scan], others: [Scan]) {
  require world.is_settled_before(time)
  require every scan in up_to_packings { scan.at == time }
  require every scan in others { scan.at == time }

  spec looked = world.after_each(up_to_packings).putting_back(time)
  spec looked_again = looked.after_each(others).putting_back(time)

  claim looked_again.is_as_of(time) and looked_again.has_only_strays_at(time)
  claim looked_again.without_strays().is_as_of(time)

  each_is_sound(world, time, up_to_packings)
  putting_back_is_sound(world.after_each(up_to_packings), time)

  // The other scans and the second look keep it so, just as the first ones did.
  each_is_sound(looked, time, others)
  putting_back_is_sound(looked.after_each(others), time)
  no_strays_are_left(looked_again, time)
}

// The scans from `start` to `end` begin a moment, and those before `split` are up to its packings.
pub spec fn begins_moment(history: [Scan], start: Int, split: Int, end: Int) -> Bool {
  0 <= start <= split <= end <= history.size
    and start < end
    and is_between_moments(history, start)
    and every i in start..end {
      history[i].at == history[start].at and is_up_to_packing(history[i]) == (i < split)
    }
}

proof fn nothing_is_left_over(history: [Scan], start: Int) {
  require is_oldest_first(history), 0 <= start < history.size, is_between_moments(history, start)

  spec world = World.of(history[..start])

  claim world.is_settled_before(history[start].at)
  claim identical(world.putting_back(history[start].at), world)

  if start > 0 {
    world_is_settled(history[..start], history[start - 1].at)
    looking_later_is_idle(world, history[start - 1].at, history[start].at)
  }
}

proof fn within_moment(history: [Scan], start: Int, split: Int, end: Int) {
  require is_oldest_first(history), begins_moment(history, start, split, end)
  decreases end

  spec packed = World.of(history[..start]).after_each(history[start..split])

  claim identical(
    World.with_strays(history[..end]),
    if split == end {
      packed
    } else {
      packed.putting_back(history[start].at).after_each(history[split..end])
    },
  )

  nothing_is_left_over(history, start)
  prove identical(history[..end][..end - 1], history[..end - 1])
  if end - 1 > start { within_moment(history, start, min(split, end - 1), end - 1) }
}

pub proof fn one_moment(history: [Scan], start: Int, split: Int, end: Int) {
  require is_oldest_first(history), begins_moment(history, start, split, end)

  spec before = World.of(history[..start])
  spec time = history[start].at

  claim before.is_settled_before(time)
  claim identical(
    World.of(history[..end]),
    before.after_moment(time, history[start..split], history[split..end]),
  )

  nothing_is_left_over(history, start)
  within_moment(history, start, split, end)
}
