// Why an item that has left its container goes by its own scans until it's packed again.

part of rules

// True if the item is in no container, and hasn't been tipped out of one since its own last scan.
pub spec fn World.is_alone(self, item: Item) -> Bool {
  not @containers.has(item)
    and @sightings.get(item) is some(own)
    and if @tipped_out.get(item) is some(emptying) { emptying.at <= own.at }
}

pub spec fn is_never_packed(history: [Scan], from: Int, item: Item) -> Bool {
  every i, scan in history {
    i < from or scan.item != item or scan.event is not :packed(_)
  }
}

proof fn scan_leaves_alone(world: World, scan: Scan, item: Item) {
  require world.is_as_of(scan.at), scan.item != item or scan.event is not :packed(_)
  require world.is_alone(item)
    or (scan.item == item and scan.event is :unpacked(_) | :delivered | :returned)

  claim world.after(scan).is_alone(item)

  cases scan.event
}

// `World.with_strays(history)` is this world after the last scan.
spec fn before_last(history: [Scan]) -> World {
  require history.size > 0

  earlier = history[..history.size - 1]
  is_same_time = earlier.last()?.at == history[history.size - 1].at
  if is_same_time { World.with_strays(earlier) } else { World.of(earlier) }
}

proof fn last_step(history: [Scan]) {
  require history.size > 0, is_oldest_first(history)

  spec scan = history[history.size - 1]

  claim identical(World.with_strays(history), before_last(history).after(scan))
  claim before_last(history).is_as_of(scan.at)

  earlier = history[..history.size - 1]
  if earlier.size > 0 { history_is_sound(earlier) }
  world_is_settled(earlier, scan.at)
}

pub proof fn release_lasts(history: [Scan], at: Int) {
  require is_oldest_first(history), 0 <= at < history.size
  require history[at].event is :unpacked(_) | :delivered | :returned
  require is_never_packed(history, at, history[at].item)
  decreases history.size

  claim World.with_strays(history).is_alone(history[at].item)

  if at < history.size - 1 { release_lasts(history[..history.size - 1], at) }
  last_step(history)
  scan_leaves_alone(before_last(history), history[history.size - 1], history[at].item)
}
