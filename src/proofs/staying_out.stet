// Why a stray doesn't go back, unless one of its old containers soon follows it.

part of rules

// True if the scan has one of these containers at the place, or packs one into another.
pub spec fn could_match(scan: Scan, chain: [Name], place: Name) -> Bool {
  any name in chain {
    (names(scan, :container(name)) and scan.place == place)
      or (scan.item == :container(name) and scan.event is :packed(_))
  }
}

// True unless the sighting is in the same place as `stray`, and later.
spec fn misses(sighting: Sighting?, stray: Sighting) -> Bool {
  if sighting is some(seen) { seen.at <= stray.at or seen.place != stray.place }
}

// True if none of these containers has followed the stray, or could be sighted by any other.
spec fn World.stays_away(self, chain: [Name], then: Moment, stray: Sighting) -> Bool {
  @encloses(chain, then) and every name in chain {
    misses(@sightings.get(:container(name)), stray)
      and misses(@tipped_out.get(:container(name)), stray)
  }
}

// True if the stray is alone, and could only go back if one of these containers soon followed it.
spec fn World.has_out(self, chain: [Name], then: Moment, stray: Sighting) -> Bool {
  @is_alone(stray.item)
    and @confines(stray.item, chain, then)
    and if @absences.get(stray.item) is some(absence) {
      absence.since <= stray.at and @sightings.get(stray.item)?.place == stray.place
    }
}

proof fn chain_misses(world: World, chain: [Name], then: Moment, stray: Sighting, name: Name) {
  require world.stays_away(chain, then, stray), chain.has(name)
  decreases depth(world.containers, :container(name))

  claim misses(world.position(:container(name)), stray)

  if world.containers.get(:container(name)) is some(outer) {
    chain_misses(world, chain, then, stray, outer)
  }
}

proof fn scan_stays_away(world: World, scan: Scan, chain: [Name], then: Moment, stray: Sighting) {
  require world.stays_away(chain, then, stray), not could_match(scan, chain, stray.place)

  claim world.after(scan).stays_away(chain, then, stray)

  cases scan.event
}

proof fn settling_keeps_out(
  world: World,
  time: Moment,
  chain: [Name],
  then: Moment,
  stray: Sighting,
) {
  require then < stray.at < time, world.has_out(chain, then, stray)
  require time - stray.at > 10m or world.stays_away(chain, then, stray)

  claim world.putting_back(time).has_out(chain, then, stray)
    and world.settled(time).has_out(chain, then, stray)
  claim time - stray.at > 10m or world.putting_back(time).stays_away(chain, then, stray)
  claim time - stray.at > 10m or world.settled(time).stays_away(chain, then, stray)

  if time - stray.at <= 10m
      and world.absences.get(stray.item) is some(absence)
      and chain.has(absence.from) {
    chain_misses(world, chain, then, stray, absence.from)
  }

  // Either it's too late, or its container hasn't been sighted at that place since.
  prove not world.is_matched(stray.item, time)
}

// The scans before `from` end with the time at which the stray was taken out of this chain.
pub proof fn stray_stays_out(
  history: [Scan],
  from: Int,
  chain: [Name],
  then: Moment,
  stray: Sighting,
) {
  require is_oldest_first(history), is_split_at(history, from, stray.at), then < stray.at

  spec start = World.of(history[..from])
  spec world = World.with_strays(history)

  require start.is_alone(stray.item), start.sightings.get(stray.item) == stray
  require start.confines(stray.item, chain, then), start.encloses(chain, then)
  require is_never_packed(history, from, stray.item)
  require every i, scan in history {
    i < from or scan.at - stray.at > 10m or not could_match(scan, chain, stray.place)
  }

  decreases history.size

  claim World.of(history).is_alone(stray.item)
  claim history.size == from or world.has_out(chain, then, stray)
  claim history.size == from
    or history[history.size - 1].at - stray.at > 10m
    or world.stays_away(chain, then, stray)

  if from == history.size { return }

  scan = history[history.size - 1]
  earlier = history[..history.size - 1]
  before = before_last(history)
  if from < earlier.size {
    stray_stays_out(earlier, from, chain, then, stray)
    previous = earlier[earlier.size - 1]
    settling_keeps_out(World.with_strays(earlier), previous.at, chain, then, stray)
    settling_keeps_out(
      World.with_strays(earlier).after_first_look(previous),
      previous.at,
      chain,
      then,
      stray,
    )
  } else {
    prove identical(earlier, history[..from])
    prove identical(before, start)
    world_is_settled(earlier, stray.at)
  }

  prove before.has_out(chain, then, stray)
  history_is_sound(history)
  scan_leaves_alone(before, scan, stray.item)
  if scan.at - stray.at <= 10m { scan_stays_away(before, scan, chain, then, stray) }
  settling_keeps_out(world, scan.at, chain, then, stray)
  settling_keeps_out(world.after_first_look(scan), scan.at, chain, then, stray)
}
