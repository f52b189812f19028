// What users rely on about containers, stated for all that they could upload.
//
// `standings` is proved to follow rules.stet. These say what must never go wrong whatever those
// rules are, so they'd catch a mistake that was made in both.

import ./parcels { Item, Limits, Name, Record, Scan, Standing, standings }
import ./proved_records { is_searched_out, searches_are_heeded }
import ./src/proofs/backing { goes_by_containers }
import ./src/rules { World, could_match, disturbs, is_late_unpacking, latest_packing, names }
import ./src/rules { was_left_in, was_tipped_out }
import ./src/scans

// The item that a standing puts directly inside `inside[level]`: first the parcel, then its bag,
// and so on. The last level is the outermost item, which is inside nothing.
spec fn item_at(standing: Standing, level: Int) -> Item {
  require 0 <= level <= standing.inside.size

  if level == 0 { :parcel(standing.parcel) } else { :container(standing.inside[level - 1]) }
}

pub proof fn none_is_inside_itself(
  uploaded: [Scan],
  limits: Limits,
  now: Moment,
  recorded: [Record],
  standing: Standing,
) {
  require standings(uploaded, limits, now, recorded).has(standing)

  claim standing.inside.all_distinct(name => name)

  rules.around_has_no_repeats(World.of(scans.history(uploaded, now)), :parcel(standing.parcel))
}

// If two standings name the same item, they put it in the same container, or both put it in none.
pub proof fn one_container_each(
  uploaded: [Scan],
  limits: Limits,
  now: Moment,
  recorded: [Record],
  a: Standing,
  a_level: Size,
  b: Standing,
  b_level: Size,
) {
  require standings(uploaded, limits, now, recorded).has(a) and a_level <= a.inside.size
  require standings(uploaded, limits, now, recorded).has(b) and b_level <= b.inside.size
  require item_at(a, a_level) == item_at(b, b_level)

  claim a.inside.get(a_level) == b.inside.get(b_level)

  world = World.of(scans.history(uploaded, now))
  rules.around_follows_links(world, :parcel(a.parcel), a_level)
  rules.around_follows_links(world, :parcel(b.parcel), b_level)
}

// An item is only said to be in the container that it was last packed into, even if it fell out and
// went back, and not after it has been handed over, tipped out or unpacked, unless that was late.
pub proof fn inside_was_packed(
  uploaded: [Scan],
  limits: Limits,
  now: Moment,
  recorded: [Record],
  standing: Standing,
  level: Size,
) {
  require standings(uploaded, limits, now, recorded).has(standing) and level < standing.inside.size

  spec history = scans.history(uploaded, now)

  claim was_left_in(history, item_at(standing, level), standing.inside[level])

  rules.around_follows_links(World.of(history), :parcel(standing.parcel), level)
  rules.links_are_real(history, item_at(standing, level))
}

// A parcel, or a container around it, is in what it was packed into until a scan casts doubt on
// that.
pub proof fn packed_is_inside(
  uploaded: [Scan],
  limits: Limits,
  now: Moment,
  recorded: [Record],
  standing: Standing,
  level: Size,
  packing: Scan,
  into: Name,
) {
  require standings(uploaded, limits, now, recorded).has(standing) and level <= standing.inside.size
  require uploaded.has(packing) and packing.at <= now
  require packing.item == item_at(standing, level) and packing.event == :packed(into)
  require every scan in uploaded {
    if packing.at <= scan.at <= now and scan != packing { not disturbs(scan, packing, into) }
  }

  claim standing.inside.get(level) == into

  history = scans.history(uploaded, now)
  if history.find_last_where(scan => scan == packing) is some(at) {
    rules.packing_lasts(history, at, into)
  }

  rules.around_follows_links(World.of(history), :parcel(standing.parcel), level)
}

// A parcel that rides in a trailer is as fresh as the trailer's latest scan, however deep it is. So
// while any container around it is being scanned, it isn't searched for until its own silence
// reaches the limit for a loss, or declared lost until that search has failed everywhere.
pub proof fn container_scans_pass_down(
  uploaded: [Scan],
  limits: Limits,
  now: Moment,
  recorded: [Record],
  standing: Standing,
  container: Name,
  scan: Scan,
) {
  require standings(uploaded, limits, now, recorded).has(standing)
    and standing.inside.has(container)
  require uploaded.has(scan) and scan.at <= now and names(scan, :container(container))

  claim standing.presumed.at >= scan.at
  claim if now - scan.at < limits.lost_after and standing.due == :loss_claim {
    now - standing.proven.at >= limits.lost_after
      and is_searched_out(standing, uploaded, recorded, limits, now)
  }

  claim if now - scan.at < limits.search_after and now - standing.proven.at < limits.lost_after {
    standing.due != :search
  }

  searches_are_heeded(uploaded, limits, now, recorded, standing)
  history = scans.history(uploaded, now)
  rules.world_is_settled(history, now)
  rules.every_container_is_heard(World.of(history), now, :parcel(standing.parcel), container)
  rules.sightings_are_real(history, :container(container))
  prove history.has(scan)
}

// No scan of an unrelated item can hide a lost parcel. It's presumed where it was itself scanned,
// or where a container around it was, or where it was tipped out of one, perhaps still in its bag.
pub proof fn only_its_containers_pass_down(
  uploaded: [Scan],
  limits: Limits,
  now: Moment,
  recorded: [Record],
  standing: Standing,
) {
  require standings(uploaded, limits, now, recorded).has(standing)
    and standing.presumed != standing.proven

  spec history = scans.history(uploaded, now)

  claim rules.is_shown_by(standing.presumed, history)
  claim (standing.presumed.item is :container(name) and standing.inside.has(name))
    or was_tipped_out(history, item_at(standing, standing.inside.size), standing.presumed)

  prove World.of(history).inferred(:parcel(standing.parcel)) == standing.presumed
  rules.world_is_settled(history, now)
  rules.inference_is_real(history, :parcel(standing.parcel))
  rules.only_containers_are_heard(World.of(history), :parcel(standing.parcel))
  rules.tipping_is_real(history, item_at(standing, standing.inside.size))
}

// No report has two parcels in one trailer, but in different places.
pub proof fn one_container_one_place(
  uploaded: [Scan],
  limits: Limits,
  now: Moment,
  recorded: [Record],
  a: Standing,
  b: Standing,
  container: Name,
) {
  require standings(uploaded, limits, now, recorded).has(a) and a.inside.has(container)
  require standings(uploaded, limits, now, recorded).has(b) and b.inside.has(container)

  claim a.presumed.place == b.presumed.place

  world = World.of(scans.history(uploaded, now))
  goes_by_containers(uploaded, limits, now, recorded, a)
  goes_by_containers(uploaded, limits, now, recorded, b)
  rules.contents_share_a_place(world, now, :parcel(a.parcel), container)
  rules.contents_share_a_place(world, now, :parcel(b.parcel), container)
}

spec fn is_packed_since(uploaded: [Scan], parcel: Name, since: Moment, now: Moment) -> Bool {
  any scan in uploaded {
    scan.item == :parcel(parcel) and scan.event is :packed(_) and since <= scan.at <= now
  }
}

// A parcel that's unpacked or handed over goes by its own scans alone, until it's packed again. A
// late unpacking from its old container is the one exception.
pub proof fn released_parcel_stops_following(
  uploaded: [Scan],
  limits: Limits,
  now: Moment,
  recorded: [Record],
  standing: Standing,
  release: Scan,
) {
  require standings(uploaded, limits, now, recorded).has(standing)
  require uploaded.has(release) and release.at <= now and release.item == :parcel(standing.parcel)
  require release.event is :unpacked(_) | :delivered | :returned
  require not is_packed_since(uploaded, standing.parcel, release.at, now)
  require not is_late_unpacking(release, latest_packing(scans.history(uploaded, now), release.item))

  claim standing.inside.is_empty() and standing.presumed == standing.proven

  history = scans.history(uploaded, now)
  prove history.has(release)
  if history.find_last_where(scan => scan == release) is some(at) {
    rules.release_lasts(history, at)
  }

  goes_by_containers(uploaded, limits, now, recorded, standing)
}

// True if the item has been packed before, and was scanned less than 10 minutes before `then`. That
// scan may have taken it out of a container that it can still go back into.
spec fn may_go_back(uploaded: [Scan], item: Item, then: Moment) -> Bool {
  (any scan in uploaded {
    scan.item == item and scan.event is :packed(_) and scan.at <= then
  }) and any scan in uploaded { names(scan, item) and 0s <= then - scan.at < 10m }
}

proof fn comes_to_rest(uploaded: [Scan], item: Item, then: Moment) {
  require not may_go_back(uploaded, item, then)

  claim World.of(scans.history(uploaded, then)).is_at_rest(item, then)

  history = scans.history(uploaded, then)
  rules.world_is_settled(history, then)
  rules.links_are_real(history, item)
  rules.sightings_are_real(history, item)
  if World.of(history).absences.get(item) is some(absence) {
    prove was_left_in(history, item, absence.from)
  }
}

// A parcel turns up away from where an earlier report presumed it, with no other news of it or of
// its containers since that report. It then goes by its own scans alone, until it's packed again.
pub proof fn stray_parcel_stops_following(
  uploaded: [Scan],
  limits: Limits,
  then: Moment,
  recorded: [Record],
  earlier: Standing,
  stray: Scan,
  now: Moment,
  standing: Standing,
) {
  require standings(uploaded, limits, then, recorded).has(earlier)
  require standings(uploaded, limits, now, recorded).has(standing)
    and standing.parcel == earlier.parcel
  require uploaded.has(stray) and then < stray.at <= now and stray.item == :parcel(earlier.parcel)
  require stray.place != earlier.presumed.place
  require every scan in uploaded {
    if then < scan.at <= stray.at {
      (scan == stray or scan.item != stray.item)
        and every container in earlier.inside { not names(scan, :container(container)) }
    }
  }

  // The earlier report was settled, and none of its containers soon follows the parcel.
  require not may_go_back(uploaded, item_at(earlier, earlier.inside.size), then)
  require every scan in uploaded {
    if 0s < scan.at - stray.at <= 10m and scan.at <= now {
      not could_match(scan, earlier.inside, stray.place)
    }
  }

  require not is_packed_since(uploaded, standing.parcel, stray.at, now)

  claim standing.inside.is_empty() and standing.presumed == standing.proven

  // It's taken out at the time of that scan.
  before = scans.history(uploaded, then)
  until_stray = scans.history(uploaded, stray.at)
  scans.history_grows(uploaded, then, stray.at)
  goes_by_containers(uploaded, limits, then, recorded, earlier)
  prove until_stray.has(stray) and 0 < before.size < until_stray.size
  prove rules.is_never_named(until_stray, before.size, earlier.inside)
  prove rules.is_never_packed(until_stray, before.size, stray.item)
  prove until_stray.find_last_where(scan => names(scan, stray.item)) is some(last)
    and until_stray[last] == stray
  own = rules.sighting_of(stray, stray.item)
  rules.sightings_are_real(until_stray, stray.item)
  comes_to_rest(uploaded, item_at(earlier, earlier.inside.size), then)
  rules.stray_is_left_alone(until_stray, before.size, then, stray.item, own)

  // Nothing puts it back.
  history = scans.history(uploaded, now)
  scans.history_grows(uploaded, stray.at, now)
  prove identical(history[..until_stray.size], until_stray)
  rules.stray_stays_out(history, until_stray.size, earlier.inside, then, own)
  goes_by_containers(uploaded, limits, now, recorded, standing)
}
