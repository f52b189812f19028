// What users rely on about containers, stated for all that they could upload.
//
// `standings` is proved to follow rules.stet. These say what must never go wrong whatever those
// rules are, so they'd catch a mistake that was made in both.

import ./parcels { Item, Limits, Name, Scan, Standing, standings }
import ./rules { World, names, was_left_in, was_tipped_out }
import ./scans

// The item that a standing puts directly inside `inside[level]`: first the parcel, then its bag,
// and so on. The last level is the outermost item, which is inside nothing.
spec fn item_at(standing: Standing, level: Int) -> Item {
  require 0 <= level <= standing.inside.size

  if level == 0 { :parcel(standing.parcel) } else { :container(standing.inside[level - 1]) }
}

pub proof fn none_is_inside_itself(
  uploaded: [Scan],
  limits: Limits,
  now: Moment,
  standing: Standing,
) {
  require standings(uploaded, limits, now).has(standing)

  claim standing.inside.all_distinct(name => name)

  rules.around_has_no_repeats(World.of(scans.history(uploaded, now)), :parcel(standing.parcel))
}

// If two standings name the same item, they put it in the same container, or both put it in none.
pub proof fn one_container_each(
  uploaded: [Scan],
  limits: Limits,
  now: Moment,
  a: Standing,
  a_level: Size,
  b: Standing,
  b_level: Size,
) {
  require standings(uploaded, limits, now).has(a) and a_level <= a.inside.size
  require standings(uploaded, limits, now).has(b) and b_level <= b.inside.size
  require item_at(a, a_level) == item_at(b, b_level)

  claim a.inside.get(a_level) == b.inside.get(b_level)

  world = World.of(scans.history(uploaded, now))
  rules.around_follows_links(world, :parcel(a.parcel), a_level)
  rules.around_follows_links(world, :parcel(b.parcel), b_level)
}

// An item is only said to be in a container that it was packed into, and not after it has been
// unpacked, packed into another, handed over or tipped out.
pub proof fn inside_was_packed(
  uploaded: [Scan],
  limits: Limits,
  now: Moment,
  standing: Standing,
  level: Size,
) {
  require standings(uploaded, limits, now).has(standing) and level < standing.inside.size

  spec history = scans.history(uploaded, now)

  claim was_left_in(history, item_at(standing, level), standing.inside[level])

  rules.around_follows_links(World.of(history), :parcel(standing.parcel), level)
  rules.links_are_real(history, item_at(standing, level))
}

// A parcel that rides in a trailer is as fresh as the trailer's latest scan, however deep it is. So
// it isn't searched for or declared lost while any container around it is being scanned.
pub proof fn container_scans_pass_down(
  uploaded: [Scan],
  limits: Limits,
  now: Moment,
  standing: Standing,
  container: Name,
  scan: Scan,
) {
  require standings(uploaded, limits, now).has(standing) and standing.inside.has(container)
  require uploaded.has(scan) and scan.at <= now and names(scan, :container(container))

  claim standing.presumed.at >= scan.at
  claim if now - scan.at < limits.lost_after { standing.due != :loss_claim }
  claim if now - scan.at < limits.search_after { standing.due != :search }

  history = scans.history(uploaded, now)
  rules.world_is_settled(history, now)
  rules.every_container_is_heard(World.of(history), now, :parcel(standing.parcel), container)
  rules.sightings_are_real(history, :container(container))
  prove history.has(scan)
  prove World.of(history).sightings.get(:container(container)) is some(last) and last.at >= scan.at
  prove standing.presumed.at >= scan.at
}

// No scan of an unrelated item can hide a lost parcel. It's presumed where it was itself scanned,
// or where a container around it was, or where it was tipped out of one, perhaps still in its bag.
pub proof fn only_its_containers_pass_down(
  uploaded: [Scan],
  limits: Limits,
  now: Moment,
  standing: Standing,
) {
  require standings(uploaded, limits, now).has(standing) and standing.presumed != standing.proven

  spec history = scans.history(uploaded, now)

  claim rules.is_shown_by(standing.presumed, history)
  claim (standing.presumed.item is :container(name) and standing.inside.has(name))
    or was_tipped_out(history, item_at(standing, standing.inside.size), standing.presumed)

  prove World.of(history).inferred(:parcel(standing.parcel)) == standing.presumed
  rules.world_is_settled(history, now)
  rules.inference_is_real(history, :parcel(standing.parcel))
  rules.only_containers_are_heard(World.of(history), :parcel(standing.parcel))
  rules.tipping_is_real(history, item_at(standing, standing.inside.size))
}
