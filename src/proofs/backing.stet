// Picks out what `standings` claims of one standing, so that the proofs in proved*.stet needn't
// search for it. There's one lemma for each thing that a standing goes by.

import /parcels { Item, Limits, Record, Scan, Sighting, Standing, facts_of, standings }
import ../actions
import ../payments
import ../progress
import ../records { own_records }
import ../rules { World }
import ../scans { own_scans }
import ../searches

pub proof fn goes_by_own_scans(
  uploaded: [Scan],
  limits: Limits,
  now: Moment,
  recorded: [Record],
  standing: Standing,
) {
  require standings(uploaded, limits, now, recorded).has(standing)

  spec own = own_scans(scans.history(uploaded, now), standing.parcel)

  claim own.last() is some(last)
    and uploaded.has(last)
    and last.at <= now
    and last.item == :parcel(standing.parcel)
    and standing.proven == Sighting.of(last)
  claim standing.status == progress.status_by_rule(own)
  claim standing.failed_attempts == progress.attempt_times(own).size

  prove parcels.is_backed_by(standing, own)
}

pub proof fn goes_by_containers(
  uploaded: [Scan],
  limits: Limits,
  now: Moment,
  recorded: [Record],
  standing: Standing,
) {
  require standings(uploaded, limits, now, recorded).has(standing)

  spec world = World.of(scans.history(uploaded, now))
  spec parcel = Item.parcel(standing.parcel)

  claim parcels.follows_containers(standing, world)
  claim world.is_as_of(now) and world.has_no_strays()
  claim world.sightings.get(parcel) == standing.proven
  claim world.position(parcel)?.place == standing.presumed.place

  history = scans.history(uploaded, now)
  goes_by_own_scans(uploaded, limits, now, recorded, standing)
  rules.world_is_settled(history, now)
  rules.parcel_sighting_is_last(history, standing.parcel)
}

pub proof fn goes_by_limits_and_records(
  uploaded: [Scan],
  limits: Limits,
  now: Moment,
  recorded: [Record],
  standing: Standing,
) {
  require standings(uploaded, limits, now, recorded).has(standing)

  spec own = own_scans(scans.history(uploaded, now), standing.parcel)
  spec its_records = own_records(records.history(recorded, now), standing.parcel)

  claim every record in its_records {
    recorded.has(record) and record.parcel == standing.parcel and record.at <= now
  }

  claim every record in recorded {
    its_records.has(record) or not (record.parcel == standing.parcel and record.at <= now)
  }

  claim parcels.keeps_limits(standing, limits, now)
  claim payments.is_by_rule(standing.payment, its_records)
  claim if actions.is_sought(facts_of(standing), limits, now) {
    searches.are_left(
      standing.look_at, standing.presumed, standing.proven, own, its_records, limits,
    )
  }
}
