// What users rely on when they put feeds together, stated for all that they could upload.

import ./parcels { Limits, Name, Record, Scan, Standing, standings }
import ./src/proofs/backing { goes_by_containers, goes_by_limits_and_records, goes_by_own_scans }
import ./src/proofs/lists { filter_twice }
import ./src/records
import ./src/rules { World, is_in_feed, names }
import ./src/scans { Item, own_scans }

// True if `uploaded` is the feed's scans, and others that name none of the same items.
spec fn adds_unrelated_scans(uploaded: [Scan], feed: [Scan]) -> Bool {
  (every scan in feed { uploaded.has(scan) }) and every scan in uploaded {
    feed.has(scan) or every item: Item { not (names(scan, item) and is_in_feed(item, feed)) }
  }
}

// True if `recorded` is the feed's records, and others for parcels that it has no scan of.
spec fn adds_unrelated_records(recorded: [Record], feed_records: [Record], feed: [Scan]) -> Bool {
  (every record in feed_records { recorded.has(record) }) and every record in recorded {
    feed_records.has(record) or not is_in_feed(:parcel(record.parcel), feed)
  }
}

// A parcel has the same standing among other feeds as in its own alone. This leaves out the order
// of `look_at`.
pub proof fn other_feeds_change_nothing(
  feed: [Scan],
  feed_records: [Record],
  uploaded: [Scan],
  recorded: [Record],
  limits: Limits,
  now: Moment,
  alone: Standing,
  together: Standing,
) {
  require adds_unrelated_scans(uploaded, feed)
  require adds_unrelated_records(recorded, feed_records, feed)
  require standings(feed, limits, now, feed_records).has(alone)
  require standings(uploaded, limits, now, recorded).has(together)
  require together.parcel == alone.parcel

  claim together == Standing { ..alone, look_at: together.look_at }
  claim every place: Name { together.look_at.has(place) == alone.look_at.has(place) }

  // It has the same scans and the same containers.
  goes_by_own_scans(feed, limits, now, feed_records, alone)
  goes_by_containers(feed, limits, now, feed_records, alone)
  goes_by_own_scans(uploaded, limits, now, recorded, together)
  goes_by_containers(uploaded, limits, now, recorded, together)
  same_scans(uploaded, feed, now, alone.parcel)
  prove together.proven == alone.proven and together.presumed == alone.presumed
  prove together.inside == alone.inside and together.status == alone.status
  prove together.failed_attempts == alone.failed_attempts

  // It has the same records too.
  goes_by_limits_and_records(feed, limits, now, feed_records, alone)
  goes_by_limits_and_records(uploaded, limits, now, recorded, together)
  records.other_parcels_are_ignored(recorded, feed_records, now, alone.parcel)
  prove together.payment == alone.payment
  prove every place: Name { together.look_at.has(place) == alone.look_at.has(place) }
  prove together.look_at.is_empty() or alone.look_at.has(together.look_at[0])
  prove alone.look_at.is_empty() or together.look_at.has(alone.look_at[0])
}

proof fn same_scans(uploaded: [Scan], feed: [Scan], now: Moment, parcel: Name) {
  require adds_unrelated_scans(uploaded, feed), is_in_feed(:parcel(parcel), feed)

  spec all = scans.history(uploaded, now)
  spec ours = scans.history(feed, now)

  claim identical(own_scans(all, parcel), own_scans(ours, parcel))
  claim World.of(all).inferred(:parcel(parcel)) == World.of(ours).inferred(:parcel(parcel))
  claim World.of(all).around(:parcel(parcel)) == World.of(ours).around(:parcel(parcel))

  scans.history_of_some(uploaded, feed, now, scan => is_in_feed(scan.item, feed))
  rules.feed_fares_the_same(all, feed, :parcel(parcel))
  filter_twice(all, scan => is_in_feed(scan.item, feed), scan => scan.item == :parcel(parcel))
}
