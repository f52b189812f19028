// The library's entry point: from a carrier's scans to where each of its parcels stands.

pub module

import ./actions
import ./progress { Progress }
import ./scans
import ./sightings { best_evidence }
import ./tracker { Tracker }

pub type Action = actions.Action
pub type BadLimit = actions.BadLimit
pub type Event = scans.Event
pub type Item = scans.Item
pub type Limits = actions.Limits
pub type Misfit = scans.Misfit
pub type Name = scans.Name
pub type Scan = scans.Scan
pub type Sighting = sightings.Sighting
pub type Status = progress.Status

pub data Standing {
  parcel: Name,
  status: Status,
  proven: Sighting,    // the parcel's own last scan
  presumed: Sighting,  // that, or a later scan of a container that it's presumed to have been in
  inside: List<Name>,  // the containers that it's presumed to be in, innermost first
  failed_attempts: Size,
  due: Action?,
}

// Returns the standing at `now` of each parcel that had been scanned by then, in order of name. The
// scans may be in any order, and may have repeats. When late ones arrive, add them and ask again.
pub fn standings(uploaded: [Scan], limits: Limits, now: Moment) -> List<Standing> {
  standings_after(scans.history(uploaded, now), limits, now)
}

fn standings_after(history: [Scan], limits: Limits, now: Moment) -> List<Standing> {
  tracker = Tracker.replay(history)
  by_parcel = history.filter(scan => scan.item is :parcel(_)).group_by(scan => scan.item)
  var all = by_parcel.map((_, own) => standing_of(own, tracker, limits, now))
  all.sort_with((a, b) => a.parcel < b.parcel)
  all
}

// `own` is all of one parcel's scans, oldest first.
fn standing_of(own: [Scan], tracker: Tracker, limits: Limits, now: Moment) -> Standing {
  Progress { status, failed_attempts, proven } = Progress.of(own)
  presumed = best_evidence(proven, tracker.inferred(proven.item))
  Standing {
    parcel: proven.item.name(),
    status,
    proven,
    presumed,
    inside: tracker.containers_around(proven.item),
    failed_attempts,
    due: actions.due(status, now - presumed.at, failed_attempts, limits),
  }
}
