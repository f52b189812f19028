// Short ways to write scans and records in tests, and the stories that several files share. A name
// that begins with P is a parcel's.

import parcels { Event, Item, Limits, Name, Record, RecordEvent, Scan, Standing, standings }
import time

pub const limits = Limits { search_after: 48h, lost_after: 240h, max_attempts: 2 }

// The standing of the first parcel by name, which in most tests is the only one.
pub fn standing_at(now: Moment, uploaded: [Scan], recorded: [Record] = []) -> Standing {
  standings(uploaded, limits, now, recorded)[0]
}

// The same, at 09:00 on that day of January.
pub fn standing_on(day: Int, uploaded: [Scan], recorded: [Record] = []) -> Standing {
  standing_at(january(day, "09:00:00"), uploaded, recorded)
}

pub fn hour(n: Int) -> Moment { Moment.epoch() + n * 1h }

// A day in January 2027, and a time of day in UTC such as "08:00:00".
pub fn january(day: Int, clock: Str) -> Moment {
  time.parse("2027-01-{day.zero_pad(2)}T{clock}Z") else panic("a test's time is valid")
}

pub fn item_named(name: Name) -> Item {
  if name.starts_with("P") { :parcel(name) } else { :container(name) }
}

pub fn scan(at_hour: Int, place: Name, name: Name, event: Event) -> Scan {
  scan_at(hour(at_hour), place, name, event)
}

pub fn scan_at(at: Moment, place: Name, name: Name, event: Event) -> Scan {
  Scan { at, place, item: item_named(name), event }
}

// A scan that's made some minutes after hour 4, which is just after `loading`.
pub fn minute(n: Int, place: Name, name: Name, event: Event) -> Scan {
  scan_at(hour(4) + n * 1m, place, name, event)
}

pub fn on_the_4th(clock: Str, place: Name, name: Name, event: Event) -> Scan {
  scan_at(january(4, clock), place, name, event)
}

pub fn searched(at: Moment, place: Name, parcel: Name) -> Record {
  Record { at, place, parcel, event: :searched }
}

// One of P1's records about money.
pub fn record_on(day: Int, clock: Str, event: RecordEvent) -> Record {
  Record { at: january(day, clock), place: "Claims", parcel: "P1", event }
}

// P1 is in a bag, in a cage, in a trailer at Leeds by hour 3.
pub fn loading() -> List<Scan> {
  [
    scan(1, "Leeds", "P1", :packed("bag")),
    scan(2, "Leeds", "bag", :packed("cage")),
    scan(3, "Leeds", "cage", :packed("trailer")),
  ]
}

// P1's standing, once it has been loaded and these scans have followed.
pub fn after_loading(later: List<Scan>) -> Standing { standing_at(hour(99), loading() + later) }

// On the 4th, P1 is packed at Leeds, and its bag is seen at York and then leaves for Hull.
pub fn bound_for_hull() -> List<Scan> {
  [
    scan_at(january(4, "08:00:00"), "Leeds", "P1", :packed("bag")),
    scan_at(january(4, "14:00:00"), "York", "bag", :seen),
    scan_at(january(4, "15:00:00"), "York", "bag", :departed("Hull")),
  ]
}

// P1 is packed into a sack on the 4th, which is seen at Hull each day from the 5th to `last_day`.
pub fn reused_sack(packed_at: Name, last_day: Int) -> List<Scan> {
  var uploaded: List<Scan> = [on_the_4th("08:00:00", packed_at, "P1", :packed("sack"))]
  for day in 5..=last_day {
    uploaded.push(scan_at(january(day, "07:00:00"), "Hull", "sack", :seen))
  }

  uploaded
}
