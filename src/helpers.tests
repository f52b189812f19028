// Short ways to write scans in tests. A name that begins with P is a parcel's.

import time
import ./records { Record }
import ./scans { Event, Item, Name, Scan }

pub fn hour(n: Int) -> Moment { Moment.epoch() + n * 1h }

// A day in January 2027, and a time of day in UTC such as "08:00:00".
pub fn january(day: Int, clock: Str) -> Moment {
  time.parse("2027-01-{day.zero_pad(2)}T{clock}Z") else panic("a test's time is valid")
}

pub fn item_named(name: Name) -> Item {
  if name.starts_with("P") { :parcel(name) } else { :container(name) }
}

pub fn scan(at_hour: Int, place: Name, name: Name, event: Event) -> Scan {
  scan_at(hour(at_hour), place, name, event)
}

pub fn scan_at(at: Moment, place: Name, name: Name, event: Event) -> Scan {
  Scan { at, place, item: item_named(name), event }
}

// P1 is in a bag, in a cage, in a trailer at Leeds by hour 3.
pub fn loading() -> List<Scan> {
  [
    scan(1, "Leeds", "P1", :packed("bag")),
    scan(2, "Leeds", "bag", :packed("cage")),
    scan(3, "Leeds", "cage", :packed("trailer")),
  ]
}

// On the 4th, P1 is packed at Leeds, and its bag is seen at York and then leaves for Hull.
pub fn bound_for_hull() -> List<Scan> {
  [
    scan_at(january(4, "08:00:00"), "Leeds", "P1", :packed("bag")),
    scan_at(january(4, "14:00:00"), "York", "bag", :seen),
    scan_at(january(4, "15:00:00"), "York", "bag", :departed("Hull")),
  ]
}

pub fn searched(at: Moment, place: Name, parcel: Name) -> Record {
  Record { at, place, parcel, event: :searched }
}
