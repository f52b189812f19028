// Short ways to write scans in tests. A name that begins with P is a parcel's.

import ./scans { Event, Item, Name, Scan }

pub fn hour(n: Int) -> Moment { Moment.epoch() + n * 1h }

pub fn item_named(name: Name) -> Item {
  if name.starts_with("P") { :parcel(name) } else { :container(name) }
}

pub fn scan(at_hour: Int, place: Name, name: Name, event: Event) -> Scan {
  Scan { at: hour(at_hour), place, item: item_named(name), event }
}

// P1 is in a bag, in a cage, in a trailer at Leeds by hour 3.
pub fn loading() -> List<Scan> {
  [
    scan(1, "Leeds", "P1", :packed("bag")),
    scan(2, "Leeds", "bag", :packed("cage")),
    scan(3, "Leeds", "cage", :packed("trailer")),
  ]
}
