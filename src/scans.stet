// What a carrier uploads: scans of parcels and containers, and the order in which they count.

// The name of a parcel, a container or a place. Names are compared byte for byte.
pub type Name = Text where not it.is_empty(), "can't be empty"

// A container is anything that holds other items, such as a bag, a cage or a trailer. A parcel and
// a container may have the same name, and are still different items.
pub type Item = parcel(Name) | container(Name)

pub type Event =
  | seen                  // arrived, sorted or checked
  | unpacked(from: Name)  // taken out of this container
  | emptied               // a container was tipped out, with no scan of what was in it
  | packed(into: Name)    // put into this container
  | departed(to: Name)    // left for this place
  | attempted             // a delivery failed
  | sent_back             // the trip back to the sender has begun
  | delivered             // handed to the recipient
  | returned              // handed back to the sender

// True for the events of a depot's work on an item. The library doesn't use this, but its callers
// can, so it stays.
pub fn Event.is_sorting(self) -> Bool { self is :seen | :unpacked(_) | :emptied | :packed(_) }

// `at` is when the scan was made, which may be long before it's uploaded.
pub data Scan { at: Moment, place: Name, item: Item, event: Event }
  where misfit(item, event) is none

// Scanners never agree to the second, and labels get read twice. So scans that are up to this far
// apart may be of one happening.
pub const leeway = 10m

// Why an event can't happen to an item.
pub table Misfit  | message: Str {
  inside_itself   | "a container can't be inside itself"
  needs_container | "only a container can be emptied"
  needs_parcel    | "only a parcel can be attempted, sent back, delivered or returned"
}

Misfit is Shown {
  fn text(self) -> Text { @message }
}

fn misfit(item: Item, event: Event) -> Misfit? {
  match event {
    :seen | :departed(_) => none
    :unpacked(other) | :packed(other) => if item == :container(other) {
      :inside_itself
    } else {
      none
    }
    :emptied => if item is :parcel(_) { :needs_container } else { none }
    :attempted | :sent_back | :delivered | :returned => if item is :container(_) {
      :needs_parcel
    } else {
      none
    }
  }
}

pub fn Scan.new(at: Moment, take place: Name, take item: Item, take event: Event) -> Scan
    fails Misfit {
  if misfit(item, event) is some(reason) { fail reason }
  Scan { at, place, item, event }
}

pub fn Item.name(self) -> Str {
  match self {
    :parcel(name) | :container(name) => name
  }
}

// True if the two scans differ in nothing but their times.
pub fn Scan.repeats(self, other: Scan) -> Bool {
  @place == other.place and @item == other.item and @event == other.event
}

// True if this unpacks an item from its old container, but was read just after `packing` put it in
// a new one. `packing` is the item's latest.
pub fn Scan.is_late_unpacking(self, packing: Scan) -> Bool {
  @event is :unpacked(from)
    and packing.event is :packed(into)
    and from != into
    and @place == packing.place
    and @at - packing.at <= leeway
}

// Scanners' clocks are coarse, so a whole visit to a depot can have one time. Events that tie count
// in the order in which they'd happen on such a visit.
table turn(event: Event) -> Int {
  :seen        => 0
  :unpacked(_) => 1
  :emptied     => 2
  :packed(_)   => 3
  :attempted   => 4
  :sent_back   => 5
  :departed(_) => 6
  :delivered   => 7
  :returned    => 8
}

fn Event.other_name(self) -> Str {
  match self {
    :unpacked(name) | :packed(name) | :departed(name) => name
    :seen | :emptied | :attempted | :sent_back | :delivered | :returned => ""
  }
}

// Every part of a scan is in its key, so that the order of uploading never has to break a tie.
fn Scan.key(self) -> (Moment, Int, Bool, Str, Str, Str) {
  (@at, turn(@event), @item is :parcel(_), @item.name(), @place[..], @event.other_name())
}

pub spec fn is_oldest_first(scans: [Scan]) -> Bool {
  every j in 0..scans.size {
    every i in 0..j { scans[i].at <= scans[j].at }
  }
}

// Returns the scans that had been made by `now`, oldest first, and each only once.
pub fn history(scans: [Scan], now: Moment) -> List<Scan> {
  claim every scan in result { scans.has(scan) and scan.at <= now }
  claim every scan in scans { scan.at > now or result.has(scan) }
  claim result.strictly_sorted((a, b) => a.key() < b.key())
  claim is_oldest_first(result)

  var made = scans.filter(scan => scan.at <= now)
  made.sort_with((a, b) => a.key() < b.key())
  made.dedup()
  made
}

pub spec fn own_scans(history: [Scan], parcel: Name) -> [Scan] {
  history.filter(scan => scan.item == :parcel(parcel))
}

pub proof fn history_ignores_uploading(a: [Scan], b: [Scan], now: Moment) {
  require every scan in a { b.has(scan) }
  require every scan in b { a.has(scan) }

  claim identical(history(a, now), history(b, now))

  same_members_sorted(history(a, now), history(b, now), (x, y) => x.key() < y.key())
}

// The history of some of the scans is the whole one with the others left out.
pub proof fn history_of_some(all: [Scan], kept: [Scan], now: Moment, is_kept: fn(Scan) -> Bool) {
  require every scan in kept { all.has(scan) }
  require every scan in all { kept.has(scan) == is_kept(scan) }

  claim identical(history(all, now).filter(is_kept), history(kept, now))

  same_members_sorted(
    history(all, now).filter(is_kept),
    history(kept, now),
    (a, b) => a.key() < b.key(),
  )
}

// The last of an item's scans in a history is its latest. A handover wins a tie, and nothing else
// wins one with a departure.
pub proof fn last_is_latest(scans: [Scan], now: Moment, item: Item, scan: Scan) {
  require scans.has(scan) and scan.item == item and scan.at <= now

  claim history(scans, now).filter(each => each.item == item).last() is some(last)
    and scan.at <= last.at
    and (scan.at < last.at
      or scan.event is not :delivered | :returned
      or last.event is :delivered | :returned)
    and (scan.at < last.at
      or scan.event is not :departed(_)
      or last.event is :departed(_) | :delivered | :returned)

  own = history(scans, now).filter(each => each.item == item)
  prove own.has(scan)
  prove scan == own[own.size - 1] or scan.key() < own[own.size - 1].key()
}

// A later history only adds later scans.
pub proof fn history_grows(scans: [Scan], then: Moment, now: Moment) {
  require then <= now

  spec size = history(scans, then).size

  claim history(scans, then).is_prefix_of(history(scans, now))
  claim every i, scan in history(scans, now) { (i < size) == (scan.at <= then) }

  all = history(scans, now)
  early = all[..all.find_where(scan => scan.at > then) else all.size]
  same_members_sorted(history(scans, then), early, (a, b) => a.key() < b.key())
}
