// What a carrier did about a missing parcel, and the order in which that counts.
//
// A record isn't a scan, since nobody saw the parcel. It has its own type, so that it can't reach
// the code that works out where a parcel is.

import ./scans { Name }

// Records with the same time count in this order.
pub type RecordEvent =
  | searched   // it was looked for at the record's place, and not found
  | paid       // its loss claim was paid
  | waived     // the carrier won't ask for that money back
  | recovered  // the carrier got the money back

pub data Record { at: Moment, place: Name, parcel: Name, event: RecordEvent }

// Every part of a record is in its key, so that the order of uploading never has to break a tie.
fn Record.key(self) -> (Moment, Int, Str, Str) { (@at, Int(@event), @parcel[..], @place[..]) }

pub spec fn is_in_order(recorded: [Record]) -> Bool {
  every j in 0..recorded.size {
    every i in 0..j {
      (recorded[i].at, Int(recorded[i].event)) <= (recorded[j].at, Int(recorded[j].event))
    }
  }
}

// Returns the records that had been made by `now`, oldest first, and each only once.
pub fn history(recorded: [Record], now: Moment) -> List<Record> {
  claim every record in result { recorded.has(record) and record.at <= now }
  claim every record in recorded { record.at > now or result.has(record) }
  claim result.strictly_sorted((a, b) => a.key() < b.key())
  claim is_in_order(result)

  var made = recorded.filter(record => record.at <= now)
  made.sort_with((a, b) => a.key() < b.key())
  made.dedup()
  made
}

pub spec fn own_records(recorded: [Record], parcel: Name) -> [Record] {
  recorded.filter(record => record.parcel == parcel)
}

pub proof fn history_ignores_uploading(a: [Record], b: [Record], now: Moment) {
  require every record in a { b.has(record) }
  require every record in b { a.has(record) }

  claim identical(history(a, now), history(b, now))

  same_members_sorted(history(a, now), history(b, now), (x, y) => x.key() < y.key())
}

pub proof fn other_parcels_are_ignored(a: [Record], b: [Record], now: Moment, parcel: Name) {
  require every record in a { b.has(record) or record.parcel != parcel }
  require every record in b { a.has(record) or record.parcel != parcel }

  spec a_records = own_records(history(a, now), parcel)
  spec b_records = own_records(history(b, now), parcel)

  claim identical(a_records, b_records)

  same_members_sorted(a_records, b_records, (x, y) => x.key() < y.key())
}
