// What a carrier did about a missing parcel, and the order in which that counts.
//
// A record isn't a scan, since nobody saw the parcel. It has its own type, so that it can't reach
// the code that works out where a parcel is.

import ./scans { Name }

// Records with the same time count in this order.
pub type RecordEvent =
  | searched   // it was looked for at the record's place, and not found
  | paid       // its loss claim was paid
  | waived     // the carrier won't ask for that money back
  | recovered  // the carrier got the money back

pub data Record { at: Moment, place: Name, parcel: Name, event: RecordEvent }

// Every part of a record is in its key, so that the order of uploading never has to break a tie.
fn Record.key(self) -> (Moment, Int, Str, Str) { (@at, Int(@event), @parcel[..], @place[..]) }

// Returns the records that had been made by `now`, oldest first, and each only once.
pub fn history(recorded: [Record], now: Moment) -> List<Record> {
  var made = recorded.filter(record => record.at <= now)
  made.sort_with((a, b) => a.key() < b.key())
  made.dedup()
  made
}
