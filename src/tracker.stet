// Replays a history, and infers where each item is from the containers around it.
//
// A container's scan is stored once, and not copied to its contents. They find it by looking
// outward, so a full trailer costs no more to scan than an empty one.

import ./nesting { Nesting }
import ./scans { Item, Name, Scan }
import ./sightings { Sighting, is_together, passed_down }

// An item's number is its position in both `records` and `nesting`.
pub type Tracker {
  numbers: Map<Item, Size> = Map(),
  records: List<Record> = [],
  nesting: Nesting = Nesting(),
}

type Record {
  direct: Sighting,              // the item's own last scan
  tipped_out: Sighting? = none,  // the last time that the container it was in was emptied
  packed: List<Size> = [],       // what went in since it was last emptied, even if that has left
}

pub spec fn Tracker.holds(self, sighting: Sighting) -> Bool {
  any record in @records { record.direct == sighting or record.tipped_out == sighting }
}

// True if every sighting that the tracker holds comes from this history.
pub spec fn Tracker.follows(self, history: [Scan]) -> Bool {
  every record in @records {
    record.direct.is_among(history)
      and if record.tipped_out is some(each) { each.is_among(history) }
  }
}

// `history` has to be in the order that `scans.history` gives.
pub fn Tracker.replay(history: [Scan]) -> Tracker {
  claim result.follows(history)

  var tracker = Tracker {}
  for moment in history.chunks_by(scan => scan.at) {
    invariant tracker.follows(history)

    var scanned = List<Size>()
    for scan in moment {
      invariant tracker.follows(history)

      tracker.apply(scan, edit scanned)
    }

    // This waits for all the scans of one time. Otherwise a bag that arrives with its trailer would
    // be a stray whenever its scan happened to sort first.
    for number in scanned { tracker.take_out_if_stray(number) }
  }

  tracker
}

// Returns the latest sighting that an item gets from its containers, if it gets any.
pub fn Tracker.inferred(self, item: Item) -> Sighting? {
  claim if result is some(sighting) { @holds(sighting) }

  @inferred_for(@number_of(item))
}

// Returns the containers that an item is presumed to be in, innermost first.
pub fn Tracker.containers_around(self, item: Item) -> List<Name> {
  @nesting.around(@number_of(item)).map(outer => copy @records[outer].direct.item.name())
}

fn Tracker.number_of(self, item: Item) -> Size {
  @numbers.get(item) else panic("only an item in the history is looked up")
}

fn Tracker.inferred_for(self, number: Size) -> Sighting? {
  claim if result is some(sighting) { @holds(sighting) }

  around = @nesting.around(number)
  var inferred = @records[around.last() else number].tipped_out
  for outer in reverse around { inferred = passed_down(@records[outer].direct, inferred) }
  inferred
}

// Adds the items that the scan names to `scanned`.
fn Tracker.apply(edit self, scan: Scan, edit scanned: List<Size>) {
  number = @sight(Sighting.of(scan))
  scanned.push(number)
  match scan.event {
    :packed(into) => {
      container = @sight(Sighting { ..Sighting.of(scan), item: :container(into) })
      scanned.push(container)
      @nesting.put_in(number, container)
      @records[container].packed.push(number)
    }
    :unpacked(from) => {
      scanned.push(@sight(Sighting { ..Sighting.of(scan), item: :container(from) }))
      @nesting.take_out(number)
    }
    :emptied => @tip_out(number, Sighting.of(scan))
    :delivered | :returned => @nesting.take_out(number)
    :seen | :departed(_) | :attempted | :sent_back => {}
  }
}

// Records a direct scan, and returns the number of its item.
fn Tracker.sight(edit self, take sighting: Sighting) -> Size {
  if @numbers.get(sighting.item) is some(number) {
    @records[number].direct = sighting
    return number
  }

  number = @nesting.add()
  @numbers[sighting.item] = number
  @records.push(Record { direct: sighting })
  number
}

fn Tracker.tip_out(edit self, container: Size, sighting: Sighting) {
  for number in replace(edit @records[container].packed, []) {
    if @nesting.containers[number] != container { continue }
    @nesting.take_out(number)
    @records[number].tipped_out = sighting
  }
}

// An item that has turned up away from its container isn't in it after all.
fn Tracker.take_out_if_stray(edit self, number: Size) {
  container = @nesting.containers[number] else return
  presumed = passed_down(@records[container].direct, @inferred_for(container))
  if not is_together(@records[number].direct, presumed) { @nesting.take_out(number) }
}
