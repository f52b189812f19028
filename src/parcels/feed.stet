// Reads a scan or a record from a line of JSON.

import json { Json }
import parcels { Event, Item, Name, Record, RecordEvent, Scan }

pub type Entry = scan(Scan) | record(Record)

pub data BadLine { reason: Text }

type EventName =
  | seen
  | unpacked
  | emptied
  | packed
  | departed
  | attempted
  | sent_back
  | delivered
  | returned
  | searched
  | paid
  | waived
  | recovered

data Line is Json {
  at: Moment,
  place: Name,
  parcel: Name? = none,
  container: Name? = none,
  event: EventName,
  from: Name? = none,
  into: Name? = none,
  to: Name? = none,
}

pub fn parse_entry(text: [u8]) -> Entry fails BadLine {
  line = json.decode_strict<Line>(text) catch e { fail BadLine { reason: explain(e) } }
  line.entry()
}

// The decoder only sees one line, so it would call every line the first.
fn explain(error: json.Error) -> Text {
  reason = "{error.reason}"
  field = if error.path.is_empty() { "" } else { "\"{error.path}\": " }
  field + reason.trim_prefix("line 1: ")
}

fn Line.item(self) -> Item {
  match (@parcel, @container) {
    (some(name), none) => :parcel(name)
    (none, some(name)) => :container(name)
    else => fail BadLine { reason: `a scan needs either "parcel" or "container"` }
  }
}

fn Line.entry(self) -> Entry {
  item = @item()

  // A field that doesn't belong suggests that the event is wrong, so it isn't skipped.
  @allow_only_with(:unpacked, "from", @from)
  @allow_only_with(:packed, "into", @into)
  @allow_only_with(:departed, "to", @to)

  match @event {
    :seen => @scan(item, :seen)
    :unpacked => @scan(item, :unpacked(@needed("from", @from)))
    :emptied => @scan(item, :emptied)
    :packed => @scan(item, :packed(@needed("into", @into)))
    :departed => @scan(item, :departed(@needed("to", @to)))
    :attempted => @scan(item, :attempted)
    :sent_back => @scan(item, :sent_back)
    :delivered => @scan(item, :delivered)
    :returned => @scan(item, :returned)
    :searched => @record(item, :searched)
    :paid => @record(item, :paid)
    :waived => @record(item, :waived)
    :recovered => @record(item, :recovered)
  }
}

fn Line.scan(self, take item: Item, take event: Event) -> Entry {
  :scan(Scan(@at, @place, item, event) catch parcels.Misfit(misfit) {
    fail BadLine { reason: misfit.message }
  })
}

fn Line.record(self, item: Item, event: RecordEvent) -> Entry {
  :parcel(parcel) = item else fail BadLine { reason: "the event {event.name} is only for a parcel" }
  :record(Record { at: @at, place: @place, parcel, event })
}

fn Line.allow_only_with(self, event: EventName, field: Str, value: Name?) {
  if value is not none and @event != event {
    fail BadLine { reason: "\"{field}\" only goes with the event {event.name}" }
  }
}

fn Line.needed(self, field: Str, value: Name?) -> Name {
  value else fail BadLine { reason: "the event {@event.name} needs \"{field}\"" }
}
