// Reads a scan from a line of JSON.

import json { Json }
import parcels { Event, Item, Name, Scan }

pub data BadLine { reason: Text }

type EventName =
  | seen
  | unpacked
  | emptied
  | packed
  | departed
  | attempted
  | sent_back
  | delivered
  | returned

data Line is Json {
  at: Moment,
  place: Name,
  parcel: Name? = none,
  container: Name? = none,
  event: EventName,
  from: Name? = none,
  into: Name? = none,
  to: Name? = none,
}

pub fn parse_scan(text: [u8]) -> Scan fails BadLine {
  line = json.decode_strict<Line>(text) catch e { fail BadLine { reason: explain(e) } }
  Scan(line.at, line.place, line.item(), line.full_event()) catch parcels.Misfit(misfit) {
    fail BadLine { reason: misfit.message }
  }
}

// The decoder only sees one line, so it would call every line the first.
fn explain(error: json.Error) -> Text {
  reason = "{error.reason}"
  field = if error.path.is_empty() { "" } else { "\"{error.path}\": " }
  field + reason.trim_prefix("line 1: ")
}

fn Line.item(self) -> Item {
  match (@parcel, @container) {
    (some(name), none) => :parcel(name)
    (none, some(name)) => :container(name)
    else => fail BadLine { reason: `a scan needs either "parcel" or "container"` }
  }
}

fn Line.full_event(self) -> Event {
  // A field that doesn't belong suggests that the event is wrong, so it isn't skipped.
  @allow_only_with(:unpacked, "from", @from)
  @allow_only_with(:packed, "into", @into)
  @allow_only_with(:departed, "to", @to)

  match @event {
    :seen => :seen
    :unpacked => :unpacked(@needed("from", @from))
    :emptied => :emptied
    :packed => :packed(@needed("into", @into))
    :departed => :departed(@needed("to", @to))
    :attempted => :attempted
    :sent_back => :sent_back
    :delivered => :delivered
    :returned => :returned
  }
}

fn Line.allow_only_with(self, event: EventName, field: Str, value: Name?) {
  if value is not none and @event != event {
    fail BadLine { reason: "\"{field}\" only goes with the event {event.name}" }
  }
}

fn Line.needed(self, field: Str, value: Name?) -> Name {
  value else fail BadLine { reason: "the event {@event.name} needs \"{field}\"" }
}
