// Writes a standing for people to read.

import parcels { Action, Sighting, Standing }
import time

// Returns whole lines, each ending with a newline.
pub fn describe(standing: Standing) -> Text {
  var lines: List<Text> = [
    "{standing.parcel}: {standing.status.name}, {due_text(standing.due)}",
    "  proven    {sighting_text(standing.proven)}",
    "  presumed  {sighting_text(standing.presumed)}",
  ]

  if not standing.inside.is_empty() { lines.push("  inside    {standing.inside.join(" in ")}") }
  if standing.failed_attempts > 0 { lines.push("  attempts  {standing.failed_attempts} failed") }
  for place in standing.look_at { lines.push("  look at   {place}") }
  if standing.payment is some(payment) {
    waiver = if payment.is_waived { ", waived" } else { "" }
    lines.push("  paid      {time_text(payment.at)}{waiver}")
  }

  // Only the names in a line can have anything to escape.
  var text = ""
  for line in lines {
    add_escaped(edit text, line)
    text.push('\n')
  }

  text
}

const special_bytes = ascii_set_where(c => c is '"' | '\\' or Char(c).is_unsafe_to_print())

// Writes text as it would be between the quotes of a line of input, so that a name can be copied
// there. Names come from the feed, and a bare line break in one could pass for another standing.
fn add_escaped(edit out: Text, text: Str) {
  // Most lines are plain, and are quicker to add whole.
  if text.is_ascii() and text.find_in(special_bytes) is none {
    out.add(text)
    return
  }

  for c in text.chars {
    if c.is_unsafe_to_print() {
      // Four digits only reach U+FFFF, so JSON writes a later character as two halves.
      var units = List<u16>()
      units.extend_utf16("{c}")
      for unit in units { out.add("\\u{Int(unit).hex(4)}") }
    } else {
      if c is '"' | '\\' { out.push('\\') }
      out.push_char(c)
    }
  }
}

table due_text(due: Action?) -> Str {
  none                    => "nothing due"
  some(:search)           => "search due"
  some(:return_to_sender) => "return due"
  some(:loss_claim)       => "loss claim due"
  some(:recovery)         => "recovery due"
}

fn sighting_text(sighting: Sighting) -> Text {
  place = if sighting.bound_for is some(to) {
    "left {sighting.place} for {to}"
  } else {
    "at {sighting.place}"
  }

  source = if sighting.item is :container(name) { ", by a scan of {name}" } else { "" }
  "{place}, {time_text(sighting.at)}{source}"
}

// A Timestamp has the shorter text, but only holds the years 0000 to 9999, and clamps the rest.
fn time_text(at: Moment) -> Text {
  timestamp = time.Timestamp.of(at)
  if timestamp.moment() == at { "{timestamp}" } else { "{at}" }
}
