// Writes a standing for people to read.

import parcels { Action, Sighting, Standing }
import printf
import time

// Returns whole lines, each ending with a newline.
pub fn describe(standing: Standing) -> Text {
  var lines: List<Text> = [
    "{standing.parcel}: {standing.status.name}, {due_text(standing.due)}",
    "  proven    {sighting_text(standing.proven)}",
    "  presumed  {sighting_text(standing.presumed)}",
  ]

  if not standing.inside.is_empty() { lines.push("  inside    {standing.inside.join(" in ")}") }
  if standing.failed_attempts > 0 { lines.push("  attempts  {standing.failed_attempts} failed") }
  for place in standing.look_at { lines.push("  look at   {place}") }
  if standing.payment is some(payment) {
    waiver = if payment.is_waived { ", waived" } else { "" }
    lines.push("  paid      {time_text(payment.at)}{waiver}")
  }

  // Names come from the feed, and one with a line break in it could pass for another standing.
  lines.map(line => "{printf.replace_control_chars(line)}\n").join("")
}

table due_text(due: Action?) -> Str {
  none                    => "nothing due"
  some(:search)           => "search due"
  some(:return_to_sender) => "return due"
  some(:loss_claim)       => "loss claim due"
  some(:recovery)         => "recovery due"
}

fn sighting_text(sighting: Sighting) -> Text {
  place = if sighting.bound_for is some(to) {
    "left {sighting.place} for {to}"
  } else {
    "at {sighting.place}"
  }

  source = if sighting.item is :container(name) { ", by a scan of {name}" } else { "" }
  "{place}, {time_text(sighting.at)}{source}"
}

// A Timestamp has the shorter text, but only holds the years 0000 to 9999, and clamps the rest.
fn time_text(at: Moment) -> Text {
  timestamp = time.Timestamp.of(at)
  if timestamp.moment() == at { "{timestamp}" } else { "{at}" }
}
