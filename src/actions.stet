// The carrier's limits, and what they make due.

import ./payments { Payment }
import ./progress { Status }

pub data Limits {
  search_after: Duration,  // how long a parcel may be silent before it's searched for
  lost_after: Duration,    // how long it may be silent before it's declared lost
  max_attempts: Int,       // how many deliveries may fail before it's sent back
} where 0s < search_after < lost_after, max_attempts >= 1

pub table BadLimit | message: Str {
  search_too_soon  | "the limit for a search has to be more than 0"
  loss_too_soon    | "the limit for a loss has to be longer than the one for a search"
  no_attempts      | "there has to be at least one delivery attempt"
}

BadLimit is Shown {
  fn text(self) -> Text { @message }
}

pub fn Limits.new(search_after: Duration, lost_after: Duration, max_attempts: Int) -> Limits
    fails BadLimit {
  if search_after <= 0s { fail :search_too_soon }
  if lost_after <= search_after { fail :loss_too_soon }
  if max_attempts < 1 { fail :no_attempts }
  Limits { search_after, lost_after, max_attempts }
}

// True if a parcel with these silences, as `due` takes them, has to be searched for.
pub fn Limits.call_for_search(self, silence: Duration, own_silence: Duration) -> Bool {
  silence >= @search_after or own_silence >= @lost_after
}

pub type Action = search | return_to_sender | loss_claim | recovery

// What the scans alone make due.
//
// `silence` is the time since the parcel or a container around it was scanned, and `own_silence`
// since the parcel itself was. It has to be found before it can be sent back, so those come first.
pub fn due(
  status: Status,
  silence: Duration,
  own_silence: Duration,
  failed_attempts: Int,
  limits: Limits,
) -> Action? {
  spec is_open = status is :outbound | :returning
  spec is_missing = silence >= limits.search_after or own_silence >= limits.lost_after

  claim (result == :loss_claim) == (is_open and silence >= limits.lost_after)
  claim (result == :search) == (is_open and is_missing and silence < limits.lost_after)
  claim (result == :return_to_sender)
    == (status is :outbound and not is_missing and failed_attempts >= limits.max_attempts)

  if status.is_closed { return none }
  if silence >= limits.lost_after { return :loss_claim }
  if limits.call_for_search(silence, own_silence) { return :search }
  if status is :outbound and failed_attempts >= limits.max_attempts { return :return_to_sender }
  none
}

// What's due in place of a search, once it has no place left. Its containers no longer vouch for
// the parcel, so only its own silence counts.
pub fn due_after_search(payment: Payment?, own_silence: Duration, limits: Limits) -> Action? {
  if payment is none and own_silence >= limits.lost_after { :loss_claim } else { none }
}

// What's due in place of `by_scans`, while a payment stands. `last_scanned` is the time of the
// parcel's own last scan, since a scan of its bag doesn't show that it has turned up.
pub fn due_while_paid(
  payment: Payment,
  status: Status,
  last_scanned: Moment,
  by_scans: Action?,
) -> Action? {
  has_turned_up = status.is_closed or last_scanned > payment.at
  if not has_turned_up { return none }
  if not payment.is_waived { return :recovery }

  // It's handled as usual again, but it can't be paid for twice, so its search just goes on.
  if by_scans == :loss_claim { :search } else { by_scans }
}
