// The carrier's limits, and what they make due.

import ./payments { Payment }
import ./progress { Status }
import ./scans { Name }

pub data Limits {
  search_after: Duration,  // how long a parcel may be silent before it's searched for
  lost_after: Duration,    // how long it may be silent before it's declared lost
  max_attempts: Int,       // how many deliveries may fail before it's sent back
} where 0s < search_after < lost_after, max_attempts >= 1

pub table BadLimit | message: Str {
  search_too_soon  | "the limit for a search has to be more than 0"
  loss_too_soon    | "the limit for a loss has to be longer than the one for a search"
  no_attempts      | "there has to be at least one delivery attempt"
}

BadLimit is Shown {
  fn text(self) -> Text { @message }
}

pub fn Limits.new(search_after: Duration, lost_after: Duration, max_attempts: Int) -> Limits
    fails BadLimit {
  if search_after <= 0s { fail :search_too_soon }
  if lost_after <= search_after { fail :loss_too_soon }
  if max_attempts < 1 { fail :no_attempts }
  Limits { search_after, lost_after, max_attempts }
}

// True if a parcel has to be searched for. `silence` is the time since it or a container around it
// was scanned, and `own_silence` since the parcel itself was.
pub fn Limits.call_for_search(self, silence: Duration, own_silence: Duration) -> Bool {
  silence >= @search_after or own_silence >= @lost_after
}

pub type Action = search | return_to_sender | loss_claim | recovery

// All that decides what's due for a parcel, apart from the places that are left to search.
pub data Facts {
  status: Status,
  failed_attempts: Int,
  proven_at: Moment,    // its own last scan
  presumed_at: Moment,  // that, or a later scan of a container around it
  payment: Payment?,
}

pub data Due { action: Action? = none, look_at: List<Name> = [] }

// `places_left` goes through all of the parcel's scans, so it's only called for a search.
pub fn due(facts: Facts, limits: Limits, now: Moment, places_left: pure fn() -> List<Name>) -> Due {
  claim is_by_rule(result.action, result.look_at, facts, limits, now)
  claim if is_sought(facts, limits, now) { result.look_at == places_left() }

  if facts.payment is some(payment) {
    // A scan of its bag doesn't show that the parcel has turned up.
    has_turned_up = facts.status.is_closed or facts.proven_at > payment.at
    if not has_turned_up { return Due {} }
    if not payment.is_waived { return Due { action: :recovery } }
  }

  if facts.status.is_closed { return Due {} }

  // From here on a waived parcel is like any other, except that it can't be paid for twice.
  can_be_claimed = facts.payment is none
  silence = now - facts.presumed_at
  own_silence = now - facts.proven_at
  if can_be_claimed and silence >= limits.lost_after { return Due { action: :loss_claim } }

  // It has to be found before it can be sent back.
  if limits.call_for_search(silence, own_silence) {
    look_at = places_left()
    if not look_at.is_empty() { return Due { action: :search, look_at } }

    // With no place left its containers no longer vouch for it, so only its own silence counts.
    if can_be_claimed and own_silence >= limits.lost_after { return Due { action: :loss_claim } }
    return Due {}
  }

  if facts.status is :outbound and facts.failed_attempts >= limits.max_attempts {
    return Due { action: :return_to_sender }
  }

  Due {}
}

// Says just when each action is due. Don't share any logic with `due`, or one slip would change
// both.
pub spec fn is_by_rule(
  action: Action?,
  look_at: [Name],
  facts: Facts,
  limits: Limits,
  now: Moment,
) -> Bool {
  is_open = facts.status is :outbound | :returning
  is_lost = now - facts.presumed_at >= limits.lost_after
    or (now - facts.proven_at >= limits.lost_after and look_at.is_empty())

  (is_sought(facts, limits, now) or look_at.is_empty())
    and (action == :search) == (not look_at.is_empty())
    and (action == :loss_claim) == (is_open and facts.payment is none and is_lost)
    and (action == :return_to_sender)
      == (facts.status is :outbound
        and (facts.payment is none or is_back_in_play(facts))
        and not is_missing(facts, limits, now)
        and facts.failed_attempts >= limits.max_attempts)
    and (action == :recovery)
      == (facts.payment is some(payment)
        and not payment.is_waived
        and (not is_open or facts.proven_at > payment.at))
}

// True if a search is due for as long as it has a place left.
pub spec fn is_sought(facts: Facts, limits: Limits, now: Moment) -> Bool {
  facts.status is :outbound | :returning
    and is_missing(facts, limits, now)
    and (is_back_in_play(facts)
      or (facts.payment is none and now - facts.presumed_at < limits.lost_after))
}

spec fn is_missing(facts: Facts, limits: Limits, now: Moment) -> Bool {
  now - facts.presumed_at >= limits.search_after or now - facts.proven_at >= limits.lost_after
}

spec fn is_back_in_play(facts: Facts) -> Bool {
  facts.payment is some(payment) and payment.is_waived and facts.proven_at > payment.at
}
