// The carrier's limits, and what they make due.

import ./progress { Status }

pub data Limits {
  search_after: Duration,  // how long a parcel may be silent before it's searched for
  lost_after: Duration,    // how long it may be silent before it's declared lost
  max_attempts: Int,       // how many deliveries may fail before it's sent back
}
  where search_after > 0s, "the limit for a search has to be more than 0",
    lost_after > search_after, "the limit for a loss has to be longer than the one for a search",
    max_attempts >= 1, "there has to be at least one attempt"

pub type Action = search | return_to_sender | loss_claim

// A parcel has to be found before it can be sent back, so silence comes first.
pub fn due(status: Status, silence: Duration, failed_attempts: Int, limits: Limits) -> Action? {
  spec is_open = status is :outbound | :returning

  claim (result == :loss_claim) == (is_open and silence >= limits.lost_after)
  claim (result == :search) == (is_open and limits.search_after <= silence < limits.lost_after)
  claim (result == :return_to_sender)
    == (status is :outbound
      and silence < limits.search_after
      and failed_attempts >= limits.max_attempts)

  if status.is_closed { return none }
  if silence >= limits.lost_after { return :loss_claim }
  if silence >= limits.search_after { return :search }
  if status is :outbound and failed_attempts >= limits.max_attempts { return :return_to_sender }
  none
}
