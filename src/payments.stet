// Whether a parcel's loss claim has been paid, going by its records.

import ./records { Record }

// A payment that stands: it was made, and the money hasn't come back.
pub data Payment {
  at: Moment,
  is_waived: Bool,  // the carrier won't ask for the money back
}

// `recorded` is all of one parcel's records, in the order that `records.history` gives.
pub fn Payment.of(recorded: [Record]) -> Payment? {
  var payment: Payment? = none
  for record in recorded {
    match record.event {
      :searched => {}
      :paid => if payment is none { payment = Payment { at: record.at, is_waived: false } }
      :waived => if edit payment is some(paid) { paid.is_waived = true }
      :recovered => payment = none
    }
  }

  payment
}
