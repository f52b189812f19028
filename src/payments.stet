// Whether a parcel's loss claim has been paid, going by its records.

import ./records { Record, is_in_order }

// A payment that stands: it was made, and the money hasn't come back.
pub data Payment {
  at: Moment,
  is_waived: Bool,  // the carrier won't ask for the money back
}

// True if the record is a payment, and is later than every recovery.
pub spec fn is_unrecovered(record: Record, recorded: [Record]) -> Bool {
  record.event is :paid
    and every other in recorded { other.event is not :recovered or other.at < record.at }
}

// The payment that stands is the first unrecovered one. This doesn't depend on the records' order.
pub spec fn is_by_rule(payment: Payment?, recorded: [Record]) -> Bool {
  paid = payment else return every record in recorded { not is_unrecovered(record, recorded) }
  (any record in recorded { is_unrecovered(record, recorded) and record.at == paid.at })
    and (every record in recorded { not is_unrecovered(record, recorded) or record.at >= paid.at })
    and paid.is_waived
      == any record in recorded { record.event is :waived and record.at >= paid.at }
}

// `recorded` is all of one parcel's records, in the order that `records.history` gives.
pub fn Payment.of(recorded: [Record]) -> Payment? {
  proved require is_in_order(recorded)
  claim is_by_rule(result, recorded)

  var payment: Payment? = none
  for record in recorded {
    match record.event {
      :searched => {}
      :paid => if payment is none { payment = Payment { at: record.at, is_waived: false } }
      :waived => if edit payment is some(paid) { paid.is_waived = true }
      :recovered => payment = none
    }
  }

  payment
}
