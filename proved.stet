// The rules that the library's users rely on, stated for all that they could upload.

import ./parcels { Limits, Record, Scan, Standing, standings }
import ./proved_records { is_searched_out, searches_are_heeded }
import ./src/progress
import ./src/proofs/backing { goes_by_own_scans }
import ./src/records
import ./src/scans { own_scans }

// The same scans and records give the same standings, in whatever order they were uploaded, and
// however often.
pub proof fn uploading_is_ignored(
  a: [Scan],
  b: [Scan],
  limits: Limits,
  now: Moment,
  a_recorded: [Record],
  b_recorded: [Record],
) {
  require every scan in a { b.has(scan) }
  require every scan in b { a.has(scan) }
  require every record in a_recorded { b_recorded.has(record) }
  require every record in b_recorded { a_recorded.has(record) }

  claim standings(a, limits, now, a_recorded) == standings(b, limits, now, b_recorded)

  scans.history_ignores_uploading(a, b, now)
  records.history_ignores_uploading(a_recorded, b_recorded, now)
}

// No parcel is reported twice.
pub proof fn one_standing_each(uploaded: [Scan], limits: Limits, now: Moment, recorded: [Record]) {
  claim standings(uploaded, limits, now, recorded).all_distinct(standing => standing.parcel)
}

// True if this is one of the parcel's own scans, and had been made by `now`.
pub spec fn is_own(scan: Scan, standing: Standing, now: Moment) -> Bool {
  scan.item == :parcel(standing.parcel) and scan.at <= now
}

// The proven place is that of the parcel's latest scan, and only a later scan can replace it as the
// presumed one.
pub proof fn direct_scan_outranks(
  uploaded: [Scan],
  limits: Limits,
  now: Moment,
  recorded: [Record],
  standing: Standing,
) {
  require standings(uploaded, limits, now, recorded).has(standing)

  claim any scan in uploaded {
    is_own(scan, standing, now)
      and standing.proven.at == scan.at
      and standing.proven.place == scan.place
  }

  claim every scan in uploaded {
    if is_own(scan, standing, now) {
      scan.at <= standing.proven.at
        and (standing.presumed == standing.proven or scan.at < standing.presumed.at)
    }
  }

  // The standing rests on the last of the parcel's scans in the history, which is its latest.
  goes_by_own_scans(uploaded, limits, now, recorded, standing)
  own = own_scans(scans.history(uploaded, now), standing.parcel)
  last = own[own.size - 1]

  // None of its other scans is later.
  prove every scan in uploaded {
    if is_own(scan, standing, now) { scan.at <= last.at }
  } by {
    scans.last_is_latest(uploaded, now, :parcel(standing.parcel), scan)
  }
}

// No other scan of the same time can hide that a parcel has left, unless it hands the parcel over.
pub proof fn departure_is_not_hidden(
  uploaded: [Scan],
  limits: Limits,
  now: Moment,
  recorded: [Record],
  standing: Standing,
  departure: Scan,
) {
  require standings(uploaded, limits, now, recorded).has(standing)
  require uploaded.has(departure) and is_own(departure, standing, now)
  require departure.event is :departed(_) and departure.at == standing.proven.at

  claim standing.proven.bound_for is not none or standing.status is :delivered | :returned

  scans.last_is_latest(uploaded, now, :parcel(standing.parcel), departure)
  own = own_scans(scans.history(uploaded, now), standing.parcel)
  prove parcels.is_backed_by(standing, own)
  prove own.last() is some(last) and last.event is :departed(_) | :delivered | :returned
}

// Nobody pays out for a parcel that was in their hands within the limit.
pub proof fn recent_parcel_is_not_lost(
  uploaded: [Scan],
  limits: Limits,
  now: Moment,
  recorded: [Record],
  standing: Standing,
  scan: Scan,
) {
  require standings(uploaded, limits, now, recorded).has(standing)
  require uploaded.has(scan) and is_own(scan, standing, now) and now - scan.at < limits.lost_after

  claim standing.due != :loss_claim

  direct_scan_outranks(uploaded, limits, now, recorded, standing)
}

// Nothing is due for a parcel that was handed over and hasn't been scanned since, except to get
// back what was paid for it.
pub proof fn handover_settles_it(
  uploaded: [Scan],
  limits: Limits,
  now: Moment,
  recorded: [Record],
  standing: Standing,
  handover: Scan,
) {
  require standings(uploaded, limits, now, recorded).has(standing)
  require uploaded.has(handover)
    and is_own(handover, standing, now)
    and handover.event is :delivered | :returned
  require every scan in uploaded {
    if is_own(scan, standing, now) { scan.at <= handover.at }
  }

  claim standing.due is none or (standing.due == :recovery and standing.payment is not none)

  scans.last_is_latest(uploaded, now, :parcel(standing.parcel), handover)
  goes_by_own_scans(uploaded, limits, now, recorded, standing)
  prove standing.status is :delivered | :returned
}

// True if `scan` only reads the label again, just after the handover or in the same place.
spec fn rereads(scan: Scan, handover: Scan) -> Bool {
  scan.event is :seen | :unpacked(_)
    and (scan.at - handover.at <= 10m or scan.place == handover.place)
}

// Nobody searches or pays out for a parcel that was handed over, however often it's read again.
pub proof fn rereads_leave_it_settled(
  uploaded: [Scan],
  limits: Limits,
  now: Moment,
  recorded: [Record],
  standing: Standing,
  handover: Scan,
) {
  require standings(uploaded, limits, now, recorded).has(standing)
  require uploaded.has(handover)
    and is_own(handover, standing, now)
    and handover.event is :delivered | :returned
  require every scan in uploaded {
    if is_own(scan, standing, now) and scan.at >= handover.at {
      scan == handover or rereads(scan, handover)
    }
  }

  claim standing.status == if handover.event is :delivered { :delivered } else { :returned }
  claim standing.due is none or (standing.due == :recovery and standing.payment is not none)

  own = own_scans(scans.history(uploaded, now), standing.parcel)
  goes_by_own_scans(uploaded, limits, now, recorded, standing)
  prove own.has(handover) and scans.is_oldest_first(own)
  if own.find_last_where(scan => scan == handover) is some(at) {
    prove every i in at + 1..own.size { rereads(own[i], handover) }
  }
}

// True if the parcel's delivery failed at each of these times, and each is more than 10 minutes
// after those before it.
spec fn are_separate_attempts(
  times: [Moment],
  uploaded: [Scan],
  standing: Standing,
  now: Moment,
) -> Bool {
  times.strictly_sorted((a, b) => b - a > 10m) and every time in times {
    any scan in uploaded { is_attempt(scan, standing, now) and scan.at == time }
  }
}

// True if each of the parcel's failed attempts was within 10 minutes after one of these times.
spec fn covers_attempts(
  times: [Moment],
  uploaded: [Scan],
  standing: Standing,
  now: Moment,
) -> Bool {
  every scan in uploaded {
    not is_attempt(scan, standing, now) or any time in times { 0s <= scan.at - time <= 10m }
  }
}

spec fn is_attempt(scan: Scan, standing: Standing, now: Moment) -> Bool {
  is_own(scan, standing, now) and scan.event is :attempted
}

// A recipient gets every attempt that they were promised, however often one was read or uploaded.
pub proof fn no_early_return(
  uploaded: [Scan],
  limits: Limits,
  now: Moment,
  recorded: [Record],
  standing: Standing,
) {
  require standings(uploaded, limits, now, recorded).has(standing)
    and standing.due == :return_to_sender

  claim any times: [Moment] {
    times.size >= limits.max_attempts and are_separate_attempts(times, uploaded, standing, now)
  }

  // The times are those of the attempts that were counted.
  goes_by_own_scans(uploaded, limits, now, recorded, standing)
  counted_attempts(uploaded, now, standing)
}

// Each visit to the door counts once, however many scans report it.
pub proof fn attempts_are_counted(
  uploaded: [Scan],
  limits: Limits,
  now: Moment,
  recorded: [Record],
  standing: Standing,
  times: [Moment],
) {
  require standings(uploaded, limits, now, recorded).has(standing)

  // Separate attempts are all counted, and a return falls due unless the parcel is silent, paid
  // for or no longer outbound.
  claim if are_separate_attempts(times, uploaded, standing, now) {
    standing.failed_attempts >= times.size
      and if times.size >= limits.max_attempts
          and standing.status is :outbound
          and standing.payment is none
          and now - standing.presumed.at < limits.search_after
          and now - standing.proven.at < limits.lost_after {
            standing.due == :return_to_sender
          }
  }

  // If these times account for every attempt, no more are counted.
  claim if covers_attempts(times, uploaded, standing, now) {
    standing.failed_attempts <= times.size
      and if times.size < limits.max_attempts { standing.due != :return_to_sender }
  }

  goes_by_own_scans(uploaded, limits, now, recorded, standing)
  own = own_scans(scans.history(uploaded, now), standing.parcel)
  counted = progress.attempt_times(own)
  counted_attempts(uploaded, now, standing)
  if are_separate_attempts(times, uploaded, standing, now) { one_in_each_span(times, counted) }
  if covers_attempts(times, uploaded, standing, now) { one_in_each_span(counted, times) }
}

proof fn counted_attempts(uploaded: [Scan], now: Moment, standing: Standing) {
  spec own = own_scans(scans.history(uploaded, now), standing.parcel)

  claim are_separate_attempts(progress.attempt_times(own), uploaded, standing, now)
  claim covers_attempts(progress.attempt_times(own), uploaded, standing, now)

  progress.attempts_are_covered(own)
}

// No span of 10 minutes has room for two separate times.
proof fn one_in_each_span(times: [Moment], starts: [Moment]) {
  require times.strictly_sorted((a, b) => b - a > 10m)
  require every time in times {
    any start in starts { 0s <= time - start <= 10m }
  }

  claim times.size <= starts.size

  pigeonhole(
    times,
    time => starts.first_where(start => 0s <= time - start <= 10m) else time,
    starts,
  )
}

// A parcel is only ever presumed where something was really scanned, and never in the future.
pub proof fn nothing_is_made_up(
  uploaded: [Scan],
  limits: Limits,
  now: Moment,
  recorded: [Record],
  standing: Standing,
) {
  require standings(uploaded, limits, now, recorded).has(standing)

  claim any scan in uploaded {
    scan.at <= now and scan.at == standing.presumed.at and scan.place == standing.presumed.place
  }
}

// A parcel that was never handed over can't wait unnoticed past a limit, unless it's paid for.
pub proof fn silence_is_noticed(
  uploaded: [Scan],
  limits: Limits,
  now: Moment,
  recorded: [Record],
  standing: Standing,
) {
  require standings(uploaded, limits, now, recorded).has(standing)
  require every scan in uploaded {
    not (is_own(scan, standing, now) and scan.event is :delivered | :returned)
  }

  require standing.payment is none

  claim if now - standing.presumed.at >= limits.search_after {
    standing.due is some(:search | :loss_claim)
      or is_searched_out(standing, uploaded, recorded, limits, now)
  }

  claim if now - standing.presumed.at >= limits.lost_after { standing.due == :loss_claim }

  goes_by_own_scans(uploaded, limits, now, recorded, standing)
  searches_are_heeded(uploaded, limits, now, recorded, standing)
}

// No container's scans can hide a missing parcel for longer than the limit for a loss.
pub proof fn own_silence_is_noticed(
  uploaded: [Scan],
  limits: Limits,
  now: Moment,
  recorded: [Record],
  standing: Standing,
) {
  require standings(uploaded, limits, now, recorded).has(standing)
  require standing.status is :outbound | :returning and standing.payment is none
  require every scan in uploaded {
    if is_own(scan, standing, now) { now - scan.at >= limits.lost_after }
  }

  claim standing.due is some(:search | :loss_claim)

  direct_scan_outranks(uploaded, limits, now, recorded, standing)
}

// True if `scan` shows that the carrier had the parcel after its supposed handover.
spec fn turns_up_after(scan: Scan, handover: Scan) -> Bool {
  scan.item == handover.item
    and scan.at > handover.at
    and ((scan.place != handover.place and scan.at - handover.at > 10m)
      or scan.event is :packed(_) | :departed(_) | :attempted | :sent_back)
}

// A parcel that has turned up after each of its handovers is the carrier's again, so it can't wait
// unnoticed either.
pub proof fn turning_up_reopens(
  uploaded: [Scan],
  limits: Limits,
  now: Moment,
  recorded: [Record],
  standing: Standing,
) {
  require standings(uploaded, limits, now, recorded).has(standing)
  require every handover in uploaded {
    if is_own(handover, standing, now) and handover.event is :delivered | :returned {
      any scan in uploaded { scan.at <= now and turns_up_after(scan, handover) }
    }
  }

  claim standing.status is :outbound | :returning
  claim if standing.payment is none and now - standing.presumed.at >= limits.search_after {
    standing.due is some(:search | :loss_claim)
      or is_searched_out(standing, uploaded, recorded, limits, now)
  }

  claim if standing.payment is none and now - standing.presumed.at >= limits.lost_after {
    standing.due == :loss_claim
  }

  searches_are_heeded(uploaded, limits, now, recorded, standing)
  own = own_scans(scans.history(uploaded, now), standing.parcel)
  goes_by_own_scans(uploaded, limits, now, recorded, standing)
  prove scans.is_oldest_first(own)
  if own.find_last_where(scan => scan.event is :sent_back | :delivered | :returned) is some(last)
      and own[last].event is :delivered | :returned {
    prove uploaded.any(scan => scan.at <= now and turns_up_after(scan, own[last]))
    if uploaded.first_where(scan => scan.at <= now and turns_up_after(scan, own[last]))
        is some(later) {
      prove own.has(later)
    }
  }
}

// A parcel is outbound until one of its own scans says otherwise.
pub proof fn starts_outbound(
  uploaded: [Scan],
  limits: Limits,
  now: Moment,
  recorded: [Record],
  standing: Standing,
) {
  require standings(uploaded, limits, now, recorded).has(standing)
  require every scan in uploaded {
    not (is_own(scan, standing, now) and scan.event is :sent_back | :delivered | :returned)
  }

  claim standing.status is :outbound

  goes_by_own_scans(uploaded, limits, now, recorded, standing)
}
