// Compares the library with a slow, plain model, on random histories that are full of ties, repeats
// and contradictions. The model copies each container's scan to its contents, which the library
// never does, and it calls none of the library's code.

import parcels { Action, Event, Item, Limits, Name, Payment, Record, RecordEvent, Scan, Sighting }
import parcels { Standing, Status, standings }
import random
import ./helpers { hour, item_named, scan_at }

// Scans are a whole number of ticks apart. A short tick puts many of them within 10 minutes.
fn limits_for(tick: Duration) -> Limits {
  Limits { search_after: 3 * tick, lost_after: 6 * tick, max_attempts: 2 }
}

// The scan that took a thing out of this container, while it may still go back.
data Fall { scan: Scan, container: Name }

data Thing {
  own: Sighting,
  position: Sighting,
  last_scan: Scan,
  container: Name? = none,
  packing: Scan? = none,
  fall: Fall? = none,
  status: Status = :outbound,
  handover: Scan? = none,
  attempt_times: List<Moment> = [],
  trail: List<Name> = [],  // the place of each of its scans, latest first
  doorsteps: List<Name> = [],
  searches: List<Record> = [],
  payment: Payment? = none,
}

data World { things: Map<Item, Thing> = Map() }

fn World.thing(self, item: Item) -> edit Thing { @things.get(item) else panic("it was scanned") }

fn World.contents(self, item: Item) -> List<Item> {
  :container(name) = item else return []
  @things.keys().filter(each => @thing(each).container == name)
}

fn World.around(self, item: Item) -> List<Name> {
  name = @thing(item).container else return []
  outer: List<Name> = [name]
  outer + @around(:container(name))
}

fn World.see(edit self, scan: Scan, item: Item, bound_for: Name?) {
  sighting = Sighting { at: scan.at, place: scan.place, bound_for, item }
  edit thing =
    @things.get_or_insert(item, Thing { own: sighting, position: sighting, last_scan: scan })
  thing.last_scan = scan
  thing.trail.insert(0, scan.place)
  if scan.event is :attempted { thing.doorsteps.push(scan.place) }
  if thing.fall is some(fall) and fall.scan != (Scan { ..scan, at: fall.scan.at }) {
    thing.fall = none
  }

  thing.own = sighting
  thing.position = sighting
}

fn World.note_status(edit self, scan: Scan) {
  edit thing = @things.get(scan.item) else return
  if scan.event is :delivered | :returned { thing.handover = scan }
  handover = thing.handover else return
  is_reread = scan.event is :seen | :unpacked(_)
    and (scan.at <= handover.at + 10m or scan.place == handover.place)
  if not is_reread and thing.status is :delivered { thing.status = :outbound }
  if not is_reread and thing.status is :returned { thing.status = :returning }
}

// True if the scan is an unpacking, and the thing has just been packed there into something else.
fn Thing.was_just_moved(self, scan: Scan) -> Bool {
  :unpacked(from) = scan.event else return false
  packing = @packing else return false
  packing.event != :packed(from) and packing.place == scan.place and scan.at <= packing.at + 10m
}

fn World.apply(edit self, scan: Scan) {
  @see(scan, scan.item, if scan.event is :departed(to) { to } else { none })
  @note_status(scan)
  if scan.event is :packed(name) | :unpacked(name) { @see(scan, :container(name), none) }
  if scan.event is :unpacked(_) | :delivered | :returned
      and not @thing(scan.item).was_just_moved(scan) {
    @thing(scan.item).container = none
    @thing(scan.item).fall = none
  }

  for _, edit thing in @things {
    if scan.event is :emptied and thing.fall?.container == scan.item.name() { thing.fall = none }
  }

  match scan.event {
    :packed(into) => {
      @thing(scan.item).fall = none
      @thing(scan.item).packing = scan
      if scan.item is :container(name) and @around(:container(into)).has(name) {
        @thing(:container(into)).container = none
      }

      @thing(scan.item).container = into
    }
    :emptied => for item in @contents(scan.item) {
      emptying = copy @thing(scan.item).own
      @thing(item).container = none
      if @thing(item).own.at < scan.at { @thing(item).position = emptying }
    }
    :attempted => if @thing(scan.item).attempt_times.all(time => time + 10m < scan.at) {
      @thing(scan.item).attempt_times.push(scan.at)
    }
    :sent_back => @thing(scan.item).status = :returning
    :delivered => @thing(scan.item).status = :delivered
    :returned => @thing(scan.item).status = :returned
    :seen | :unpacked(_) | :departed(_) => {}
  }
}

fn Thing.fall_out(edit self) {
  container = @container.take() else panic("it was inside one")
  @fall = Fall { scan: @last_scan, container }
}

// Works inward from a container, once all the scans made at `time` are in.
fn World.pass_down(edit self, container: Item, time: Moment) {
  outer = copy @thing(container).position
  for item in @contents(container) {
    edit thing = @thing(item)
    if thing.own.at < time {
      if outer.at == time { thing.position = outer }
    } else if outer.bound_for is none {
      if thing.own.place != outer.place or thing.own.bound_for is not none { thing.fall_out() }
    } else {
      left_together = outer.at == time
        and thing.own.place == outer.place
        and (thing.own.bound_for else outer.bound_for) == outer.bound_for
      left_just_after = time <= outer.at + 10m
        and thing.own.place == outer.place
        and thing.own.bound_for == outer.bound_for
      if left_together { thing.position = outer } else if not left_just_after { thing.fall_out() }
    }

    @pass_down(item, time)
  }
}

fn World.settle(edit self, time: Moment) {
  for item in @things.keys().filter(each => @thing(each).container is none) {
    @pass_down(item, time)
  }
}

// Looks at everything that has fallen out, to see whether its container has just caught up with it.
fn World.put_back(edit self, time: Moment) {
  var settled = copy self
  settled.settle(time)
  for item in @things.keys() {
    fall = @thing(item).fall else continue
    container = Item.container(fall.container)
    sighting = settled.thing(container).position
    to: Name? = if fall.scan.event is :departed(place) { place } else { none }
    if sighting.at != time or time > fall.scan.at + 10m { continue }
    if sighting.place != fall.scan.place or sighting.bound_for != to { continue }
    if item is :container(name) and @around(container).has(name) { continue }
    @thing(item).container = fall.container
    @thing(item).fall = none
  }
}

fn tie_order(scan: Scan) -> (Int, Int, Text, Text, Text) {
  (turn, other): (Int, Text) = match scan.event {
    :seen => (0, "")
    :unpacked(from) => (1, from)
    :emptied => (2, "")
    :packed(into) => (3, into)
    :attempted => (4, "")
    :sent_back => (5, "")
    :departed(to) => (6, to)
    :delivered => (7, "")
    :returned => (8, "")
  }

  match scan.item {
    :container(name) => (turn, 0, name, scan.place, other)
    :parcel(name) => (turn, 1, name, scan.place, other)
  }
}

fn Thing.presumed(self) -> Sighting {
  if @position.at == @own.at { @own } else { @position }
}

fn Thing.is_missing(self, limits: Limits, time: Moment) -> Bool {
  @position.at + limits.search_after <= time or @own.at + limits.lost_after <= time
}

fn Thing.places_left(self, limits: Limits) -> List<Name> {
  named: List<Name?> = [@presumed().bound_for, @presumed().place, @own.bound_for, @own.place]
  var places = named.filter_map(place => copy place)
  if @doorsteps.has(@own.place) {
    places.extend(@trail.filter(place => not @doorsteps.has(place)).first_items(1))
  }

  if not places.all(place => @doorsteps.has(place)) {
    places.retain(place => not @doorsteps.has(place))
  }

  places = Set.of(places).keys()
  for search in @searches {
    if @is_missing(limits, search.at) { places.retain(place => place != search.place) }
  }

  places
}

// The payment that stands is the first one that's later than every recovery.
fn model_payment(recorded: [Record]) -> Payment? {
  unrecovered = recorded.filter(paid => {
    paid.event is :paid
      and not recorded.any(each => each.event is :recovered and each.at >= paid.at)
  })

  at = try unrecovered.map(paid => paid.at).min()
  Payment { at, is_waived: recorded.any(each => each.event is :waived and each.at >= at) }
}

fn Thing.due_return(self) -> Action? {
  if @status is :outbound and @attempt_times.size >= 2 { :return_to_sender } else { none }
}

fn model_due(thing: Thing, limits: Limits, now: Moment) -> Action? {
  if thing.payment is some(payment) {
    if payment.is_waived {
      if thing.own.at <= payment.at or thing.status is :delivered | :returned { return none }
      if not thing.is_missing(limits, now) { return thing.due_return() }
      return if thing.places_left(limits).size > 0 { :search } else { none }
    }

    if thing.status is :delivered | :returned { return :recovery }
    return if thing.own.at > payment.at { :recovery } else { none }
  }

  if thing.status is :delivered | :returned { return none }
  if thing.position.at + limits.lost_after <= now { return :loss_claim }
  if thing.is_missing(limits, now) {
    if thing.places_left(limits).size > 0 { return :search }
    return if thing.own.at + limits.lost_after <= now { :loss_claim } else { none }
  }

  thing.due_return()
}

fn model_standings(
  scans: [Scan],
  recorded: [Record],
  tick: Duration,
  ticks: Int,
) -> List<Standing> {
  var world = World {}
  for n in 0..=ticks {
    time = hour(0) + n * tick
    tied = scans.filter(each => each.at == time).sorted_by(tie_order)
    up_to_packings = tied.count(each => tie_order(each).0 <= 3)
    for scan in tied[..up_to_packings] { world.apply(scan) }
    world.put_back(time)
    for scan in tied[up_to_packings..] { world.apply(scan) }
    world.put_back(time)
    world.settle(time)
  }

  limits = limits_for(tick)
  now = hour(0) + ticks * tick
  var all = List<Standing>()
  for name in parcel_names {
    var thing = copy world.things.get(:parcel(name)) else continue
    its_records = recorded.filter(each => each.parcel == name and each.at <= now)
    thing.searches = its_records.filter(each => each.event is :searched)
    thing.payment = model_payment(its_records)
    due = model_due(thing, limits, now)
    all.push(Standing {
      parcel: name,
      status: thing.status,
      proven: thing.own,
      presumed: thing.presumed(),
      inside: world.around(:parcel(name)),
      failed_attempts: thing.attempt_times.size,
      due,
      look_at: if due == :search { thing.places_left(limits) } else { [] },
      payment: thing.payment,
    })
  }

  all
}

const parcel_names: List<Name> = ["P1", "P2", "P3"]
const container_names: List<Name> = ["P1", "bag", "cage", "trailer"]

fn pick(edit rng: random.Rng, names: [Name]) -> Name { names[rng.below(names.size)] }

fn random_event(edit rng: random.Rng) -> Event {
  match rng.below(20) {
    0..=7 => :packed(pick(edit rng, container_names))
    8..=10 => :seen
    11..=12 => :departed(pick(edit rng, ["York", "Hull"]))
    13 => :unpacked(pick(edit rng, container_names))
    14 => :emptied
    15..=16 => :attempted
    17 => :sent_back
    18 => :delivered
    else => :returned
  }
}

// Most scans are in one place, or few containers would keep their contents for long.
fn random_scans(edit rng: random.Rng, tick: Duration, ticks: Int) -> List<Scan> {
  var scans = List<Scan>()
  for _ in 0..rng.below(40) {
    item: Item = if rng.below(3) == 0 {
      :parcel(pick(edit rng, parcel_names))
    } else {
      :container(pick(edit rng, container_names))
    }

    place = pick(edit rng, ["Leeds", "Leeds", "Leeds", "York"])
    at = hour(0) + rng.below(ticks) * tick
    scans.push(Scan(at, place, item, random_event(edit rng)) catch _ { continue })
  }

  scans
}

// Records go on after the last scan, since most searches only fall due then.
fn random_records(edit rng: random.Rng, tick: Duration, ticks: Int) -> List<Record> {
  var recorded = List<Record>()
  for _ in 0..rng.below(60) {
    recorded.push(Record {
      at: hour(0) + rng.below(ticks + 6) * tick,
      place: pick(edit rng, ["Leeds", "Leeds", "York", "Hull"]),
      parcel: pick(edit rng, parcel_names),
      event: if rng.below(3) == 0 { RecordEvent.all[rng.below(4)] } else { :searched },
    })
  }

  recorded
}

test "the standings agree with the model's at every tick" (seed: u64) {
  var rng = random.new(seed)
  ticks = 1 + rng.below(12)
  for tick in [1h, 5m, 3m] {
    scans = random_scans(edit rng, tick, ticks)
    recorded = random_records(edit rng, tick, ticks)
    for n in 0..ticks + 6 {
      now = hour(0) + n * tick
      expect standings(scans, limits_for(tick), now) == model_standings(scans, [], tick, n)
      expect standings(scans, limits_for(tick), now, recorded)
        == model_standings(scans, recorded, tick, n)
    }
  }
}

// Only a few scans, in many places, leave a parcel with both doorsteps and depots.
test "the places to look at agree with the model's, after failed deliveries" (seed: u64) {
  var rng = random.new(seed), scans = List<Scan>()
  places: List<Name> = ["Leeds", "York", "Hull", "1 High St", "3 High St"]
  for _ in 0..rng.below(16) {
    item: Item = if rng.below(4) == 0 {
      :container("van")
    } else {
      :parcel(pick(edit rng, ["P1", "P2"]))
    }

    events: List<Event> = [:seen, :packed("van"), :departed(pick(edit rng, places)), :attempted]
    event = events[rng.below(events.size)]
    scans.push(Scan(hour(rng.below(5)), pick(edit rng, places), item, event) catch _ { continue })
  }

  recorded = random_records(edit rng, 1h, 5).filter(record => record.event is :searched)
  for n in 0..11 {
    expect standings(scans, limits_for(1h), hour(n)) == model_standings(scans, [], 1h, n)
    expect standings(scans, limits_for(1h), hour(n), recorded)
      == model_standings(scans, recorded, 1h, n)
  }
}

test "shuffling and repeating the uploads changes nothing" (seed: u64) {
  var rng = random.new(seed)
  for tick in [1h, 5m] {
    scans = random_scans(edit rng, tick, 4)
    var again = scans + scans[..scans.size / 2]
    rng.shuffle(edit again)
    recorded = random_records(edit rng, tick, 4)
    var recorded_again = recorded + recorded[..recorded.size / 2]
    rng.shuffle(edit recorded_again)
    now = hour(0) + 5 * tick
    expect standings(again, limits_for(tick), now) == standings(scans, limits_for(tick), now)
    expect standings(again, limits_for(tick), now, recorded_again)
      == standings(scans, limits_for(tick), now, recorded)
  }
}

// A loaded trailer, and then a few scans within minutes of each other. Items often fall out, and
// are often matched at a time that has other scans. Each item's name ends with `suffix`.
fn close_calls(edit rng: random.Rng, suffix: Str) -> List<Scan> {
  names: List<Name> = ["P1{suffix}", "bag{suffix}", "cage{suffix}", "trailer{suffix}"]
  var scans = List<Scan>()
  for i in 0..3 {
    scans.push(scan_at(hour(0), "Leeds", names[i], :packed(names[i + 1])))
  }

  for _ in 0..rng.below(16) {
    event: Event = match rng.below(12) {
      0..=4 => :seen
      5 => :unpacked(pick(edit rng, names[1..]))
      6..=7 => :packed(pick(edit rng, names[1..]))
      8 => :departed("Hull")
      9 => :attempted
      10 => :sent_back
      else => [Event.emptied, :delivered, :returned][rng.below(3)]
    }

    at = hour(0) + (1 + rng.below(4)) * 5m
    place = pick(edit rng, ["York", "York", "York", "Leeds"])
    scans.push(Scan(at, place, item_named(pick(edit rng, names)), event) catch _ { continue })
  }

  scans
}

test "the standings agree with the model's, after close calls" (seed: u64) {
  var rng = random.new(seed)
  for _ in 0..10 {
    scans = close_calls(edit rng, "")
    for n in 1..=4 {
      expect standings(scans, limits_for(5m), hour(0) + n * 5m) == model_standings(scans, [], 5m, n)
    }
  }
}

test "feeds with no item in common give the same standings together as apart" (seed: u64) {
  var rng = random.new(seed)
  limits = limits_for(5m)
  for _ in 0..50 {
    ours = close_calls(edit rng, "")
    theirs = close_calls(edit rng, "b")
    our_records = random_records(edit rng, 5m, 4).filter(record => record.parcel == "P1")
    their_records = random_records(edit rng, 5m, 4)
      .filter(record => record.parcel == "P2")
      .map(record => Record { ..record, parcel: "P1b" })
    for now in [hour(0) + 20m, hour(0) + 40m] {
      expect standings(ours + theirs, limits, now, our_records + their_records)
        == standings(ours, limits, now, our_records) + standings(theirs, limits, now, their_records)
    }
  }
}
