// Replays a history, and infers where each item is from the containers around it.
//
// A container's scan is stored once, and not copied to its contents. They find it by looking
// outward, so a full trailer costs no more to scan than an empty one.
//
// A stray is an item whose scan doesn't fit its container. It's taken out at once, and is then
// absent from that container until it goes back or its time runs out.

part proofs/tracker

import ./nesting { Nesting }
import ./rules { World }
import ./scans { Event, Item, Name, Scan, is_oldest_first, leeway }
import ./sightings { Sighting, is_together, passed_down }
import ./waitlist { Course, Waitlist }

// An item's number is its position in both `states` and `nesting`.
pub type Tracker {
  numbers: Map<Item, Size> = Map(),
  states: List<ItemState> = [],
  nesting: Nesting = Nesting(),
  waitlist: Waitlist = Waitlist(),
  last_visits: Map<Name, Moment>,  // when each place last scans a container, in the whole history
  time: ProofOnly<Moment>,  // the time whose scans are being applied
  pub readonly world: ProofOnly<World> = proof_only(World.new()),  // the same, as the rules put it
}
  claim are_numbered(@numbers, @states) and @nesting.containers.size == @states.size
  // Items are numbered in the order that the rules go through them.
  claim @world.sightings.keys().size == @states.size
    and every number, state in @states { @world.sightings.keys()[number] == state.direct.item }
  claim lists_contents(@states, @nesting.containers)
  claim every state in @states {
    every number in state.packed { number < @states.size }
  }
  claim mirrors(@world, @numbers, @states, @nesting.containers)
  claim @waitlist.is_below(@states.size) and @waitlist.leads_outward(@nesting.containers)
  claim every state in @states { state.is_sound(@last_visits) }
  // No match is missed: an absent item stays listed until a sighting that could match wakes it.
  claim every number, state in @states {
    @waitlist.woken.has(number) or state.is_listed(number, @waitlist, @last_visits, @time)
  }
  claim every number, state in @states { state.has_woken(number, @waitlist, @time) }

// All that the tracker keeps of one parcel or container.
type ItemState {
  direct: Sighting,              // the item's own last scan
  last_scan: read Scan,          // the same, in full
  packing: read Scan? = none,    // the last time that it was packed into something
  absence: Absence? = none,      // the container that it may still go back into
  tipped_out: Sighting? = none,  // the last time that the container it was in was emptied
  packed: List<Size> = [],       // what went in since it was last emptied, even if that has left
}

// An item was taken out of this container, because its scan at this time didn't fit. It goes back
// if the container is soon sighted on the same course.
data Absence { from: Size, since: Moment }

// `history` has to be in the order that `scans.history` gives.
pub fn Tracker.replay(history: [Scan]) -> Tracker {
  proved require is_oldest_first(history) and rules.is_in_turn(history)
  claim identical(result.world, World.of(history))

  var tracker = Tracker {
    last_visits: last_visits(history),
    time: proof_only(history.first()?.at else Moment.epoch()),
  }

  var start = 0, scanned = List<Size>()
  while start < history.size {
    invariant 0 <= start <= history.size and rules.is_between_moments(history, start)
    invariant identical(tracker.world, World.of(history[..start]))
    invariant scanned.is_empty() and (start == history.size or tracker.time == history[start].at)
    decreases history.size - start

    (up_to_packings, others) = first_moment(history[start..])
    end = start + up_to_packings.size + others.size
    proof rules.one_moment(history, start, end - others.size, end)
    tracker.replay_moment(history[start].at, up_to_packings, others, edit scanned)
    if history.get(end) is some(next) { tracker.wait_for_matches(next.at) }
    start = end
  }

  tracker
}

// Returns the scans that have the same time as the first: those up to the packings, and the others.
fn first_moment(history: [Scan]) -> ([Scan], [Scan]) {
  require not history.is_empty()

  time = history[0].at
  split = history.find_where(scan => scan.at != time or not is_before_first_look(scan.event))
    else history.size
  rest = history[split..]
  (history[..split], rest[..rest.find_where(scan => scan.at != time) else rest.size])
}

// True if the event is a packing, or counts before one in a tie.
fn is_before_first_look(event: Event) -> Bool {
  event is :seen | :unpacked(_) | :emptied | :packed(_)
}

// Takes all the scans of one time. `scanned` is empty before and after, and is only passed in so
// that its memory is reused.
fn Tracker.replay_moment(
  edit self,
  time: Moment,
  up_to_packings: [Scan],
  others: [Scan],
  edit scanned: List<Size>,
) {
  from up_to_packings, others

  proved require time == @time and scanned.is_empty() and @world.is_settled_before(time)
  proved require @is_ready_for(up_to_packings) and @is_ready_for(others)
  claim identical(@world, (old self).world.after_moment(time, up_to_packings, others))
  claim scanned.is_empty() and @world.is_as_of(time)

  proof rules.moment_is_sound(@world, time, up_to_packings, others)

  // A container that arrives and leaves at one time is sighted doing both, so there are two looks.
  @apply_each(up_to_packings, edit scanned)
  first_matches = @matched(time)
  @put_back(first_matches)
  @apply_each(others, edit scanned)

  // The second look can find more, unless nothing at all has changed since the first.
  if not (first_matches.is_empty() and others.is_empty()) { @put_back(@matched(time)) }

  // This waits for all the scans of one time. Otherwise a bag that arrives with its trailer would
  // be a stray whenever its scan happened to sort first.
  @take_out_strays(scanned)
  scanned.clear()
}

fn last_visits(history: [Scan]) -> Map<Name, Moment> {
  proved require is_oldest_first(history)
  claim every scan in history { is_foreseen(scan, result) }

  var visits = Map<Name, Moment>()
  for i, scan in history {
    invariant every earlier in history[..i] { is_foreseen(earlier, visits) }

    if scan.item is :container(_) or scan.event is :packed(_) | :unpacked(_) {
      visits[scan.place] = scan.at
    }
  }

  visits
}

// Returns the latest sighting that an item gets from its containers, if it gets any.
pub fn Tracker.inferred(self, item: Item) -> Sighting? {
  proved require @world.sightings.has(item)
  claim result == @world.inferred(item)

  @inferred_for(@number_of(item))
}

// Returns the containers that an item is presumed to be in, innermost first.
pub fn Tracker.containers_around(self, item: Item) -> List<Name> {
  proved require @world.sightings.has(item)
  claim result == @world.around(item)

  around = @nesting.around(@number_of(item))
  proof same_chain(self, @number_of(item), around)
  around.map(outer => copy @states[outer].direct.item.name())
}

fn Tracker.number_of(self, item: Item) -> Size {
  proved require @world.sightings.has(item)

  @numbers.get(item) else panic("only an item in the history is looked up")
}

fn Tracker.inferred_for(self, number: Size) -> Sighting? {
  require number < @states.size
  claim result == @world.inferred(@item(number))

  around = @nesting.around(number)
  var inferred = @states[around.last() else number].tipped_out
  for i, outer in reverse around {
    invariant inferred == @world.inferred(@item(if i == 0 { number } else { around[i - 1] }))

    inferred = passed_down(@states[outer].direct, inferred)
  }

  inferred
}

fn Tracker.apply_each(edit self, tied: [Scan], edit scanned: List<Size>) {
  from tied

  proved require @lists_scanned_at(@time, scanned) and @is_ready_for(tied)
  claim identical(@world, (old self).world.after_each(tied))
  claim @lists_scanned_at(@time, scanned)

  for scan in tied { @apply(scan, edit scanned) }
}

// Adds the items that the scan names to `scanned`.
fn Tracker.apply(edit self, scan: Scan, edit scanned: List<Size>) {
  from scan

  proved require @lists_scanned_at(scan.at, scanned)
  proved require scan.at == @time and is_foreseen(scan, @last_visits)
  claim identical(@world, (old self).world.after(scan))
  claim @lists_scanned_at(scan.at, scanned)

  number = @sight(scan, scan.item, edit scanned)
  match scan.event {
    :packed(into) => {
      container = @sight(scan, :container(into), edit scanned)
      @put_in(number, container)
      @note_packing(number, scan)
    }
    :unpacked(from) => {
      _ = @sight(scan, :container(from), edit scanned)
      is_late = @states[number].packing is some(packing) and scan.is_late_unpacking(packing)
      if not is_late { @take_out(number) }
    }
    :emptied => @tip_out(number, Sighting.of(scan))
    :delivered | :returned => @take_out(number)
    :seen | :departed(_) | :attempted | :sent_back => {}
  }
}

// Records a direct scan of `item`, adds its number to `scanned`, and returns that number.
fn Tracker.sight(edit self, scan: Scan, item: Item, edit scanned: List<Size>) -> Size {
  from scan

  proved require @lists_scanned_at(scan.at, scanned)
  proved require item is :parcel(_) or is_visited(@last_visits, scan.place, scan.at)
  claim identical(@world, (old self).world.seeing(scan, item))
  claim @lists_scanned_at(scan.at, scanned)
  claim @numbers.get(item) == result
  claim every other, number in old @numbers { @numbers.get(other) == number }

  proof rules.order_is_kept(@world, scan, item)
  @world = proof_only(@world.seeing(scan, item))
  direct = Sighting { ..Sighting.of(scan), item }
  if @numbers.get(item) is some(number) {
    @waitlist.wake(number, Course.of(direct), proof_only(@states.size))
    if not scan.repeats(@states[number].last_scan) { @states[number].absence = none }
    @states[number].direct = direct
    @states[number].last_scan = scan
    scanned.push(number)
    return number
  }

  number = @nesting.add()
  @numbers[item] = number
  @states.push(ItemState { direct, last_scan: scan })
  scanned.push(number)
  number
}

fn Tracker.put_in(edit self, number: Size, container: Size) {
  proved require number < @states.size and container < @states.size and number != container
  proved require @item(container) is :container(_)
  spec into = (old self).item(container).name()

  claim identical(@world, (old self).world.packing((old self).item(number), into))
  claim identical(@numbers, old @numbers)

  proof same_within(self, container, number)
  @world = proof_only(@world.packing(@item(number), into))

  // What's waiting for it now has other containers to wait for too.
  @waitlist.wake_all(number, proof_only(@states.size))
  @nesting.put_in(number, container)
  @states[number].absence = none
  @states[container].packed.push(number)
}

fn Tracker.note_packing(edit self, number: Size, scan: Scan) {
  from scan

  proved require @numbers.get(scan.item) == number
  claim identical(@world, (old self).world.noting_packing(scan))
  claim identical(@numbers, old @numbers)

  @world = proof_only(@world.noting_packing(scan))
  @states[number].packing = scan
}

fn Tracker.take_out(edit self, number: Size) {
  proved require number < @states.size
  claim identical(@world, (old self).world.taking_out((old self).item(number)))
  claim identical(@numbers, old @numbers)

  @world = proof_only(@world.taking_out(@item(number)))
  @nesting.take_out(number)
  @states[number].absence = none
}

fn Tracker.tip_out(edit self, container: Size, sighting: Sighting) {
  proved require @numbers.get(sighting.item) == container
  proved require @states[container].direct == sighting and sighting.item is :container(_)
  claim identical(@world, (old self).world.emptying(sighting))
  claim identical(@numbers, old @numbers)

  spec before = self
  packed = replace(edit @states[container].packed, [])
  for i, number in packed {
    invariant @states.size == before.states.size and @nesting.containers.size == @states.size
    invariant every each, state in @states {
      state.direct == before.states[each].direct
        and state.last_scan == before.states[each].last_scan
        and state.packing == before.states[each].packing
        and state.absence
          == (if before.states[each].absence?.from == container and packed[..i].has(each) {
            none
          } else {
            before.states[each].absence
          })
        and state.packed == (if each == container { [] } else { before.states[each].packed })
        and if before.nesting.containers[each] == container and packed[..i].has(each) {
          @nesting.containers[each] is none and state.tipped_out == sighting
        } else {
          @nesting.containers[each] == before.nesting.containers[each]
            and state.tipped_out == before.states[each].tipped_out
        }
    }

    if @states[number].absence?.from == container { @states[number].absence = none }
    if @nesting.containers[number] != container { continue }
    @nesting.take_out(number)
    @states[number].tipped_out = sighting
  }

  @world = proof_only(@world.emptying(sighting))
}

// An item that has turned up away from its container isn't in it after all.
fn Tracker.take_out_strays(edit self, scanned: [Size]) {
  proved require @lists_scanned_at(@time, scanned)
  proved require @world.is_as_of(@time) and @world.has_only_strays_at(@time)
  claim identical(@world, (old self).world.without_strays())

  spec before = self
  for i, number in scanned {
    invariant @world.lacks_strays_of(before.world)
    invariant every item: Item {
      @world.absences.get(item)
        == if @world.containers.has(item) == before.world.containers.has(item) {
          before.world.absences.get(item)
        } else {
          before.world.absence(item)
        }
    }

    invariant every done in scanned[..i] {
      not (before.world.is_stray(before.item(done)) and @world.containers.has(before.item(done)))
    }

    proof rules.strays_move_nothing(before.world, @world, @time, @item(number))
    proof rules.nothing_is_inferred_later(before.world, @time, @item(number))
    if @is_away(number) { @take_out_stray(number) }
  }

  prove every item: Item {
    @world.containers.get(item) == before.world.without_strays().containers.get(item)
      and @world.absences.get(item) == before.world.without_strays().absences.get(item)
  }

  @world = proof_only(before.world.without_strays())
}

fn Tracker.take_out_stray(edit self, number: Size) {
  proved require number < @states.size and @world.containers.has(@item(number))
  claim identical(@world, (old self).world.without_stray((old self).item(number)))
  claim identical(@numbers, old @numbers)

  from = @nesting.containers[number] else panic("a stray is in a container")
  @world = proof_only(@world.without_stray(@item(number)))
  @nesting.take_out(number)
  @states[number].absence = Absence { from, since: @states[number].direct.at }
  @waitlist.wake_item(number)
}

// True if an item is in a container, but its last scan disagrees with where that's presumed to be.
fn Tracker.is_away(self, number: Size) -> Bool {
  proved require number < @states.size
  claim result
    == (@world.containers.has(@item(number))
      and @world.inferred(@item(number)) is some(outer)
      and not rules.agrees(@states[number].direct, outer))

  container = @nesting.containers[number] else return false
  not is_together(@states[number].direct, @position(container))
}

// Returns the latest sighting of a container, by its own scans and by those of the ones around it.
fn Tracker.position(self, container: Size) -> Sighting {
  proved require container < @states.size
  claim result == @world.position(@item(container))

  passed_down(@states[container].direct, @inferred_for(container))
}

// Puts each item that has just been matched back in its container.
fn Tracker.put_back(edit self, matched: [Size]) {
  proved require @are_numbers_of(@world.matched(@time), matched)
  claim identical(@world, (old self).world.putting_back(@time))
  claim identical(@numbers, old @numbers)

  spec before = self
  spec items = @world.matched(@time)
  for i, number in matched {
    invariant identical(@world, before.world.going_back_in_turn(items[..i]))

    @go_back(number)
  }
}

fn Tracker.go_back(edit self, number: Size) {
  proved require number < @states.size
  claim identical(@world, (old self).world.going_back((old self).item(number)))
  claim identical(@numbers, old @numbers)

  absence = @states[number].absence else return
  proof same_within(self, absence.from, number)
  if not @nesting.holds(number, absence.from) { @put_in(number, absence.from) }
}

// Returns the items that are matched at `time`, in the order in which they go back.
fn Tracker.matched(self, time: Moment) -> List<Size> {
  proved require time == @time
  claim @are_numbers_of(@world.matched(time), result)

  // At most times nothing has been woken.
  if @waitlist.woken.is_empty() { return [] }

  var matched = List<Size>()
  for number in @waitlist.woken {
    invariant matched.all_distinct(each => each)
    invariant every each in matched {
      not _rest.has(each) and each < @states.size and @world.is_matched(@item(each), time)
    }

    invariant every each in @waitlist.woken {
      _rest.has(each) or matched.has(each) or not @world.is_matched(@item(each), time)
    }

    if @is_matched(number, time) { matched.push(number) }
  }

  matched.sort()
  prove matched.all_distinct(number => number)
  prove every number in matched {
    number < @states.size and @world.is_matched(@item(number), time)
  }

  prove every number in @waitlist.woken {
    matched.has(number) or not @world.is_matched(@item(number), time)
  }

  proof same_matches(self, matched)
  matched
}

fn Tracker.is_matched(self, number: Size, time: Moment) -> Bool {
  proved require number < @states.size
  claim result == @world.is_matched(@item(number), time)

  container = @states[number].awaited(time) else return false
  sighting = @position(container)
  sighting.at == time and Course.of(sighting) == Course.of(@states[number].direct)
}

// Returns the container that an item is absent from, unless `time` is too late to go back.
fn ItemState.awaited(self, time: Moment) -> Size? {
  absence = try @absence
  if time - absence.since <= leeway { absence.from } else { none }
}

// Moves on to a later time, and lists each woken item that may still go back.
fn Tracker.wait_for_matches(edit self, time: Moment) {
  proved require @world.is_as_of(@time) and @time < time
  claim @time == time

  spec before = self
  woken = @waitlist.take_woken()
  for number in woken {
    invariant @waitlist.is_below(@states.size) and @waitlist.leads_outward(@nesting.containers)
    invariant @waitlist.has_lists_of(before.waitlist)
    invariant every each in woken {
      _rest.has(each) or @states[each].is_listed(each, @waitlist, @last_visits, time)
    }

    state = @states[number]
    container = state.awaited(time) else continue

    // Most strays are at a door, where no container will come. Listing those would be a waste.
    if is_visited(@last_visits, state.direct.place, time) {
      @waitlist.add(number, container, Course.of(state.direct), @nesting)
    }
  }

  @time = proof_only(time)
}

// True if a container is scanned at this place, at `time` or later.
fn is_visited(last_visits: Map<Name, Moment>, place: Name, time: Moment) -> Bool {
  last_visits.get(place) is some(last) and last >= time
}
