// Replays a history, and infers where each item is from the containers around it.
//
// A container's scan is stored once, and not copied to its contents. They find it by looking
// outward, so a full trailer costs no more to scan than an empty one.

part proofs/tracker

import ./nesting { Nesting }
import ./rules { World }
import ./scans { Item, Name, Scan, is_oldest_first }
import ./sightings { Sighting, is_together, passed_down }

// An item's number is its position in both `records` and `nesting`.
pub type Tracker {
  numbers: Map<Item, Size> = Map(),
  records: List<Record> = [],
  nesting: Nesting = Nesting(),
  pub readonly world: ProofOnly<World> = proof_only(World.new()),  // the same, as the rules put it
}
  claim are_numbered(@numbers, @records) and @nesting.containers.size == @records.size
  claim lists_contents(@records, @nesting.containers)
  claim every record in @records {
    every number in record.packed { number < @records.size }
  }
  claim mirrors(@world, @numbers, @records, @nesting.containers)

type Record {
  direct: Sighting,              // the item's own last scan
  tipped_out: Sighting? = none,  // the last time that the container it was in was emptied
  packed: List<Size> = [],       // what went in since it was last emptied, even if that has left
}

// `history` has to be in the order that `scans.history` gives.
pub fn Tracker.replay(history: [Scan]) -> Tracker {
  proved require is_oldest_first(history)
  claim identical(result.world, World.of(history))

  var tracker = Tracker {}, scanned = List<Size>()
  for i, scan in history {
    invariant identical(tracker.world, world_before(history, i))
    invariant if is_amid_moment(history, i) {
      tracker.lists_scanned_at(history[i].at, scanned)
    } else {
      scanned.is_empty()
    }

    proof next_world(history, i)
    tracker.apply(scan, edit scanned)

    // This waits for all the scans of one time. Otherwise a bag that arrives with its trailer would
    // be a stray whenever its scan happened to sort first.
    if history.get(i + 1)?.at == scan.at { continue }
    tracker.take_out_strays(scanned, proof_only(scan.at))
    scanned.clear()
  }

  tracker
}

// Returns the latest sighting that an item gets from its containers, if it gets any.
pub fn Tracker.inferred(self, item: Item) -> Sighting? {
  proved require @world.sightings.has(item)
  claim result == @world.inferred(item)

  @inferred_for(@number_of(item))
}

// Returns the containers that an item is presumed to be in, innermost first.
pub fn Tracker.containers_around(self, item: Item) -> List<Name> {
  proved require @world.sightings.has(item)
  claim result == @world.around(item)

  around = @nesting.around(@number_of(item))
  proof same_chain(self, @number_of(item), around)
  around.map(outer => copy @records[outer].direct.item.name())
}

fn Tracker.number_of(self, item: Item) -> Size {
  proved require @world.sightings.has(item)

  @numbers.get(item) else panic("only an item in the history is looked up")
}

fn Tracker.inferred_for(self, number: Size) -> Sighting? {
  require number < @records.size
  claim result == @world.inferred(@item(number))

  around = @nesting.around(number)
  var inferred = @records[around.last() else number].tipped_out
  for i, outer in reverse around {
    invariant inferred == @world.inferred(@item(if i == 0 { number } else { around[i - 1] }))

    inferred = passed_down(@records[outer].direct, inferred)
  }

  inferred
}

// Adds the items that the scan names to `scanned`.
fn Tracker.apply(edit self, scan: Scan, edit scanned: List<Size>) {
  proved require @lists_scanned_at(scan.at, scanned)
  claim identical(@world, (old self).world.after(scan))
  claim @lists_scanned_at(scan.at, scanned)

  number = @sight(Sighting.of(scan), edit scanned)
  match scan.event {
    :packed(into) => {
      container = @sight(Sighting { ..Sighting.of(scan), item: :container(into) }, edit scanned)
      @put_in(number, container)
    }
    :unpacked(from) => {
      _ = @sight(Sighting { ..Sighting.of(scan), item: :container(from) }, edit scanned)
      @take_out(number)
    }
    :emptied => @tip_out(number, Sighting.of(scan))
    :delivered | :returned => @take_out(number)
    :seen | :departed(_) | :attempted | :sent_back => {}
  }
}

// Records a direct scan, adds the number of its item to `scanned`, and returns that number.
fn Tracker.sight(edit self, take sighting: Sighting, edit scanned: List<Size>) -> Size {
  proved require @lists_scanned_at(sighting.at, scanned)
  claim identical(@world, (old self).world.seeing(old sighting))
  claim @lists_scanned_at((old sighting).at, scanned)
  claim @numbers.get((old sighting).item) == result
  claim every item, number in old @numbers { @numbers.get(item) == number }

  @world = proof_only(@world.seeing(sighting))
  if @numbers.get(sighting.item) is some(number) {
    @records[number].direct = sighting
    scanned.push(number)
    return number
  }

  number = @nesting.add()
  @numbers[sighting.item] = number
  @records.push(Record { direct: sighting })
  scanned.push(number)
  number
}

fn Tracker.put_in(edit self, number: Size, container: Size) {
  proved require number < @records.size and container < @records.size and number != container
  proved require @item(container) is :container(_)
  spec into = (old self).item(container).name()

  claim identical(@world, (old self).world.packing((old self).item(number), into))
  claim identical(@numbers, old @numbers)

  proof same_within(self, container, number)
  @world = proof_only(@world.packing(@item(number), into))
  @nesting.put_in(number, container)
  @records[container].packed.push(number)
}

fn Tracker.take_out(edit self, number: Size) {
  proved require number < @records.size
  claim identical(@world, (old self).world.taking_out((old self).item(number)))
  claim identical(@numbers, old @numbers) and identical(@records, old @records)

  @world = proof_only(@world.taking_out(@item(number)))
  @nesting.take_out(number)
}

fn Tracker.tip_out(edit self, container: Size, sighting: Sighting) {
  proved require @numbers.get(sighting.item) == container
  claim identical(@world, (old self).world.emptying(sighting))
  claim identical(@numbers, old @numbers)

  spec before = self
  packed = replace(edit @records[container].packed, [])
  for i, number in packed {
    invariant @records.size == before.records.size and @nesting.containers.size == @records.size
    invariant every each, record in @records {
      record.direct == before.records[each].direct
        and record.packed == (if each == container { [] } else { before.records[each].packed })
        and if before.nesting.containers[each] == container and packed[..i].has(each) {
          @nesting.containers[each] is none and record.tipped_out == sighting
        } else {
          @nesting.containers[each] == before.nesting.containers[each]
            and record.tipped_out == before.records[each].tipped_out
        }
    }

    if @nesting.containers[number] != container { continue }
    @nesting.take_out(number)
    @records[number].tipped_out = sighting
  }

  @world = proof_only(@world.emptying(sighting))
}

// An item that has turned up away from its container isn't in it after all.
fn Tracker.take_out_strays(edit self, scanned: [Size], time: ProofOnly<Moment>) {
  proved require @lists_scanned_at(time, scanned)
  proved require @world.is_as_of(time) and @world.has_only_strays_at(time)
  claim identical(@world, (old self).world.without_strays())

  spec before = self
  for i, number in scanned {
    invariant @world.lacks_strays_of(before.world)
    invariant every done in scanned[..i] {
      not (before.world.is_stray(before.item(done)) and @world.containers.has(before.item(done)))
    }

    proof rules.strays_move_nothing(before.world, @world, time, @item(number))
    proof rules.nothing_is_inferred_later(before.world, time, @item(number))
    if @is_away(number) { @take_out(number) }
  }

  prove every item: Item {
    @world.containers.get(item) == before.world.without_strays().containers.get(item)
  }

  @world = proof_only(before.world.without_strays())
}

// True if an item is in a container, but its last scan disagrees with where that's presumed to be.
fn Tracker.is_away(self, number: Size) -> Bool {
  proved require number < @records.size
  claim result
    == (@world.containers.has(@item(number))
      and @world.inferred(@item(number)) is some(outer)
      and not rules.agrees(@records[number].direct, outer))

  container = @nesting.containers[number] else return false
  presumed = passed_down(@records[container].direct, @inferred_for(container))
  not is_together(@records[number].direct, presumed)
}
