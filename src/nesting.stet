// Which item is directly inside which. Items are numbered from 0, in the order they were added.

// Each item has one entry in `containers`, so it can't be directly inside two.
pub type Nesting {
  pub readonly containers: List<Size?> = [],
  levels: ProofOnly<List<Level>> = proof_only([]),
}
  claim is_layered(@containers, @levels)

// A number that only the proofs use. It falls with each step outward, so the steps can't go round.
spec data Level { value: Int }

spec fn is_layered(containers: [Size?], levels: [Level]) -> Bool {
  levels.size == containers.size and every item in 0..containers.size {
    levels[item].value >= 0
      and if containers[item] is some(outer) {
        outer < containers.size and levels[outer].value < levels[item].value
      }
  }
}

// True if `item` is `outer`, or is inside it at any depth.
pub spec fn Nesting.is_within(self, item: Int, outer: Int) -> Bool {
  require 0 <= item < @containers.size
  decreases @levels[item].value

  item == outer or (@containers[item] is some(next) and @is_within(next, outer))
}

pub fn Nesting.new() -> Nesting { Nesting {} }

// Adds an item that's inside nothing, and returns its number.
pub fn Nesting.add(edit self) -> Size {
  claim result == old @containers.size
  claim @containers == old @containers + [none]

  @containers.push(none)
  @levels = proof_only(@levels + [Level { value: 0 }])
  @containers.size - 1
}

pub fn Nesting.take_out(edit self, item: Size) {
  require item < @containers.size
  claim @containers == (old @containers).with_item_at(item, none)

  @containers[item] = none
}

// Moves `item`, with all that it holds, into `container`. If that container was thought to be
// inside the item, it must have come out, so it's taken out first.
pub fn Nesting.put_in(edit self, item: Size, container: Size) {
  require item < @containers.size and container < @containers.size and item != container
  claim @containers.size == old @containers.size and @containers[item] == container
  claim @containers[container]
    == if (old self).is_within(container, item) { none } else { (old @containers)[container] }
  claim every other in 0..@containers.size {
    other == item or other == container or @containers[other] == (old @containers)[other]
  }

  if @holds(item, container) { @take_out(container) }
  spec before = self
  spec shift = @levels[container].value + 1
  @containers[item] = container
  @levels = proof_only(
    range_list(0, @containers.size).map(each => Level {
      value: before.levels[each].value + if before.is_within(each, item) { shift } else { 0 },
    })
  )
}

pub fn Nesting.holds(self, outer: Size, item: Size) -> Bool {
  require item < @containers.size
  claim result == @is_within(item, outer)
  claim terminates

  var current = item
  while current != outer {
    decreases @levels[current].value

    current = @containers[current] else return false
  }

  true
}

// Returns the containers around an item, innermost first.
pub fn Nesting.around(self, item: Size) -> List<Size> {
  require item < @containers.size
  claim result.first() == @containers[item]
  claim every i, outer in result {
    outer < @containers.size and @containers[outer] == result.get(i + 1)
  }

  // No container is inside itself, however deep.
  claim not result.has(item)
  claim terminates

  var chain = List<Size>(), current = item
  while @containers[current] is some(outer) {
    invariant current < @containers.size and current == (chain.last() else item)
    invariant @levels[current].value <= @levels[item].value
    decreases @levels[current].value

    chain.push(outer)
    current = outer
  }

  chain
}
