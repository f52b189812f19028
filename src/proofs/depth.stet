// Why no change to a World puts a container inside itself.

part of rules

// How many containers are around an item. Each link is followed once, so this ends even on a cycle.
pub spec fn depth(containers: SpecMap<Item, Name>, item: Item) -> Int {
  opaque

  decreases containers.size()
  claim result >= 0

  name = containers.get(item) else return 0
  1 + depth(containers.without(item), :container(name))
}

// The depth falls with each step outward, so the steps can't go round.
spec fn has_no_cycle(containers: SpecMap<Item, Name>) -> Bool {
  every item, name in containers {
    depth(containers, :container(name)) < depth(containers, item)
  }
}

// If any number falls with each step outward, the depth does too.
proof fn ranked_has_no_cycle(containers: SpecMap<Item, Name>, rank: fn(Item) -> Int) {
  require every item, name in containers { rank(:container(name)) < rank(item) }

  claim has_no_cycle(containers)

  prove every item, name in containers {
    depth(containers, :container(name)) < depth(containers, item)
  } by {
    depth_ignores_inner_links(containers, containers.without(item), :container(name), rank)
  }
}

proof fn depth_ignores_inner_links(
  a: SpecMap<Item, Name>,
  b: SpecMap<Item, Name>,
  start: Item,
  rank: fn(Item) -> Int,
) {
  require every item, name in a { rank(:container(name)) < rank(item) }
  require every item: Item { rank(item) > rank(start) or a.get(item) == b.get(item) }
  decreases a.size()

  claim depth(a, start) == depth(b, start)

  if a.get(start) is some(name) {
    depth_ignores_inner_links(a.without(start), b.without(start), :container(name), rank)
  }
}

proof fn taking_out_makes_no_cycle(world: World, fewer: SpecMap<Item, Name>) {
  require every item, name in fewer { world.containers.get(item) == name }

  claim has_no_cycle(fewer)

  ranked_has_no_cycle(fewer, item => depth(world.containers, item))
}

// The item and all that it holds are ranked below their new container.
proof fn packing_makes_no_cycle(world: World, item: Item, into: Name) {
  require not world.is_within(:container(into), item)

  claim has_no_cycle(world.containers.with_entry(item, into))

  shift = depth(world.containers, :container(into)) + 1
  ranked_has_no_cycle(
    world.containers.with_entry(item, into),
    each => depth(world.containers, each) + if world.is_within(each, item) { shift } else { 0 },
  )
}
