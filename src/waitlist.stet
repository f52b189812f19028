// Finds the absent items that a scan could put back, with no search through all the others.
//
// An absent item is listed under the container that it came out of, by the course that it's waiting
// for. That container is listed under its own, and so on outward. So a scan of any of them leads to
// the item if it has that course, and costs one lookup if it hasn't.

import ./nesting { Nesting }
import ./scans { Name }
import ./sightings { Sighting }

// What a sighting shows, apart from when and of what.
pub data Course { place: Name, bound_for: Name? }

pub fn Course.of(sighting: Sighting) -> Course {
  Course { place: sighting.place, bound_for: sighting.bound_for }
}

// Items go by their numbers in a Nesting. A list may still have some that have left, or gone back.
pub type Waitlist {
  lists: Map<Size, Map<Course, List<Size>>> = Map(),
  pub readonly woken: Set<Size> = Set(),  // the items that have to be looked at
}

pub fn Waitlist.new() -> Waitlist { Waitlist {} }

// True if something is waiting for this container to be sighted on this course.
pub spec fn Waitlist.awaits(self, container: Size, course: Course) -> Bool {
  @lists.get(container) is some(by_course) and by_course.has(course)
}

pub spec fn Waitlist.has(self, container: Size, course: Course, item: Size) -> Bool {
  @lists.get(container) is some(by_course)
    and by_course.get(course) is some(items)
    and items.has(item)
}

// True if every number here is less than `size`.
pub spec fn Waitlist.is_below(self, size: Int) -> Bool {
  (every item in @woken { item < size }) and every container: Size {
    every course: Course {
      (container < size or not @awaits(container, course))
        and every item: Size { item < size or not @has(container, course, item) }
    }
  }
}

// True if each awaited container is listed under the one that it's in.
pub spec fn Waitlist.leads_outward(self, containers: [Size?]) -> Bool {
  every inner: Size {
    every course: Course { @leads_on(inner, course, containers) }
  }
}

spec fn Waitlist.leads_on(self, inner: Size, course: Course, containers: [Size?]) -> Bool {
  if @awaits(inner, course) and containers.get(inner) is some(some(outer)) {
    @has(outer, course, inner)
  }
}

// True if this has all that `before` has, apart from what's been woken and awaits nothing more.
pub spec fn Waitlist.only_woke(self, before: Waitlist) -> Bool {
  (every item in before.woken { @woken.has(item) }) and every container: Size {
    every course: Course {
      (before.awaits(container, course) or not @awaits(container, course)) and every item: Size {
        if before.has(container, course, item) {
          @has(container, course, item) or (@woken.has(item) and not @awaits(item, course))
        }
      }
    }
  }
}

pub spec fn Waitlist.has_lists_of(self, before: Waitlist) -> Bool {
  every container: Size {
    every course: Course {
      every item: Size {
        @has(container, course, item) or not before.has(container, course, item)
      }
    }
  }
}

// Has `item` wait for `container`, or one around that, to be sighted on `course`.
pub fn Waitlist.add(edit self, item: Size, container: Size, course: Course, nesting: Nesting) {
  spec size = nesting.containers.size

  proved require item < size and container < size and @is_below(size)
  proved require @leads_outward(nesting.containers)
  claim @is_below(size) and @leads_outward(nesting.containers)
  claim @has(container, course, item) and @has_lists_of(old self)

  var inner = container
  if @push(container, course, item) { return }
  around = nesting.around(container)
  for i, outer in around {
    invariant inner < size and nesting.containers[inner] == around.get(i)
    invariant @is_below(size) and @has(container, course, item) and @has_lists_of(old self)
    invariant every each: Size {
      every other: Course {
        (each == inner and other == course) or @leads_on(each, other, nesting.containers)
      }
    }

    if @push(outer, course, inner) { return }
    inner = outer
  }
}

// Returns true if the list had an item already, in which case the way outward is listed too.
fn Waitlist.push(edit self, container: Size, course: Course, item: Size) -> Bool {
  claim if result { (old self).awaits(container, course) }
  claim identical(@woken, old @woken)
  claim every outer: Size {
    every other: Course {
      @awaits(outer, other)
          == ((old self).awaits(outer, other) or (outer == container and other == course))
        and every inner: Size {
          @has(outer, other, inner)
            == ((old self).has(outer, other, inner)
              or (outer == container and other == course and inner == item))
        }
    }
  }

  edit items = @lists.get_or_insert(container, Map()).get_or_insert(course, [])
  items.push(item)
  items.size > 1
}

pub fn Waitlist.wake_item(edit self, item: Size) { @woken.add(item) }

// Wakes what's waiting for `container` to be sighted on `course`. `size` is the number of items.
pub fn Waitlist.wake(edit self, container: Size, course: Course, size: ProofOnly<Int>) {
  proved require @is_below(size)
  claim @is_below(size) and @only_woke(old self) and not @awaits(container, course)

  var pending: List<Size> = [container]
  while pending.pop() is some(outer) {
    invariant @is_below(size)
    invariant pending.has(container) or not @awaits(container, course)
    invariant every item in old @woken { @woken.has(item) }
    invariant every each: Size {
      every other: Course {
        ((old self).awaits(each, other) or not @awaits(each, other)) and every item: Size {
          if (old self).has(each, other, item) {
            @has(each, other, item)
              or (other == course
                and @woken.has(item)
                and (pending.has(item) or not @awaits(item, course)))
          }
        }
      }
    }

    decreases (@list_count(course), pending.size)

    items = @remove(outer, course) else continue
    @woken.extend(items)
    pending.extend(items)
  }
}

spec fn Waitlist.list_count(self, course: Course) -> Int {
  @lists.values().count(by_course => by_course.has(course))
}

fn Waitlist.remove(edit self, container: Size, course: Course) -> List<Size>? {
  claim identical(@woken, old @woken)
  claim @list_count(course) == (old self).list_count(course) - if result is none { 0 } else { 1 }
  claim every item: Size {
    (old self).has(container, course, item) == (result is some(items) and items.has(item))
  }

  claim every outer: Size {
    every other: Course {
      @awaits(outer, other)
          == ((old self).awaits(outer, other) and not (outer == container and other == course))
        and every inner: Size {
          @has(outer, other, inner)
            == ((old self).has(outer, other, inner)
              and not (outer == container and other == course))
        }
    }
  }

  edit by_course = @lists.get(container) else return none
  by_course.swap_remove(course)
}

// Wakes all that's waiting for `container`.
pub fn Waitlist.wake_all(edit self, container: Size, size: ProofOnly<Int>) {
  proved require @is_below(size)
  claim @is_below(size) and @only_woke(old self)
  claim every course: Course { not @awaits(container, course) }

  courses = (@lists.get(container) else return).keys()
  for i, course in courses {
    invariant @is_below(size) and @only_woke(old self)
    invariant every other: Course { courses[i..].has(other) or not @awaits(container, other) }

    @wake(container, course, size)
  }
}

pub fn Waitlist.take_woken(edit self) -> Set<Size> { replace(edit @woken, Set()) }
