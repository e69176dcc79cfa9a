// The ephemerons that are waiting on their keys, while the stepper marks in steps.
//
// Unlike the marker's, these are woken one at a time, so that a crowd on one key can be spread over
// many steps. They also leave when their holder drops them, and their places are reused, so editing
// the heap can't pile them up.
import ./bits { Bits }
import ./slots { Slots }

// A link in a list of waiters is a position in `StepperWaiters.waiters`, counted from 1.
const end_of_list: u32 = 0

// An object's waiter keeps its place once it's woken, since it's still among its siblings.
type State = entry | held | woken

data Waiter {
  holder: u32,
  key: u32,
  value: u32,
  state: State,
  is_indexed: Bool = false,

  // Its neighbours among those that wait on the key.
  previous: u32 = end_of_list,
  next: u32 = end_of_list,

  // The next that the same object holds, or else the next free place.
  sibling: u32 = end_of_list,
}

pub type StepperWaiters {
  waiters: List<Waiter> = [],
  first_free: u32 = end_of_list,
  pub readonly size: Size = 0,  // How many are waiting.
  by_key: Heads = Heads {},
  by_object: Heads = Heads {},

  // The links to tables' waiters. Hashing is slow, so a key's waiters are only indexed when one has
  // to be found.
  by_table_and_key: Map<(u32, u32), u32> = Map(),
}

pub fn StepperWaiters.new() -> StepperWaiters { StepperWaiters {} }

// Call this before any slot is vacated.
pub fn StepperWaiters.clear(edit self, slots: Slots) {
  @waiters.clear()
  @first_free = end_of_list
  @size = 0
  @by_key.clear(slots)
  @by_object.clear(slots)
  @by_table_and_key = Map()
}

pub fn StepperWaiters.has(self, key: u32) -> Bool { @by_key.slots.has(key) }

pub fn StepperWaiters.add_entry(edit self, table: u32, key: u32, value: u32) {
  _ = @add(Waiter { holder: table, key, value, state: :entry })
}

// Adds an ephemeron that an object has reported.
pub fn StepperWaiters.add_held(edit self, object: u32, key: u32, value: u32) {
  link = @add(Waiter { holder: object, key, value, state: :held, sibling: @by_object.get(object) })
  @by_object.set(object, link)
}

inline fn StepperWaiters.add(edit self, waiter: Waiter) -> u32 {
  next = @by_key.get(waiter.key)
  var link = @first_free
  if link == end_of_list {
    @waiters.push(Waiter { ..waiter, next })
    link = u32(@waiters.size)
  } else {
    @first_free = @waiters[link - 1].sibling
    @waiters[link - 1] = Waiter { ..waiter, next }
  }

  if next != end_of_list { @waiters[next - 1].previous = link }
  @by_key.set(waiter.key, link)
  @size += 1
  link
}

// Removes one of the ephemerons that wait on this key, if there are any, and returns its holder and
// its value.
pub fn StepperWaiters.wake_one(edit self, key: u32) -> (u32, u32)? {
  if not @has(key) { return none }
  link = @by_key.get(key)
  waiter = @waiters[link - 1]
  if waiter.state is :entry {
    if waiter.is_indexed { _ = @by_table_and_key.swap_remove((waiter.holder, key)) }
    @remove(link)
  } else {
    @unlink(waiter)
    @waiters[link - 1].state = :woken
  }

  (waiter.holder, waiter.value)
}

// Removes all the ephemerons that this object has reported.
pub fn StepperWaiters.remove_held(edit self, object: u32) {
  while @by_object.slots.has(object) {
    link = @by_object.get(object)
    @by_object.set(object, @waiters[link - 1].sibling)
    @remove(link)
  }
}

// Removes the table's entry for this key, if that's waiting, in constant time on average.
pub fn StepperWaiters.remove_entry(edit self, table: u32, key: u32) {
  if not @has(key) { return }
  @index(key)
  if @by_table_and_key.swap_remove((table, key)) is some(link) { @remove(link) }
}

// Waiters join at the front, so those that aren't indexed are all there.
fn StepperWaiters.index(edit self, key: u32) {
  var link = @by_key.get(key)
  while link != end_of_list and not @waiters[link - 1].is_indexed {
    @waiters[link - 1].is_indexed = true
    waiter = @waiters[link - 1]

    // An entry is added twice if it's attached and then met by a scan.
    if waiter.state is :entry {
      indexed = @by_table_and_key.get_or_insert((waiter.holder, key), link)
      if indexed != link { @remove(link) }
    }

    link = waiter.next
  }
}

inline fn StepperWaiters.remove(edit self, link: u32) {
  waiter = @waiters[link - 1]
  if waiter.state is not :woken { @unlink(waiter) }
  @waiters[link - 1].sibling = @first_free
  @first_free = link
}

inline fn StepperWaiters.unlink(edit self, waiter: Waiter) {
  if waiter.next != end_of_list { @waiters[waiter.next - 1].previous = waiter.previous }
  if waiter.previous == end_of_list {
    @by_key.set(waiter.key, waiter.next)
  } else {
    @waiters[waiter.previous - 1].next = waiter.next
  }

  @size -= 1
}

// The keys and values of the ephemerons that are still waiting, by their holders.
pub fn StepperWaiters.by_holder(self, slots: Slots) -> Map<u32, List<(u32, u32)>> {
  var found = Map<u32, List<(u32, u32)>>()
  for index in slots.groups {
    for key in @by_key.slots.group(index) {
      var link = @by_key.get(key)
      while link != end_of_list {
        waiter = @waiters[link - 1]
        found.get_or_insert(waiter.holder, []).push((key, waiter.value))
        link = waiter.next
      }
    }
  }

  found
}

// The first link of a list for each slot.
data Heads {
  slots: Bits = Bits {},  // Those whose lists aren't empty.
  links: List<u32> = [],
}

fn Heads.get(self, slot: u32) -> u32 {
  if @slots.has(slot) { @links[slot] } else { end_of_list }
}

inline fn Heads.set(edit self, slot: u32, link: u32) {
  if slot >= @links.size {
    @links.grow_to(Int(slot) + 1, end_of_list)
    @slots.cover(Int(slot) + 1)
  }

  @links[slot] = link
  if link == end_of_list { @slots.remove(slot) } else { @slots.add(slot) }
}

fn Heads.clear(edit self, slots: Slots) {
  for index in slots.groups { @slots.remove_all(slots.occupied.group(index)) }
}
