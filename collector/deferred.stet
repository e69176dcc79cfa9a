// The ephemerons that are waiting on their keys, during a marking in steps.
//
// Unlike those in waiting.stet, these are woken one at a time, so that a crowd on one key can be
// spread over many steps. Each also names its holder, which may have dropped it since.
import ./bits { Bits }
import ./room { make_room }
import ./slots { Slots }

// A link in a list of waiters is a position in `Deferred.waiters`, counted from 1.
const end_of_list: u32 = 0

data Waiter { holder: u32, value: u32, next: u32 }

pub type Deferred {
  waiters: List<Waiter> = [],
  keys: Bits = Bits {},         // Those whose lists aren't empty.
  first_links: List<u32> = [],  // By slot, for the keys.
}

pub fn Deferred.new() -> Deferred { Deferred {} }

// Call this before any slot is vacated.
pub fn Deferred.clear(edit self, slots: Slots) {
  for index in slots.groups { @keys.remove_all(slots.occupied.group(index)) }
  @waiters.clear()
}

pub fn Deferred.has(self, key: u32) -> Bool { @keys.has(key) }

// How many have been added, including those that have been woken.
pub fn Deferred.added_count(self) -> Size { @waiters.size }

pub fn Deferred.add(edit self, holder: u32, key: u32, value: u32) {
  next = if @has(key) { @first_links[key] } else { end_of_list }

  // An object reports all its ephemerons again each time that it's changed.
  if @waiters.get(Int(next) - 1) is some(latest)
      and latest.holder == holder
      and latest.value == value {
    return
  }

  if key >= @first_links.size {
    make_room(edit @first_links, Int(key) + 1)
    @first_links.grow_to(Int(key) + 1, end_of_list)
    @keys.cover(Int(key) + 1)
  }

  @waiters.push(Waiter { holder, value, next })
  @first_links[key] = u32(@waiters.size)
  @keys.add(key)
}

// Removes one of the ephemerons that wait on this key, and returns its value.
pub fn Deferred.wake_one(edit self, key: u32) -> u32 {
  require @has(key)

  waiter = @waiters[@first_links[key] - 1]
  @first_links[key] = waiter.next
  if waiter.next == end_of_list { @keys.remove(key) }
  waiter.value
}

// The keys and values of the ephemerons that are still waiting, by their holders.
pub fn Deferred.by_holder(self, slots: Slots) -> Map<u32, List<(u32, u32)>> {
  var found = Map<u32, List<(u32, u32)>>()
  for index in slots.groups {
    for key in @keys.group(index) {
      var link = @first_links[key]
      while link != end_of_list {
        waiter = @waiters[link - 1]
        found.get_or_insert(waiter.holder, []).push((key, waiter.value))
        link = waiter.next
      }
    }
  }

  found
}
