// Finds what's reachable. Each object is traced once, and nothing here recurses.
//
// An ephemeron whose key isn't marked yet joins a list on that key, and is woken when the key is
// traced. So each ephemeron is looked at no more than twice, whatever order they're met in.
//
// Marking has two phases. The first finds the live objects. The second finds the *condemned* ones,
// which are dead, but which a finaliser that's due can reach.
import ./slots { Handle, Slots }
import ./tracing { Ephemeron, Tracer }

// Objects are traced in batches, and then their targets are marked. That lets the cache misses
// within each batch overlap.
const batch_size = 64

// A link in a list of waiters is a position in `Marker.waiters`, counted from 1.
const end_of_list: u32 = 0

// The rank is a position in `Marker.reached`, counted from 1, or 0 if the object isn't marked.
data Mark { rank: u32 = 0, first_waiter: u32 = end_of_list }

// An ephemeron that was met before its key, and the link to the next that waits on the same key.
data Waiter { value: u32, next: u32 }

pub type Marker {
  marks: List<Mark> = [],  // By slot.
  waiters: List<Waiter> = [],

  // The marked slots, in the order they were reached. Those from `traced` on are the work queue.
  reached: List<u32> = [],
  traced: Size = 0,
  live_count: Size? = none,
}

pub fn Marker.new() -> Marker { Marker {} }

// Unmarks every object, and forgets the ephemerons that were waiting.
pub fn Marker.reset(edit self, slots: Slots) {
  @marks.grow_to(slots.count(), Mark {})
  for slot in slots.occupied { @marks[slot] = Mark {} }
  @waiters.clear()
  @reached.clear()
  @traced = 0
  @live_count = none
}

pub fn Marker.is_marked(self, slot: u32) -> Bool { @marks[slot].rank != 0 }

// Marks an object, and queues it for `spread`.
pub fn Marker.mark(edit self, slot: u32) {
  if @is_marked(slot) { return }
  @reached.push(slot)
  @marks[slot].rank = u32(@reached.size)
}

// Marks everything that the marked objects lead to.
pub fn Marker.spread(edit self, slots: Slots, trace: fn(u32, edit Tracer)) {
  var tracer = Tracer.new()
  while @traced < @reached.size {
    end = min(@reached.size, @traced + batch_size)
    for at in @traced..end {
      slot = @reached[at]
      trace(slot, edit tracer)
      @wake(slot)
    }

    @traced = end
    for target in tracer.references {
      if slots.has(target) { @mark(target.slot) }
    }

    for ephemeron in tracer.ephemerons {
      if ephemeron.is_whole(slots) { @mark_or_wait(ephemeron.key.slot, ephemeron.value.slot) }
    }

    tracer.clear()
  }
}

fn Marker.mark_or_wait(edit self, key: u32, value: u32) {
  if @is_marked(key) { @mark(value) }

  // Ordering needs to find the ephemerons of a condemned key, so those join its list too.
  if not @is_marked(key) or @is_condemned(key) {
    @waiters.push(Waiter { value, next: @marks[key].first_waiter })
    @marks[key].first_waiter = u32(@waiters.size)
  }
}

fn Marker.wake(edit self, key: u32) {
  var link = @marks[key].first_waiter
  while link != end_of_list {
    waiter = @waiters[link - 1]
    @mark(waiter.value)
    link = waiter.next
  }
}

// Visits the value of each ephemeron that has waited on this key, even if it has been woken since.
pub fn Marker.each_waiting_value(self, key: u32, visit: fn(u32)) {
  var link = @marks[key].first_waiter
  while link != end_of_list {
    waiter = @waiters[link - 1]
    visit(waiter.value)
    link = waiter.next
  }
}

// Begins the second phase. The ephemerons that are waiting carry over to it.
pub fn Marker.start_condemning(edit self) { @live_count = @reached.size }

// Whether the second phase marked this slot.
pub fn Marker.is_condemned(self, slot: u32) -> Bool {
  @live_count is some(count) and @marks[slot].rank > count
}

pub fn Marker.condemned_count(self) -> Size { @reached.size - (@live_count else @reached.size) }

// Numbers the condemned objects from 0, in constant time.
pub fn Marker.position(self, slot: u32) -> u32 {
  u32(Int(@marks[slot].rank) - 1 - (@live_count else panic("nothing is condemned")))
}
